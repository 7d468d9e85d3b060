// Plays seasons over HTTP, and reads their debriefs as a player would.
import json { Json }
import tasks
import server/scenarios { Reply, TestClient, anonymous, day, kill, start, wait }
import ./helpers {
  SentCost, SentTons, assign, found_coop, invite, play, refusal, sign_up, small_fleet,
  with_old_data, with_server,
}

with scenarios

const hills: List<Text> = ["alder-hill", "birch-hill", "birch-river"]
const homes: List<Text> = ["alder-home", "birch-home", "alder-river"]

fn usual_coop(player: TestClient) -> Text {
  coop = found_coop(player)
  assign(player, coop, ["combine-1", "cart-1", "cart-3"], hills)
  assign(player, coop, ["combine-2", "cart-2"], homes)
  coop
}

fn debrief_after(player: TestClient, bookings: [(Int, Text)]) -> Reply {
  coop = usual_coop(player)
  play(player, coop, 6, bookings)
  player.get("{coop}/debrief")
}

// Every machine gets all six fields, in the co-op's order.
fn all_six_coop(player: TestClient, seed: Int, bookings: [(Int, Text)] = []) -> Text {
  coop = found_coop(player, seed: seed)
  fields: List<Text> = [
    "alder-home", "alder-hill", "alder-river", "birch-home", "birch-hill", "birch-river",
  ]
  assign(player, coop, small_fleet, fields)
  play(player, coop, 6, bookings)
  coop
}

// These aren't the server's types, so a renamed or misplaced field is noticed.
data SentNoise is Json {
  machine: Text,
  part: Text,
  since_day: Int,
  found: Text,
  outcome: Text,
  day: Int?,
  life_left_minutes: Int?,
  cost: SentCost?,
  knock_on: List<SentKnockOn>?,
  saved_if_left_tons: SentTons,
  fails_if_left: Bool,
  choices: List<SentChoice>,
  best_day: Int?,
}

data SentKnockOn { machine: Text, part: Text, working_minutes: Int, replay_minutes: Int }
data SentChoice { inspect_on: Int, saved_tons: SentTons }

fn noises_in(debrief: Reply) -> List<SentNoise> {
  json.decode_strict<List<SentNoise>>(debrief.json_at("noises"))
}

fn noise_in(debrief: Reply, name: Str) -> SentNoise {
  noises_in(debrief).first_where(noise => "{noise.machine}/{noise.part}" == name)
    else panic("the debrief has that noise")
}

fn SentNoise.story(self) -> Text {
  var story = "{@machine} {@part} since {@since_day}: {@found}, {@outcome}"
  if @day is some(on) { story += " on {on}" }
  if @life_left_minutes is some(minutes) { story += " with {minutes} left" }
  if @cost is some(cost) { story += ", cost {cost.tons} in {cost.working_minutes}" }
  story
}

fn SentNoise.knock_ons(self) -> Text? {
  (try @knock_on)
    .map(each => "{each.machine} {each.part} {each.working_minutes} to {each.replay_minutes}")
    .join(", ")
}

fn SentNoise.advice(self) -> Text {
  choices = @choices.map(choice => "{choice.inspect_on}: {choice.saved_tons}").join(", ")
  if @best_day is some(best) { "{choices}, best {best}" } else { choices }
}

test "with no inspections, the debrief has what every breakdown had cost by the rain" {
  with_server(() => {
    ann = sign_up("ann")
    coop = usual_coop(ann)
    play(ann, coop, 6)
    debrief = ann.get("{coop}/debrief")
    expect debrief.json_at("saved_tons") == "1526.296"
    expect debrief.json_at("breakdown_cost")
      == `{"working_minutes":1090,"tons":113.120,"tons_per_hour":6.226}`
    expect ann.get(coop).json_at("breakdown_cost.tons") == "134.663"

    expect noises_in(debrief).map(noise => noise.story()) == [
      "combine-2 bearing since 1: worn, broke_down on 3, cost 72.448 in 171",
      "combine-2 chain since 1: worn, broke_down on 4, cost 71.050 in 300",
      "cart-2 hose since 1: harmless, left",
      "combine-1 bearing since 2: worn, broke_down on 3, cost 7.601 in 26",
      "combine-1 chain since 2: harmless, left",
      "combine-1 knife since 2: worn, broke_down on 4, cost 7.556 in 120",
      "combine-2 knife since 2: worn, broke_down on 5, cost 9.831 in 120",
      "cart-1 hose since 2: harmless, left",
      "cart-2 hub since 2: worn, broke_down on 6, cost 50.326 in 353",
      "cart-3 hub since 4: harmless, left",
    ]
    expect noises_in(debrief).all(noise => noise.saved_if_left_tons.text() == "1526.296")
    expect noises_in(debrief).map(noise => noise.advice()) == [
      "2: 1582.694, 3: 1598.744, best 3",
      "2: 1595.999, 3: 1597.346, 4: 1582.009, best 3",
      "2: 1526.296, 3: 1526.296, 4: 1526.950, 5: 1526.296, 6: 1526.296",
      "3: 1533.897, best 3",
      "3: 1526.296, 4: 1506.489, 5: 1526.296, 6: 1526.296",
      "3: 1533.852, 4: 1530.789, best 3",
      "3: 1536.127, 4: 1515.604, 5: 1536.127, best 5",
      "3: 1526.296, 4: 1524.669, 5: 1526.296, 6: 1526.296",
      "3: 1576.622, 4: 1558.965, 5: 1576.622, 6: 1576.622, best 6",
      "5: 1526.296, 6: 1526.296",
    ]
    expect debrief.json_at("noises.0.cost.tons_per_hour") == "25.420"
    expect not debrief.body.contains("null")
  })
}

test "the debrief shows which inspections paid" {
  with_server(() => {
    bookings: List<(Int, Text)> = [
      (2, "cart-2/hose"),
      (3, "combine-2/bearing"),
      (4, "combine-1/chain"),
    ]
    debrief = debrief_after(sign_up("ann"), bookings)
    expect debrief.json_at("saved_tons") == "1579.302"
    expect debrief.json_at("breakdown_cost.tons") == "69.204"
      and debrief.int_at("breakdown_cost.working_minutes") == 576
    expect debrief.json_at("plans.2.inspections") == `[{"machine":"combine-2","part":"bearing"}]`

    paid = noise_in(debrief, "combine-2/bearing")
    expect paid.story() == "combine-2 bearing since 1: worn, inspected on 3 with 340 left"
    expect paid.saved_if_left_tons.text() == "1506.489"
    expect paid.advice() == "2: 1514.487, 3: 1579.302, best 3"

    wasted = noise_in(debrief, "combine-1/chain")
    expect wasted.story() == "combine-1 chain since 2: harmless, inspected on 4"
    expect wasted.saved_if_left_tons.text() == "1598.744"
    expect wasted.advice().contains("4: 1579.302") and wasted.best_day is none

    broken = noise_in(debrief, "combine-1/bearing")
    expect broken.story().contains("worn, broke_down on 3, cost 6.687 in")
    expect broken.advice() == "3: 1566.403"
  })
}

test "the debrief shows a close call, and a breakdown that was lucky" {
  with_server(() => {
    debrief = debrief_after(sign_up("ann"), [(2, "combine-2/bearing"), (4, "combine-2/chain")])
    expect debrief.json_at("saved_tons") == "1590.153"
    expect noise_in(debrief, "combine-2/chain").life_left_minutes == 4
    bearing = noise_in(debrief, "combine-2/bearing")
    expect bearing.life_left_minutes == 910 and bearing.saved_if_left_tons.text() == "1582.009"

    // In the second of these the chain fails on day 3, and its booking is skipped.
    expect bearing.advice() == "2: 1590.153, 3: 1598.744, best 3"

    hub = noise_in(debrief, "cart-2/hub")
    expect hub.story().ends_with("worn, broke_down on 5, cost -0.065 in 0")
    expect hub.cost?.tons_per_hour is none
  })
}

test "a worn part that would have lasted has no best day, whether or not it was inspected" {
  with_server(() => {
    ann = sign_up("ann")
    left = noise_in(ann.get("{all_six_coop(ann, 48)}/debrief"), "combine-2/knife")
    expect left.story().ends_with("worn, left with 225 left")
    expect left.saved_if_left_tons.text() == "1087.174" and left.advice().contains("4: 1205.964")
    expect not left.fails_if_left and left.best_day is none

    debrief = ann.get("{all_six_coop(ann, 48, [(4, "combine-2/knife")])}/debrief")
    expect debrief.json_at("saved_tons") == "1205.964"
    inspected = noise_in(debrief, "combine-2/knife")
    expect inspected.story().contains("worn, inspected on 4")
    expect not inspected.fails_if_left and inspected.best_day is none
  })
}

test "a part that would have failed keeps its best day, whether or not it was inspected" {
  with_server(() => {
    ann = sign_up("ann")
    broken = noise_in(ann.get("{all_six_coop(ann, 48)}/debrief"), "combine-2/bearing")
    expect broken.outcome == "broke_down" and broken.fails_if_left and broken.best_day == 3

    debrief = ann.get("{all_six_coop(ann, 48, [(3, "combine-2/bearing")])}/debrief")
    expect debrief.json_at("saved_tons") == "1192.581"
    inspected = noise_in(debrief, "combine-2/bearing")
    expect inspected.outcome == "inspected" and inspected.fails_if_left and inspected.best_day == 3
  })
}

test "a dryer that fails in the rain hasn't lasted, and has a best day" {
  with_server(() => {
    ann = sign_up("ann")
    coop = all_six_coop(ann, 108)
    report = ann.get("{coop}/days/6/report")
    expect report.text_at("weather.rain_starts") == "15:15"
    expect report.json_at("breakdowns")
      .contains(`{"machine":"dryer","part":"fan","from":"21:05","to":"08:00",`)

    debrief = ann.get("{coop}/debrief")
    expect debrief.json_at("saved_tons") == "1432.001"
    fan = noise_in(debrief, "dryer/fan")
    expect fan.story().ends_with("broke_down on 6, cost 74.350 in 655")
    expect fan.fails_if_left and fan.best_day == 5
  })
}

test "a cost that's mostly another breakdown's changed timing names that breakdown" {
  with_server(() => {
    ann = sign_up("ann")
    debrief = ann.get("{all_six_coop(ann, 225)}/debrief")
    (knife, bearing) =
      (noise_in(debrief, "combine-2/knife"), noise_in(debrief, "combine-2/bearing"))
    expect knife.story().contains("cost 160.754") and bearing.story().contains("cost 128.417")
    expect knife.knock_ons() == "combine-2 bearing 430 to 2"
    expect bearing.knock_ons() == ""
  })
}

test "a cost that differs from day 6's report names the part that would have failed instead" {
  with_server(() => {
    ann = sign_up("ann")
    coop = all_six_coop(ann, 60)
    report = ann.get("{coop}/days/6/report")
    expect report.text_at("breakdowns.0.part") == "knife"
    expect report.json_at("breakdowns.0.cost.tons") == "35.985"

    debrief = ann.get("{coop}/debrief")
    knife = noise_in(debrief, "combine-2/knife")
    expect knife.story().contains("cost 3.285")
    expect knife.knock_ons() == "combine-2 bearing 0 to 109"
    auger = noise_in(debrief, "dryer/auger")
    expect auger.found == "harmless" and not auger.fails_if_left
  })
}

test "knock-ons are in the order of machines and then parts, and only a breakdown has them" {
  with_server(() => {
    ann = sign_up("ann")
    debrief = ann.get("{all_six_coop(ann, 48)}/debrief")
    bearing = noise_in(debrief, "combine-2/bearing")
    expect bearing.story().contains("cost 85.656")
    expect bearing.knock_ons()
      == "combine-2 chain 0 to 24, combine-2 knife 0 to 120, cart-3 hose 0 to 120"
    expect noise_in(debrief, "combine-2/knife").knock_on is none

    inspected = ann.get("{all_six_coop(ann, 48, [(3, "combine-2/bearing")])}/debrief")
    expect noise_in(inspected, "combine-2/bearing").knock_on is none
  })
}

test "a knock-on may name a part that isn't among the noises" {
  with_server(() => {
    ann = sign_up("ann")
    debrief = ann.get("{all_six_coop(ann, 2)}/debrief")
    expect noise_in(debrief, "cart-2/hub").knock_ons()
      == "combine-1 chain 300 to 3, combine-2 bearing 337 to 352, cart-2 hose 0 to 1"
    expect not noises_in(debrief).any(noise => noise.machine == "cart-2" and noise.part == "hose")
  })
}

test "a real inspection keeps its place in the queue, and a full morning has room for no other" {
  with_server(() => {
    queue: List<Text> = [
      "combine-2/bearing",
      "combine-1/bearing",
      "combine-2/chain",
      "combine-1/knife",
      "combine-2/knife",
      "combine-1/chain",
    ]

    debrief = debrief_after(sign_up("ann"), queue.map(part => (3, part)))
    expect debrief.json_at("saved_tons") == "1516.785"
    for at, part in queue {
      booking = "plans.2.inspections.{at}"
      expect "{debrief.text_at("{booking}.machine")}/{debrief.text_at("{booking}.part")}" == part
    }

    bearing = noise_in(debrief, "combine-2/bearing")
    expect bearing.saved_if_left_tons.text() == "1482.293"
    expect bearing.advice() == "2: 1535.813, 3: 1516.785, 4: 1486.556, best 2"
    expect noise_in(debrief, "cart-2/hose").choices.map(choice => choice.inspect_on) == [2, 4, 5, 6]
    expect noise_in(debrief, "cart-2/hub").advice() == "4: 1506.423, 5: 1516.720"
  })
}

test "the mechanic refuses a seventh booking, and one that's repeated changes nothing" {
  with_server(() => {
    ann = sign_up("ann")
    coop = usual_coop(ann)
    play(ann, coop, 2)
    report = ann.get("{coop}/days/2/report")
    expect report.int_at("symptoms.size") == 9
    bookings = List.filled_by(7, at => {
      (machine, part) =
        (report.text_at("symptoms.{at}.machine"), report.text_at("symptoms.{at}.part"))
      "{coop}/days/3/inspections/{machine}/{part}"
    })

    for booking in bookings[..6] { expect ann.put(booking, "").status() == 200 }
    revision = ann.get(coop).int_at("revision")
    expect refusal(ann.put(bookings[6], "")) == "409 mechanic_busy"
    again = ann.put(bookings[0], "")
    expect again.status() == 200 and again.int_at("revision") == revision
  })
}

test "the plans are as they stood when each day ran, even if nobody was ready" {
  with_server(() => {
    ann = sign_up("ann")
    coop = usual_coop(ann)
    play(ann, coop, 3)
    assign(ann, coop, ["cart-3"], ["birch-river"], on: 4)
    assign(ann, coop, ["cart-3"], homes, on: 4)
    for method in ["PUT", "DELETE"] {
      expect ann.call(method, "{coop}/days/4/inspections/combine-1/chain", "").status() == 200
    }

    wait(day)
    play(ann, coop, 2)
    debrief = ann.get("{coop}/debrief")
    expect debrief.int_at("plans.size") == 6
    for at in 0..6 {
      expect debrief.int_at("plans.{at}.day") == at + 1
      expect debrief.json_at("plans.{at}.inspections") == "[]"
      expect debrief.int_at("plans.{at}.machines.size") == 5
      for number, fields in [hills, homes, hills, homes, if at >= 3 { homes } else { hills }] {
        expect debrief.json_at("plans.{at}.machines.{number}")
          == json.object().put("name", small_fleet[number]).put("fields", fields).finish()
      }
    }

    expect debrief.json_at("saved_tons") == "1528.481"
    expect debrief.json_at("breakdown_cost.tons") == "75.919"
      and debrief.int_at("breakdown_cost.working_minutes") == 1044
    expect noise_in(debrief, "combine-2/chain").advice()
      == "2: 1586.328, 3: 1586.314, 4: 1543.134, best 2"
  })
}

test "a co-op that gave no orders has an empty debrief" {
  with_server(() => {
    ann = sign_up("ann")
    coop = found_coop(ann)
    play(ann, coop, 6)
    debrief = ann.get("{coop}/debrief")
    expect debrief.json_at("saved_tons") == "0.000" and debrief.json_at("noises") == "[]"
    expect debrief.json_at("breakdown_cost") == `{"working_minutes":0,"tons":0.000}`
    for at in 0..6 {
      expect debrief.json_at("plans.{at}.inspections") == "[]"
      for number in 0..5 {
        expect debrief.json_at("plans.{at}.machines.{number}.fields") == "[]"
      }
    }
  })
}

test "a debrief is only for neighbors, and only after the rain" {
  with_server(() => {
    (ann, outsider) = (sign_up("ann"), sign_up("cy"))
    coop = usual_coop(ann)
    for evening in 1..=7 {
      expect refusal(outsider.get("{coop}/debrief")) == "404 not_found"
      expect anonymous().get("{coop}/debrief").status() == 401
      if evening == 7 { break }
      expect refusal(ann.get("{coop}/debrief")) == "409 season_not_over"
      play(ann, coop)
    }

    expect invite(ann, coop, outsider).status() == 201
    expect ann.delete("{coop}/neighbors/me").status() == 204
    expect refusal(ann.get("{coop}/debrief")) == "404 not_found"
    expect outsider.get("{coop}/debrief").status() == 200
  })
}

test "a debrief is the same for every neighbor, every time, and reading it changes nothing" {
  with_server(() => {
    neighbors = [sign_up("ann"), sign_up("bo")]
    coop = usual_coop(neighbors[0])
    play(neighbors[0], coop, 6)
    expect invite(neighbors[0], coop, neighbors[1]).status() == 201
    paths = [coop] + List.filled_by(6, at => "{coop}/days/{at + 1}/report")
    before = paths.map(path => neighbors[0].get(path).body)

    debriefs = tasks.map_index(2, at => neighbors[at].get("{coop}/debrief"))
    expect debriefs[0].status() == 200 and debriefs[1].body == debriefs[0].body
    kill()
    start([])
    expect neighbors[1].get("{coop}/debrief").body == debriefs[0].body
    expect paths.map(path => neighbors[0].get(path).body) == before
  })
}

test "a co-op from before plans were kept only has a debrief if it had run no day" {
  with_old_data(:without_plans, ann => {
    listed = ann.get("/coops")
    expect listed.int_at("coops.0.day") == 2 and listed.int_at("coops.1.day") == 1

    started = "/coops/{listed.text_at("coops.0.id")}"
    for _ in 2..=6 {
      expect refusal(ann.get("{started}/debrief")) == "409 season_not_over"
      play(ann, started)
    }

    expect refusal(ann.get("{started}/debrief")) == "409 no_debrief"
    expect ann.get(started).json_at("grain.saved_tons") == "1526.296"

    waiting = "/coops/{listed.text_at("coops.1.id")}"
    play(ann, waiting, 6)
    debrief = ann.get("{waiting}/debrief")
    expect debrief.status() == 200 and debrief.body == debrief_after(ann, []).body
  })
}
