// Plays whole seasons over HTTP, and checks them with nothing but what a player is sent. The types
// here aren't the server's, so a renamed or misplaced field is noticed.
import json { Json }
import server/scenarios { TestClient, anonymous }
import ./helpers {
  SentCost, SentTimeline, SentTons, assign, found_coop, play, sign_up, timeline_of, with_server,
}

with scenarios

// In the last three, a breakdown leaves grain in a cart overnight, which is rare.
const seeds = [1, 2, 3, 21, 29, 33]

data SentCoop is Json {
  fields: List<SentField>,
  machines: List<SentMachine>,
  symptoms: List<SentSymptom>,
  grain: SentGrain,
}

data SentField { name: Text, crop_tons: SentTons, uncut_tons: SentTons }
data SentMachine { name: Text, holds_tons: SentTons }

data SentGrain {
  crop_tons: SentTons,
  standing_tons: SentTons,
  in_tanks_tons: SentTons,
  in_carts_tons: SentTons,
  at_dryer_tons: SentTons,
  saved_tons: SentTons,
  spoiled_by_heat_tons: SentTons,
  spoiled_by_rain_tons: SentTons,
}

data SentReport is Json {
  cut_tons: SentTons,
  saved_tons: SentTons,
  spoiled_tons: SentTons,
  grain: SentGrain,
  fields: List<SentCut>,
  combines: List<SentTimeline>,
  symptoms: List<SentSymptom>,
  inspections: List<SentInspection>,
  breakdowns: List<SentBreakdown>,
}

data SentSymptom { machine: Text, part: Text, since_day: Int }
data SentInspection { machine: Text, part: Text, from: Text, to: Text, found: Text }
data SentBreakdown { machine: Text, part: Text, from: Text, to: Text, cost: SentCost }
data SentCut { name: Text, cut_tons: SentTons }

data SentHandbook is Json { parts: List<SentEntry> }

data SentEntry {
  part: Text,
  shortest_life_minutes: Int,
  longest_life_minutes: Int,
  inspect_minutes: Int,
  replace_minutes: Int,
  repair_minutes: Int,
}

// A day's report, with the co-op as it was on the evenings before and after.
data Played { before: SentCoop, report: SentReport, after: SentCoop }

// Every machine gets all of the fields, and each combine starts at a different one. But no cart is
// sent to alder-river, so a combine that gets there is left with a full tank.
fn plan(player: TestClient, coop: Str) {
  seen = json.decode<SentCoop>(player.get(coop).body)
  fields = seen.fields.map(field => field.name)
  combines = seen.machines.count(machine => machine.name.starts_with("combine"))
  for at, machine in seen.machines[..seen.machines.size - 1] {
    first = at % combines * fields.size / combines
    var route = fields[first..] + fields[..first]
    if machine.name.starts_with("cart") { route.retain(field => field != "alder-river") }
    assign(player, coop, [machine.name], route)
  }
}

fn play_season(player: TestClient, seed: Int, inspects: Bool) -> List<Played> {
  coop = found_coop(player, 4, seed)
  plan(player, coop)
  var days = List<Played>()
  for day in 1..=6 {
    before = json.decode<SentCoop>(player.get(coop).body)
    booked = before.symptoms.first_items(if inspects { 6 } else { 0 })
    play(player, coop, bookings: booked.map(noise => (day, "{noise.machine}/{noise.part}")))
    report = json.decode<SentReport>(player.get("{coop}/days/{day}/report").body)
    days.push(Played { before, report, after: json.decode<SentCoop>(player.get(coop).body) })
  }

  days
}

fn play_seasons() -> List<List<Played>> {
  ann = sign_up("ann")
  seeds.map(seed => play_season(ann, seed, inspects: false))
}

fn SentCoop.held_by(self, kind: Str) -> Int {
  @machines.filter(each => each.name.starts_with(kind)).sum(each => each.holds_tons.units)
}

fn SentGrain.spoiled(self) -> SentTons { @spoiled_by_heat_tons + @spoiled_by_rain_tons }

test "the fields and the machines hold what the account says, and each day carries on from the last" {
  with_server(() => {
    days = play_seasons().flat_map(season => season)
    for at, day in days {
      Played { before, report, after } = day
      grain = after.grain
      expect report.grain == grain
      expect report.saved_tons == grain.saved_tons - before.grain.saved_tons
      expect report.spoiled_tons == grain.spoiled() - before.grain.spoiled()
      expect report.cut_tons.units == report.fields.sum(field => field.cut_tons.units)
      expect grain.crop_tons.units == after.fields.sum(field => field.crop_tons.units)
      for number, field in after.fields {
        cut = report.fields.first_where(each => each.name == field.name)?.cut_tons
          else SentTons.units(0)
        expect field.uncut_tons == before.fields[number].uncut_tons - cut
      }

      uncut = after.fields.sum(field => field.uncut_tons.units)
      found = [uncut, after.held_by("combine"), after.held_by("cart"), after.held_by("dryer")]
      listed = [grain.standing_tons, grain.in_tanks_tons, grain.in_carts_tons, grain.at_dryer_tons]
      if at % 6 < 5 {
        expect listed.map(each => each.units) == found and grain.spoiled_by_rain_tons.units == 0
      } else {
        expect listed.all(each => each.units == 0)
          and grain.spoiled_by_rain_tons.units == found.sum()
      }
    }

    // Some morning finds grain in each kind of place, or the test would show nothing about it.
    expect days.any(day => day.after.grain.in_tanks_tons.units > 0)
    expect days.any(day => day.after.grain.in_carts_tons.units > 0)
    expect days.any(day => day.after.grain.at_dryer_tons.units > 0)
  })
}

// Counts from the start of the day.
fn minute_of(time: Str) -> Int {
  hours = time[..2].to_int() else panic("a time starts with its hour")
  minutes = time[3..].to_int() else panic("a time ends with its minute")
  (60 * (hours - 8) + minutes).floor_mod(24 * 60)
}

// Returns the activity of each minute.
fn SentTimeline.played_back(self) -> List<Text> {
  var activities = List<Text>()
  for span in @timeline {
    expect minute_of(span.from) == activities.size
    activities.grow_to(minute_of(span.to), span.activity)
  }

  activities
}

test "the timelines explain what was cut, and a full combine that no cart reaches stays stopped" {
  with_server(() => {
    var stranded = 0
    for day in play_seasons().flat_map(season => season) {
      var cutting = 0
      for at, combine in day.report.combines {
        activities = combine.played_back()
        expect combine.minutes.values().sum() == activities.size
        for activity, minutes in combine.minutes {
          expect activities.count(each => each == activity) == minutes
        }

        cutting += activities.count(each => each == "cutting")

        // Carts empty a tank overnight, unless none is sent.
        (evening, morning) = (day.before.machines[at], day.after.machines[at])
        expect combine.name == evening.name
        if evening.holds_tons.units == 6_000 and morning.holds_tons.units == 6_000 {
          expect not activities.has("cutting") and activities.has("no_cart_sent")
          stranded += 1
        }
      }

      // A minute only yields less than 300 kg if it fills a tank or finishes a field.
      expect 290 * cutting <= day.report.cut_tons.units <= 300 * cutting
    }

    expect stranded > 0
  })
}

fn handbook_entry(part: Str) -> SentEntry {
  handbook = json.decode<SentHandbook>(anonymous().get("/handbook").body)
  handbook.parts.first_where(entry => entry.part == part) else panic("the handbook has every part")
}

fn SentReport.activities_of(self, machine: Str) -> List<Text>? {
  (try @combines.first_where(combine => combine.name == machine)).played_back()
}

test "a combine's part fails within the handbook's life, in minutes cut since its first report" {
  with_server(() => {
    var failures = 0
    for season in play_seasons() {
      var worked = Map<(Text, Text), Int>()
      for at, day in season {
        for breakdown in day.report.breakdowns {
          activities = day.report.activities_of(breakdown.machine) else continue
          today = activities[..minute_of(breakdown.from)].count(each => each == "cutting")
          life = worked[(breakdown.machine, breakdown.part)] + today
          entry = handbook_entry(breakdown.part)
          expect entry.shortest_life_minutes <= life <= entry.longest_life_minutes
          failures += 1
        }

        for symptom in day.report.symptoms {
          activities = day.report.activities_of(symptom.machine) else continue
          part = (symptom.machine, symptom.part)
          expect worked.has(part) == (symptom.since_day < at + 1)
          worked[part] =
            worked.get(part).map(sum => sum + activities.count(each => each == "cutting")) else 0
        }
      }
    }

    expect failures >= 12
  })
}

// The carts and the dryer keep up with this combine, so it loses just what it would have cut.
test "an hour of a lone combine's breakdown costs the 18 tons that it cuts in an hour" {
  with_server(() => {
    ann = sign_up("ann")
    coop = found_coop(ann)
    assign(ann, coop, ["combine-2", "cart-1", "cart-2", "cart-3"], ["alder-home", "alder-hill"])
    play(ann, coop, 3)

    // The repair takes nine hours, but the dew falls after 200 minutes of it.
    report = ann.get("{coop}/days/3/report")
    cost = `{"working_minutes":200,"tons":60.000,"tons_per_hour":18.000}`
    expect report.text_at("weather.dew_falls") == "19:15"
    expect report.json_at("breakdowns")
      == `[{"machine":"combine-2","part":"bearing","from":"15:55","to":"00:55","cost":`
        + cost
        + "}]"
    expect report.json_at("breakdown_cost") == cost
      and ann.get(coop).json_at("breakdown_cost") == cost
    expect ann.get("{coop}/days/2/report").json_at("breakdown_cost")
      == `{"working_minutes":0,"tons":0.000}`
  })
}

test "each breakdown takes the handbook's time, shows in the timeline, and is priced by the hour" {
  with_server(() => {
    for day in play_seasons().flat_map(season => season) {
      cutting_ends = day.report.combines[0].played_back().size
      for breakdown in day.report.breakdowns {
        from = minute_of(breakdown.from)
        to = min(from + handbook_entry(breakdown.part).repair_minutes, 24 * 60)
        expect minute_of(breakdown.to) == to % (24 * 60)

        SentCost { working_minutes, tons, tons_per_hour } = breakdown.cost
        work_ends = if breakdown.machine == "dryer" { 24 * 60 } else { cutting_ends }
        expect working_minutes == max(min(to, work_ends) - from, 0)
        expect tons_per_hour
          == if working_minutes == 0 { none } else { tons.mul_div(60, working_minutes, :down) }

        activities = day.report.activities_of(breakdown.machine) else continue
        expect activities[from - 1] == "cutting"
        expect activities[from..from + working_minutes].all(each => each == "breakdown")
        expect activities.get(to) is not some("breakdown")
      }
    }
  })
}

test "an inspection finds a part worn if it fails for a team that plays the same seed and waits" {
  with_server(() => {
    ann = sign_up("ann")
    var saved = 0, silenced = 0
    for seed in seeds[..3] {
      failed = play_season(ann, seed, inspects: false).flat_map(day => day.report.breakdowns)
      for day in play_season(ann, seed, inspects: true) {
        var from = 0
        for inspection in day.report.inspections {
          SentInspection { machine, part, found, .. } = inspection
          if failed.any(each => each.machine == machine and each.part == part) {
            expect found == "worn"
            saved += 1
          }

          entry = handbook_entry(part)
          if found == "harmless" { silenced += 1 }
          to = from
            + entry.inspect_minutes
            + if found == "worn" { entry.replace_minutes } else { 0 }
          expect (minute_of(inspection.from), minute_of(inspection.to)) == (from, to)
          from = to
        }
      }
    }

    expect saved >= 6 and silenced >= 6
  })
}

const alder: List<Text> = ["alder-home"]
const alder_first: List<Text> = ["alder-home", "birch-home"]
const birch_first: List<Text> = ["birch-home", "alder-home"]

// Returns a co-op that has played a day with combine-1 in alder-home, combine-2 in birch-home, one
// list for the first two carts and another for the third.
fn after_a_day_at_home(player: TestClient, two_carts: [Text], third_cart: [Text]) -> Text {
  coop = found_coop(player)
  assign(player, coop, ["combine-1"], ["alder-home"])
  assign(player, coop, ["combine-2"], ["birch-home"])
  assign(player, coop, ["cart-1", "cart-2"], two_carts)
  assign(player, coop, ["cart-3"], third_cart)
  play(player, coop)
  coop
}

test "a combine whose carts are all serving an earlier field is told that they're elsewhere" {
  with_server(() => {
    ann = sign_up("ann")
    coop = after_a_day_at_home(ann, alder_first, alder_first)
    first = ann.get("{coop}/days/1/report")
    expect timeline_of(first, "combine-2") == [
      "moving until 08:30",
      "dew until 10:15",
      "cutting until 10:35",
      "carts_elsewhere until 20:00",
    ]
    expect first.json_at("combines.1.minutes")
      == `{"moving":30,"dew":105,"cutting":20,"carts_elsewhere":565}`
    expect first.json_at("cut_tons") == "181.500" and first.json_at("saved_tons") == "181.424"

    play(ann, coop)
    second = ann.get("{coop}/days/2/report")
    expect timeline_of(second, "combine-2") == [
      "dew until 09:45",
      "cutting until 10:05",
      "carts_elsewhere until 13:30",
      "carts_busy until 13:43",
      "cutting until 19:45",
    ]
    expect second.json_at("saved_tons") == "182.038"

    // It's the same if just one cart lists the field.
    one_lists_it = ann.get("{after_a_day_at_home(ann, alder, alder_first)}/days/1/report")
    for key in ["combines", "cut_tons", "saved_tons"] {
      expect one_lists_it.json_at(key) == first.json_at(key)
    }
  })
}

test "a combine whose field is on no cart's list is told that no cart was sent" {
  with_server(() => {
    ann = sign_up("ann")
    report = ann.get("{after_a_day_at_home(ann, alder, alder)}/days/1/report")
    expect timeline_of(report, "combine-2")[2..]
      == ["cutting until 10:35", "no_cart_sent until 20:00"]
    expect report.json_at("saved_tons") == "175.429"
  })
}

test "putting its field first on one cart's list gets a combine going again" {
  with_server(() => {
    ann = sign_up("ann")
    report = ann.get("{after_a_day_at_home(ann, alder_first, birch_first)}/days/1/report")
    expect not report.contains("carts_elsewhere") and not report.contains("no_cart_sent")
    expect report.int_at("combines.1.minutes.cutting") == 356
    expect report.json_at("saved_tons") == "249.787"
  })
}
