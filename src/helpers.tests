// What the HTTP tests share. They run the real server on a simulated network, disk and clock.
import json { Json }
import server/scenarios { Reply, TestClient, anonymous, as_user, day, move_clock, start, wait }
import ./main

pub fn with_server(scenario: fn()) { scenarios.run(main.main, scenario) }

// The folders of test/old_data, each named for the earlier build that saved it on 2027-01-09. A
// scene can't check a real password's hash, so Ann goes on with the session that's in each.
pub table OldData         | session: Str {
  // This build took any name, and her co-op's is " ". It has played a day on seed 1, with combine-1
  // in alder-home, combine-2 in birch-home and both of those on each cart's list.
  without_carts_elsewhere | "s_b9f8387e59f0eb1b702f1f9422980c10"
  // She gave two co-ops the orders of debrief_view.tests' `usual_coop`, and ran a day in the first.
  without_plans           | "s_be14b6f08eb1edf7db08e5f9d50cefba"
  // She founded three co-ops on seed 115, and ran 0, 1 and 6 days of timing.tests' move.
  with_old_timing         | "s_d87af24fffd55ab1b21da70b439d02bf"
}

const old_files: [(Str, [u8])] = embed "../test/old_data/"

// Starts the server on one of those folders, later that same day, and passes Ann to the scenario.
pub fn with_old_data(folder: OldData, scenario: fn(TestClient)) {
  scenarios.run(
    main.main,
    autostart: false,
    settings: ["DATA={folder.name}"],
    files: old_files,
    () => {
      move_clock(day * -51)  // from March 1
      start([])
      scenario(as_user("ann").with_header("authorization", "Bearer {folder.session}"))
    },
  )
}

pub fn sign_up(name: Str) -> TestClient {
  as_user(name).with_login(anonymous().post("/join", "name={name}&password={name}+password", :form))
}

// Returns the path of a new co-op.
pub fn found_coop(founder: TestClient, farms: Int = 2, seed: Int = 1) -> Text {
  body = json.object().put("name", founder.name).put("farms", farms).put("seed", seed).finish()
  "/coops/{founder.post("/coops", body).text_at("id")}"
}

pub fn invite(neighbor: TestClient, coop: Str, newcomer: TestClient) -> Reply {
  newcomer.post("{coop}/neighbors", neighbor.get("{coop}/invitation").body)
}

// The combines and carts of a co-op with two or three farms.
pub const small_fleet: [Str] = ["combine-1", "combine-2", "cart-1", "cart-2", "cart-3"]
pub const home_fields: List<Text> = ["alder-home", "birch-home"]

// Gives each of these machines the same list of fields, from the day `on`.
pub fn assign(player: TestClient, coop: Str, machines: [Str], fields: [Text], on: Int = 1) {
  body = json.object().put("fields", fields).finish()
  for machine in machines {
    expect player.put("{coop}/days/{on}/machines/{machine}", body).status() == 200
  }
}

// Agrees to the plan as it is now.
pub fn agree(neighbor: TestClient, coop: Str) -> Reply {
  seen = neighbor.get(coop)
  body = json.object().put("revision", seen.int_at("revision")).finish()
  neighbor.put("{coop}/days/{seen.int_at("day")}/ready", body)
}

// The day that's being planned, once one that's due has had time to run.
pub fn day_soon(neighbor: TestClient, coop: Str) -> Int {
  wait(2s)
  neighbor.get(coop).int_at("day")
}

// Agrees to each of the next few days, and sees it run. Any other neighbors have to be ready. A
// booking is a day and a part, such as "cart-2/hose".
pub fn play(player: TestClient, coop: Str, days: Int = 1, bookings: [(Int, Text)] = []) {
  for _ in 0..days {
    next = player.get(coop).int_at("day")
    for (on, part) in bookings {
      if on == next {
        expect player.put("{coop}/days/{on}/inspections/{part}", "").status() == 200
      }
    }

    expect agree(player, coop).status() == 200
    if next < 6 {
      expect day_soon(player, coop) == next + 1
    } else {
      wait(2s)
      expect not player.get(coop).contains("runs_at")
    }
  }
}

pub fn refusal(reply: Reply) -> Text { "{reply.status()} {reply.text_at("error")}" }

// These aren't the server's types, so a renamed or misplaced field is noticed.
pub type SentTons = Decimal(3)
pub data SentCost { working_minutes: Int, tons: SentTons, tons_per_hour: SentTons? }
pub data SentTimeline is Json { name: Text, minutes: Map<Text, Int>, timeline: List<SentSpan> }
pub data SentSpan { from: Text, to: Text, activity: Text }

pub fn timeline_of(report: Reply, combine: Str) -> List<Text> {
  combines = json.decode<List<SentTimeline>>(report.json_at("combines"))
  sent = combines.first_where(each => each.name == combine) else panic("a report has every combine")
  sent.timeline.map(span => "{span.activity} until {span.to}")
}
