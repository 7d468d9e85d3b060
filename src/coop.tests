import ./demand { Timing }
import ./season { set_season_secrets }
import ./workshop { Secret }

const start = Moment.epoch()
const order = Order.assign(:cart(0), [0])

fn anns_coop() -> Coop {
  Coop(
    Terms { founding_name: "Valley", farms: 2, seed: 1, evening_minutes: 60 },
    "ann",
    "Ann",
    start,
  )
}

test "the plan closes on time, even if the server is late in running the day" {
  var coop = anns_coop()
  coop.change_plan(1, order, start + 1h - 1ms)
  expect coop.change_plan(1, order, start + 1h) fails error.Error { status: 409, .. }
  expect coop.agree("ann", 1, 2, start + 1h) fails error.Error { status: 409, .. }
}

test "an agreed plan stays closed if the clock is set back" {
  var coop = anns_coop()
  coop.agree("ann", 1, 1, start + 30m)
  expect coop.runs_at() == start + 30m
  expect coop.change_plan(1, order, start) fails error.Error { status: 409, .. }
}

test "a newcomer has to agree too, and agreeing twice doesn't stand in for them" {
  var coop = anns_coop()
  coop.join("bo", "Bo")
  for _ in 0..2 { coop.agree("ann", 1, 1, start) }
  expect coop.is_open(start)
  coop.agree("bo", 1, 1, start)
  expect not coop.is_open(start)
}

test "a plan that has closed stays closed through a rename" {
  var coop = anns_coop()
  coop.agree("ann", 1, 1, start + 30m)
  coop.rename("Ridge")
  expect coop.name() == "Ridge" and coop.evening == :agreed(start + 30m)
}

test "a day's report keeps the co-op's name" {
  var coop = anns_coop()
  expect coop.run_day(start + 1h).coop_name == "Valley"
}

test "of all characters, just the controls spoil a name, and white space can't be the whole of it" {
  var spoilers = List<Int>(), blanks = List<Int>()
  for code in 0..=0x10ffff {
    char = Char.of(u32(code)) else continue
    if not is_readable("a{char}b") {
      spoilers.push(code)
    } else if not is_readable("{char}") {
      blanks.push(code)
    }
  }

  expect spoilers == List.filled_by(32, at => at) + List.filled_by(33, at => 0x7f + at)
  expect blanks
    == [0x20, 0xa0, 0x1680]
      + List.filled_by(11, at => 0x2000 + at)
      + [0x2028, 0x2029, 0x202f, 0x205f, 0x3000]
}

// Makes a co-op that has had no orders yet into one that was founded with this timing.
pub fn set_timing(edit coop: Coop, timing: Timing) {
  coop.season = Season(coop.terms.farms, coop.terms.seed, timing)
}

pub fn set_coop_secrets(edit coop: Coop, secret: Secret) {
  set_season_secrets(edit coop.season, secret)
}
