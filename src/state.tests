// These tests break each rule in `State.rules` on purpose. The routes never do, so nothing else
// would notice if a rule were weakened or removed.
import ./coop { Terms }
import ./parts { Part }
import ./workshop { Breakdown }

fn founded_by(member: Str, seed: u32 = 1) -> Coop {
  Coop(
    Terms { founding_name: "Valley", farms: 2, seed, evening_minutes: 60 },
    member,
    member,
    Moment.epoch(),
  )
}

fn with_anns_coop() -> State {
  var state = State {}
  state.coops.insert("valley", founded_by("ann"))
  state
}

fn is_allowed(
  before: State,
  user_id: Str,
  make_edit: fn(edit State),
  after_minutes: Int = 0,
) -> Bool {
  var after = copy before, tx = saved_state.fake_tx(user_id, Moment.epoch() + 1m * after_minutes)
  make_edit(edit after)
  saved_state.run_rules(before, after, edit tx)
  tx.broken_rule is none
}

test "only a neighbor changes a co-op" {
  expect is_allowed(with_anns_coop(), "ann", state => state.coops.remove("valley"))
  expect not is_allowed(with_anns_coop(), "bo", state => state.coops.remove("valley"))
}

// Runs Ann's next day, as the server would this many hours in.
fn run_at(edit state: State, hour: Int) {
  var tx = saved_state.fake_tx("", Moment.epoch() + 1h * hour)
  run_day(edit state, edit tx, "valley")
}

test "days run in order, each after its evening and with a report" {
  before = with_anns_coop()
  expect is_allowed(before, "", state => run_at(edit state, 1), after_minutes: 60)
  expect not is_allowed(before, "ann", state => run_at(edit state, 1), after_minutes: 59)
  expect not is_allowed(
    before,
    "",
    state => for hour in 1..=2 { run_at(edit state, hour) },
    after_minutes: 120,
  )
  expect not is_allowed(before, "", state => {
    run_at(edit state, 1)
    state.reports.clear()
  }, after_minutes: 60)
}

test "a report never changes, and lasts as long as its co-op" {
  var before = with_anns_coop()
  run_at(edit before, 1)
  tx = saved_state.fake_tx("ann", Moment.epoch())
  expect is_allowed(before, "ann", state => {
    state.leave(tx, "valley") catch _ { panic("Ann is a neighbor") }
    expect state.reports.size() == 0
  })

  expect not is_allowed(before, "ann", state => state.reports.remove(("valley", 1)))
  expect not is_allowed(before, "ann", state => {
    _ = state.reports.update(("valley", 1), report => report.closing.stored += 1)
  })
}

test "a part only fails if the day before's report had its symptom" {
  belt = Breakdown { part: Part { machine: :combine(0), kind: :belt }, from: 1, to: 2 }
  expect not is_allowed(with_anns_coop(), "", state => {
    run_at(edit state, 1)
    _ = state.reports.update(("valley", 1), report => report.breakdowns.push(belt))
  }, after_minutes: 60)
}

test "grain only moves when a day runs, and as its report says" {
  before = with_anns_coop()
  expect not is_allowed(
    before,
    "ann",
    state => state.coops.put("valley", founded_by("ann", seed: 2)),
  )
  is_opening = each(true, false)
  expect not is_allowed(before, "", state => {
    run_at(edit state, 1)
    _ = state.reports.update(("valley", 1), report => {
      if is_opening { report.opening.stored += 1 } else { report.closing.stored += 1 }
    })
  }, after_minutes: 60)
}

test "a report opens with the account that the day before's closed with" {
  var before = with_anns_coop()
  run_at(edit before, 1)
  expect is_allowed(before, "", state => run_at(edit state, 2), after_minutes: 120)
  _ = before.reports.update(("valley", 1), report => report.closing.stored += 1)
  expect not is_allowed(before, "", state => run_at(edit state, 2), after_minutes: 120)
}

test "a member is in at most 50 co-ops" {
  var state = State {}, tx = saved_state.fake_tx("ann", Moment.epoch())
  for _ in 0..50 { _ = state.add_coop(edit tx, founded_by("ann")) }
  expect state.add_coop(edit tx, founded_by("ann")) fails error.Error { status: 409, .. }
}

test "a removed member's co-op is deleted, and nobody else's is" {
  var state = with_anns_coop(), tx = saved_state.fake_tx("ann", Moment.epoch())
  state.coops.insert("ridge", founded_by("bo"))
  state.remove_member(edit tx, "ann")
  expect state.coops.all().keys() == ["ridge"]
}

test "joining counts toward the 50 co-ops too" {
  var state = with_anns_coop(), tx = saved_state.fake_tx("bo", Moment.epoch())
  for _ in 0..50 { _ = state.add_coop(edit tx, founded_by("bo")) }
  invitation = state.coop_of("ann", "valley").invitation
  expect state.join(tx, "valley", invitation, "bo") fails error.Error { status: 409, .. }
}
