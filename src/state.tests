// These tests break each rule in `State.rules` on purpose. The routes never do, so nothing else
// would notice if a rule were weakened or removed.
import ./coop { Terms }

fn founded_by(member: Str) -> Coop {
  Coop(Terms { name: "Valley", farms: 2, seed: 1 }, member, member)
}

fn with_anns_coop() -> State {
  var state = State {}
  state.coops.insert("valley", founded_by("ann"))
  state
}

fn is_allowed(before: State, user_id: Str, make_edit: fn(edit State)) -> Bool {
  var after = copy before, tx = saved_state.fake_tx(user_id, Moment.epoch())
  make_edit(edit after)
  saved_state.run_rules(before, after, edit tx)
  tx.broken_rule is none
}

test "only a neighbor changes a co-op" {
  expect is_allowed(with_anns_coop(), "ann", state => state.coops.remove("valley"))
  expect not is_allowed(with_anns_coop(), "bo", state => state.coops.remove("valley"))
}

test "a member is in at most 50 co-ops" {
  var state = State {}, tx = saved_state.fake_tx("ann", Moment.epoch())
  for _ in 0..50 { _ = state.add_coop(edit tx, founded_by("ann")) }
  expect state.add_coop(edit tx, founded_by("ann")) fails error.Error { status: 409, .. }
}

test "a removed member's co-op is deleted, and nobody else's is" {
  var state = with_anns_coop(), tx = saved_state.fake_tx("ann", Moment.epoch())
  state.coops.insert("ridge", founded_by("bo"))
  state.remove_member(edit tx, "ann")
  expect state.coops.all().keys() == ["ridge"]
}

test "joining counts toward the 50 co-ops too" {
  var state = with_anns_coop(), tx = saved_state.fake_tx("bo", Moment.epoch())
  for _ in 0..50 { _ = state.add_coop(edit tx, founded_by("bo")) }
  invitation = state.coop_of("ann", "valley").invitation
  expect state.join(tx, "valley", invitation, "bo") fails error.Error { status: 409, .. }
}
