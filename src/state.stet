// The stored data, who may reach it, and the rules that every change to it has to pass. The tables
// are private, so a route can only get a co-op by saying who is asking.
import error
import server/http { SignedIn }
import server/jobs
import server/saved_state { Tx }
import server/store
import ./coop { Coop }
import ./report { Report }
import ./workshop { has_symptom }

const max_coops_per_member = 50

data CoopIndexes { member: store.Index<Text>, runs_at: store.Due }

CoopIndexes is store.Indexes<Text, Coop> {
  fn add_keys(edit self, _id: Text, coop: Coop) {
    for neighbor in coop.neighbors { @member.add(neighbor.member) }
    @runs_at.add(coop.runs_at())
  }
}

pub type State {
  coops: store.Table<Text, Coop, store.InMemory, CoopIndexes> = store.Table(),
  reports: store.Table<(Text, Int), Report> = store.Table(),  // by co-op and day
}

pub State is store.Tables

pub const database = saved_state.Database<State>.new()

// Someone else's co-op gets 404, as if it didn't exist.
fn State.coop_of(self, member: Str, id: Str) -> Coop {
  claim if succeeds { result.has_neighbor(member) }

  coop = error.found(@coops.get(id))
  if not coop.has_neighbor(member) { fail error.not_found() }
  coop
}

pub fn State.coop(self, caller: SignedIn<Text>, id: Str) -> Coop {
  claim if succeeds { result.has_neighbor(caller.id) }

  @coop_of(caller.id, id)
}

pub fn State.report(self, caller: SignedIn<Text>, id: Str, day: Int) -> Report {
  claim if succeeds {
    @coops.row(id) is some(coop) and coop.has_neighbor(caller.id)
  }

  _ = @coop_of(caller.id, id)
  error.found(@reports.get((id, day)))
}

// Returns the caller's co-ops with their ids, the oldest first.
pub fn State.coops_of(self, caller: SignedIn<Text>) -> List<(Text, Coop)> {
  @coops.all_with_key(it => it.member, caller.id).to_list()
}

fn State.check_quota(self, member: Str) {
  if @coops.count_by(it => it.member, member) >= max_coops_per_member {
    fail error.conflict("You're in too many co-ops. Leave one first.", code: "too_many_coops")
  }
}

// Returns the new co-op's id.
pub fn State.add_coop(edit self, edit tx: Tx, take coop: Coop) -> Text {
  @check_quota(tx.user_id)
  id = tx.new_id()
  @coops.insert(id, coop)
  id
}

// Edits one of the caller's co-ops, and returns it as it is afterward.
pub fn State.change_coop(
  edit self,
  tx: Tx,
  id: Str,
  change: fn(edit Coop) fails error.Error,
) -> Coop {
  var coop = @coop_of(tx.user_id, id)
  change(edit coop)
  @coops.put(id, coop)
  coop
}

// A wrong invitation gets 404, as if there were no such co-op.
pub fn State.join(edit self, tx: Tx, id: Str, invitation: Str, name: Str) -> Coop {
  claim if succeeds { result.is_invitation(invitation) }

  var coop = error.found(@coops.get(id))
  if not coop.is_invitation(invitation) { fail error.not_found() }
  coop.join(tx.user_id, name)
  @check_quota(tx.user_id)
  @coops.put(id, coop)
  coop
}

// The last neighbor to leave takes the co-op with them.
pub fn State.leave(edit self, tx: Tx, id: Str) {
  var coop = @coop_of(tx.user_id, id)
  coop.leave(tx.user_id, tx.now)
  if coop.neighbors.is_empty() {
    @coops.remove(id)
    _ = @reports.remove_range(:under(id))
  } else {
    @coops.put(id, coop)
  }
}

// Runs each co-op's next day when its evening ends, until the server stops.
pub fn run_days() {
  jobs.when_due(database, state => state.coops.times(it => it.runs_at), run_day)
}

fn run_day(edit state: State, edit tx: Tx, id: Str) {
  var coop = state.coops.get(id) else panic("a co-op that's due is there")
  report = coop.run_day(tx.now)
  state.reports.insert((id, report.weather.day), report)
  state.coops.put(id, coop)
}

// The library calls this as the member whose account was deleted.
pub fn State.remove_member(edit self, edit tx: Tx, _member_id: Str) {
  State { coops: _, reports: _ } = self  // A new table won't compile until it's listed here.
  for id in @coops.all_with_key(it => it.member, tx.user_id).keys() {
    invariant every key: (Text, Int) {
      @reports.row(key) is none or identical(@reports.row(key), (old self).reports.row(key))
    }

    @leave(tx, id)
  }
}

pub State is saved_state.Stored {
  keeps_members = true

  // This runs after every change, whichever route or job made it. If a rule is broken, nothing is
  // saved.
  fn rules(before: State, after: State, edit tx: Tx) {
    State { coops, reports } = after  // A new table won't compile until it's listed here.

    // Someone who is joining is a neighbor afterward, and someone who is leaving was one before.
    by_neighbor = coops.all_changes(before.coops, (_, was, now) => {
      was?.has_neighbor(tx.user_id) == true
        or now?.has_neighbor(tx.user_id) == true
        or (days_run(now) > days_run(was) and now?.neighbors == was?.neighbors)
    })

    kept_by_neighbor =
      tx.keeps_rule("only a neighbor changes a co-op, apart from running its days", by_neighbor)
    proved require kept_by_neighbor

    in_turn = coops.all_changes(before.coops, (id, was, now) => {
      now is none
        or days_run(now) == days_run(was)
        or (days_run(now) == days_run(was) + 1
          and was?.is_open(tx.now) == false
          and reports.has((id, days_run(now))))
    })

    kept_in_turn =
      tx.keeps_rule("days run in order, each after its evening and with a report", in_turn)
    proved require kept_in_turn

    are_final = reports.all_changes(before.reports, ((id, _), was, now) => {
      was is none or (now is none and not coops.has(id))
    })

    kept_are_final =
      tx.keeps_rule("a report never changes, and lasts as long as its co-op", are_final)
    proved require kept_are_final

    carries_on = coops.all_changes(before.coops, (id, was, now) => {
      opening = was?.season.account() else return true
      closing = now?.season.account() else return true
      if days_run(now) == days_run(was) { return closing == opening }
      reports.get((id, days_run(now))) is some(report)
        and report.opening == opening
        and report.closing == closing
    })

    kept_carries_on =
      tx.keeps_rule("grain only moves when a day runs, and as its report says", carries_on)
    proved require kept_carries_on

    were_warned = reports.all_changes(before.reports, ((id, day), _, now) => {
      report = now else return true
      warnings = before.reports.get((id, day - 1))?.symptoms else []
      report.breakdowns.all(breakdown => has_symptom(warnings, breakdown.part))
    })

    tx.guard_rule("a part only fails if the day before's report had its symptom", were_warned)

    follow_on = reports.all_changes(before.reports, ((id, day), _, now) => {
      report = now else return true
      day == 1 or before.reports.get((id, day - 1))?.closing == report.opening
    })

    tx.guard_rule("a report opens with the account that the day before's closed with", follow_on)

    // Those two rules are proved as well, from a fact about stored rows that every change keeps.
    if not tx.skips_proof {
      proved require if before.matches_reports() { after.matches_reports() }
      proved require if before.matches_reports() { were_warned }
      proved require if before.matches_reports() { follow_on }
    }
  }
}

// Each co-op's symptoms and grain are as its latest report gave them.
spec fn State.matches_reports(self) -> Bool {
  every id: Text {
    if @coops.row(id) is some(coop) {
      season = coop.season
      if season.days_run == 0 {
        season.workshop.symptoms.is_empty()
      } else {
        @reports.row((id, season.days_run)) is some(report)
          and report.symptoms == season.workshop.symptoms
          and season.has_account(report.closing)
      }
    }
  }
}

pub proof fn new_state_matches_reports() { claim State {}.matches_reports() }

fn days_run(coop: Coop?) -> Int { coop?.season.days_run else 0 }
