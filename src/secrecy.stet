// Proves that players can't learn the game's secrets from a view or a refusal: which parts are
// worn, whether a noise is harmless, how long a part has left, and the seed that decides them all.
// Nothing calls this code.
import error
import ./coop { Coop, ReadableName }
import ./coop_view { CoopSummary, CoopView }
import ./debrief_view { DebriefView }
import ./plan { PlanChange }
import ./report { Report }
import ./report_view { ReportView }
import ./season { Season }
import ./weather { Day, season_days }

// These two list what players may know, so a field that's added later is a secret until it's here.
spec fn coops_look_alike(a: Coop, b: Coop) -> Bool {
  a.terms.founding_name == b.terms.founding_name
    and a.renamed_to == b.renamed_to
    and a.terms.farms == b.terms.farms
    and a.terms.evening_minutes == b.terms.evening_minutes
    and (a.terms.seed == b.terms.seed or a.season.days_run < season_days)
    and a.invitation == b.invitation
    and a.neighbors == b.neighbors
    and a.evening == b.evening
    and a.revision == b.revision
    and seasons_look_alike(a.season, b.season)
}

spec fn seasons_look_alike(a: Season, b: Season) -> Bool {
  a.forecast == b.forecast
    and a.days_run == b.days_run
    and identical(a.harvest, b.harvest)
    and a.breakdown_cost == b.breakdown_cost
    and a.workshop.symptoms == b.workshop.symptoms
    and a.workshop.booked == b.workshop.booked
}

pub proof fn views_keep_secrets(a: Coop, b: Coop, id: Str, report: Report) {
  require coops_look_alike(a, b)
  claim if CoopView.of(id, a) returns first and CoopView.of(id, b) returns second {
    identical(first, second)
  }

  claim identical(CoopSummary.of(id, a), CoopSummary.of(id, b))
  claim if ReportView.of(report, a) returns first and ReportView.of(report, b) returns second {
    identical(first, second)
  }
}

// The debrief tells the secrets, so until the season is over every co-op refuses it alike.
pub fn debrief_keeps_secrets(a: Coop, b: Coop) -> ProofOnly<Bool> fails nothing {
  proved require a.season.days_run < season_days and b.season.days_run < season_days
  claim result

  var first: error.Error? = none, second: error.Error? = none
  _ = DebriefView.of(a) catch refusal { first = refusal }
  _ = DebriefView.of(b) catch refusal { second = refusal }
  proof_only(first is not none and identical(first, second))
}

// In each of the next three, both co-ops refuse in the same words, or both accept. Either way they
// still look alike, so no run of requests can tell them apart.
pub fn planning_keeps_secrets(
  edit a: Coop,
  edit b: Coop,
  member: Str,
  day: Day,
  change: PlanChange,
  now: Moment,
) -> ProofOnly<Bool> fails nothing {
  proved require coops_look_alike(a, b)
  claim result and coops_look_alike(a, b) by { cases change }

  var first: error.Error? = none, second: error.Error? = none
  plan.apply(edit a, member, day, change, now) catch refusal { first = refusal }
  plan.apply(edit b, member, day, change, now) catch refusal { second = refusal }

  // Without this step, the case of an agreement is only proved by `--thorough`.
  prove if change is :agree(_) { a.neighbors == b.neighbors }
  proof_only(identical(first, second))
}

pub fn joining_keeps_secrets(edit a: Coop, edit b: Coop, member: Str, name: Str) -> ProofOnly<Bool>
    fails nothing {
  proved require coops_look_alike(a, b)
  claim result and coops_look_alike(a, b)

  var first: error.Error? = none, second: error.Error? = none
  a.join(member, name) catch refusal { first = refusal }
  b.join(member, name) catch refusal { second = refusal }
  proof_only(identical(first, second))
}

pub fn renaming_keeps_secrets(edit a: Coop, edit b: Coop, name: ReadableName) fails nothing {
  proved require coops_look_alike(a, b)
  claim coops_look_alike(a, b)

  a.rename(name)
  b.rename(name)
}
