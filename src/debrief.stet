// Looks back on a season once the rain has come, and finds from replays what it could have saved.
import error
import ./coop { Coop }
import ./grain { Kg }
import ./parts { Part, all_parts }
import ./replay { Replay }
import ./report { Cost }
import ./season { DayPlan, Season }
import ./weather { Day, season_days }

// Its costs run to the season's end, where a report's only cover its own day.
pub data Debrief { saved: Kg, plans: List<DayPlan>, breakdown_cost: Cost, noises: List<Lesson> }

// What really became of a noise. `life_left` is none if it was harmless.
pub type Fate =
  | inspected(day: Day, life_left: Size?)
  | broke_down(day: Day, cost: Cost, knock_on: List<KnockOn>)
  | left(life_left: Size?)

// Another part, whose breakdown took a different number of working minutes in a cost's replay.
pub data KnockOn { part: Part, working_minutes: Size, replay_minutes: Size }

pub fn Fate.was_worn(self) -> Bool {
  match self {
    :broke_down(_, _, _) => true
    :inspected(_, life_left) | :left(life_left) => life_left is not none
  }
}

// What there is to learn from one noise. `saved_if_left` and `fails_if_left` are from one replay,
// in which its part is never inspected.
pub data Lesson {
  part: Part,
  since: Day,
  fate: Fate,
  saved_if_left: Kg,
  fails_if_left: Bool,
  choices: List<Choice>,
}

// What the season would have saved, had a part been inspected on this day and no other.
pub data Choice { day: Day, saved: Kg }

// Any gain from stopping for a harmless noise is luck, and so is one for a part that would have
// lasted.
pub fn Lesson.best_day(self) -> Day? {
  claim (result is not none)
    == (@fate.was_worn()
      and @fails_if_left
      and any choice in @choices { choice.saved > @saved_if_left })
  claim if result is some(day) {
    any best in @choices {
      best.day == day and best.saved > @saved_if_left and every other in @choices {
        other.saved < best.saved or (other.saved == best.saved and other.day <= day)
      }
    }
  }

  best = try @choices.max_by(choice => (choice.saved, choice.day))
  if @fate.was_worn() and @fails_if_left and best.saved > @saved_if_left { best.day } else { none }
}

pub fn Debrief.of(coop: Coop) -> Debrief {
  claim succeeds == (coop.season.days_run == season_days and coop.season.plans.size == season_days)
  claim if succeeds {
    result.saved == coop.season.account().stored
      and result.plans == coop.season.plans
      and result.breakdown_cost.working_minutes == coop.season.breakdown_cost.working_minutes
  }

  season = coop.season
  if not season.is_over() {
    fail error.conflict("The debrief comes after the rain.", code: "season_not_over")
  }

  if season.plans.size != season_days {
    fail error.conflict("This season began before plans were kept.", code: "no_debrief")
  }

  history = History.of(coop)
  var noises = List<Lesson>()
  for day in 1..season_days {
    for symptom in history.evenings[day].workshop.symptoms {
      if symptom.since == day { noises.push(history.lesson(symptom.part, day)) }
    }
  }

  kg = history.sparing(all_parts(season.harvest.machines()), 1).saved() - history.real().saved()
  Debrief {
    saved: season.harvest.yard.stored,
    plans: season.plans,
    breakdown_cost: Cost { ..season.breakdown_cost, kg },
    noises,
  }
}

// The season as it was really played. A replay is the same until its one change matters, so it
// starts from that day's `evenings[day - 1]`.
data History { plans: List<DayPlan>, evenings: List<Replay> }

fn History.of(coop: Coop) -> History {
  plans = coop.season.plans
  var replay = Replay.of(Season(coop.terms.farms, coop.terms.seed, coop.season.harvest.timing))
  var evenings: List<Replay> = [replay]
  for plan in plans {
    replay.run_day(plan)
    evenings.push(replay)
  }

  // This would take a change to the game's rules since the season began.
  if replay.harvest != coop.season.harvest { panic("a season's plans replay as it was played") }
  History { plans, evenings }
}

fn History.real(self) -> read Replay { @evenings[season_days] }

// How the season would have ended if these parts had never failed, from this day on.
fn History.sparing(self, parts: [Part], from: Day) -> Replay {
  var replay = copy @evenings[from - 1]
  replay.spare(parts)
  replay.run_to_rain(@plans)
}

fn History.lesson(self, part: Part, since: Day) -> Lesson {
  left_alone = @plans.map(plan => DayPlan {
    ..plan,
    inspections: plan.inspections.filter(each => each != part),
  })

  // Each choice is the same as leaving the part until its day comes, so it branches off there.
  var left = copy @evenings[since], choices = List<Choice>()
  for at in since..season_days {
    var plan = copy @plans[at]
    plan.inspections.push_unique(part)
    if left.would_inspect(part, plan) {
      var tried = copy left
      tried.run_day(plan)
      choices.push(Choice { day: at + 1, saved: tried.run_to_rain(left_alone).saved() })
    }

    left.run_day(left_alone[at])
  }

  Lesson {
    part,
    since,
    fate: @fate_of(part),
    saved_if_left: left.saved(),
    fails_if_left: left.breakdowns.has(part),
    choices,
  }
}

fn History.fate_of(self, part: Part) -> Fate {
  real = @real()
  if real.breakdowns.get(part) is some((day, _)) {
    spared = @sparing([part], day)
    cost = Cost { working_minutes: real.minutes_lost_to(part), kg: spared.saved() - real.saved() }
    return :broke_down(day, cost, knock_ons(part, real, spared))
  }

  match @plans.find_where(plan => plan.inspections.has(part)) {
    some(at) => :inspected(at + 1, @evenings[at].workshop.life_left(part))
    none => :left(real.workshop.life_left(part))
  }
}

fn knock_ons(priced: Part, real: Replay, spared: Replay) -> List<KnockOn> {
  all_parts(real.harvest.machines())
    .map(part => KnockOn {
      part,
      working_minutes: real.minutes_lost_to(part),
      replay_minutes: spared.minutes_lost_to(part),
    })
    .filter(other => other.part != priced and other.working_minutes != other.replay_minutes)
}
