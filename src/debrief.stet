// Looks back on a season once the rain has come, and finds from replays what it could have saved.
import error
import ./coop { Coop }
import ./grain { Kg }
import ./parts { Part, all_parts }
import ./replay { Replay }
import ./report { Cost }
import ./season { DayPlan, Season, working_minutes }
import ./weather { Day, season_days }
import ./workshop { Breakdown }

// Its costs run to the rain, where a report's only cover its own day.
pub data Debrief { saved: Kg, plans: List<DayPlan>, breakdown_cost: Cost, noises: List<Lesson> }

// What really became of a noise. `life_left` is none if it was harmless.
pub type Fate =
  | inspected(day: Day, life_left: Size?)
  | broke_down(day: Day, cost: Cost, knock_on: List<KnockOn>)
  | left(life_left: Size?)

// Another part, whose breakdown took a different number of working minutes in a cost's replay.
pub data KnockOn { part: Part, working_minutes: Size, replay_minutes: Size }

pub fn Fate.was_worn(self) -> Bool {
  match self {
    :broke_down(_, _, _) => true
    :inspected(_, life_left) | :left(life_left) => life_left is not none
  }
}

// What there is to learn from one noise. `saved_if_left` and `fails_if_left` are from one replay,
// in which its part is never inspected.
pub data Lesson {
  part: Part,
  since: Day,
  fate: Fate,
  saved_if_left: Kg,
  fails_if_left: Bool,
  choices: List<Choice>,
}

// What the season would have saved, had a part been inspected on this day and no other.
pub data Choice { day: Day, saved: Kg }

// Any gain from stopping for a harmless noise is luck, and so is one for a part that would have
// lasted.
pub fn Lesson.best_day(self) -> Day? {
  claim (result is not none)
    == (@fate.was_worn()
      and @fails_if_left
      and any choice in @choices { choice.saved > @saved_if_left })
  claim if result is some(day) {
    any best in @choices {
      best.day == day and best.saved > @saved_if_left and every other in @choices {
        other.saved < best.saved or (other.saved == best.saved and other.day <= day)
      }
    }
  }

  best = try @choices.max_by(choice => (choice.saved, choice.day))
  if @fate.was_worn() and @fails_if_left and best.saved > @saved_if_left { best.day } else { none }
}

pub fn Debrief.of(coop: Coop) -> Debrief {
  claim succeeds == (coop.season.days_run == season_days and coop.season.plans.size == season_days)
  claim if succeeds {
    result.saved == coop.season.account().stored
      and result.plans == coop.season.plans
      and result.breakdown_cost.working_minutes == coop.season.breakdown_cost.working_minutes
  }

  season = coop.season
  if not season.is_over() {
    fail error.conflict("The debrief comes after the rain.", code: "season_not_over")
  }

  if season.plans.size != season_days {
    fail error.conflict("This season began before plans were kept.", code: "no_debrief")
  }

  history = History.of(coop)
  var noises = List<Lesson>()
  for day in 1..season_days {
    for symptom in history.evenings[day].workshop.symptoms {
      if symptom.since == day { noises.push(history.lesson(symptom.part, day)) }
    }
  }

  kg = history.gain_by_sparing(all_parts(season.harvest.machines()), 1)
  Debrief {
    saved: season.harvest.yard.stored,
    plans: season.plans,
    breakdown_cost: Cost { ..season.breakdown_cost, kg },
    noises,
  }
}

// The season as it was really played. A replay is the same until its one change matters, so it
// starts from that day's `evenings[day - 1]`.
data History {
  plans: List<DayPlan>,
  evenings: List<Replay>,
  breakdowns: Map<Part, (Day, Breakdown)>,
}

fn History.of(coop: Coop) -> History {
  plans = coop.season.plans
  var replay = Replay.of(Season(coop.terms.farms, coop.terms.seed, coop.season.harvest.timing))
  var evenings: List<Replay> = [replay], breakdowns = Map<Part, (Day, Breakdown)>()
  for at, plan in plans {
    for breakdown in replay.run_day(plan) { breakdowns[breakdown.part] = (at + 1, breakdown) }
    evenings.push(replay)
  }

  // This would take a change to the game's rules since the season began.
  if replay.harvest != coop.season.harvest { panic("a season's plans replay as it was played") }
  History { plans, evenings, breakdowns }
}

// How much more would have been saved if these parts had never failed, from this day on.
fn History.gain_by_sparing(self, parts: [Part], from: Day) -> Int {
  var replay = copy @evenings[from - 1]
  replay.spare(parts)
  replay.saved_by_rain(@plans) - @evenings[season_days].harvest.yard.stored
}

fn History.lesson(self, part: Part, since: Day) -> Lesson {
  left_alone = @plans.map(plan => DayPlan {
    ..plan,
    inspections: plan.inspections.filter(each => each != part),
  })

  // Each choice is the same as leaving the part until its day comes, so it branches off there.
  var left = copy @evenings[since], choices = List<Choice>(), fails_if_left = false
  for at in since..season_days {
    var plan = copy @plans[at]
    plan.inspections.push_unique(part)
    if left.would_inspect(part, plan) {
      var tried = copy left
      _ = tried.run_day(plan)
      choices.push(Choice { day: at + 1, saved: tried.saved_by_rain(left_alone) })
    }

    if left.run_day(left_alone[at]).any(each => each.part == part) { fails_if_left = true }
  }

  Lesson {
    part,
    since,
    fate: @fate_of(part),
    saved_if_left: left.harvest.yard.stored,
    fails_if_left,
    choices,
  }
}

fn History.fate_of(self, part: Part) -> Fate {
  if @breakdowns.get(part) is some((day, breakdown)) {
    minutes = working_minutes(breakdown, @evenings[0].forecast[day - 1])
    return :broke_down(
      day,
      Cost { working_minutes: minutes, kg: @gain_by_sparing([part], day) },
      [],
    )
  }

  match @plans.find_where(plan => plan.inspections.has(part)) {
    some(at) => :inspected(at + 1, @evenings[at].workshop.life_left(part))
    none => :left(@evenings[season_days].workshop.life_left(part))
  }
}
