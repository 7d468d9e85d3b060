// A season's debrief, as players are sent it.
import format { Flat }
import json { Json }
import ./coop { Coop }
import ./debrief { Debrief, Fate, KnockOn, Lesson }
import ./field { Field }
import ./grain { Tons, tons }
import ./season { DayPlan }
import ./views { BookingView, CostView, Finding, is_named }

pub data DebriefView is Json {
  saved_tons: Tons,
  plans: List<PlanView>,
  breakdown_cost: CostView,
  noises: List<NoiseView>,
}

spec fn DebriefView.shows(self, debrief: Debrief) -> Bool {
  @saved_tons.units == debrief.saved
    and @breakdown_cost.shows(debrief.breakdown_cost)
    and @noises.size == debrief.noises.size
    and every at, lesson in debrief.noises { @noises[at].shows(lesson) }
}

pub fn DebriefView.of(coop: Coop) -> DebriefView {
  claim if succeeds { last Debrief.of returned debrief and result.shows(debrief) }

  Debrief { saved, plans, breakdown_cost, noises } = Debrief.of(coop)
  fields = coop.season.harvest.fields
  DebriefView {
    saved_tons: tons(saved),
    plans: List.filled_by(plans.size, at => PlanView.of(at + 1, plans[at], fields)),
    breakdown_cost: CostView.of(breakdown_cost),
    noises: noises.map(lesson => NoiseView.of(lesson)),
  }
}

pub data PlanView { day: Int, machines: List<RouteView>, inspections: List<BookingView> }
pub data RouteView { name: Text, fields: List<Text> }

fn PlanView.of(day: Int, plan: DayPlan, fields: [Field]) -> PlanView {
  PlanView {
    day,
    machines: plan.routes.map(((machine, route)) => RouteView {
      name: machine.label(),
      fields: route.map(field => fields[field].name),
    }),
    inspections: plan.inspections.map(part => BookingView.of(part)),
  }
}

pub data NoiseView {
  machine: Text,
  part: Text,
  since_day: Int,
  fate: Flat<FateView>,  // Its fields are sent as the noise's own.
  saved_if_left_tons: Tons,
  fails_if_left: Bool,
  choices: List<ChoiceView>,
  best_day: Int?,
}

pub data ChoiceView { inspect_on: Int, saved_tons: Tons }

spec fn NoiseView.shows(self, lesson: Lesson) -> Bool {
  is_named(lesson.part, @machine, @part)
    and @since_day == lesson.since
    and @fate.value.shows(lesson.fate)
    and @saved_if_left_tons.units == lesson.saved_if_left
    and @fails_if_left == lesson.fails_if_left
    and @best_day == lesson.best_day()
    and (@best_day is none or (@fate.value.found is :worn and @fails_if_left))
    and @choices.size == lesson.choices.size
    and every at, choice in lesson.choices {
      @choices[at].inspect_on == choice.day and @choices[at].saved_tons.units == choice.saved
    }
}

fn NoiseView.of(lesson: Lesson) -> NoiseView {
  claim result.shows(lesson)

  NoiseView {
    machine: lesson.part.machine.label(),
    part: lesson.part.kind.name,
    since_day: lesson.since,
    fate: Flat(FateView.of(lesson.fate)),
    saved_if_left_tons: tons(lesson.saved_if_left),
    fails_if_left: lesson.fails_if_left,
    choices: lesson.choices.map(each => ChoiceView {
      inspect_on: each.day,
      saved_tons: tons(each.saved),
    }),
    best_day: lesson.best_day(),
  }
}

pub type Outcome = inspected | broke_down | left

pub data FateView {
  found: Finding,
  outcome: Outcome,
  day: Int? = none,
  life_left_minutes: Int? = none,
  cost: CostView? = none,
  knock_on: List<KnockOnView>? = none,
}

spec fn FateView.shows(self, fate: Fate) -> Bool {
  (@found is :worn) == (@outcome is :broke_down or @life_left_minutes is not none) and match fate {
    :inspected(day, life) => @outcome is :inspected
      and @day == day
      and @life_left_minutes == life
      and @cost is none
      and @knock_on is none
    :broke_down(day, cost, knock_on) => @outcome is :broke_down
      and @day == day
      and @life_left_minutes is none
      and @cost is some(shown)
      and shown.shows(cost)
      and @knock_on is some(listed)
      and listed.size == knock_on.size
      and every at, other in knock_on { listed[at].shows(other) }
    :left(life) => @outcome is :left
      and @day is none
      and @life_left_minutes == life
      and @cost is none
      and @knock_on is none
  }
}

fn FateView.of(fate: Fate) -> FateView {
  claim result.shows(fate)

  found: Finding = if fate.was_worn() { :worn } else { :harmless }
  match fate {
    :inspected(day, life) => FateView { found, outcome: :inspected, day, life_left_minutes: life }
    :broke_down(day, cost, knock_on) => FateView {
      found,
      outcome: :broke_down,
      day,
      cost: CostView.of(cost),
      knock_on: knock_on.map(other => KnockOnView.of(other)),
    }
    :left(life) => FateView { found, outcome: :left, life_left_minutes: life }
  }
}

pub data KnockOnView { machine: Text, part: Text, working_minutes: Int, replay_minutes: Int }

spec fn KnockOnView.shows(self, other: KnockOn) -> Bool {
  is_named(other.part, @machine, @part)
    and @working_minutes == other.working_minutes
    and @replay_minutes == other.replay_minutes
}

fn KnockOnView.of(other: KnockOn) -> KnockOnView {
  claim result.shows(other)

  KnockOn { part, working_minutes, replay_minutes } = other
  KnockOnView {
    machine: part.machine.label(),
    part: part.kind.name,
    working_minutes,
    replay_minutes,
  }
}
