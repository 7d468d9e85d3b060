// Works through a day, a minute at a time. A real day, the reruns that price its breakdowns and a
// debrief's replays all run this same code.
import ./harvest { Conditions, Harvest, Work, is_cut_by }
import ./machine { Activity, Machine, StopCause, Stops }
import ./timeline { Timeline }
import ./weather { Minute, Weather, minutes_per_day }
import ./workshop { Breakdown, Inspection, Workshop, has_symptom }

// There's a timeline for each combine, up to when cutting ends. The breakdowns are in the order
// that they happened.
pub data WorkedDay { timelines: List<Timeline>, breakdowns: List<Breakdown> }

// Runs the machines from 08:00 to 08:00 on their standing orders. Each minute wears the parts of
// those that worked in it, and a part that fails stops its machine from the next. The workshop has
// already made this morning's `inspections`, so here they only hold machines up. It's left to the
// caller to listen for new symptoms afterward.
pub fn work_day(
  edit harvest: Harvest,
  edit workshop: Workshop,
  weather: Weather,
  inspections: [Inspection],
) -> WorkedDay {
  claim harvest.crop == old harvest.crop and result.timelines.size == harvest.combines.size
  claim harvest.yard.stored >= old harvest.yard.stored
    and harvest.yard.heated >= old harvest.yard.heated
  claim every timeline in result.timelines { timeline.minutes() == weather.cutting_ends }
  claim every breakdown in result.breakdowns { has_symptom(old workshop.symptoms, breakdown.part) }
  claim every breakdown in result.breakdowns { breakdown.lasts_its_repair() }
  claim Harvest.run_minute.calls.size == minutes_per_day
  claim before Harvest.run_minute(_, now) {
    now.minute == Harvest.run_minute.calls.size and now.weather == weather
  }

  claim every minute in 0..weather.cutting_ends {
    is_recorded(result.timelines, minute, Harvest.run_minute.calls[minute].result)
  }

  // Parts wear once in each minute, on the machines that ran in it.
  claim Workshop.wear.calls.size == minutes_per_day
  claim before Workshop.wear(_, running, minute) {
    minute == Workshop.wear.calls.size
      and last Harvest.run_minute returned work
      and running == work.running
  }

  claim is_cut_by((old harvest).standing() - harvest.standing(), cutting_minutes(result.timelines))

  var timelines = List.filled(harvest.combines.size, Timeline()), breakdowns = List<Breakdown>()
  for minute in 0..minutes_per_day {
    invariant every timeline in timelines {
      timeline.minutes() == min(minute, weather.cutting_ends)
    }

    invariant Harvest.run_minute.calls.size == minute
    invariant every earlier in 0..min(minute, weather.cutting_ends) {
      is_recorded(timelines, earlier, Harvest.run_minute.calls[earlier].result)
    }

    invariant is_cut_by((old harvest).standing() - harvest.standing(), cutting_minutes(timelines))

    stops = stops_at(minute, inspections, breakdowns)
    work = harvest.run_minute(Conditions { weather, minute, stops })
    breakdowns += workshop.wear(work.running, minute)
    if minute < weather.cutting_ends { add_minute(edit timelines, work.activities) }
  }

  WorkedDay { timelines, breakdowns }
}

pub spec fn cutting_minutes(timelines: [Timeline]) -> Int {
  timelines.sum(timeline => timeline.minutes_of(:cutting))
}

pub spec fn is_recorded(timelines: [Timeline], minute: Int, step: Work?) -> Bool {
  step is some(work)
    and work.activities.size == timelines.size
    and every at, timeline in timelines { timeline.at(minute) == work.activities[at] }
}

fn stops_at(minute: Minute, inspections: [Inspection], breakdowns: [Breakdown]) -> Stops {
  // A machine stands idle until its last inspection is over and its repair is done, and no longer.
  claim every machine: Machine {
    result.has(machine)
      == (inspections.any(each => each.part.machine == machine and minute < each.to)
        or breakdowns.any(each => each.part.machine == machine and minute < each.to))
  }

  var causes = List<(Machine, StopCause)>()
  for inspection in inspections {
    if minute < inspection.to { causes.push((inspection.part.machine, :inspection)) }
  }

  for breakdown in breakdowns {
    if minute < breakdown.to { causes.push((breakdown.part.machine, :breakdown)) }
  }

  Stops(causes)
}

fn add_minute(edit timelines: [Timeline], activities: [Activity]) {
  require timelines.size == activities.size
  claim every at in 0..timelines.size {
    timelines[at].minutes() == (old timelines)[at].minutes() + 1
  }

  claim every at, was in old timelines {
    timelines[at].at(was.minutes()) == activities[at]
      and every minute in 0..was.minutes() { timelines[at].at(minute) == was.at(minute) }
  }

  claim cutting_minutes(timelines) == cutting_minutes(old timelines) + activities.count_of(:cutting)

  for at, activity in activities { timelines[at].add_minute(activity) }
}
