// Prices a day's breakdowns for its report, by running the day again without them.
import ./grain { Kg }
import ./harvest { Harvest }
import ./machine { Machine }
import ./parts { Part }
import ./report { Cost }
import ./weather { Minute, Weather, minutes_per_day }
import ./workday { work_day }
import ./workshop { Breakdown, Inspection, Workshop }

// A day as it stood at the start, so that it can be run again.
pub data Morning {
  harvest: Harvest,
  workshop: Workshop,
  weather: Weather,
  inspections: List<Inspection>,
}

// What these breakdowns cost together, on a day that ended with this much `stored`.
pub fn Morning.total_cost(self, breakdowns: [Breakdown], stored: Kg) -> Cost {
  @cost_of(breakdowns, [], stored)
}

// What each of them cost, had the others still happened.
pub fn Morning.cost_by_part(self, breakdowns: [Breakdown], stored: Kg) -> Map<Part, Cost> {
  claim every breakdown in breakdowns { result.has(breakdown.part) }

  Map.of(breakdowns, each => {
    others = breakdowns.map(other => other.part).filter(part => part != each.part)
    (each.part, @cost_of([each], others, stored))
  })
}

// Runs the day again so that these breakdowns don't happen, and compares it with what was really
// `stored`. Every noisy part is new but those that are `still_worn`. A part that really lasted the
// day mustn't fail in the extra hours of work, or the cost would give away how long it has left.
fn Morning.cost_of(self, breakdowns: [Breakdown], still_worn: [Part], stored: Kg) -> Cost {
  if breakdowns.is_empty() { return Cost {} }
  var harvest = copy @harvest, workshop = copy @workshop
  workshop.renew(@workshop.symptoms.map(each => each.part).filter(part => not still_worn.has(part)))
  _ = work_day(edit harvest, edit workshop, @weather, @inspections)
  Cost { working_minutes: lost_minutes(breakdowns, @weather), kg: harvest.yard.stored - stored }
}

// Parts that fail together stop their machine just once, for the longest of their repairs.
fn lost_minutes(breakdowns: [Breakdown], weather: Weather) -> Int {
  var longest = Map<(Machine, Minute), Int>()
  for breakdown in breakdowns {
    edit minutes = longest.get_or_insert((breakdown.part.machine, breakdown.from), 0)
    minutes = max(minutes, working_minutes(breakdown, weather))
  }

  longest.values().sum()
}

// Only the dryer would have worked all night.
pub fn working_minutes(breakdown: Breakdown, weather: Weather) -> Int {
  ends = if breakdown.part.machine is :dryer { minutes_per_day } else { weather.cutting_ends }
  min(breakdown.to, ends) - min(breakdown.from, ends)
}
