// What the players come back to after a day.
import ./grain { Kg }
import ./parts { Part }
import ./timeline { Timeline }
import ./weather { Weather }
import ./workshop { Breakdown, Inspection, Symptom }

// Where the whole crop is.
pub data Account {
  crop: Kg,
  standing: Kg = 0,
  in_tanks: Kg = 0,
  in_carts: Kg = 0,
  at_dryer: Kg = 0,
  stored: Kg = 0,
  heated: Kg = 0,
  lost_to_rain: Kg = 0,
}

pub spec fn Account.adds_up(self) -> Bool {
  @crop == @standing + @in_tanks + @in_carts + @at_dryer + @stored + @heated + @lost_to_rain
}

pub fn Account.spoiled(self) -> Int { @heated + @lost_to_rain }

// `kg` is how much more would have been stored without the breakdowns that it prices. A report
// counts that to the next morning, and a debrief to the season's end. A breakdown can be lucky, as
// when it spares the dryer a wet load, so it may be negative.
pub data Cost { working_minutes: Size = 0, kg: Int = 0 }

// Whether this many kilograms an hour make up the cost, to within one.
pub spec fn Cost.is_hourly_rate(self, kg: Int) -> Bool {
  (kg - 1) * @working_minutes < 60 * @kg < (kg + 1) * @working_minutes
}

pub fn Cost.kg_per_hour(self) -> Int? {
  claim (result is none) == (@working_minutes == 0)
  claim if result is some(rate) { @is_hourly_rate(rate) }

  if @working_minutes == 0 { none } else { @kg * 60 / @working_minutes }
}

pub data Report {
  weather: Weather,
  opening: Account,
  closing: Account,
  cut_by_field: List<Kg>,
  timelines: List<Timeline>,  // one for each combine, up to when cutting ends
  inspections: List<Inspection>,
  breakdowns: List<Breakdown>,
  cost_by_part: Map<Part, Cost>,  // of each breakdown, had the others still happened
  total_cost: Cost,
  symptoms: List<Symptom>,

  // The co-op's name when the day ran. A report from before co-ops could be renamed has none.
  coop_name: Text? = none,
}
