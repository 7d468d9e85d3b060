// Looks back on a season once the rain has come, and finds from replays what it could have saved.
import error
import ./coop { Coop }
import ./grain { Kg }
import ./parts { all_parts }
import ./replay { Replay }
import ./report { Cost }
import ./season { DayPlan, Season }
import ./weather { season_days }

// Its costs run to the rain, where a report's only cover its own day.
pub data Debrief { saved: Kg, plans: List<DayPlan>, breakdown_cost: Cost }

pub fn Debrief.of(coop: Coop) -> Debrief {
  season = coop.season
  if not season.is_over() {
    fail error.conflict("The debrief comes after the rain.", code: "season_not_over")
  }

  if season.plans.size != season_days {
    fail error.conflict("This season began before plans were kept.", code: "no_debrief")
  }

  saved = season.harvest.yard.stored
  var unbroken = Replay.of(Season(coop.terms.farms, coop.terms.seed))
  unbroken.spare(all_parts(season.harvest.machines()))
  kg = unbroken.saved_by_rain(season.plans) - saved
  Debrief { saved, plans: season.plans, breakdown_cost: Cost { ..season.breakdown_cost, kg } }
}
