// Plays a season again from its plans, to learn what it would have saved had one thing been
// different. A replay makes no reports, and is never stored.
import ./grain { Kg }
import ./harvest { Harvest }
import ./parts { Part }
import ./pricing { working_minutes }
import ./season { DayPlan, Season }
import ./weather { Day, Weather, season_days }
import ./workday { work_day }
import ./workshop { Breakdown, Workshop }

// A season as it stands on some evening. A copy goes its own way from there.
pub type Replay {
  pub readonly forecast: List<Weather>,
  pub readonly days_run: Size,
  pub readonly harvest: Harvest,
  pub readonly workshop: Workshop,

  // Those of the days that it has replayed. A part fails at most once.
  pub readonly breakdowns: Map<Part, (Day, Breakdown)> = Map(),
}

pub fn Replay.of(season: Season) -> Replay {
  Season { forecast, days_run, harvest, workshop, .. } = season
  Replay { forecast, days_run, harvest, workshop }
}

// From now on these parts never fail.
pub fn Replay.spare(edit self, parts: [Part]) { @workshop.outlast_season(parts) }

pub fn Replay.run_day(edit self, plan: DayPlan) {
  for (machine, route) in plan.routes {
    @harvest.assign(machine, route) catch _ { panic("a plan's routes were accepted before") }
  }

  book_all(edit @workshop, plan.inspections)
  for breakdown in @work() { @breakdowns[breakdown.part] = (@days_run, breakdown) }
}

fn Replay.work(edit self) -> List<Breakdown> {
  require @days_run < season_days

  weather = @forecast[@days_run]
  inspections = @workshop.inspect()
  worked = work_day(edit @harvest, edit @workshop, weather, inspections)
  @workshop.listen(weather.day)
  @days_run += 1
  worked.breakdowns
}

// Whether the mechanic would get to this part, were the next day run with this plan.
pub fn Replay.would_inspect(self, part: Part, plan: DayPlan) -> Bool {
  var workshop = copy @workshop
  book_all(edit workshop, plan.inspections)
  workshop.booked.has(part)
}

// A booking that a player would be refused this evening is skipped.
fn book_all(edit workshop: Workshop, parts: [Part]) {
  for part in parts {
    workshop.book(part) catch _ {}
  }
}

// Runs the days that are left. `plans` has one for each day of the season.
pub fn Replay.run_to_rain(take self, plans: [DayPlan]) -> Replay {
  require plans.size == season_days

  var replay = self
  while replay.days_run < season_days { replay.run_day(plans[replay.days_run]) }
  replay
}

pub fn Replay.saved(self) -> Kg { @harvest.yard.stored }

// The working minutes that this part's breakdown took, or 0 if it hasn't failed.
pub fn Replay.minutes_lost_to(self, part: Part) -> Size {
  (day, breakdown) = @breakdowns.get(part) else return 0
  working_minutes(breakdown, @forecast[day - 1])
}

// With the same orders standing, a replay's day leaves every field, machine and part just as a real
// one does. Nothing calls this.
pub fn replays_a_real_day(edit season: Season) -> ProofOnly<Bool> {
  proved require not season.is_over()
  claim result

  var replay = Replay.of(season)
  _ = replay.work()
  _ = season.run_day()
  proof_only(identical(replay, Replay.of(season)))
}
