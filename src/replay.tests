import ./parts { all_parts }
import ./season { play_sensibly }

test "a replay of the plans that were kept ends just as the season did" {
  farms = each(2, 4, 6)
  season = play_sensibly(Season(farms, 3, :prompt), inspections_a_day: 1)
  var replay = Replay.of(Season(farms, 3, :prompt))
  for plan in season.plans { replay.run_day(plan) }
  expect replay.harvest == season.harvest and replay.workshop == season.workshop
  expect season.breakdown_cost.kg > 0 and season.plans.any(plan => plan.inspections.size == 1)
}

test "a booking is skipped, and takes no time, if its part has no symptom" {
  season = play_sensibly(Season(2, 1, :prompt), inspections_a_day: 0)
  var plans = copy season.plans
  plans[0].inspections = all_parts(season.harvest.machines())
  expect Replay.of(Season(2, 1, :prompt)).run_to_rain(plans).saved() == season.account().stored
}

test "a spared part never fails, and the others still do" {
  season = play_sensibly(Season(6, 3, :prompt), inspections_a_day: 0)
  spared = all_parts(season.harvest.machines()).filter(part => part.machine is :combine(_))
  var replay = Replay.of(Season(6, 3, :prompt))
  replay.spare(spared)
  failed = replay.run_to_rain(season.plans).breakdowns.keys()
  expect not failed.is_empty() and not failed.any(part => spared.has(part))
}

test "a skipped booking isn't one of the mechanic's six" {
  plans = play_sensibly(Season(6, 3, :prompt), inspections_a_day: 0).plans
  var replay = Replay.of(Season(6, 3, :prompt))
  for plan in plans[..2] { replay.run_day(plan) }
  noisy = replay.workshop.symptoms.map(symptom => symptom.part)
  quiet = all_parts(replay.harvest.machines()).filter(part => not noisy.has(part))
  expect not replay.would_inspect(noisy[6], DayPlan { routes: [], inspections: noisy[..7] })
  expect replay.would_inspect(noisy[6], DayPlan {
    routes: [],
    inspections: [quiet[0]] + noisy[1..7],
  })
}
