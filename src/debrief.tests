// Checks debriefs against a slow model. For each question it plays a whole new season, as another
// co-op with the same seed would, and reads its reports. It uses neither `Replay` nor `History`, so
// it checks how a debrief sets its replays up and reads them. It can't find a fault in how a day
// runs, since both go through `work_day`, the workshop and `working_minutes`.
import random
import ./coop { Terms, set_timing }
import ./field { FarmCount }
import ./demand { Timing }
import ./parts { PartKind }
import ./report { Report }
import ./season { Order, prolong_in_season, sensible_orders }
import ./workshop { has_symptom }

// What the players did on one evening.
data Orders { assignments: List<Order>, queue: List<Part> }

// `evenings` has the season before each day, and after the last.
data Played { evenings: List<Season>, reports: List<Report> }

fn play(terms: Terms, orders: [Orders], never_failing: [Part] = []) -> Played {
  var season = Season(terms.farms, terms.seed, :prompt)
  var played = Played { evenings: [season], reports: [] }
  for evening in orders {
    for order in evening.assignments { season.obey(order) }
    noisy = evening.queue.filter(part => has_symptom(season.workshop.symptoms, part))
    for part in noisy.first_items(6) { season.obey(:book(part)) }
    prolong_in_season(edit season, never_failing)
    played.reports.push(season.run_day())
    played.evenings.push(season)
  }

  played
}

fn Played.saved(self) -> Kg { @reports[5].closing.stored }

fn Played.has_failed(self, part: Part) -> Bool {
  @reports.any(report => report.breakdowns.any(each => each.part == part))
}

fn never_booking(part: Part, orders: [Orders]) -> List<Orders> {
  orders.map(evening => Orders { ..evening, queue: evening.queue.filter(each => each != part) })
}

// Works the part's machine until it breaks, for longer than any life in the handbook.
fn minutes_to_break(season: Season, part: Part) -> Size? {
  var workshop = copy season.workshop
  for minutes in 1..=3_000 {
    if workshop.wear([part.machine], 0).any(each => each.part == part) { return minutes }
  }

  none
}

fn Played.minutes_lost_to(self, part: Part) -> Int {
  @reports.sum(report => report.cost_by_part.get(part)?.working_minutes else 0)
}

fn model_knock_on(real: Played, spared: Played, priced: Part) -> List<KnockOn> {
  var moved = List<KnockOn>()
  for machine in real.evenings[0].harvest.machines() {
    for kind in PartKind.all {
      part = Part { machine, kind }
      (was, would_be) = (real.minutes_lost_to(part), spared.minutes_lost_to(part))
      if part != priced and was != would_be {
        moved.push(KnockOn { part, working_minutes: was, replay_minutes: would_be })
      }
    }
  }

  moved
}

fn model_fate(terms: Terms, orders: [Orders], real: Played, part: Part) -> Fate {
  for at, report in real.reports {
    if report.inspections.any(each => each.part == part) {
      return :inspected(at + 1, minutes_to_break(real.evenings[at], part))
    }

    if report.cost_by_part.get(part) is some(daily) {
      spared = play(terms, orders, never_failing: [part])
      cost = Cost { working_minutes: daily.working_minutes, kg: spared.saved() - real.saved() }
      return :broke_down(at + 1, cost, model_knock_on(real, spared, part))
    }
  }

  :left(minutes_to_break(real.evenings[6], part))
}

fn model_lesson(terms: Terms, orders: [Orders], real: Played, part: Part, since: Day) -> Lesson {
  never_booked = never_booking(part, orders)
  var choices = List<Choice>()
  for at in since..6 {
    var once = copy never_booked
    once[at].queue = if orders[at].queue.has(part) {
      orders[at].queue
    } else {
      once[at].queue + [part]
    }

    tried = play(terms, once)
    has_failed = tried.reports[..at].any(report => report.cost_by_part.has(part))
    others = tried.reports[at].inspections.count(each => each.part != part)
    if not has_failed and others < 6 { choices.push(Choice { day: at + 1, saved: tried.saved() }) }
  }

  left = play(terms, never_booked)
  Lesson {
    part,
    since,
    fate: model_fate(terms, orders, real, part),
    saved_if_left: left.saved(),
    fails_if_left: left.has_failed(part),
    choices,
  }
}

// How players act. Half of the evenings have no bookings, and some fill the mechanic's morning.
fn draw_orders(season: Season, edit rng: random.Rng) -> Orders {
  var assignments = if season.days_run == 0 { sensible_orders(season) } else { List<Order>() }
  for machine in season.harvest.machines() {
    if machine is :dryer or rng.below(12) > 0 { continue }
    var route = List.filled_by(season.harvest.fields.size, at => Size(at))
    rng.shuffle(edit route)
    assignments.push(:assign(machine, route.first_items(rng.below(route.size + 1))))
  }

  var noisy = season.workshop.symptoms.map(symptom => symptom.part)
  rng.shuffle(edit noisy)
  Orders { assignments, queue: noisy.first_items([0, 0, 0, 1, 3, 6][rng.below(6)]) }
}

// Returns a co-op after the rain, and what its players did.
fn finished_coop(farms: FarmCount, seed: u32, timing: Timing = :prompt) -> (Coop, List<Orders>) {
  var now = Moment.epoch(), rng = random.new(seed), orders = List<Orders>()
  var coop =
    Coop(Terms { founding_name: "Valley", farms, seed, evening_minutes: 60 }, "ann", "Ann", now)
  set_timing(edit coop, timing)
  for day in 1..=6 {
    evening = draw_orders(coop.season, edit rng)
    for order in evening.assignments + evening.queue.map(part => Order.book(part)) {
      coop.change_plan(day, order, now)
    }

    orders.push(evening)
    now += 1h
    _ = coop.run_day(now)
  }

  (coop, orders)
}

// Checks the whole debrief, except that just one in every few lessons is modeled, to save time.
fn check_debrief(farms: FarmCount, seed: u32, one_in: Int) -> Debrief {
  (coop, orders) = finished_coop(farms, seed)
  (debrief, real) = (Debrief.of(coop), play(coop.terms, orders))
  expect debrief.saved == real.saved()
  expect debrief.plans.map(plan => plan.inspections) == orders.map(evening => evening.queue)

  unbroken = play(coop.terms, orders, never_failing: all_parts(coop.season.harvest.machines()))
  expect unbroken.reports.all(report => report.breakdowns.is_empty())
  expect debrief.breakdown_cost == Cost {
    working_minutes: real.reports.sum(report => report.total_cost.working_minutes),
    kg: unbroken.saved() - real.saved(),
  }

  var heard = List<(Part, Day)>()
  for symptom in real.reports[..5].flat_map(report => report.symptoms) {
    heard.push_unique((symptom.part, symptom.since))
  }

  expect debrief.noises.map(lesson => (lesson.part, lesson.since)) == heard
  for at, lesson in debrief.noises {
    if (at + seed) % one_in == 0 {
      expect lesson == model_lesson(coop.terms, orders, real, lesson.part, lesson.since)
    }

    // We're only told to inspect a part that breaks down for a co-op that leaves it.
    if lesson.best_day() is not none {
      expect play(coop.terms, never_booking(lesson.part, orders)).has_failed(lesson.part)
    }

    // What we really chose shows what we really saved.
    if lesson.fate is :inspected(day, _) {
      expect lesson.choices.has(Choice { day, saved: debrief.saved })
    } else {
      expect lesson.saved_if_left == debrief.saved
      expect lesson.fails_if_left == real.has_failed(lesson.part)
    }
  }

  debrief
}

test "a debrief agrees with co-ops that play its seed with other orders" (
  farms: FarmCount,
  seed: u32,
) {
  set_time_limit(120s)
  _ = check_debrief(farms, seed, one_in: 8)
}

test "every lesson of the largest co-op agrees with the model, whatever became of its noise" {
  set_time_limit(120s)
  noises = check_debrief(6, 4, one_in: 1).noises
  expect noises.any(each => each.fate is :inspected(_, some(_)))
    and noises.any(each => each.fate is :inspected(_, none))
  expect noises.any(each => each.fate is :left(some(_)))
    and noises.any(each => each.fate is :left(none))
  expect noises.any(each => each.fate is :broke_down(_, _, [_, ..]))
  expect noises.any(each => each.part.machine is :dryer)
}

// Adds up the tons in the debriefs of some seasons of each size, and in their reports' costs.
fn tons_in_seasons(timing: Timing) -> List<Int> {
  var saved = 0, daily_costs = 0, costs = 0, replays = 0
  for seed in 0..15 {
    (coop, _) = finished_coop(2 + seed % 5, u32(seed), timing)
    debrief = Debrief.of(coop)
    saved += debrief.saved
    daily_costs += coop.season.breakdown_cost.kg
    costs += debrief.breakdown_cost.kg
    for lesson in debrief.noises {
      if lesson.fate is :broke_down(_, cost, _) { costs += cost.kg }
      replays += lesson.saved_if_left + lesson.choices.sum(choice => choice.saved)
    }
  }

  [saved, daily_costs, costs, replays]
}

// Stored seasons are replayed, so a change to the rules that fails this would change their debriefs
// or take them away. Give it to new co-ops alone.
test "a season's tons are what they were in the build that founded it" {
  set_time_limit(120s)
  timing = each(Timing.all)
  expect tons_in_seasons(timing) == match timing {
    :minute_late => [31_923_753, 2_446_233, 3_831_185, 1_909_763_991]
    :prompt => [31_902_559, 2_442_499, 3_872_273, 1_908_301_389]
  }
}

fn best_of(saved: [Kg], fate: Fate = :inspected(2, 100), fails_if_left: Bool = true) -> Day? {
  choices = List.filled_by(saved.size, at => Choice { day: at + 2, saved: saved[at] })
  part = Part { machine: :dryer, kind: :fan }
  Lesson { part, since: 1, fate, saved_if_left: 10, fails_if_left, choices }.best_day()
}

test "the best day is the latest that saves most, if that beats leaving a part that would fail" {
  expect best_of([12, 11, 12, 9]) == 4 and best_of([11]) == 2
  expect best_of([10, 9]) is none and best_of([]) is none
  expect best_of([12], each(Fate.left(none), :inspected(2, none))) is none
  expect best_of([12], each(Fate.left(100), :inspected(2, 100)), fails_if_left: false) is none
}
