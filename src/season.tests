import ./parts { Part }
import ./workshop { Loudness, Secret, prolong, set_secrets }

// Sends each combine through its share of the fields, driest first, with the carts spread among
// them.
pub fn sensible_orders(season: Season) -> List<Order> {
  fields = season.harvest.fields
  driest_first =
    List.filled_by(fields.size, at => Size(at)).sorted_by(at => fields[at].moisture_on(1))
  combines = season.harvest.combines.size
  var orders = List<Order>()
  for machine in season.harvest.machines() {
    number = match machine {
      :combine(at) | :cart(at) => at % combines
      :dryer => continue
    }

    var route = List<Size>()
    for at in number..fields.size by combines { route.push(driest_first[at]) }
    orders.push(
      :assign(machine, route + driest_first.reversed().filter(field => not route.has(field)))
    )
  }

  orders
}

fn Season.assign_sensibly(edit self) {
  for order in sensible_orders(self) { @obey(order) }
}

fn Season.run_out(edit self) -> List<Report> {
  var reports = List<Report>()
  while not @is_over() { reports.push(@run_day()) }
  reports
}

// Plays to the rain, and has the first few noises inspected each morning.
pub fn play_sensibly(take start: Season, inspections_a_day: Size) -> Season {
  var season = start
  season.assign_sensibly()
  while not season.is_over() {
    noisy = season.workshop.symptoms.map(symptom => symptom.part)
    for part in noisy.first_items(inspections_a_day) { season.obey(:book(part)) }
    _ = season.run_day()
  }

  season
}

test "with no orders, the rain takes the whole crop" {
  var season = Season(3, 1, :prompt)
  reports = season.run_out()
  expect reports.map(report => report.weather.day) == [1, 2, 3, 4, 5, 6]
  expect reports[4].closing.spoiled() == 0
  expect reports[5].closing.lost_to_rain == season.harvest.crop and season.next_day() is none
}

test "each day's account carries on from the last, and matches what was cut" {
  var season = Season(each(2, 4, 6), 7, :prompt)
  season.assign_sensibly()
  var last = season.account(), cut = 0
  for report in season.run_out() {
    closing = report.closing
    cut += report.cut_by_field.sum()
    expect report.opening == last and closing.stored > last.stored
    if not report.weather.brings_rain() { expect closing.standing == closing.crop - cut }
    last = closing
  }

  expect last.stored + last.spoiled() == season.harvest.fields.sum(field => field.crop)
}

test "the same seed gives the same season, and another seed doesn't" {
  expect Season(3, 7, :prompt) == Season(3, 7, :prompt)
    and Season(3, 7, :prompt) != Season(3, 8, :prompt)
}

test "when every noise is ignored, parts fail, but only after a report has warned of them" {
  var failures = 0
  for seed in 0..10 {
    var season = Season(3, u32(seed), :prompt), warned = List<Part>()
    season.assign_sensibly()
    for report in season.run_out() {
      for breakdown in report.breakdowns { expect warned.has(breakdown.part) }
      failures += report.breakdowns.size
      warned = report.symptoms.map(symptom => symptom.part)
    }
  }

  expect failures >= 20
}

test "a combine's timeline shows it broken down for just as long as its repair" {
  var season = Season(3, 1, :prompt), seen = 0
  season.assign_sensibly()
  for report in season.run_out() {
    for at, timeline in report.timelines {
      minutes = timeline.spans.flat_map(span => List.filled(span.minutes, span.activity))
      for minute, activity in minutes {
        is_broken = report.breakdowns.any(
          each => each.part.machine == :combine(at) and each.from <= minute < each.to
        )
        expect (activity is :breakdown) == is_broken
        if is_broken { seen += 1 }
      }
    }
  }

  expect seen > 0
}

// Returns what's saved in twelve seasons, if a part is inspected whenever it's one of these.
fn saved_by_inspecting(levels: [Loudness]) -> Int {
  var saved = 0
  for seed in 0..12 {
    var season = Season(3, u32(seed), :prompt)
    season.assign_sensibly()
    while not season.is_over() {
      worrying = season.workshop.symptoms.filter(symptom => levels.has(symptom.loudness))
      for symptom in worrying.first_items(6) { season.obey(:book(symptom.part)) }
      _ = season.run_day()
    }

    saved += season.account().stored
  }

  saved
}

// If a change to the numbers fails this, the game's main choice has become an obvious one.
test "choosing which noises can wait beats both ignoring them all and inspecting them all" {
  set_time_limit(120s)
  choosing = saved_by_inspecting([:loud])
  expect 100 * choosing > 101 * saved_by_inspecting([])
  expect 100 * choosing > 101 * saved_by_inspecting(Loudness.all)
}

test "a day's breakdowns cost what a twin season with new parts stores beyond it" {
  var season = Season(3, u32(each(0..4)), :prompt), total = 0
  season.assign_sensibly()
  while not season.is_over() {
    var twin = copy season
    twin.workshop.renew(season.workshop.symptoms.map(symptom => symptom.part))
    (report, twins) = (season.run_day(), twin.run_day())
    expect twins.breakdowns.is_empty() and twins.total_cost == Cost {}
    expect report.total_cost.kg == twins.closing.stored - report.closing.stored
    expect report.cost_by_part.keys() == report.breakdowns.map(breakdown => breakdown.part)
    total += report.total_cost.kg
  }

  expect season.breakdown_cost.kg == total and total > 0
}

test "one breakdown costs what a twin season with just the day's other failures stores beyond it" {
  var season = Season(6, 3, :prompt), priced = 0
  season.assign_sensibly()
  while not season.is_over() {
    evening = copy season
    report = season.run_day()
    for part, cost in report.cost_by_part {
      var twin = copy evening
      set_secrets(edit twin.workshop, :harmless, kept: report.cost_by_part.keys())
      twin.workshop.renew([part])
      expect cost.kg == twin.run_day().closing.stored - report.closing.stored
      if cost.kg > 0 { priced += 1 }
    }
  }

  expect priced >= 3
}

test "a report is the same whether or not the noises that didn't fail are harmless" {
  var season = Season(3, u32(each(0..12)), :prompt)
  season.assign_sensibly()
  while not season.is_over() {
    var twin = copy season
    report = season.run_day()
    set_secrets(
      edit twin.workshop,
      :harmless,
      kept: report.breakdowns.map(breakdown => breakdown.part),
    )
    expect twin.run_day() == report
  }
}

pub fn set_season_secrets(edit season: Season, secret: Secret) {
  set_secrets(edit season.workshop, secret)
}

pub fn prolong_in_season(edit season: Season, parts: [Part]) {
  prolong(edit season.workshop, parts)
}

test "a cost doesn't include the time that the morning's inspections took" {
  var season = Season(6, u32(each(0..4)), :prompt), priced = 0
  season.assign_sensibly()
  while not season.is_over() {
    noisy = season.workshop.symptoms.map(symptom => symptom.part)
    for part in noisy.first_items(2) { season.obey(:book(part)) }
    var twin = copy season
    twin.workshop.renew(noisy.filter(part => not season.workshop.booked.has(part)))
    report = season.run_day()
    expect report.total_cost.kg == twin.run_day().closing.stored - report.closing.stored
    if report.total_cost.kg > 0 { priced += 1 }
  }

  expect priced > 0
}

test "when the field that a combine is driving to gets finished, the harvest carries on" {
  var season = Season(2, 1, :prompt)
  (alder_home, alder_hill, birch_home) = (0, 1, 3)
  season.obey(:assign(:combine(0), [birch_home, alder_hill]))
  season.obey(:assign(:combine(1), [alder_hill, alder_home]))
  season.obey(:assign(:cart(0), [birch_home, alder_hill, alder_home]))
  for cart in [1, 2] { season.obey(:assign(:cart(cart), [alder_hill, alder_home])) }
  _ = season.run_day()

  // The first combine sets out for alder-hill at 16:03, and the second finishes it at 16:20.
  second = season.run_day()
  expect second.timelines[0].spans.last_items(2).map(span => span.activity) == [:moving, :no_field]
  expect second.closing.in_tanks == 0 and second.closing.in_carts == 0
  expect season.run_day().cut_by_field[alder_home] > 100_000
}

// Two carts haul from a wet field and one from a nearly dry one, so the dryer's bin fills.
fn first_day_with_lone_cart(lone: Size) -> Report {
  var season = Season(3, 1, :prompt)
  (birch_home, cedar_river) = (3, 8)
  season.obey(:assign(:combine(0), [cedar_river]))
  season.obey(:assign(:combine(1), [birch_home]))
  for cart in 0..3 {
    season.obey(:assign(:cart(cart), [if cart == lone { birch_home } else { cedar_river }]))
  }

  season.run_day()
}

test "a cart gets its turn at a full bin, whatever its number" {
  (first, last) = (first_day_with_lone_cart(0), first_day_with_lone_cart(2))
  expect last.timelines[1].spans.any(span => span.activity is :dryer_full)
  expect last.closing.stored == first.closing.stored and last.timelines == first.timelines
}

test "each day's plan is kept as it stood when the day ran" {
  var season = Season(2, 1, :prompt)
  season.assign_sensibly()
  first = season.plan()
  _ = season.run_day()

  noisy = season.workshop.symptoms.map(symptom => symptom.part)
  for part in noisy.reversed() { season.obey(:book(part)) }
  season.obey(:cancel(noisy[0]))
  for field in 1..=2 { season.obey(:assign(:cart(2), [field])) }
  for _ in 2..=3 { _ = season.run_day() }

  routes = first.routes[..4] + [(Machine.cart(2), [2])]
  expect first.routes.map(((machine, _)) => machine) == season.harvest.machines()[..5]
  expect noisy.size >= 3
    and season.plans == [
      first,
      DayPlan { routes, inspections: noisy[1..].reversed() },
      DayPlan { routes, inspections: [] },
    ]
}
