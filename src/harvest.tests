import ./cart { destination, is_empty_in_yard }
import ./machine { StopCause }

// The dew lifts just as a combine that set out at the start reaches its field.
const fair = Weather { day: 1, dew_lifts: 30, cutting_ends: 630 }

const near = 0
const far = 1
const wet = 2
const small = 3

fn harvest_with(
  combines: List<List<Size>>,
  carts: List<List<Size>>,
  timing: Timing = :prompt,
) -> Harvest {
  fields: List<Field> = [
    Field("near", 5, 500_000, 13),
    Field("far", 25, 500_000, 13),
    Field("wet", 5, 500_000, 24),
    Field("small", 5, 9_100, 13),
  ]

  var harvest = Harvest(fields, combines.size, carts.size, Yard(20_000, 5_000), timing)
  for at, route in combines { harvest.assign(:combine(at), route) }
  for at, route in carts { harvest.assign(:cart(at), route) }
  harvest
}

// Runs one minute of a fair day.
fn Harvest.step(edit self, minute: Minute, stops: Stops = Stops()) -> Work {
  @run_minute(Conditions { weather: fair, minute, stops })
}

// Runs the minutes from `from` up to `to`, and returns the work of each.
fn Harvest.run(edit self, from: Minute, to: Minute, stops: Stops = Stops()) -> List<Work> {
  List.filled_by(to - from, at => @step(from + at, stops))
}

// Runs a whole day, and returns how many of the working minutes each combine spent on what.
fn Harvest.tally(edit self, stops: Stops = Stops()) -> List<Map<Activity, Int>> {
  var tallies = List.filled(@combines.size, Map<Activity, Int>())
  for work in @run(0, 1440, stops)[..fair.cutting_ends] {
    for at, activity in work.activities { tallies[at].increment(activity) }
  }

  tallies
}

fn broken(machine: Machine) -> Stops { Stops([(machine, StopCause.breakdown)]) }

test "with no cart, a combine fills its tank and stops" {
  var harvest = harvest_with([[near]], [[far]])
  tally = harvest.tally()[0]
  expect tally[:moving] == 30 and tally[:cutting] == 20 and tally[:no_cart_sent] == 580
  expect harvest.fields[near].standing == 494_000 and harvest.yard.stored == 0
}

test "one cart keeps up with a near field, and the last load is stored overnight" {
  var harvest = harvest_with([[near]], [[near]])
  expect harvest.tally()[0][:cutting] == 600 and harvest.yard.stored == 180_000
}

test "a far field needs more than one cart" {
  var one = harvest_with([[far]], [[far]]), two = harvest_with([[far]], [[far], [far]])
  expect one.tally()[0][:carts_busy] > 250
  expect two.tally()[0][:carts_busy] < 60
}

test "wet grain backs up from the dryer to the combine, and some of it spoils" {
  var harvest = harvest_with([[wet]], [[wet]])
  expect harvest.tally()[0][:dryer_full] > 400 and harvest.yard.heated > 0
}

test "a stopped dryer or cart is named as what holds a combine up" {
  var no_dryer = harvest_with([[wet]], [[wet]]), no_cart = harvest_with([[near]], [[near]])
  expect no_dryer.tally(broken(:dryer))[0][:dryer_stopped] > 400 and no_dryer.yard.stored == 0
  expect no_cart.tally(broken(:cart(0)))[0][:cart_stopped] == 580
}

test "a combine and its cart go on to the next field" {
  var harvest = harvest_with([[small, near]], [[small, near]])
  tally = harvest.tally()[0]
  expect tally[:moving] == 60 and tally[:cutting] == 570
  expect harvest.fields[small].standing == 0
  expect harvest.yard.stored == 9_100 + 500_000 - harvest.fields[near].standing
}

test "a cart leaves a broken combine for the next field on its route" {
  var harvest = harvest_with([[far], [near]], [[far, near]])
  _ = harvest.step(0)
  tallies = harvest.tally(broken(:combine(0)))
  expect tallies[0][:breakdown] == 630

  // The cart had already set off for the far field, so it gets to the near one six minutes late.
  expect tallies[1][:cutting] == 594 and tallies[1][:carts_busy] == 6
}

// Returns the first minutes in which this combine and the last cart were heading for the far field.
fn Harvest.set_off_times(edit self, combine: Size, stops_at: fn(Minute) -> Stops) -> (Int?, Int?) {
  var times: (Int?, Int?) = (none, none)
  for minute in 0..1440 {
    _ = @step(minute, stops_at(minute))
    if @combines[combine].field == far { times.0 = times.0 else minute }
    if destination(@carts[@carts.size - 1]) == far { times.1 = times.1 else minute }
  }

  times
}

test "a cart sets off with its combine, or a minute after it in an older co-op" {
  (timing, lag) = each((Timing.prompt, 0), (Timing.minute_late, 1))
  var morning = harvest_with([[far]], [[far]], timing)
  expect morning.set_off_times(0, _ => Stops()) == (0, lag)

  for cause in StopCause.all {
    var stopped = harvest_with([[far]], [[far]], timing)
    expect stopped.set_off_times(0, minute => {
      Stops(if minute < 100 { [(Machine.combine(0), cause)] } else { [] })
    }) == (100, 100 + lag)
  }

  // The small field takes 31 minutes to cut.
  var alone = harvest_with([[small, far]], [[small], [far]], timing)
  expect alone.set_off_times(0, _ => Stops()) == (61, 61 + lag)

  // The first combine finishes it in the sixteenth, and the second leaves in that same minute.
  var together = harvest_with([[small], [small, far]], [[small], [far]], timing)
  expect together.set_off_times(1, _ => Stops()) == (45, 45 + lag)
}

test "a combine unloads in the minute that it leaves, even into a cart that lists its next field" {
  var harvest = harvest_with([[small, far]], [[small, far]])
  _ = harvest.run(0, 62)
  expect harvest.combines[0].field == far and harvest.combines[0].tank.kg == 0
  expect harvest.carts[0].load.kg == 9_100
}

test "once cutting has ended, a cart doesn't count a combine until the minute after it sets off" {
  var harvest = harvest_with([[near]], [[far]])
  _ = harvest.run(0, 630)
  harvest.assign(:combine(0), [far])
  for minute in 630..=631 {
    _ = harvest.step(minute)
    expect harvest.combines[0].field == far and harvest.carts[0].is_on_road() == (minute == 631)
  }
}

test "a cart in a field is called away in the minute that a combine sets off for an earlier one" {
  var harvest = harvest_with([[small, far], [near]], [[small], [far, near]])
  for minute in 0..=61 {
    _ = harvest.step(minute)
    if minute >= 30 { expect harvest.carts[1].is_in(near) == (minute < 61) }
  }
}

test "a cart that lists a combine's field after another is elsewhere, even while it's stopped" {
  stops = each(Stops(), broken(:cart(0)), Stops([(Machine.cart(0), StopCause.inspection)]))
  var harvest = harvest_with([[near], [far]], [[near, far]])
  expect harvest.tally(stops)[1][:carts_elsewhere] == 580
}

test "two combines in a field share one cart, and the fuller tank goes first" {
  var harvest = harvest_with([[near], [near]], [[near]])
  _ = harvest.run(0, 60, broken(:cart(0)))

  // Both tanks are full now, and the cart needs six minutes to arrive. A tie goes to the first.
  var tanks = List<List<Int>>()
  for minute in 60..67 {
    _ = harvest.step(minute)
    tanks.push(harvest.combines.map(combine => combine.tank.kg))
  }

  expect tanks[4..] == [[6_000, 6_000], [3_300, 6_000], [3_600, 3_300]]
}

test "a cart that breaks down beside a combine takes no grain, and the combine stops" {
  var harvest = harvest_with([[near]], [[near]])
  _ = harvest.run(0, 30)
  expect harvest.carts[0].is_in(near)
  expect harvest.tally(broken(:cart(0)))[0][:cutting] == 20 and harvest.carts[0].load.kg == 0
}

type Pick = Int where 0 <= it <= 3

// This watches the grain from outside, without the code's own idea of which cart is where.
test "whatever the orders, grain only leaves a tank for a cart in the same field" (
  first: [Pick; 2],
  second: [Pick; 2],
  hauls: [[Pick; 2]; 2],
  stopped: Pick,
) {
  routes =
    [first, second, hauls[0], hauls[1]].map(route => Set.of(route.map(field => Size(field))).keys())
  var harvest = harvest_with(copy routes[..2], copy routes[2..])
  for minute in 0..300 {
    before = copy harvest
    stops = if 100 <= minute < 160 { broken(harvest.machines()[stopped + 1]) } else { Stops() }
    work = harvest.step(minute, stops)

    var unloading = 0, cutting = 0
    for at, combine in before.combines {
      has_cart = combine.field is some(field) and harvest.carts.any(cart => cart.is_in(field))
      is_cutting = work.activities[at] is :cutting
      if combine.tank.kg == 6_000 and not has_cart { expect not is_cutting }
      if is_cutting { cutting += 1 }
      if harvest.combines[at].tank.kg < combine.tank.kg {
        expect has_cart
        unloading += 1
      }
    }

    filling = [0, 1].count(at => harvest.carts[at].load.kg > before.carts[at].load.kg)
    cut = before.fields.sum(field => field.standing) - harvest.fields.sum(field => field.standing)
    expect unloading <= filling and cutting <= cut <= 300 * cutting
  }
}

// A cart's list counts even while the cart is stopped, so one machine is, for an hour.
test "whatever the orders, `no_cart_sent` and `carts_elsewhere` are true of the carts' lists" (
  fields: [Pick; 2],
  hauls: [[Pick; 2]; 2],
  stopped: Pick,
  cause: StopCause,
) {
  lists = hauls.map(route => Set.of(route.map(field => Size(field))).keys())
  var harvest = harvest_with(fields.map(field => [Size(field)]), lists)
  for minute in 0..200 {
    stops = Stops(if 100 <= minute < 160 { [(harvest.machines()[stopped], cause)] } else { [] })
    work = harvest.step(minute, stops)
    for at, activity in work.activities {
      is_listed = lists.any(list => list.has(fields[at]))
      if activity is :no_cart_sent { expect not is_listed }
      if activity is :carts_elsewhere { expect is_listed }
    }
  }
}

type Patch = Int where 0 <= it <= 2
type Minutes = Int where 1 <= it <= 50

// The fields are so small that they often run out while a combine or a cart is on its way.
test "if the carts list every field, all that the combines are sent to is stored by morning" (
  minutes_to_cut: [Minutes; 3],
  routes: [[Patch; 2]; 3],
  first_hauls: [Patch; 2],
) {
  fields = List.filled_by(3, at => Field("{at}", 5 + 10 * at, 300 * minutes_to_cut[at], 13))
  var harvest = Harvest(fields, 3, 2, Yard(20_000, 5_000), :prompt), sent = Set<Size>()
  for at, picks in routes {
    route = Set.of(picks.map(field => Size(field)))
    harvest.assign(:combine(at), route.keys())
    sent.add_all(route)
  }

  for at, first in first_hauls {
    harvest.assign(:cart(at), List.filled_by(3, next => Size((first + next) % 3)))
  }

  _ = harvest.tally()
  expect harvest.yard.stored == sent.keys().sum(field => fields[field].crop)
}

// Three combines and then three carts get new lists each morning, and one is stopped for a while.
data Shift { lists: [[Pick; 3]; 6], stopped: Pick, cause: StopCause, until: Minutes }

// The fields are so small that combines often finish one, alone or together.
test "whatever the orders, a free cart never passes over a field that a combine is driving to cut" (
  minutes_to_cut: [Minutes; 4],
  shifts: [Shift; 2],
) {
  fields = List.filled_by(4, at => Field("{at}", 4 + 3 * at, 900 * minutes_to_cut[at], 13))
  var harvest = Harvest(fields, 3, 3, Yard(20_000, 5_000), :prompt)
  weather = Weather { ..fair, cutting_ends: 150 }
  for shift in shifts {
    for at, picks in shift.lists {
      harvest.assign(harvest.machines()[at], Set.of(picks.map(field => Size(field))).keys())
    }

    stopped = harvest.machines()[shift.stopped]
    for minute in 0..300 {
      before = copy harvest.carts
      stops = Stops(if minute < 2 * shift.until - 2 { [(stopped, shift.cause)] } else { [] })
      work = harvest.run_minute(Conditions { weather, minute, stops })
      if minute >= weather.cutting_ends { continue }

      for number, combine in harvest.combines {
        goal = combine.field else continue
        is_to_cut = combine.route.has(goal) and harvest.fields[goal].standing > 0
        if work.activities[number] is not :moving or not is_to_cut { continue }
        for at, cart in harvest.carts {
          if stops.has(:cart(at)) or not is_empty_in_yard(before[at]) { continue }
          position = cart.route.find(goal) else continue
          expect destination(cart) is some(field) and cart.route[..position + 1].has(field)
        }
      }
    }
  }
}

// This times each cart's wait from outside. The time that it's stopped for doesn't count.
test "whatever the orders, no cart tips damp grain ahead of one that has waited longer" (
  minutes_away: [Minutes; 3],
  hauls: [Patch; 4],
  stopped: Pick,
) {
  fields = List.filled_by(3, at => Field("{at}", minutes_away[at], 500_000, 18 + at))
  var harvest = Harvest(fields, 3, 4, Yard(10_000, 15_000), :prompt), waited = [0; 4]
  for at in 0..3 { harvest.assign(:combine(at), [at]) }
  for at, field in hauls { harvest.assign(:cart(at), [field]) }
  for minute in 0..600 {
    before = copy harvest.carts
    stops = if 300 <= minute < 360 { broken(:cart(stopped)) } else { Stops() }
    _ = harvest.step(minute, stops)

    tipped = List.filled_by(4, at => before[at].load.kg - harvest.carts[at].load.kg)
    waiting = [0, 1, 2, 3].filter(at => {
      cart = before[at]
      is_away = cart.is_on_road() or cart.is_in(hauls[at])
      cart.load.kg > 0 and not is_away and not stops.has(:cart(at))
    })

    for held_up in waiting.filter(at => tipped[at] < min(before[at].load.kg, 2_000)) {
      expect waiting.all(other => tipped[other] == 0 or waited[other] >= waited[held_up])
    }

    for at in waiting {
      waited[at] = if harvest.carts[at].load.kg > 0 { waited[at] + 1 } else { 0 }
    }
  }
}

test "a combine wears while it cuts, a cart on the road, and the dryer while it has grain" {
  var harvest = harvest_with([[wet], []], [[wet], []]), minutes = Map<Machine, Int>()
  for work in harvest.run(0, 100) {
    for machine in work.running { minutes.increment(machine) }
  }

  // The cart has made three trips of five minutes, and is two minutes home with its second load.
  expect minutes.size == 3 and minutes[:combine(0)] == 70 and minutes[:cart(0)] == 17
  expect 25 < minutes[:dryer] < 35
}
