// A season is six days of harvest, and the rain comes on the last. All of its luck is drawn from
// the seed at the start, so the same seed, timing and orders always give the same season.
import random
import server/store
import ./demand { Timing }
import ./field { FarmCount, draw_fields }
import ./harvest { Harvest, is_cut_by }
import ./machine { Machine }
import ./parts { Part }
import ./pricing { Morning }
import ./report { Account, Cost, Report }
import ./weather { Day, Weather, minutes_per_day, season_days }
import ./workday { WorkedDay, cutting_minutes, is_recorded, work_day }
import ./workshop { Workshop, has_symptom }
import ./yard { Yard }

// The crop and the yard grow with the number of combines, so every size of co-op is about as hard.
const crop_kg_per_combine = 900_000
const bin_kg_per_combine = 50_000
const drying_grams_per_combine = 4_500

// There are never enough carts to give every combine two.
table fleet(farms: FarmCount) -> (Size, Size) {
  2 or 3 => (2, 3)
  4      => (3, 5)
  5 or 6 => (4, 6)
}

// The orders for one day: each combine's and cart's fields, and the mechanic's queue.
pub data DayPlan { routes: List<(Machine, List<Size>)>, inspections: List<Part> }

pub type Season {
  pub readonly forecast: List<Weather>,
  pub readonly days_run: Size = 0,
  pub readonly harvest: Harvest,
  pub readonly workshop: Workshop,
  pub readonly breakdown_cost: Cost = Cost {},

  // Each day's, as it stood when the day ran. Days that an earlier build ran are missing.
  pub readonly plans: List<DayPlan> = [],
}
  claim @forecast.size == season_days and @days_run <= season_days
  claim every at, weather in @forecast { weather.day == at + 1 }
  // Between days, the symptoms stay as the last report gave them.
  claim every method except [run_day] {
    @days_run == old @days_run and @workshop.symptoms == old @workshop.symptoms
  }
  // Nor does any grain move, so a day opens with the account that the last one closed with.
  claim every method except [run_day] { @account() == (old self).account() }
  claim every method except [run_day] { @plans == old @plans }

pub Season is Equal, store.Row

pub fn Season.new(farms: FarmCount, seed: u32, timing: Timing) -> Season {
  claim result.harvest.timing == timing
  claim result.days_run == 0 and result.workshop.symptoms.is_empty()
  claim result.account().standing == result.account().crop

  var rng = random.new(seed), forecast = List<Weather>()
  for day in 1..season_days + 1 { forecast.push(Weather.draw(day, edit rng)) }
  (combines, carts) = fleet(farms)
  fields = draw_fields(farms, combines * crop_kg_per_combine, edit rng)
  yard = Yard(combines * bin_kg_per_combine, combines * drying_grams_per_combine)
  harvest = Harvest(fields, combines, carts, yard, timing)
  workshop = Workshop(harvest.machines(), edit rng)
  Season { forecast, harvest, workshop }
}

pub fn Season.is_over(self) -> Bool { @days_run == season_days }

// The day that the players are planning.
pub fn Season.next_day(self) -> Day? {
  if @is_over() { none } else { @days_run + 1 }
}

pub type Order = assign(machine: Machine, route: List<Size>) | book(Part) | cancel(Part)

pub fn Season.obey(edit self, order: Order) {
  match order {
    :assign(machine, route) => @harvest.assign(machine, route)
    :book(part) => @workshop.book(part)
    :cancel(part) => @workshop.cancel(part)
  }
}

// The plan as it stands.
pub fn Season.plan(self) -> DayPlan {
  claim result.inspections == @workshop.booked
  claim result.routes.size == @harvest.combines.size + @harvest.carts.size
  claim every at, combine in @harvest.combines {
    result.routes[at].0 == :combine(at) and result.routes[at].1 == combine.route
  }

  claim every at, cart in @harvest.carts {
    (machine, route) = result.routes[@harvest.combines.size + at]
    machine == :cart(at) and route == cart.route
  }

  Harvest { combines, carts, .. } = @harvest
  routes = List.filled_by(combines.size, at => (Machine.combine(at), copy combines[at].route))
    + List.filled_by(carts.size, at => (Machine.cart(at), copy carts[at].route))
  DayPlan { routes, inspections: @workshop.booked }
}

// The rain takes whatever isn't in the store by the morning after it.
pub spec fn Season.has_account(self, account: Account) -> Bool {
  account.adds_up()
    and account.crop == @harvest.crop
    and account.stored == @harvest.yard.stored
    and account.heated == @harvest.yard.heated
    and if @days_run < season_days {
      account.standing == @harvest.fields.sum(field => field.standing)
        and account.in_tanks == @harvest.combines.sum(combine => combine.tank.kg)
        and account.in_carts == @harvest.carts.sum(cart => cart.load.kg)
        and account.at_dryer == @harvest.yard.bin.kg
    } else {
      account.lost_to_rain == account.crop - account.stored - account.heated
    }
}

pub fn Season.account(self) -> Account {
  claim @has_account(result)

  Harvest { crop, fields, combines, carts, yard, .. } = @harvest
  standing = fields.sum(field => field.standing)
  in_tanks = combines.sum(combine => combine.tank.kg)
  in_carts = carts.sum(cart => cart.load.kg)
  (at_dryer, stored, heated) = (yard.bin.kg, yard.stored, yard.heated)
  if @is_over() {
    Account { crop, stored, heated, lost_to_rain: standing + in_tanks + in_carts + at_dryer }
  } else {
    Account { crop, standing, in_tanks, in_carts, at_dryer, stored, heated }
  }
}

pub fn Season.run_day(edit self) -> Report {
  require not @is_over()
  claim @days_run == old @days_run + 1 and result.weather.day == @days_run
  claim result.opening.adds_up() and result.closing.adds_up()
  claim result.closing.crop == result.opening.crop
  claim result.opening == (old self).account() and result.closing == @account()
  claim @plans == old @plans + [(old self).plan()]

  // Grain only moves forward, so a day never takes back what an earlier one saved.
  claim result.closing.stored >= result.opening.stored
  claim result.closing.spoiled() >= result.opening.spoiled()
  claim result.cut_by_field.size == @harvest.fields.size
  claim every at, kg in result.cut_by_field {
    kg == (old @harvest.fields)[at].standing - @harvest.fields[at].standing
  }

  claim result.timelines.size == @harvest.combines.size
  claim every timeline in result.timelines { timeline.minutes() == result.weather.cutting_ends }

  // The timelines show what each minute's step said that the combines did, so the claims on
  // `Harvest.run_minute` hold of them. Its first calls are the real day, and the rest are reruns.
  claim Harvest.run_minute.calls.size >= minutes_per_day
  claim every minute in 0..result.weather.cutting_ends {
    is_recorded(result.timelines, minute, Harvest.run_minute.calls[minute].result)
  }

  // No grain is cut in a minute that the timelines show as lost, and some is in every other.
  claim is_cut_by(
    (old @harvest).standing() - @harvest.standing(),
    cutting_minutes(result.timelines),
  )

  // Only a part that the last report warned of can fail, and this report is the next warning.
  claim every breakdown in result.breakdowns { has_symptom(old @workshop.symptoms, breakdown.part) }
  claim result.symptoms == @workshop.symptoms

  // Each breakdown takes the handbook's time, and has a cost. The season's cost is the days' sum.
  claim every breakdown in result.breakdowns {
    breakdown.lasts_its_repair() and result.cost_by_part.has(breakdown.part)
  }

  claim @breakdown_cost.kg == old @breakdown_cost.kg + result.total_cost.kg
  claim @breakdown_cost.working_minutes
    == old @breakdown_cost.working_minutes + result.total_cost.working_minutes

  // An inspection finds the truth, and is never wasted.
  claim (old @workshop).is_inspected_by(result.inspections)
  claim every breakdown in result.breakdowns { not (old @workshop.booked).has(breakdown.part) }

  weather = @forecast[@days_run]
  opening = @account()
  @plans.push(@plan())
  inspections = @workshop.inspect()
  morning = Morning { harvest: @harvest, workshop: @workshop, weather, inspections }
  WorkedDay { timelines, breakdowns } =
    work_day(edit @harvest, edit @workshop, weather, inspections)
  @workshop.listen(weather.day)
  @days_run += 1

  stored = @harvest.yard.stored
  total_cost = morning.total_cost(breakdowns, stored)
  @breakdown_cost.working_minutes += total_cost.working_minutes
  @breakdown_cost.kg += total_cost.kg
  Report {
    weather,
    opening,
    closing: @account(),
    cut_by_field: List.filled_by(
      @harvest.fields.size,
      at => Size(morning.harvest.fields[at].standing - @harvest.fields[at].standing),
    ),
    timelines,
    inspections,
    breakdowns,
    cost_by_part: morning.cost_by_part(breakdowns, stored),
    total_cost,
    symptoms: @workshop.symptoms,
  }
}
