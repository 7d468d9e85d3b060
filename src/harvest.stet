// All of a co-op's grain and the machines that move it, a minute at a time.
import server/store
import ./cart { Cart }
import ./combine { Combine, cut_kg_per_minute, tank_kg }
import ./demand { Demand, Timing }
import ./field { Field }
import ./grain { Kg }
import ./machine { Activity, Machine, Stops }
import ./parts { are_distinct }
import ./weather { Minute, Weather }
import ./yard { Yard }

pub type Harvest {
  pub readonly crop: Kg,
  pub readonly fields: List<Field>,
  pub readonly combines: List<Combine>,
  pub readonly carts: List<Cart>,
  pub readonly yard: Yard,
  // The default only reads those that earlier builds stored. A new one has to name its timing.
  pub readonly timing: Timing = :minute_late,
}
  // Every kilogram of the crop is in exactly one place.
  claim @crop
    == @fields.sum(field => field.standing)
      + @combines.sum(combine => combine.tank.kg)
      + @carts.sum(cart => cart.load.kg)
      + @yard.bin.kg
      + @yard.stored
      + @yard.heated
  claim every method {
    @crop == old @crop and @combines.size == (old @combines).size and @timing == old @timing
  }
  claim every method {
    @fields.size == (old @fields).size
      and @yard.stored >= old @yard.stored
      and @yard.heated >= old @yard.heated
  }

pub Harvest is Equal, store.Row

pub fn Harvest.new(
  take fields: List<Field>,
  combines: Size,
  carts: Size,
  take yard: Yard,
  timing: Timing,
) -> Harvest {
  proved require yard.bin.kg == 0 and yard.stored == 0 and yard.heated == 0

  Harvest {
    crop: fields.sum(field => field.standing),
    fields,
    combines: List.filled(combines, Combine()),
    carts: List.filled(carts, Cart()),
    yard,
    timing,
  }
}

pub fn Harvest.machines(self) -> List<Machine> {
  claim are_distinct(result)

  List.filled_by(@combines.size, at => Machine.combine(at))
    + List.filled_by(@carts.size, at => Machine.cart(at))
    + [Machine.dryer]
}

pub fn Harvest.find_machine(self, name: Str) -> Machine? {
  @machines().first_where(machine => machine.label() == name)
}

pub fn Harvest.find_field(self, name: Str) -> Size? {
  @fields.find_where(field => field.name == name)
}

pub type RouteRefusal = dryer_stays | no_such_field | field_repeated

// Gives a combine or a cart its fields. It keeps them until it's given others.
pub fn Harvest.assign(edit self, machine: Machine, take route: List<Size>) {
  if route.any(field => field >= @fields.size) { fail RouteRefusal.no_such_field }
  if Set.of(route).size < route.size { fail RouteRefusal.field_repeated }
  match machine {
    :combine(at) => @combines[at].route = route
    :cart(at) => @carts[at].route = route
    :dryer => fail RouteRefusal.dryer_stays
  }
}

// What one minute is like.
pub data Conditions { weather: Weather, minute: Minute, stops: Stops }

// What each combine did in a minute, and the machines that wore their parts in it.
pub data Work { activities: List<Activity>, running: List<Machine> }

pub fn Harvest.run_minute(edit self, now: Conditions) -> Work {
  claim result.activities.size == @combines.size

  // A combine with a full tank and no cart beside it stops, and its tank stays as it was.
  claim every at, combine in old @combines {
    if is_stuck(combine, @carts) {
      result.activities[at] is not :cutting and @combines[at].tank == combine.tank
    }
  }

  // It's only said to be waiting for a cart if its tank is full, and only the combines that are
  // said to be cutting take grain from a field.
  claim every at, activity in result.activities {
    if activity.is_waiting_for_cart() { @combines[at].tank.kg == tank_kg }
  }

  claim is_cut_by((old self).standing() - @standing(), result.activities.count_of(:cutting))
  claim if not now.weather.is_fit_to_cut(now.minute) { not result.activities.has(:cutting) }

  // What's said of a combine's carts is true of the lists that the players gave them.
  claim every at, activity in result.activities { fits_lists(activity, @combines[at], @carts) }
  claim @carts.map(cart => cart.route) == (old @carts).map(cart => cart.route)

  // Until cutting ends, a cart that's free to go never passes over a field that a combine is
  // driving to cut.
  claim if @timing is :prompt and now.minute < now.weather.cutting_ends {
    every at, cart in old @carts {
      if cart.is_free() and not now.stops.has(:cart(at)) {
        every position, field in cart.route {
          if @is_headed_for(field, result.activities) {
            @carts[at].is_bound_no_later_than(position)
          }
        }
      }
    }
  }

  // No cart can reach a combine on the road, so one is never left there with nothing to do.
  claim every at, activity in result.activities {
    if @combines[at].is_on_road() { activity is :moving | :inspection | :breakdown }
  }

  // A combine's parts wear in just the minutes that it's cutting, and a stopped machine's don't.
  claim every at, activity in result.activities {
    result.running.has(:combine(at)) == (activity is :cutting)
  }

  claim every machine in result.running { not now.stops.has(machine) }

  if now.minute % 60 == 0 { @yard.heat() }
  has_dried = not now.stops.has(:dryer) and @yard.dry()

  demand = Demand(self, now)
  (busy, free) = (@busy_carts(now.stops), @free_carts(now.stops))
  @haul(busy, demand.at_start)
  @unload_combines(now.stops)
  activities = @run_combines(now, demand)

  // Free carts go last, so that they can follow a combine that has just set off.
  @haul(free, demand.at_end(self, now, activities))

  Work { activities, running: @running(has_dried, activities, now.stops) }
}

pub spec fn Harvest.standing(self) -> Int { @fields.sum(field => field.standing) }

// Each minute of cutting takes some grain, and at most a combine's rate.
pub spec fn is_cut_by(kg: Int, minutes: Int) -> Bool {
  minutes <= kg <= minutes * cut_kg_per_minute
}

spec fn is_stuck(combine: Combine, carts: [Cart]) -> Bool {
  combine.tank.kg == tank_kg and every cart in carts { not are_together(combine, cart) }
}

spec fn are_together(combine: Combine, cart: Cart) -> Bool {
  combine.field is some(field) and combine.is_in(field) and cart.is_in(field)
}

spec fn fits_lists(activity: Activity, combine: Combine, carts: [Cart]) -> Bool {
  if activity is :no_cart_sent | :carts_elsewhere {
    combine.field is some(field)
      and (activity is :carts_elsewhere) == any cart in carts { cart.route.has(field) }
  }
}

// Whether a combine spent the minute driving to a field on its route that still has grain.
spec fn Harvest.is_headed_for(self, field: Size, activities: [Activity]) -> Bool {
  any at, combine in @combines {
    activities[at] is :moving and combine.is_sent_to_cut(field, @fields)
  }
}

// The working carts that are out or have a load, in turn. The one that has waited longest gets the
// room in the dryer's bin first.
fn Harvest.busy_carts(self, stops: Stops) -> List<Size> {
  claim are_distinct(result)
  claim every at in result { at < @carts.size and not @carts[at].is_free() }

  List
    .filled_by(@carts.size, at => Size(at))
    .filter(at => not @carts[at].is_free() and not stops.has(:cart(at)))
    .sorted_by(at => -@carts[at].minutes_waited)
}

// The working carts that could set off in this minute.
fn Harvest.free_carts(self, stops: Stops) -> List<Size> {
  claim are_distinct(result)
  claim every at: Size {
    result.has(at) == (at < @carts.size and @carts[at].is_free() and not stops.has(:cart(at)))
  }

  var free = List<Size>()
  for at, cart in @carts {
    if cart.is_free() and not stops.has(:cart(at)) { free.push(at) }
  }

  free
}

// Gives each of these carts its minute, in this order.
fn Harvest.haul(edit self, turns: [Size], in_need: [Size]) {
  proved require are_distinct(turns) and every at in turns { at < @carts.size }
  claim @combines == old @combines and @fields == old @fields
  claim @carts.map(cart => cart.route) == (old @carts).map(cart => cart.route)
  claim every at, cart in old @carts {
    if not turns.has(at) { @carts[at] == cart }
  }

  claim every at in turns {
    if (old @carts)[at].is_free() { has_made_a_start(@carts[at], in_need) }
  }

  for turn, at in turns {
    invariant every other, cart in old @carts {
      if not turns[..turn].has(other) { @carts[other] == cart }
    }

    invariant every other in turns[..turn] {
      if (old @carts)[other].is_free() { has_made_a_start(@carts[other], in_need) }
    }

    @carts[at].haul(@carts[at].target(in_need), @fields, edit @yard)
  }
}

// After a free cart's turn, it hasn't yet reached a field, and has passed over none that's in need.
spec fn has_made_a_start(cart: Cart, in_need: [Size]) -> Bool {
  every field: Size { not cart.is_in(field) } and every position, field in cart.route {
    if in_need.has(field) { cart.is_bound_no_later_than(position) }
  }
}

// A cart is beside one combine in any minute. The fullest tank picks first.
fn Harvest.unload_combines(edit self, stops: Stops) {
  claim every at, combine in old @combines {
    if is_stuck(combine, @carts) { @combines[at] == combine }
  }

  claim every at, cart in old @carts {
    if cart.is_free() { @carts[at] == cart }
  }

  var taken = List<Size>()
  for next in List.filled_by(@combines.size, at => at).sorted_by(at => -@combines[at].tank.kg) {
    if stops.has(:combine(next)) { continue }
    cart = @cart_for(@combines[next], taken, stops) else continue
    taken.push(cart)
    @carts[cart].fill(@combines[next].unload(@carts[cart].room()))
  }
}

// Picks the fullest cart that can take more, so that one leaves for the yard sooner.
fn Harvest.cart_for(self, combine: Combine, taken: [Size], stops: Stops) -> Size? {
  claim if result is some(at) { at < @carts.size and are_together(combine, @carts[at]) }

  field = try combine.field
  if not combine.is_in(field) { return none }
  List
    .filled_by(@carts.size, at => Size(at))
    .filter(at => @carts[at].is_in(field) and @carts[at].room() > 0)
    .filter(at => not taken.has(at) and not stops.has(:cart(at)))
    .max_by(at => @carts[at].load.kg)
}

// Gives each combine its minute, in order. A hold-up is named as things stand at that one's turn.
fn Harvest.run_combines(edit self, now: Conditions, demand: Demand) -> List<Activity> {
  claim result.size == @combines.size and @carts == old @carts
  claim every at, combine in old @combines {
    if combine.is_full() {
      result[at] is not :cutting and @combines[at].tank == combine.tank
    }
  }

  claim every at, activity in result {
    if activity.is_waiting_for_cart() { @combines[at].is_full() }
  }

  claim every at, activity in result { fits_lists(activity, @combines[at], @carts) }
  claim is_cut_by((old self).standing() - @standing(), result.count_of(:cutting))
  claim if not now.weather.is_fit_to_cut(now.minute) { not result.has(:cutting) }
  claim every at, activity in result {
    if now.stops.has(:combine(at)) { activity is not :cutting }
  }

  claim every at, activity in result {
    if @combines[at].is_on_road() { activity is :moving | :inspection | :breakdown }
  }

  claim every at, activity in result {
    if activity is :moving {
      not now.stops.has(:combine(at)) and @combines[at].is_on_course(@fields)
    }
  }

  var activities = List<Activity>()
  for at in 0..@combines.size {
    activity = @run_combine(at, now) else @why_no_cart(at, demand.so_far(self, now), now.stops)
    activities.push(activity)
  }

  activities
}

// Returns none if only a full tank keeps the combine from cutting.
fn Harvest.run_combine(edit self, at: Size, now: Conditions) -> Activity? {
  require at < @combines.size
  claim if (old @combines)[at].is_full() {
    result != :cutting and @combines[at].tank == (old @combines)[at].tank
  } else {
    result is some(activity) and not activity.is_waiting_for_cart()
  }

  claim is_cut_by((old self).standing() - @standing(), if result == :cutting { 1 } else { 0 })

  match now.stops.cause(:combine(at)) {
    some(:inspection) => return :inspection
    some(:breakdown) => return :breakdown
    none => {}
  }

  // A combine with nothing left to cut still ends its drive, so that a cart can empty its tank.
  next = @combines[at].next_field(@fields)
  field = next else @combines[at].field else return :no_field
  if @combines[at].drive_to(field) { return :moving }
  if next is none { return :no_field }
  if not now.weather.is_fit_to_cut(now.minute) { return :dew }
  if @combines[at].is_full() { return none }
  @combines[at].cut(edit @fields[field], now.weather, now.minute)
  :cutting
}

// Names what's furthest down the line, since mending that is what would free the combine.
fn Harvest.why_no_cart(self, combine: Size, in_need: [Size], stops: Stops) -> Activity {
  claim result.is_waiting_for_cart()

  field = @combines[combine].field else panic("a combine that waits for a cart is in a field")
  sent =
    List.filled_by(@carts.size, at => Size(at)).filter(at => @carts[at].target(in_need) == field)
  if sent.is_empty() {
    return if @carts.any(cart => cart.route.has(field)) { :carts_elsewhere } else { :no_cart_sent }
  }

  if sent.any(at => @carts[at].is_queueing(@yard)) {
    return if stops.has(:dryer) { :dryer_stopped } else { :dryer_full }
  }

  if sent.any(at => stops.has(:cart(at))) { :cart_stopped } else { :carts_busy }
}

// The machines that have worn their parts in this minute: the dryer if it had grain, each cart
// that's on the road, and each combine that cut.
fn Harvest.running(self, has_dried: Bool, activities: [Activity], stops: Stops) -> List<Machine> {
  claim every machine: Machine {
    result.has(machine) == match machine {
      :dryer => has_dried
      :cart(at) => at < @carts.size and @carts[at].is_on_road() and not stops.has(machine)
      :combine(at) => at < activities.size and activities[at] is :cutting
    }
  }

  var running = List<Machine>()
  if has_dried { running.push(:dryer) }
  for at, cart in @carts {
    if cart.is_on_road() and not stops.has(:cart(at)) { running.push(:cart(at)) }
  }

  for at, activity in activities {
    if activity is :cutting { running.push(:combine(at)) }
  }

  running
}
