// All of a co-op's grain and the machines that move it, a minute at a time.
import server/store
import ./cart { Cart }
import ./combine { Combine }
import ./field { Field }
import ./grain { Kg }
import ./machine { Activity, Machine, Stops }
import ./weather { Minute, Weather }
import ./yard { Yard }

pub type Harvest {
  pub readonly crop: Kg,
  pub readonly fields: List<Field>,
  pub readonly combines: List<Combine>,
  pub readonly carts: List<Cart>,
  pub readonly yard: Yard,
}
  // Every kilogram of the crop is in exactly one place.
  claim @crop
    == @fields.sum(field => field.standing)
      + @combines.sum(combine => combine.tank.kg)
      + @carts.sum(cart => cart.load.kg)
      + @yard.bin.kg
      + @yard.stored
      + @yard.heated
  claim every method {
    @crop == old @crop and @combines.size == (old @combines).size
  }

pub Harvest is Equal, store.Row

pub fn Harvest.new(
  take fields: List<Field>,
  combines: Size,
  carts: Size,
  take yard: Yard,
) -> Harvest {
  proved require yard.bin.kg == 0 and yard.stored == 0 and yard.heated == 0

  Harvest {
    crop: fields.sum(field => field.standing),
    fields,
    combines: List.filled(combines, Combine()),
    carts: List.filled(carts, Cart()),
    yard,
  }
}

pub fn Harvest.machines(self) -> List<Machine> {
  List.filled_by(@combines.size, at => Machine.combine(at))
    + List.filled_by(@carts.size, at => Machine.cart(at))
    + [Machine.dryer]
}

pub fn Harvest.find_machine(self, name: Str) -> Machine? {
  @machines().first_where(machine => machine.label() == name)
}

pub fn Harvest.find_field(self, name: Str) -> Size? {
  @fields.find_where(field => field.name == name)
}

pub type RouteRefusal = dryer_stays | no_such_field | field_repeated

// Gives a combine or a cart its fields. It keeps them until it's given others.
pub fn Harvest.assign(edit self, machine: Machine, take route: List<Size>) {
  if route.any(field => field >= @fields.size) { fail RouteRefusal.no_such_field }
  if Set.of(route).size < route.size { fail RouteRefusal.field_repeated }
  match machine {
    :combine(at) => @combines[at].route = route
    :cart(at) => @carts[at].route = route
    :dryer => fail RouteRefusal.dryer_stays
  }
}

// What one minute is like.
pub data Conditions { weather: Weather, minute: Minute, stops: Stops }

// What each combine did in a minute, and the machines that wore their parts in it.
pub data Work { activities: List<Activity>, running: List<Machine> }

pub fn Harvest.run_minute(edit self, now: Conditions) -> Work {
  claim result.activities.size == @combines.size

  var running = List<Machine>()
  if now.minute % 60 == 0 { @yard.heat() }
  if not now.stops.has(:dryer) and @yard.dry() { running.push(:dryer) }

  for at in 0..@carts.size {
    if now.stops.has(:cart(at)) { continue }
    target = @target_of(@carts[at], now)
    @carts[at].haul(target, @fields, edit @yard)
    if @carts[at].is_on_road() { running.push(:cart(at)) }
  }

  activities = @run_combines(now)
  for at, activity in activities {
    if activity is :cutting { running.push(:combine(at)) }
  }

  Work { activities, running }
}

// A cart serves the first field on its route where a combine can use it.
fn Harvest.target_of(self, cart: Cart, now: Conditions) -> Size? {
  cart.route.first_where(field => @needs_cart(field, now))
}

fn Harvest.needs_cart(self, field: Size, now: Conditions) -> Bool {
  for at, combine in @combines {
    if combine.field != field or now.stops.has(:combine(at)) { continue }
    will_cut = now.minute < now.weather.cutting_ends and combine.next_field(@fields) == field
    if will_cut or combine.tank.kg > 0 { return true }
  }

  false
}

fn Harvest.run_combines(edit self, now: Conditions) -> List<Activity> {
  claim result.size == @combines.size

  var activities = List<Activity>()
  for at, cart in @carts_beside(now.stops) { activities.push(@run_combine(at, cart, now)) }
  activities
}

// Returns the cart that's beside each combine in this minute. A cart is beside one combine at a
// time. The fullest tank picks first, and takes the fullest cart, so that one leaves sooner.
fn Harvest.carts_beside(self, stops: Stops) -> List<Size?> {
  claim result.size == @combines.size

  var beside = List<Size?>.filled(@combines.size, none)
  for at in List.filled_by(@combines.size, at => at).sorted_by(at => -@combines[at].tank.kg) {
    if stops.has(:combine(at)) { continue }
    beside[at] = List
      .filled_by(@carts.size, cart => Size(cart))
      .filter(cart => @can_draw_beside(cart, @combines[at], stops) and not beside.has(cart))
      .max_by(cart => @carts[cart].load.kg)
  }

  beside
}

fn Harvest.can_draw_beside(self, at: Size, combine: Combine, stops: Stops) -> Bool {
  field = combine.field else return false
  combine.is_in(field)
    and @carts[at].is_in(field)
    and @carts[at].room() > 0
    and not stops.has(:cart(at))
}

fn Harvest.run_combine(edit self, at: Size, beside: Size?, now: Conditions) -> Activity {
  match now.stops.cause(:combine(at)) {
    some(:inspection) => return :inspection
    some(:breakdown) => return :breakdown
    none => {}
  }

  if beside is some(cart) { @carts[cart].fill(@combines[at].unload(@carts[cart].room())) }
  field = @combines[at].next_field(@fields) else return :no_field
  if @combines[at].drive_to(field) { return :moving }
  if not now.weather.is_fit_to_cut(now.minute) { return :dew }
  if @combines[at].is_full() { return @why_no_cart(field, now) }
  @combines[at].cut(edit @fields[field], now.weather, now.minute)
  :cutting
}

// Names what's furthest down the line, since mending that is what would free the combine.
fn Harvest.why_no_cart(self, field: Size, now: Conditions) -> Activity {
  claim result is :no_cart_sent | :carts_busy | :cart_stopped | :dryer_full | :dryer_stopped

  sent =
    List.filled_by(@carts.size, at => Size(at)).filter(at => @target_of(@carts[at], now) == field)
  if sent.is_empty() { return :no_cart_sent }
  if sent.any(at => @carts[at].is_queueing(@yard)) {
    return if now.stops.has(:dryer) { :dryer_stopped } else { :dryer_full }
  }

  if sent.any(at => now.stops.has(:cart(at))) { :cart_stopped } else { :carts_busy }
}
