// A cart shuttles between a field and the yard.
import server/store
import ./field { Field }
import ./grain { Grain, Kg }
import ./yard { Yard }

pub const cart_kg = 10_000
const tip_kg_per_minute = 2_000

type Place = yard | outbound(field: Size, minutes: Size) | in_field(Size) | inbound(minutes: Size)

pub type Cart {
  pub route: List<Size> = [],  // the fields to serve, the most pressing first
  place: Place = :yard,
  pub readonly load: Grain = Grain.empty(),
  pub readonly minutes_waited: Size = 0,  // in the yard, to tip this load
}
  claim @load.kg <= cart_kg

pub Cart is Equal, store.Row

pub fn Cart.new() -> Cart { Cart {} }

pub fn Cart.room(self) -> Kg { cart_kg - @load.kg }

pub fn Cart.is_in(self, field: Size) -> Bool { @place is :in_field(here) and here == field }

pub fn Cart.is_on_road(self) -> Bool { @place is :outbound(_, _) | :inbound(_) }

// Whether it's in the yard with nothing to tip, and so could set off.
pub fn Cart.is_free(self) -> Bool { @place is :yard and @load.kg == 0 }

// Whether it's on its way to the field at this position on its route, or to an earlier one.
pub spec fn Cart.is_bound_no_later_than(self, position: Int) -> Bool {
  @place is :outbound(field, _) and any at, listed in @route { listed == field and at <= position }
}

// A cart serves the first field on its route where a combine can use it.
pub fn Cart.target(self, in_need: [Size]) -> Size? {
  @route.first_where(field => in_need.has(field))
}

// Whether the dryer's bin is too full for the cart to tip at its usual rate.
pub fn Cart.is_queueing(self, yard: Yard) -> Bool {
  @place is :yard and yard.room_for(@load) < min(@load.kg, tip_kg_per_minute)
}

pub fn Cart.fill(edit self, grain: Grain) {
  require grain.kg <= @room()
  claim @load.kg == old @load.kg + grain.kg

  @load.add(grain)
}

// Spends a minute serving `target`, or heading home if there's none. Every road leads through the
// yard, and a cart only leaves the yard empty.
pub fn Cart.haul(edit self, target: Size?, fields: [Field], edit yard: Yard) {
  claim @load.kg + yard.bin.kg + yard.stored == old (@load.kg + yard.bin.kg + yard.stored)
  claim yard.heated == old yard.heated

  match @place {
    :yard => if @load.kg > 0 {
      yard.receive(edit @load, tip_kg_per_minute)
      @minutes_waited = if @load.kg > 0 { @minutes_waited + 1 } else { 0 }
    } else if target is some(field) {
      @place = :outbound(field, fields[field].minutes_away)
    }
    :outbound(field, minutes) => @place = if minutes > 1 {
      :outbound(field, minutes - 1)
    } else {
      :in_field(field)
    }
    :in_field(field) => if @room() == 0 or target != field {
      @place = :inbound(fields[field].minutes_away)
    }
    :inbound(minutes) => @place = if minutes > 1 { :inbound(minutes - 1) } else { :yard }
  }
}
