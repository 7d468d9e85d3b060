fn fields() -> List<Field> { [Field("near", 5, 50_000, 15), Field("far", 20, 50_000, 15)] }

fn minutes_to_reach(edit cart: Cart, field: Size, edit yard: Yard) -> Int {
  var minutes = 0
  loop {
    cart.haul(field, fields(), edit yard)
    minutes += 1
    if cart.is_in(field) { return minutes }
  }
}

test "a full cart drives to the yard, tips and comes back" {
  var cart = Cart(), yard = Yard(50_000, 5_000)
  expect minutes_to_reach(edit cart, 1, edit yard) == 21
  cart.fill(Grain(10_000, 15))
  expect minutes_to_reach(edit cart, 1, edit yard) == 21 + 5 + 21
  expect yard.stored == 10_000 and cart.load.kg == 0
}

test "a cart with room stays until it's wanted elsewhere, and tips on the way" {
  var cart = Cart { place: :in_field(0), load: Grain(3_000, 15) }, yard = Yard(50_000, 5_000)
  expect minutes_to_reach(edit cart, 0, edit yard) == 1 and yard.stored == 0
  expect minutes_to_reach(edit cart, 1, edit yard) == 6 + 2 + 21 and yard.stored == 3_000
}

test "a cart of damp grain queues at a full bin" {
  var cart = Cart { load: Grain(10_000, 20) }, yard = Yard(4_000, 5_000)
  expect not cart.is_queueing(yard)
  for _ in 0..60 { cart.haul(0, fields(), edit yard) }
  expect cart.is_queueing(yard) and cart.load.kg == 6_000 and not cart.is_on_road()
}

pub fn is_empty_in_yard(cart: Cart) -> Bool { cart.place is :yard and cart.load.kg == 0 }

pub fn destination(cart: Cart) -> Size? {
  if cart.place is :outbound(field, _) { field } else { none }
}
