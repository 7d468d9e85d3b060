// The yard has the store, the one dryer, and the bin where damp grain waits for it.
import server/store
import ./grain { Grain, Kg }

// An hour in the bin spoils a kilogram of grain for each this many grams of excess water. That's
// about 0.4% of grain that was cut at 20%.
const water_grams_per_spoiled_kg = 20_000

pub type Yard {
  pub readonly bin_kg: Kg,
  pub readonly drying_grams_per_minute: Size,
  pub readonly bin: Grain = Grain.empty(),
  pub readonly stored: Kg = 0,
  pub readonly heated: Kg = 0,  // what has spoiled in the bin
}
  claim @bin.kg <= @bin_kg

pub Yard is Equal, store.Row

pub fn Yard.new(bin_kg: Kg, drying_grams_per_minute: Size) -> Yard {
  Yard { bin_kg, drying_grams_per_minute }
}

// How much of this load the yard can take now.
pub fn Yard.room_for(self, load: Grain) -> Kg {
  if load.is_damp() { min(load.kg, @bin_kg - @bin.kg) } else { load.kg }
}

// Takes up to `most` of a load, to the dryer's bin if it's damp, and otherwise to the store.
pub fn Yard.receive(edit self, edit load: Grain, most: Kg) {
  claim load.kg + @bin.kg + @stored == old (load.kg + @bin.kg + @stored)
  claim load.kg <= old load.kg and @heated == old @heated

  is_damp = load.is_damp()
  tipped = load.remove(min(most, @room_for(load)))
  if is_damp { @bin.add(tipped) } else { @stored += tipped.kg }
}

// Runs the dryer for a minute. Returns false if it had nothing to dry.
pub fn Yard.dry(edit self) -> Bool {
  claim @bin.kg + @stored == old (@bin.kg + @stored) and @heated == old @heated

  if @bin.kg == 0 { return false }
  kg = if @bin.water_grams <= @drying_grams_per_minute {
    @bin.kg
  } else {
    @bin.kg * @drying_grams_per_minute / @bin.water_grams
  }

  @stored += @bin.remove(kg).kg
  true
}

// Spoils what an hour in the bin does.
pub fn Yard.heat(edit self) {
  claim @bin.kg + @heated == old (@bin.kg + @heated) and @stored == old @stored

  @heated += @bin.remove(min(@bin.water_grams / water_grams_per_spoiled_kg, @bin.kg)).kg
}

test "dry grain goes straight to the store, and damp grain waits for room in the bin" {
  var yard = Yard(1_000, 7_400), dry = Grain(5_000, 15), damp = Grain(5_000, 20)
  yard.receive(edit damp, 2_000)
  yard.receive(edit dry, 2_000)
  expect yard.bin.kg == 1_000 and damp.kg == 4_000
  expect yard.stored == 2_000 and dry.kg == 3_000
}

test "wetter grain dries more slowly" {
  (moisture, kg_per_minute) = each((20, 100), (17, 264))
  var yard = Yard { ..Yard(10_000, 7_400), bin: Grain(10_000, moisture) }
  expect yard.dry() and yard.stored == kg_per_minute
  while yard.dry() {}
  expect yard.stored == 10_000 and yard.bin == Grain.empty()
}

test "damp grain heats while it waits" {
  var yard = Yard { ..Yard(100_000, 7_400), bin: Grain(100_000, 20) }
  yard.heat()
  expect yard.heated == 370 and yard.bin.kg == 99_630
}
