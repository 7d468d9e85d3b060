// Grain is counted in whole kilograms of dry matter, so drying it never changes a total.
import server/store

pub type Kg = Size
pub type Tons = Decimal(3)

pub fn tons(kg: Int) -> Tons { Tons.units(kg) }

// The percentage of water in grain, by its wet weight.
pub type Moisture = Int where 0 <= it <= 50

// The store only takes grain that's at least this dry.
pub const safe_moisture = 15

// What a tank, a cart or a bin holds. `water_grams` is the water that a dryer has to take out.
pub type Grain { pub readonly kg: Kg = 0, pub readonly water_grams: Size = 0 }
pub Grain is Equal, store.Row

fn water_grams_per_kg(moisture: Moisture) -> Int { 1000 * moisture / (100 - moisture) }

pub fn Grain.new(kg: Kg, moisture: Moisture) -> Grain {
  claim result.kg == kg

  excess = max(water_grams_per_kg(moisture) - water_grams_per_kg(safe_moisture), 0)
  Grain { kg, water_grams: kg * excess }
}

pub fn Grain.empty() -> Grain { Grain {} }

pub fn Grain.is_damp(self) -> Bool { @water_grams > 0 }

pub fn Grain.add(edit self, other: Grain) {
  claim @kg == old @kg + other.kg

  @kg += other.kg
  @water_grams += other.water_grams
}

// Takes out some of the grain, with its share of the water.
pub fn Grain.remove(edit self, kg: Kg) -> Grain {
  require kg <= @kg
  claim result.kg == kg and @kg == old @kg - kg

  water_grams = if kg == @kg { @water_grams } else { @water_grams * kg / @kg }
  @kg -= kg
  @water_grams -= water_grams
  Grain { kg, water_grams }
}

test "only grain over 15% has water for the dryer" {
  expect not Grain(1000, each(0, 13, 15)).is_damp()
  expect Grain(1000, 20).water_grams == 74_000
}

test "splitting grain loses no water" (kg: u16, removed: u16, moisture: Moisture) {
  whole = Grain(kg + Int(removed), moisture)
  var rest = copy whole
  rest.add(rest.remove(removed))
  expect rest == whole
}

expect tons(12_345).text() == "12.345"
