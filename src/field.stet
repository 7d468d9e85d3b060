// The farms, and the grain that stands in their fields.
import random { Rng }
import server/store
import ./grain { Grain, Kg, Moisture }
import ./weather { Day, Minute, Weather }

pub const farm_names: List<Text> = ["alder", "birch", "cedar", "elm", "hazel", "willow"]

pub type FarmCount = Int where 2 <= it <= 6

// Each farm has one field at each site, so every neighbor has an easy haul and a hard one.
table Site | nearest: Int | farthest: Int {
  home     | 4            | 8
  hill     | 10           | 16
  river    | 18           | 26
}

const ripe_moisture = 13

pub type Field {
  pub readonly name: Text,
  pub readonly minutes_away: Size,  // from the yard, by cart
  pub readonly crop: Kg,
  pub readonly standing: Kg,
  first_moisture: Moisture,
}

pub Field is Equal
pub Field is store.Row { removed = ["farm"] }

pub fn Field.new(name: Str, minutes_away: Size, crop: Kg, moisture: Moisture) -> Field {
  Field { name, minutes_away, crop, standing: crop, first_moisture: moisture }
}

// Returns three fields for each farm, with about `total` kilograms among them all.
pub fn draw_fields(farms: FarmCount, total: Kg, edit rng: Rng) -> List<Field> {
  average = total / (farms * Site.all.size)
  var fields = List<Field>(), moistures = spread_moistures(farms * Site.all.size)
  rng.shuffle(edit moistures)
  for farm in 0..farms {
    for site in Site.all {
      minutes_away = rng.between(site.nearest, site.farthest)
      crop = average * rng.between(80, 120) / 100
      moisture = moistures[fields.size]
      fields.push(Field("{farm_names[farm]}-{site.name}", minutes_away, crop, moisture))
    }
  }

  fields
}

// Every season has the same even spread from 15% to 23%, so that none is won or lost on the draw.
fn spread_moistures(count: Size) -> List<Moisture> {
  List.filled_by(count, at => Moisture(15 + 8 * at / (count - 1)))
}

// A standing crop dries by a point a day.
pub fn Field.moisture_on(self, day: Day) -> Moisture {
  max(@first_moisture - (day - 1), ripe_moisture)
}

pub fn Field.cut(edit self, kg: Kg, weather: Weather, minute: Minute) -> Grain {
  require kg <= @standing
  claim result.kg == kg and @standing == old @standing - kg

  @standing -= kg
  from_dew = if weather.is_damp_morning(minute) { 2 } else { 0 }
  Grain(kg, @moisture_on(weather.day) + from_dew)
}

test "a field ripens, and is damper early in the day" {
  var field = Field("alder-home", 5, 1000, 17)
  expect field.moisture_on(1) == 17 and field.moisture_on(3) == 15 and field.moisture_on(6) == 13

  third_day = Weather { day: 3, dew_lifts: 60, cutting_ends: 660 }
  expect field.cut(100, third_day, 179) == Grain(100, 17)
  expect field.cut(100, third_day, 180) == Grain(100, 15)
  expect field.standing == 800 and field.crop == 1000
}

test "every field has a name of its own" (farms: FarmCount, seed: u32) {
  var rng = random.new(seed)
  fields = draw_fields(farms, 1_000_000, edit rng)
  expect Set.of(fields.map(field => field.name)).size == 3 * farms
}
