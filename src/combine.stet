// A combine drives to a field, cuts into its tank, and unloads into a cart as it goes.
import server/store
import ./field { Field }
import ./grain { Grain, Kg }
import ./weather { Minute, Weather }

pub const tank_kg = 6_000
pub const cut_kg_per_minute = 300
const unload_kg_per_minute = 3_000

// The header has to come off for the road, so every move takes about as long.
pub const move_minutes = 30

// Fields are named by their position in the co-op's list.
pub type Combine {
  pub route: List<Size> = [],        // the fields to cut, in order
  pub readonly field: Size? = none,  // where it is or is heading, once it has left the yard
  minutes_to_go: Size = 0,
  pub readonly tank: Grain = Grain.empty(),
}
  claim @tank.kg <= tank_kg

pub Combine is Equal, store.Row

pub fn Combine.new() -> Combine { Combine {} }

pub fn Combine.is_in(self, field: Size) -> Bool { @field == field and @minutes_to_go == 0 }

pub spec fn Combine.is_on_road(self) -> Bool { @field is some(field) and not @is_in(field) }

pub fn Combine.is_full(self) -> Bool { @tank.kg == tank_kg }

pub fn Combine.next_field(self, fields: [Field]) -> Size? {
  @route.first_where(field => fields[field].standing > 0)
}

// Whether it's in this field or driving there, and has it on its route with grain still standing.
pub spec fn Combine.is_sent_to_cut(self, field: Size, fields: [Field]) -> Bool {
  @field == field and @route.has(field) and field < fields.size and fields[field].standing > 0
}

// Whether every field on its route ahead of the one that it's driving to is finished.
pub spec fn Combine.is_on_course(self, fields: [Field]) -> Bool {
  every at, field in @route {
    if field < fields.size and fields[field].standing > 0 {
      any earlier, listed in @route { earlier <= at and @field == listed }
    }
  }
}

// Spends a minute on the way to a field. Returns false if the combine is there already.
pub fn Combine.drive_to(edit self, field: Size) -> Bool {
  claim @tank == old @tank

  if @field != field {
    @field = field
    @minutes_to_go = move_minutes
  }

  if @minutes_to_go == 0 { return false }
  @minutes_to_go -= 1
  true
}

// Cuts for a minute, or until the tank is full.
pub fn Combine.cut(edit self, edit field: Field, weather: Weather, minute: Minute) {
  claim @tank.kg + field.standing == old @tank.kg + old field.standing

  kg = min(cut_kg_per_minute, min(field.standing, tank_kg - @tank.kg))
  @tank.add(field.cut(kg, weather, minute))
}

// Unloads for a minute, into a cart that has this much room.
pub fn Combine.unload(edit self, room: Kg) -> Grain {
  claim result.kg <= room and result.kg + @tank.kg == old @tank.kg

  @tank.remove(min(unload_kg_per_minute, min(@tank.kg, room)))
}

test "a tank fills in twenty minutes, and then nothing more is cut" {
  var combine = Combine(), field = Field("alder-home", 5, 50_000, 15)
  weather = Weather { day: 1, dew_lifts: 0, cutting_ends: 660 }
  for minute in 0..30 {
    expect combine.is_full() == (minute >= 20)
    combine.cut(edit field, weather, minute)
  }

  expect field.standing == 44_000
  expect combine.unload(10_000).kg == 3_000 and combine.unload(500).kg == 500
}

test "a move takes half an hour, and starts over if the field changes" {
  var combine = Combine()
  expect combine.drive_to(0)
  for _ in 0..30 { expect not combine.is_in(1) and combine.drive_to(1) }
  expect combine.is_in(1) and not combine.drive_to(1)
}

test "a combine passes over the fields on its route that are finished" {
  fields = [Field("a", 5, 100, 15), Field("b", 5, 0, 15), Field("c", 5, 100, 15)]
  expect Combine { route: [1, 2, 0] }.next_field(fields) == 2
  expect Combine { route: [1] }.next_field(fields) is none
}
