// The numbers that a player needs to judge a plan or a noise. They're the same in every co-op.
import json { Json }
import server/http { Anyone }
import server/verbs { Verbs }
import ./cart { cart_kg }
import ./combine { cut_kg_per_minute, move_minutes, tank_kg }
import ./grain { Tons, safe_moisture, tons }
import ./parts { MachineKind, PartKind }
import ./workshop { max_inspections }

pub fn add_routes(edit router: http.Router<Text>) { router.read("GET /handbook", show) }

data Handbook is Json {
  cut_tons_per_hour: Tons,
  tank_tons: Tons,
  cart_tons: Tons,
  combine_move_minutes: Int,
  safe_moisture_percent: Int,
  inspections_per_day: Int,
  parts: List<Entry>,
}

data Entry {
  machine: MachineKind,
  part: Text,
  symptom: Text,
  harmless_percent: Int,
  shortest_life_minutes: Int,
  longest_life_minutes: Int,
  inspect_minutes: Int,
  replace_minutes: Int,
  repair_minutes: Int,
}

fn show(_: Anyone) -> Handbook {
  claim result.parts.size == PartKind.all.size
  claim every at, kind in PartKind.all {
    entry = result.parts[at]
    entry.part == kind.name
      and entry.symptom == kind.symptom
      and entry.harmless_percent == kind.harmless
      and entry.shortest_life_minutes == kind.shortest
      and entry.longest_life_minutes == kind.longest
      and entry.inspect_minutes == kind.inspect
      and entry.replace_minutes == kind.replace
      and entry.repair_minutes == kind.repair
  }

  Handbook {
    cut_tons_per_hour: tons(60 * cut_kg_per_minute),
    tank_tons: tons(tank_kg),
    cart_tons: tons(cart_kg),
    combine_move_minutes: move_minutes,
    safe_moisture_percent: safe_moisture,
    inspections_per_day: max_inspections,
    parts: PartKind.all.map(kind => Entry {
      machine: kind.on,
      part: kind.name,
      symptom: kind.symptom,
      harmless_percent: kind.harmless,
      shortest_life_minutes: kind.shortest,
      longest_life_minutes: kind.longest,
      inspect_minutes: kind.inspect,
      replace_minutes: kind.replace,
      repair_minutes: kind.repair,
    }),
  }
}
