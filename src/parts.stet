// The parts that wear, and what the hotline knows about each.
import ./machine { Machine }

pub type MachineKind = combine | cart | dryer

// `harmless` is the percentage of these symptoms that never lead to a failure. Otherwise the part
// fails after `shortest` to `longest` minutes of work. The last three columns are minutes too.
pub table PartKind | on: MachineKind | symptom: Str | harmless: Size | shortest: Size
    | longest: Size | inspect: Size | replace: Size | repair: Size {
  belt    | :combine | "squeals under load"  | 35 | 100 | 1200 | 45 | 30 | 240
  bearing | :combine | "growls at the rotor" | 20 | 100 | 1000 | 60 | 75 | 540
  chain   | :combine | "rattles"             | 75 | 200 | 1600 | 75 | 45 | 300
  knife   | :combine | "knocks"              | 50 | 100 | 1200 | 75 | 30 | 120
  hub     | :cart    | "hums on the road"    | 40 | 50  | 700  | 45 | 60 | 480
  hose    | :cart    | "hisses"              | 60 | 50  | 900  | 60 | 30 | 120
  fan     | :dryer   | "shudders"            | 30 | 200 | 2800 | 75 | 75 | 720
  auger   | :dryer   | "screeches"           | 65 | 200 | 2800 | 75 | 45 | 300
}

pub data Part { machine: Machine, kind: PartKind }

pub fn kind_of(machine: Machine) -> MachineKind {
  match machine {
    :combine(_) => :combine
    :cart(_) => :cart
    :dryer => :dryer
  }
}

pub fn parts_of(machine: Machine) -> List<Part> {
  claim are_distinct(result) and every part in result { part.machine == machine }

  PartKind.all.filter(kind => kind.on == kind_of(machine)).map(kind => Part { machine, kind })
}

pub fn all_parts(machines: [Machine]) -> List<Part> {
  claim if are_distinct(machines) { are_distinct(result) }

  var parts = List<Part>()
  for at, machine in machines {
    invariant every part in parts { machines[..at].has(part.machine) }

    parts += parts_of(machine)
  }

  parts
}

pub spec fn are_distinct<T: Exact + Equal>(items: [T]) -> Bool {
  every at in 0..items.size {
    every earlier in 0..at { items[earlier] != items[at] }
  }
}

// About how long a machine works in a day.
pub table usual_minutes(kind: MachineKind) -> Size {
  :combine => 500
  :cart    => 350
  :dryer   => 1200
}

test "a breakdown always takes longer than a look" {
  expect PartKind.all.all(kind => kind.repair > kind.inspect and kind.shortest <= kind.longest)
}
