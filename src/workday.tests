import ./parts { Part }

test "every kind of machine stands idle from 08:00, even while the mechanic is at another" {
  inspections = [
    Inspection {
      part: Part { machine: :combine(1), kind: :belt },
      from: 0,
      to: 45,
      was_worn: false,
    },
    Inspection { part: Part { machine: :cart(0), kind: :hub }, from: 45, to: 90, was_worn: false },
    Inspection { part: Part { machine: :dryer, kind: :fan }, from: 90, to: 165, was_worn: false },
  ]

  for inspection in inspections {
    for minute in [0, inspection.to - 1] {
      expect stops_at(minute, inspections, []).cause(inspection.part.machine) == :inspection
    }

    expect not stops_at(inspection.to, inspections, []).has(inspection.part.machine)
  }
}
