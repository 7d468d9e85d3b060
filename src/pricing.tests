import ./season { Season }

test "only the hours that a machine would have worked count toward a breakdown's cost" {
  weather = Weather { day: 1, dew_lifts: 0, cutting_ends: 700 }
  belt = Breakdown { part: Part { machine: :combine(0), kind: :belt }, from: 640, to: 880 }
  fan = Breakdown { ..belt, part: Part { machine: :dryer, kind: :fan } }
  expect working_minutes(belt, weather) == 60 and working_minutes(fan, weather) == 240
  expect Cost { working_minutes: 90, kg: 27_000 }.kg_per_hour() == 18_000
  expect Cost {}.kg_per_hour() is none
}

test "when two parts of a machine fail in the same minute, the day only loses those hours once" {
  season = Season(2, 1, :prompt)
  weather = Weather { day: 1, dew_lifts: 0, cutting_ends: 700 }
  morning = Morning { harvest: season.harvest, workshop: season.workshop, weather, inspections: [] }
  belt = Breakdown { part: Part { machine: :combine(0), kind: :belt }, from: 100, to: 340 }
  knife = Breakdown { part: Part { machine: :combine(0), kind: :knife }, from: 100, to: 220 }
  other_knife = Breakdown { ..knife, part: Part { machine: :combine(1), kind: :knife } }
  later_knife = Breakdown { ..knife, from: 400, to: 520 }
  expect morning.cost_of([belt, knife], [], 0).working_minutes == 240
  expect morning.cost_of([belt, other_knife], [], 0).working_minutes == 360
  expect morning.cost_of([belt, later_knife], [], 0).working_minutes == 360
}
