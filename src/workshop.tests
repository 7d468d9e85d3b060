import ./parts { parts_of }

const belt = Part { machine: :combine(0), kind: :belt }

fn with_belt(quiet_minutes: Size, life: Size?, seeming_life: Size = 600) -> Workshop {
  condition = Condition.wearing(quiet_minutes, Noise { life, seeming_life })
  Workshop { fitted: [Fitted { part: belt, condition }] }
}

fn Workshop.run(edit self, machine: Machine, minutes: Int) -> List<Breakdown> {
  var breakdowns = List<Breakdown>()
  for minute in 0..minutes { breakdowns += @wear([machine], minute) }
  breakdowns
}

test "a part outlasts the day that its noise begins, however little life it has" {
  var workshop = with_belt(10, 5)
  expect workshop.run(:combine(0), 1440).is_empty()
  workshop.listen(1)
  expect workshop.symptoms == [Symptom { part: belt, since: 1, loudness: :steady }]
  expect workshop.run(:combine(0), 1440) == [Breakdown { part: belt, from: 5, to: 245 }]
  workshop.listen(2)
  expect workshop.symptoms.is_empty()
}

test "a part only wears while its own machine works" {
  var workshop = with_belt(10, 5)
  _ = workshop.run(:combine(1), 1440)
  _ = workshop.run(:combine(0), 9)
  workshop.listen(1)
  expect workshop.symptoms.is_empty()
}

test "a harmless noise grows louder, and never fails" {
  var workshop = with_belt(1, none, seeming_life: 1300), heard = List<Loudness>()
  for day in 1..=6 {
    expect workshop.run(:combine(0), 500).is_empty()
    workshop.listen(day)
    expect workshop.symptoms[0].since == 1
    heard.push(workshop.symptoms[0].loudness)
  }

  expect heard == [:faint, :steady, :loud, :loud, :loud, :loud]
}

test "a repair doesn't run into the next day" {
  var workshop = with_belt(0, 1440)
  workshop.listen(1)
  expect workshop.run(:combine(0), 1440) == [Breakdown { part: belt, from: 1440, to: 1440 }]
}

// Two combines on which every part is noisy. Only the first one's are worn.
fn all_noisy() -> Workshop {
  parts = parts_of(:combine(0)) + parts_of(:combine(1))
  var workshop = Workshop {
    fitted: parts.map(part => {
      life: Size? = if part.machine == :combine(0) { 100 } else { none }
      Fitted { part, condition: :wearing(0, Noise { life, seeming_life: 100 }) }
    }),
  }

  workshop.listen(1)
  workshop
}

test "the mechanic takes the bookings in order, and a worn part takes longer" {
  var workshop = all_noisy()
  harmless = Part { machine: :combine(1), kind: :belt }
  for part in [harmless, belt, harmless] { workshop.book(part) }
  expect workshop.inspect() == [
    Inspection { part: harmless, from: 0, to: 45, was_worn: false },
    Inspection { part: belt, from: 45, to: 120, was_worn: true },
  ]

  expect workshop.inspect().is_empty()
  workshop.listen(2)
  expect workshop.symptoms.size == 6 and not has_symptom(workshop.symptoms, belt)
}

test "a part that outlasts the season never fails, and is still found as it was drawn" {
  var workshop = all_noisy()
  harmless = Part { machine: :combine(1), kind: :belt }
  workshop.outlast_season([belt, harmless])
  for _ in 0..season_days {
    expect workshop.run(:combine(0), minutes_per_day).all(breakdown => breakdown.part != belt)
  }

  for part in [belt, harmless] { workshop.book(part) }
  expect workshop.inspect().map(inspection => inspection.was_worn) == [true, false]
}

test "only a part that has shown a symptom can be booked" {
  var workshop = with_belt(0, 5)
  expect workshop.book(belt) fails :no_symptom
}

test "the mechanic takes six bookings, and canceling one makes room" {
  var workshop = all_noisy()
  parts = workshop.symptoms.map(symptom => symptom.part)
  for part in parts[..6] { workshop.book(part) }
  expect workshop.book(parts[6]) fails :mechanic_busy
  workshop.cancel(parts[0])
  workshop.book(parts[6])
  expect workshop.booked == parts[1..7]
}

expect PartKind.all.all(kind => max_inspections * (kind.inspect + kind.replace) <= minutes_per_day)

fn drawn_noises(kind: PartKind) -> List<Noise> {
  var rng = random.new(1), noises = List<Noise>()
  while noises.size < 4_000 {
    if draw_condition(kind, edit rng) is :wearing(_, noise) { noises.push(noise) }
  }

  noises
}

test "noises are harmless as often as the handbook says" {
  kind = each(PartKind.all)
  harmless = drawn_noises(kind).count(noise => noise.life is none)
  expect (harmless - 40 * kind.harmless).abs() <= 120  // three points, of 4,000 noises
}

test "a new noise's loudness never tells whether it's harmless, or which of two parts fails first" {
  kind = each(PartKind.all)
  noises = drawn_noises(kind)
  lives = Loudness.all.map(
    level => noises.filter(noise => noise.loudness(kind) == level).map(noise => noise.life)
  )
  for heard in lives {
    expect heard.has(none) and heard.any(life => life is not none)
  }

  // Some loud part outlasts a steady one.
  (steady, loud) = (lives[Int(Loudness.steady)], lives[Int(Loudness.loud)])
  expect (loud.filter_map(life => life).max() else 0)
    > (steady.filter_map(life => life).min() else kind.longest)
}

// A part with either of these lives still outlasts a usual day.
pub type Secret = harmless | long_life | longest_life

// Changes the secret of every noise but those of the `kept` parts, and nothing that can be heard.
pub fn set_secrets(edit workshop: Workshop, secret: Secret, kept: [Part] = []) {
  for edit each in workshop.fitted {
    if kept.has(each.part) { continue }
    match edit each.condition {
      :sound => {}
      :wearing(_, noise) | :noisy(_, noise) => noise.life = match secret {
        :harmless => none
        :long_life => each.part.kind.longest * 4 / 5
        :longest_life => each.part.kind.longest
      }
    }
  }
}

// Adds a whole day to the life of each of these parts that's noisy and worn.
pub fn prolong(edit workshop: Workshop, parts: [Part]) {
  for edit each in workshop.fitted {
    if parts.has(each.part) and edit each.condition is :noisy(_, noise) {
      noise.life = noise.life.map(life => life + minutes_per_day)
    }
  }
}

pub fn lives_left(workshop: Workshop) -> List<Size> {
  workshop.fitted.filter_map(each => if each.condition is :noisy(_, noise) {
    noise.life
  } else {
    none
  })
}
