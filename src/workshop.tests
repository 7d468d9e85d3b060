const belt = Part { machine: :combine(0), kind: :belt }

fn with_belt(quiet_minutes: Size, life: Size?, seeming_life: Size = 600) -> Workshop {
  condition = Condition.wearing(quiet_minutes, Noise { life, seeming_life })
  Workshop { fitted: [Fitted { part: belt, condition }] }
}

fn Workshop.run(edit self, machine: Machine, minutes: Int) -> List<Breakdown> {
  var breakdowns = List<Breakdown>()
  for minute in 0..minutes { breakdowns += @wear([machine], minute) }
  breakdowns
}

test "a part outlasts the day that its noise begins, however little life it has" {
  var workshop = with_belt(10, 5)
  expect workshop.run(:combine(0), 1440).is_empty()
  workshop.listen(1)
  expect workshop.symptoms == [Symptom { part: belt, since: 1, loudness: :steady }]
  expect workshop.run(:combine(0), 1440) == [Breakdown { part: belt, from: 5, to: 155 }]
  workshop.listen(2)
  expect workshop.symptoms.is_empty()
}

test "a part only wears while its own machine works" {
  var workshop = with_belt(10, 5)
  _ = workshop.run(:combine(1), 1440)
  _ = workshop.run(:combine(0), 9)
  workshop.listen(1)
  expect workshop.symptoms.is_empty()
}

test "a harmless noise grows louder, and never fails" {
  var workshop = with_belt(1, none, seeming_life: 1300), heard = List<Loudness>()
  for day in 1..=6 {
    expect workshop.run(:combine(0), 500).is_empty()
    workshop.listen(day)
    expect workshop.symptoms[0].since == 1
    heard.push(workshop.symptoms[0].loudness)
  }

  expect heard == [:faint, :steady, :loud, :loud, :loud, :loud]
}

test "a repair doesn't run into the next day" {
  var workshop = with_belt(0, 1440)
  workshop.listen(1)
  expect workshop.run(:combine(0), 1440) == [Breakdown { part: belt, from: 1440, to: 1440 }]
}
