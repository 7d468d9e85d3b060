// The hidden state of every part: how it wears, starts to make a noise, and fails.
part lives

import random { Rng }
import server/store
import ./machine { Machine }
import ./parts { Part, PartKind, all_parts, are_distinct, usual_minutes }
import ./weather { Day, Minute, minutes_per_day, season_days }

pub type Loudness = faint | steady | loud

pub data Symptom { part: Part, since: Day, loudness: Loudness }

// A repair that isn't done by the end of the day is finished before the next one starts.
pub data Breakdown { part: Part, from: Minute, to: Minute }

pub spec fn Breakdown.lasts_its_repair(self) -> Bool {
  @to == min(@from + @part.kind.repair, minutes_per_day)
}

// The machine stands idle from the start of the day until `to`.
pub data Inspection { part: Part, from: Minute, to: Minute, was_worn: Bool }

pub type BookingRefusal = no_symptom | mechanic_busy

// There's one mechanic, and this many of the longest jobs still fit in a day.
pub const max_inspections = 6

// Both count down in minutes of work. `life` is none if the noise is harmless. `seeming_life` sets
// how loud it is, and is only a rough guide to the truth.
data Noise { life: Size?, seeming_life: Size }

// A part's life only starts to run out once it's `noisy`, and only a report makes it so.
type Condition =
  | sound
  | wearing(quiet_minutes: Size, noise: Noise)
  | noisy(since: Day, noise: Noise)

data Fitted { part: Part, condition: Condition }

pub type Workshop {
  fitted: List<Fitted>,
  pub readonly symptoms: List<Symptom> = [],  // as the latest report gave them
  pub readonly booked: List<Part> = [],       // for the next morning, in order
}
  // allow(slow-guard): the largest co-op has 30 parts.
  claim every each in @fitted {
    if each.condition is :noisy(_, _) { has_symptom(@symptoms, each.part) }
  }

pub Workshop is Equal, store.Row

pub fn has_symptom(symptoms: [Symptom], part: Part) -> Bool {
  claim result == any symptom in symptoms { symptom.part == part }

  symptoms.any(symptom => symptom.part == part)
}

pub fn Workshop.new(machines: [Machine], edit rng: Rng) -> Workshop {
  proved require are_distinct(machines)
  claim result.symptoms.is_empty() and result.has_each_part_once()
  claim every each in result.fitted { each.condition.is_as_drawn(each.part.kind) }

  var fitted = List<Fitted>()
  for part in all_parts(machines) {
    fitted.push(Fitted { part, condition: draw_condition(part.kind, edit rng) })
  }

  Workshop { fitted }
}

spec fn Workshop.has_each_part_once(self) -> Bool {
  every at in 0..@fitted.size {
    every earlier in 0..at { @fitted[earlier].part != @fitted[at].part }
  }
}

spec fn Condition.is_as_drawn(self, kind: PartKind) -> Bool {
  self is :sound or (self is :wearing(_, noise) and noise.is_in_range(kind, 0))
}

// Whether a part that has `worked` this long since its first report has a life that the handbook
// allows.
spec fn Noise.is_in_range(self, kind: PartKind, worked: Int) -> Bool {
  life = @life else return true
  life >= 1 and kind.shortest <= worked + life <= kind.longest
}

const worn_percent = 70

// A worn part makes its noise within four days of work, and most do so early.
fn draw_condition(kind: PartKind, edit rng: Rng) -> Condition {
  claim result.is_as_drawn(kind)

  if rng.below(100) >= worn_percent { return :sound }
  latest = 4 * usual_minutes(kind.on)
  quiet_minutes = min(rng.between(1, latest), rng.between(1, latest))
  life = rng.between(kind.shortest, kind.longest)
  noise = if rng.below(100) < kind.harmless {
    Noise { life: none, seeming_life: rng.between(kind.shortest, 3 * kind.longest) }
  } else {
    Noise { life, seeming_life: life * rng.between(50, 150) / 100 }
  }

  :wearing(quiet_minutes, noise)
}

// Booking a part twice changes nothing.
pub fn Workshop.book(edit self, part: Part) {
  claim @symptoms == old @symptoms
  claim if succeeds { @booked.has(part) and has_symptom(@symptoms, part) }

  if not has_symptom(@symptoms, part) { fail BookingRefusal.no_symptom }
  if @booked.has(part) { return }
  if @booked.size >= max_inspections { fail BookingRefusal.mechanic_busy }
  @booked.push(part)
}

pub fn Workshop.cancel(edit self, part: Part) {
  claim @symptoms == old @symptoms

  @booked.retain(booked => booked != part)
}

// Whether the part has a noise that ends in a failure, if it's left to work on.
spec fn Workshop.is_failing(self, part: Part) -> Bool {
  any each in @fitted {
    each.part == part and each.condition is :noisy(_, noise) and noise.life is not none
  }
}

// Whether these are the booked inspections, one after another, with true findings and the
// handbook's times.
pub spec fn Workshop.is_inspected_by(self, inspections: [Inspection]) -> Bool {
  inspections.size == @booked.size and every at, inspection in inspections {
    Inspection { part, from, to, was_worn } = inspection
    part == @booked[at]
      and was_worn == @is_failing(part)
      and from == (if at == 0 { 0 } else { inspections[at - 1].to })
      and to - from == part.kind.inspect + if was_worn { part.kind.replace } else { 0 }
  }
}

// The mechanic goes through the bookings one at a time. A worn part is replaced, which takes
// longer, and a harmless noise is silenced.
pub fn Workshop.inspect(edit self) -> List<Inspection> {
  claim every symptom in @symptoms {
    has_symptom(old @symptoms, symptom.part) and not (old @booked).has(symptom.part)
  }

  claim (old self).is_inspected_by(result)

  booked = replace(edit @booked, [])
  var inspections = List<Inspection>(), from = 0
  for part in booked {
    was_worn = @fitted.any(each => each.part == part and each.condition.will_fail())
    to = from + part.kind.inspect + if was_worn { part.kind.replace } else { 0 }
    inspections.push(Inspection { part, from, to, was_worn })
    from = to
  }

  @renew(booked)
  inspections
}

fn Condition.will_fail(self) -> Bool { self is :noisy(_, noise) and noise.life is not none }

// The further minutes of work that would break a noisy part, or none if its noise is harmless.
// That's a secret, so package.stet only lets the debrief ask.
pub fn Workshop.life_left(self, part: Part) -> Size? {
  claim (result is not none) == @is_failing(part)

  failing = try @fitted.first_where(each => each.part == part and each.condition.will_fail())
  if failing.condition is :noisy(_, noise) { noise.life } else { none }
}

pub fn Workshop.renew(edit self, parts: [Part]) {
  claim @symptoms == (old @symptoms).filter(symptom => not parts.has(symptom.part))
  claim @fitted == (old @fitted).map(was => if parts.has(was.part) {
    Fitted { ..was, condition: :sound }
  } else {
    was
  })

  for edit each in @fitted {
    if parts.has(each.part) { each.condition = :sound }
  }

  @symptoms.retain(symptom => not parts.has(symptom.part))
}

// Gives each of these parts that's worn more life than a season can use up. It makes the same
// noise, and an inspection still replaces it. package.stet only lets a replay do this.
pub fn Workshop.outlast_season(edit self, parts: [Part]) {
  for edit each in @fitted {
    if not parts.has(each.part) { continue }
    match edit each.condition {
      :sound => {}
      :wearing(_, noise) | :noisy(_, noise) => if noise.life is not none {
        noise.life = season_days * minutes_per_day + 1
      }
    }
  }
}

// Wears the parts of the machines that ran in this minute, and returns those that failed. Each is
// replaced with a new part, which lasts the season.
pub fn Workshop.wear(edit self, running: [Machine], minute: Minute) -> List<Breakdown> {
  require minute < minutes_per_day
  claim @symptoms == old @symptoms
  claim every breakdown in result { has_symptom(@symptoms, breakdown.part) }
  claim @fitted == (old @fitted).map(was => {
    if running.has(was.part.machine) {
      Fitted { ..was, condition: was.condition.after_a_minute() }
    } else {
      was
    }
  })

  claim every breakdown in result {
    running.has(breakdown.part.machine) and any was in old @fitted {
      was.part == breakdown.part and was.condition.is_about_to_fail()
    }
  }

  claim every breakdown in result {
    breakdown.from == minute + 1 and breakdown.lasts_its_repair()
  }

  var breakdowns = List<Breakdown>()
  for edit each in @fitted {
    if each.condition is :sound or not running.has(each.part.machine) { continue }
    if each.condition.wear() {
      to = min(minute + 1 + each.part.kind.repair, minutes_per_day)
      breakdowns.push(Breakdown { part: each.part, from: minute + 1, to })
    }
  }

  breakdowns
}

spec fn Condition.is_about_to_fail(self) -> Bool {
  self is :noisy(_, noise) and noise.life is some(life) and life <= 1
}

spec fn Condition.after_a_minute(self) -> Condition {
  if @is_about_to_fail() { return :sound }
  match self {
    :sound => :sound
    :wearing(quiet_minutes, noise) => :wearing(max(quiet_minutes - 1, 0), noise)
    :noisy(since, noise) => :noisy(since, Noise {
      life: if noise.life is some(life) { life - 1 } else { none },
      seeming_life: max(noise.seeming_life - 1, 0),
    })
  }
}

// Returns true if this minute of work was the part's last.
fn Condition.wear(edit self) -> Bool {
  claim if result or self is :noisy(_, _) { old self is :noisy(_, _) }
  claim self == (old self).after_a_minute() and result == (old self).is_about_to_fail()

  match edit self {
    :sound => {}
    :wearing(quiet_minutes, _) => if quiet_minutes > 0 { quiet_minutes -= 1 }
    :noisy(_, noise) => {
      if noise.seeming_life > 0 { noise.seeming_life -= 1 }
      life = noise.life else return false
      if life <= 1 {
        self = :sound
        return true
      }

      noise.life = life - 1
    }
  }

  false
}

// Lists every symptom for the day's report, including those that began today.
pub fn Workshop.listen(edit self, day: Day) {
  claim @fitted == (old @fitted).map(was => {
    if was.condition is :wearing(0, noise) {
      Fitted { ..was, condition: :noisy(day, noise) }
    } else {
      was
    }
  })

  claim every symptom in @symptoms {
    any each in @fitted { each.part == symptom.part and each.condition is :noisy(_, _) }
  }

  var symptoms = List<Symptom>()
  for edit each in @fitted {
    if each.condition is :wearing(0, noise) { each.condition = :noisy(day, noise) }
    if each.condition is :noisy(since, noise) {
      symptoms.push(Symptom { part: each.part, since, loudness: noise.loudness(each.part.kind) })
    }
  }

  @symptoms = symptoms
}

// A loud part sounds as if it has under a day's work left, and a faint one over two and a half.
fn Noise.loudness(self, kind: PartKind) -> Loudness {
  day = usual_minutes(kind.on)
  if @seeming_life < day { :loud } else if 2 * @seeming_life < 5 * day { :steady } else { :faint }
}
