// The hidden state of every part: how it wears, starts to make a noise, and fails.
import random { Rng }
import ./machine { Machine }
import ./parts { Part, PartKind, parts_of, usual_minutes }
import ./weather { Day, Minute, minutes_per_day }

pub type Loudness = faint | steady | loud

pub data Symptom { part: Part, since: Day, loudness: Loudness }

// A repair that isn't done by the end of the day is finished before the next one starts.
pub data Breakdown { part: Part, from: Minute, to: Minute }

// Both count down in minutes of work. `life` is none if the noise is harmless. `seeming_life` sets
// how loud it is, and is only a rough guide to the truth.
data Noise { life: Size?, seeming_life: Size }

// A part's life only starts to run out once it's `noisy`, and only a report makes it so.
type Condition =
  | sound
  | wearing(quiet_minutes: Size, noise: Noise)
  | noisy(since: Day, noise: Noise)

data Fitted { part: Part, condition: Condition }

pub type Workshop {
  fitted: List<Fitted>,
  pub readonly symptoms: List<Symptom> = [],  // as the latest report gave them
}
  claim every each in @fitted {
    if each.condition is :noisy(_, _) { shows(@symptoms, each.part) }
  }

pub Workshop is Equal

pub fn shows(symptoms: [Symptom], part: Part) -> Bool {
  symptoms.any(symptom => symptom.part == part)
}

pub fn Workshop.new(machines: [Machine], edit rng: Rng) -> Workshop {
  claim result.symptoms.is_empty()

  var fitted = List<Fitted>()
  for part in machines.flat_map(machine => parts_of(machine)) {
    fitted.push(Fitted { part, condition: draw_condition(part.kind, edit rng) })
  }

  Workshop { fitted }
}

const worn_percent = 70

// A worn part makes its noise within four days of work, and most do so early.
fn draw_condition(kind: PartKind, edit rng: Rng) -> Condition {
  claim result is not :noisy(_, _)

  if rng.below(100) >= worn_percent { return :sound }
  latest = 4 * usual_minutes(kind.on)
  quiet_minutes = min(rng.between(1, latest), rng.between(1, latest))
  life = rng.between(kind.shortest, kind.longest)
  noise = if rng.below(100) < kind.harmless {
    Noise { life: none, seeming_life: rng.between(kind.shortest, 3 * kind.longest) }
  } else {
    Noise { life, seeming_life: life * rng.between(50, 150) / 100 }
  }

  :wearing(quiet_minutes, noise)
}

// Wears the parts of the machines that ran in this minute, and returns those that failed. Each is
// replaced with a new part, which lasts the season.
pub fn Workshop.wear(edit self, running: [Machine], minute: Minute) -> List<Breakdown> {
  require minute < minutes_per_day
  claim @symptoms == old @symptoms
  claim every breakdown in result { shows(@symptoms, breakdown.part) }

  var breakdowns = List<Breakdown>()
  for edit each in @fitted {
    if each.condition is :sound or not running.has(each.part.machine) { continue }
    if each.condition.wear() {
      to = min(minute + 1 + each.part.kind.repair, minutes_per_day)
      breakdowns.push(Breakdown { part: each.part, from: minute + 1, to })
    }
  }

  breakdowns
}

// Returns true if this minute of work was the part's last.
fn Condition.wear(edit self) -> Bool {
  claim if result or self is :noisy(_, _) { old self is :noisy(_, _) }

  match edit self {
    :sound => {}
    :wearing(quiet_minutes, _) => if quiet_minutes > 0 { quiet_minutes -= 1 }
    :noisy(_, noise) => {
      if noise.seeming_life > 0 { noise.seeming_life -= 1 }
      life = noise.life else return false
      if life <= 1 {
        self = :sound
        return true
      }

      noise.life = life - 1
    }
  }

  false
}

// Lists every symptom for the day's report, including those that began today.
pub fn Workshop.listen(edit self, day: Day) {
  var symptoms = List<Symptom>()
  for edit each in @fitted {
    if each.condition is :wearing(0, noise) { each.condition = :noisy(day, noise) }
    if each.condition is :noisy(since, noise) {
      symptoms.push(Symptom { part: each.part, since, loudness: noise.loudness(each.part.kind) })
    }
  }

  @symptoms = symptoms
}

// A loud part sounds as if it has under a day's work left, and a faint one over two and a half.
fn Noise.loudness(self, kind: PartKind) -> Loudness {
  day = usual_minutes(kind.on)
  if @seeming_life < day { :loud } else if 2 * @seeming_life < 5 * day { :steady } else { :faint }
}
