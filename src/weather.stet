// The game's clock, and the hours in which each day's grain is fit to cut.
import random { Rng }

pub const season_days = 6
pub const minutes_per_day = 1440

pub type Day = Int where 1 <= it <= season_days

// A day runs from 08:00 to 08:00, since carts and the dryer work through the night. Its minutes
// count from the start.
pub type Minute = Int where 0 <= it <= minutes_per_day

const first_hour = 8

pub fn at_hour(hour: Int) -> Minute { (hour - first_hour) * 60 }

pub fn clock(minute: Minute) -> Text {
  "{((first_hour + minute / 60) % 24).zero_pad(2)}:{(minute % 60).zero_pad(2)}"
}

// Cutting ends when the dew falls, or on the last day when the rain starts.
pub data Weather { day: Day, dew_lifts: Minute, cutting_ends: Minute }

pub fn Weather.brings_rain(self) -> Bool { @day == season_days }

pub fn Weather.is_fit_to_cut(self, minute: Minute) -> Bool { @dew_lifts <= minute < @cutting_ends }

// Grain is damper for two hours after the dew lifts.
pub fn Weather.is_damp_morning(self, minute: Minute) -> Bool { minute < @dew_lifts + 120 }

pub fn Weather.draw(day: Day, edit rng: Rng) -> Weather {
  claim result.day == day

  dew_lifts = quarter_hour_between(8, 11, edit rng)
  cutting_ends = if day == season_days {
    quarter_hour_between(14, 18, edit rng)
  } else {
    quarter_hour_between(19, 21, edit rng)
  }

  Weather { day, dew_lifts, cutting_ends }
}

fn quarter_hour_between(from_hour: Int, to_hour: Int, edit rng: Rng) -> Minute {
  at_hour(from_hour) + 15 * rng.between(0, 4 * (to_hour - from_hour))
}

expect clock(0) == "08:00" and clock(at_hour(19) + 5) == "19:05" and clock(1000) == "00:40"

test "every day has at least three hours fit for cutting" (day: Day, seed: u32) {
  var rng = random.new(seed)
  weather = Weather.draw(day, edit rng)
  expect weather.cutting_ends - weather.dew_lifts >= 180
}
