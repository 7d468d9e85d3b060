// The pieces that the views of a co-op, a report and a debrief share. What players are sent has
// types of its own, since the stored ones know how long each part will last. A view's `shows` says
// that it's a true view of the value that it was made from.
import ./grain { Tons, tons }
import ./parts { Part }
import ./report { Account, Cost }
import ./weather { Weather, clock }
import ./workshop { Loudness, Symptom }

pub spec fn is_named(part: Part, machine: Str, name: Str) -> Bool {
  machine == part.machine.label() and name == part.kind.name
}

pub type Finding = worn | harmless

pub data WeatherView {
  day: Int,
  dew_lifts: Text,
  dew_falls: Text? = none,
  rain_starts: Text? = none,
}

pub fn WeatherView.of(weather: Weather) -> WeatherView {
  morning = WeatherView { day: weather.day, dew_lifts: clock(weather.dew_lifts) }
  if weather.brings_rain() {
    WeatherView { ..morning, rain_starts: clock(weather.cutting_ends) }
  } else {
    WeatherView { ..morning, dew_falls: clock(weather.cutting_ends) }
  }
}

pub data SymptomView {
  machine: Text,
  part: Text,
  symptom: Text,
  loudness: Loudness,
  since_day: Int,
}

pub spec fn SymptomView.shows(self, symptom: Symptom) -> Bool {
  is_named(symptom.part, @machine, @part)
    and @symptom == symptom.part.kind.symptom
    and @loudness == symptom.loudness
    and @since_day == symptom.since
}

pub fn SymptomView.of(symptom: Symptom) -> SymptomView {
  claim result.shows(symptom)

  SymptomView {
    machine: symptom.part.machine.label(),
    part: symptom.part.kind.name,
    symptom: symptom.part.kind.symptom,
    loudness: symptom.loudness,
    since_day: symptom.since,
  }
}

pub data BookingView { machine: Text, part: Text }

pub fn BookingView.of(part: Part) -> BookingView {
  BookingView { machine: part.machine.label(), part: part.kind.name }
}

pub data CostView { working_minutes: Int, tons: Tons, tons_per_hour: Tons? }

pub spec fn CostView.shows(self, cost: Cost) -> Bool {
  @working_minutes == cost.working_minutes
    and @tons.units == cost.kg
    and if @tons_per_hour is some(rate) {
      cost.is_hourly_rate(rate.units)
    } else {
      cost.working_minutes == 0
    }
}

pub fn CostView.of(cost: Cost) -> CostView {
  claim result.shows(cost)

  CostView {
    working_minutes: cost.working_minutes,
    tons: tons(cost.kg),
    tons_per_hour: cost.kg_per_hour().map(kg => tons(kg)),
  }
}

pub data AccountView {
  crop_tons: Tons,
  standing_tons: Tons,
  in_tanks_tons: Tons,
  in_carts_tons: Tons,
  at_dryer_tons: Tons,
  saved_tons: Tons,
  spoiled_by_heat_tons: Tons,
  spoiled_by_rain_tons: Tons,
}

pub fn AccountView.of(account: Account) -> AccountView {
  claim result.shows(account)

  AccountView {
    crop_tons: tons(account.crop),
    standing_tons: tons(account.standing),
    in_tanks_tons: tons(account.in_tanks),
    in_carts_tons: tons(account.in_carts),
    at_dryer_tons: tons(account.at_dryer),
    saved_tons: tons(account.stored),
    spoiled_by_heat_tons: tons(account.heated),
    spoiled_by_rain_tons: tons(account.lost_to_rain),
  }
}

pub spec fn AccountView.shows(self, account: Account) -> Bool {
  @crop_tons.units == account.crop
    and @standing_tons.units == account.standing
    and @in_tanks_tons.units == account.in_tanks
    and @in_carts_tons.units == account.in_carts
    and @at_dryer_tons.units == account.at_dryer
    and @saved_tons.units == account.stored
    and @spoiled_by_heat_tons.units == account.heated
    and @spoiled_by_rain_tons.units == account.lost_to_rain
}
