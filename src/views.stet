// What players are sent about a co-op. These types are apart from the stored ones, which know how
// long each part will last.
import json { Json }
import ./coop { Coop }
import ./field { Field, farm_names }
import ./grain { Grain, Tons, tons }
import ./harvest { Harvest }
import ./machine { Machine }
import ./parts { Part }
import ./report { Account, Cost }
import ./weather { Day, Weather, clock }
import ./workshop { Loudness, Symptom }

// `day` is the one that's being planned, and is left out once the season is over.
pub data CoopSummary is Json { id: Text, name: Text, day: Int?, saved_tons: Tons }

pub fn CoopSummary.of(id: Str, coop: Coop) -> CoopSummary {
  claim result.name == coop.name()
  claim result.saved_tons.units == coop.season.harvest.yard.stored

  saved_tons = tons(coop.season.account().stored)
  CoopSummary { id, name: coop.name(), day: coop.season.next_day(), saved_tons }
}

pub data CoopView is Json {
  id: Text,
  name: Text,
  day: Int?,
  runs_at: Moment?,
  revision: Int,
  seed: u32?,
  neighbors: List<NeighborView>,
  forecast: List<WeatherView>,
  fields: List<FieldView>,
  machines: List<MachineView>,
  symptoms: List<SymptomView>,
  inspections: List<BookingView>,
  grain: AccountView,
  breakdown_cost: CostView,
}

pub fn CoopView.of(id: Str, coop: Coop) -> CoopView {
  claim result.name == coop.name()

  // The seed would let a player try the season out ahead of time.
  claim if result.seed is not none { coop.season.is_over() }
  claim result.breakdown_cost.shows(coop.season.breakdown_cost)

  // Each amount of grain is shown under the name of the place where it is.
  spec harvest = coop.season.harvest
  claim result.grain.shows(coop.season.account())
  claim result.fields.size == harvest.fields.size
  claim every at, field in harvest.fields {
    result.fields[at].name == field.name
      and result.fields[at].uncut_tons.units == field.standing
      and result.fields[at].crop_tons.units == field.crop
  }

  claim shows_machines(result.machines, harvest)

  // A player who adds up the fields, the machines and the store finds the whole crop.
  claim result.grain.crop_tons.units
    == result.fields.sum(field => field.uncut_tons.units)
      + result.machines.sum(machine => machine.holds_tons.units)
      + result.grain.saved_tons.units
      + result.grain.spoiled_by_heat_tons.units

  season = coop.season
  CoopView {
    id,
    name: coop.name(),
    day: season.next_day(),
    runs_at: coop.runs_at(),
    revision: coop.revision,
    seed: if season.is_over() { coop.terms.seed } else { none },
    neighbors: coop.neighbors.map(each => NeighborView {
      name: each.name,
      farm: farm_names[each.farm],
      is_ready: coop.is_ready(each),
    }),
    forecast: season.forecast[season.days_run..].map(weather => WeatherView.of(weather)),
    fields: season.harvest.fields.map(field => FieldView.of(field, season.next_day())),
    machines: machine_views(season.harvest),
    symptoms: season.workshop.symptoms.map(symptom => SymptomView.of(symptom)),
    inspections: season.workshop.booked.map(part => BookingView.of(part)),
    grain: AccountView.of(season.account()),
    breakdown_cost: CostView.of(season.breakdown_cost),
  }
}

pub data NeighborView { name: Text, farm: Text, is_ready: Bool }

pub data WeatherView {
  day: Int,
  dew_lifts: Text,
  dew_falls: Text? = none,
  rain_starts: Text? = none,
}

pub fn WeatherView.of(weather: Weather) -> WeatherView {
  morning = WeatherView { day: weather.day, dew_lifts: clock(weather.dew_lifts) }
  if weather.brings_rain() {
    WeatherView { ..morning, rain_starts: clock(weather.cutting_ends) }
  } else {
    WeatherView { ..morning, dew_falls: clock(weather.cutting_ends) }
  }
}

pub data FieldView {
  name: Text,
  minutes_away: Int,
  moisture_percent: Int?,
  crop_tons: Tons,
  uncut_tons: Tons,
}

fn FieldView.of(field: Field, day: Day?) -> FieldView {
  FieldView {
    name: field.name,
    minutes_away: field.minutes_away,
    moisture_percent: day.map(next => field.moisture_on(next)),
    crop_tons: tons(field.crop),
    uncut_tons: tons(field.standing),
  }
}

pub data MachineView { name: Text, fields: List<Text>, holds_tons: Tons }

spec fn MachineView.shows(self, machine: Machine, held: Grain) -> Bool {
  @name == machine.label() and @holds_tons.units == held.kg
}

spec fn shows_machines(views: [MachineView], harvest: Harvest) -> Bool {
  Harvest { combines, carts, yard, .. } = harvest
  views.size == combines.size + carts.size + 1
    and every at, combine in combines { views[at].shows(:combine(at), combine.tank) }
    and every at, cart in carts { views[combines.size + at].shows(:cart(at), cart.load) }
    and views[views.size - 1].shows(:dryer, yard.bin)
}

fn machine_views(harvest: Harvest) -> List<MachineView> {
  claim shows_machines(result, harvest)
  claim result.sum(view => view.holds_tons.units)
    == harvest.combines.sum(combine => combine.tank.kg)
      + harvest.carts.sum(cart => cart.load.kg)
      + harvest.yard.bin.kg

  harvest.machines().map(machine => MachineView.of(machine, harvest))
}

fn MachineView.of(machine: Machine, harvest: Harvest) -> MachineView {
  (route, held) = match machine {
    :combine(at) => (copy harvest.combines[at].route, harvest.combines[at].tank)
    :cart(at) => (copy harvest.carts[at].route, harvest.carts[at].load)
    :dryer => (List<Size>(), harvest.yard.bin)
  }

  fields = route.map(field => harvest.fields[field].name)
  MachineView { name: machine.label(), fields, holds_tons: tons(held.kg) }
}

pub data SymptomView {
  machine: Text,
  part: Text,
  symptom: Text,
  loudness: Loudness,
  since_day: Int,
}

pub spec fn SymptomView.shows(self, symptom: Symptom) -> Bool {
  is_named(symptom.part, @machine, @part)
    and @symptom == symptom.part.kind.symptom
    and @loudness == symptom.loudness
    and @since_day == symptom.since
}

pub spec fn is_named(part: Part, machine: Str, name: Str) -> Bool {
  machine == part.machine.label() and name == part.kind.name
}

pub fn SymptomView.of(symptom: Symptom) -> SymptomView {
  claim result.shows(symptom)

  SymptomView {
    machine: symptom.part.machine.label(),
    part: symptom.part.kind.name,
    symptom: symptom.part.kind.symptom,
    loudness: symptom.loudness,
    since_day: symptom.since,
  }
}

pub data BookingView { machine: Text, part: Text }

pub fn BookingView.of(part: Part) -> BookingView {
  BookingView { machine: part.machine.label(), part: part.kind.name }
}

pub data CostView { working_minutes: Int, tons: Tons, tons_per_hour: Tons? }

pub spec fn CostView.shows(self, cost: Cost) -> Bool {
  @working_minutes == cost.working_minutes
    and @tons.units == cost.kg
    and if @tons_per_hour is some(rate) {
      cost.is_hourly_rate(rate.units)
    } else {
      cost.working_minutes == 0
    }
}

pub fn CostView.of(cost: Cost) -> CostView {
  claim result.shows(cost)

  CostView {
    working_minutes: cost.working_minutes,
    tons: tons(cost.kg),
    tons_per_hour: cost.kg_per_hour().map(kg => tons(kg)),
  }
}

pub data AccountView {
  crop_tons: Tons,
  standing_tons: Tons,
  in_tanks_tons: Tons,
  in_carts_tons: Tons,
  at_dryer_tons: Tons,
  saved_tons: Tons,
  spoiled_by_heat_tons: Tons,
  spoiled_by_rain_tons: Tons,
}

pub fn AccountView.of(account: Account) -> AccountView {
  claim if account.adds_up() { result.adds_up() }
  claim result.shows(account)

  AccountView {
    crop_tons: tons(account.crop),
    standing_tons: tons(account.standing),
    in_tanks_tons: tons(account.in_tanks),
    in_carts_tons: tons(account.in_carts),
    at_dryer_tons: tons(account.at_dryer),
    saved_tons: tons(account.stored),
    spoiled_by_heat_tons: tons(account.heated),
    spoiled_by_rain_tons: tons(account.lost_to_rain),
  }
}

pub spec fn AccountView.shows(self, account: Account) -> Bool {
  @crop_tons.units == account.crop
    and @standing_tons.units == account.standing
    and @in_tanks_tons.units == account.in_tanks
    and @in_carts_tons.units == account.in_carts
    and @at_dryer_tons.units == account.at_dryer
    and @saved_tons.units == account.stored
    and @spoiled_by_heat_tons.units == account.heated
    and @spoiled_by_rain_tons.units == account.lost_to_rain
}

spec fn AccountView.adds_up(self) -> Bool {
  @crop_tons
    == @standing_tons
      + @in_tanks_tons
      + @in_carts_tons
      + @at_dryer_tons
      + @saved_tons
      + @spoiled_by_heat_tons
      + @spoiled_by_rain_tons
}
