// A co-op, as players are sent it.
import json { Json }
import ./coop { Coop }
import ./field { Field, farm_names }
import ./grain { Grain, Tons, tons }
import ./harvest { Harvest }
import ./machine { Machine }
import ./views { AccountView, BookingView, CostView, SymptomView, WeatherView }
import ./weather { Day }

// `day` is the one that's being planned, and is left out once the season is over.
pub data CoopSummary is Json { id: Text, name: Text, day: Int?, saved_tons: Tons }

pub fn CoopSummary.of(id: Str, coop: Coop) -> CoopSummary {
  claim result.name == coop.name()
  claim result.saved_tons.units == coop.season.harvest.yard.stored

  saved_tons = tons(coop.season.account().stored)
  CoopSummary { id, name: coop.name(), day: coop.season.next_day(), saved_tons }
}

pub data CoopView is Json {
  id: Text,
  name: Text,
  day: Int?,
  runs_at: Moment?,
  revision: Int,
  seed: u32?,
  neighbors: List<NeighborView>,
  forecast: List<WeatherView>,
  fields: List<FieldView>,
  machines: List<MachineView>,
  symptoms: List<SymptomView>,
  inspections: List<BookingView>,
  grain: AccountView,
  breakdown_cost: CostView,
}

pub fn CoopView.of(id: Str, coop: Coop) -> CoopView {
  claim result.name == coop.name()

  // The seed would let a player try the season out ahead of time.
  claim if result.seed is not none { coop.season.is_over() }
  claim result.breakdown_cost.shows(coop.season.breakdown_cost)

  // Each amount of grain is shown under the name of the place where it is.
  spec harvest = coop.season.harvest
  claim result.grain.shows(coop.season.account())
  claim result.fields.size == harvest.fields.size
  claim every at, field in harvest.fields {
    result.fields[at].name == field.name
      and result.fields[at].uncut_tons.units == field.standing
      and result.fields[at].crop_tons.units == field.crop
  }

  claim shows_machines(result.machines, harvest)

  // A player who adds up the fields, the machines and the store finds the whole crop.
  claim result.grain.crop_tons.units
    == result.fields.sum(field => field.uncut_tons.units)
      + result.machines.sum(machine => machine.holds_tons.units)
      + result.grain.saved_tons.units
      + result.grain.spoiled_by_heat_tons.units

  season = coop.season
  CoopView {
    id,
    name: coop.name(),
    day: season.next_day(),
    runs_at: coop.runs_at(),
    revision: coop.revision,
    seed: if season.is_over() { coop.terms.seed } else { none },
    neighbors: coop.neighbors.map(each => NeighborView {
      name: each.name,
      farm: farm_names[each.farm],
      is_ready: coop.is_ready(each),
    }),
    forecast: season.forecast[season.days_run..].map(weather => WeatherView.of(weather)),
    fields: season.harvest.fields.map(field => FieldView.of(field, season.next_day())),
    machines: machine_views(season.harvest),
    symptoms: season.workshop.symptoms.map(symptom => SymptomView.of(symptom)),
    inspections: season.workshop.booked.map(part => BookingView.of(part)),
    grain: AccountView.of(season.account()),
    breakdown_cost: CostView.of(season.breakdown_cost),
  }
}

pub data NeighborView { name: Text, farm: Text, is_ready: Bool }

pub data FieldView {
  name: Text,
  minutes_away: Int,
  moisture_percent: Int?,
  crop_tons: Tons,
  uncut_tons: Tons,
}

fn FieldView.of(field: Field, day: Day?) -> FieldView {
  FieldView {
    name: field.name,
    minutes_away: field.minutes_away,
    moisture_percent: day.map(next => field.moisture_on(next)),
    crop_tons: tons(field.crop),
    uncut_tons: tons(field.standing),
  }
}

pub data MachineView { name: Text, fields: List<Text>, holds_tons: Tons }

spec fn MachineView.shows(self, machine: Machine, held: Grain) -> Bool {
  @name == machine.label() and @holds_tons.units == held.kg
}

spec fn shows_machines(views: [MachineView], harvest: Harvest) -> Bool {
  Harvest { combines, carts, yard, .. } = harvest
  views.size == combines.size + carts.size + 1
    and every at, combine in combines { views[at].shows(:combine(at), combine.tank) }
    and every at, cart in carts { views[combines.size + at].shows(:cart(at), cart.load) }
    and views[views.size - 1].shows(:dryer, yard.bin)
}

fn machine_views(harvest: Harvest) -> List<MachineView> {
  claim shows_machines(result, harvest)
  claim result.sum(view => view.holds_tons.units)
    == harvest.combines.sum(combine => combine.tank.kg)
      + harvest.carts.sum(cart => cart.load.kg)
      + harvest.yard.bin.kg

  harvest.machines().map(machine => MachineView.of(machine, harvest))
}

fn MachineView.of(machine: Machine, harvest: Harvest) -> MachineView {
  (route, held) = match machine {
    :combine(at) => (copy harvest.combines[at].route, harvest.combines[at].tank)
    :cart(at) => (copy harvest.carts[at].route, harvest.carts[at].load)
    :dryer => (List<Size>(), harvest.yard.bin)
  }

  fields = route.map(field => harvest.fields[field].name)
  MachineView { name: machine.label(), fields, holds_tons: tons(held.kg) }
}
