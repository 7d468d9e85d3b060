// A day's report, as players are sent it.
import json { Json }
import ./coop { Coop }
import ./grain { Tons, tons }
import ./machine { Activity, Machine }
import ./report { Report }
import ./timeline { Timeline }
import ./views { AccountView, CostView, Finding, SymptomView, WeatherView, is_named }
import ./weather { clock, minutes_per_day }
import ./workshop { Breakdown, Inspection }

// The first three amounts are this day's alone, and `grain` is the season so far.
pub data ReportView is Json {
  coop: Text,
  weather: WeatherView,
  cut_tons: Tons,
  saved_tons: Tons,
  spoiled_tons: Tons,
  grain: AccountView,
  fields: List<CutView>,
  inspections: List<InspectionView>,
  breakdowns: List<BreakdownView>,
  breakdown_cost: CostView,
  symptoms: List<SymptomView>,
  combines: List<TimelineView>,
}

// `coop` only supplies names that never change: its fields', and the one that it was founded with.
pub fn ReportView.of(report: Report, coop: Coop) -> ReportView {
  claim if report.coop_name is some(name) { result.coop == name }
  claim result.grain.shows(report.closing)
  claim result.saved_tons.units == report.closing.stored - report.opening.stored
  claim result.spoiled_tons.units
    == report.closing.heated
      + report.closing.lost_to_rain
      - report.opening.heated
      - report.opening.lost_to_rain
  claim result.cut_tons.units == report.cut_by_field.sum()
  claim result.cut_tons.units == result.fields.sum(field => field.cut_tons.units)
  claim result.combines.size == report.timelines.size
  claim every at, timeline in report.timelines {
    result.combines[at].name == Machine.combine(at).label() and result.combines[at].shows(timeline)
  }

  claim result.symptoms.size == report.symptoms.size
  claim every at, symptom in report.symptoms { result.symptoms[at].shows(symptom) }
  claim result.inspections.size == report.inspections.size
  claim every at, inspection in report.inspections { result.inspections[at].shows(inspection) }
  claim result.breakdowns.size == report.breakdowns.size
  claim every at, breakdown in report.breakdowns { result.breakdowns[at].shows(breakdown, report) }
  claim result.breakdown_cost.shows(report.total_cost)

  var fields = List<CutView>()
  for at, kg in report.cut_by_field {
    if kg > 0 {
      fields.push(CutView { name: coop.season.harvest.fields[at].name, cut_tons: tons(kg) })
    }
  }

  ReportView {
    coop: report.coop_name else coop.terms.founding_name,
    weather: WeatherView.of(report.weather),
    cut_tons: tons(report.cut_by_field.sum()),
    saved_tons: tons(report.closing.stored - report.opening.stored),
    spoiled_tons: tons(report.closing.spoiled() - report.opening.spoiled()),
    grain: AccountView.of(report.closing),
    fields,
    inspections: report.inspections.map(inspection => InspectionView.of(inspection)),
    breakdowns: report.breakdowns.map(breakdown => BreakdownView.of(breakdown, report)),
    breakdown_cost: CostView.of(report.total_cost),
    symptoms: report.symptoms.map(symptom => SymptomView.of(symptom)),
    combines: List.filled_by(
      report.timelines.size,
      at => TimelineView.of(:combine(at), report.timelines[at]),
    ),
  }
}

pub data CutView { name: Text, cut_tons: Tons }

pub data InspectionView { machine: Text, part: Text, from: Text, to: Text, found: Finding }

spec fn InspectionView.shows(self, inspection: Inspection) -> Bool {
  is_named(inspection.part, @machine, @part)
    and is_time(@from, inspection.from)
    and is_time(@to, inspection.to)
    and (@found is :worn) == inspection.was_worn
}

fn InspectionView.of(inspection: Inspection) -> InspectionView {
  claim result.shows(inspection)

  InspectionView {
    machine: inspection.part.machine.label(),
    part: inspection.part.kind.name,
    from: clock(inspection.from),
    to: clock(inspection.to),
    found: if inspection.was_worn { :worn } else { :harmless },
  }
}

pub data BreakdownView { machine: Text, part: Text, from: Text, to: Text, cost: CostView }

spec fn BreakdownView.shows(self, breakdown: Breakdown, report: Report) -> Bool {
  is_named(breakdown.part, @machine, @part)
    and is_time(@from, breakdown.from)
    and is_time(@to, breakdown.to)
    and report.cost_by_part.get(breakdown.part) is some(cost)
    and @cost.shows(cost)
}

fn BreakdownView.of(breakdown: Breakdown, report: Report) -> BreakdownView {
  claim result.shows(breakdown, report)

  BreakdownView {
    machine: breakdown.part.machine.label(),
    part: breakdown.part.kind.name,
    from: clock(breakdown.from),
    to: clock(breakdown.to),
    cost: CostView.of(report.cost_by_part[breakdown.part]),
  }
}

pub data SpanView { from: Text, to: Text, activity: Activity }

// `minutes` adds the timeline up by activity.
pub data TimelineView { name: Text, minutes: Map<Text, Int>, timeline: List<SpanView> }

// Each span is sent with its own activity, and starts when those before it have run their time.
spec fn TimelineView.shows(self, timeline: Timeline) -> Bool {
  @timeline.size == timeline.spans.size and every at, span in timeline.spans {
    from = timeline.spans[..at].sum(earlier => earlier.minutes)
    @timeline[at].activity == span.activity
      and is_time(@timeline[at].from, from)
      and is_time(@timeline[at].to, from + span.minutes)
  }
}

spec fn is_time(text: Str, minute: Int) -> Bool {
  0 <= minute <= minutes_per_day and text == clock(minute)
}

fn TimelineView.of(combine: Machine, timeline: Timeline) -> TimelineView {
  claim result.name == combine.label() and result.shows(timeline)

  var spans = List<SpanView>(), minutes = Map<Text, Int>(), from = 0
  for span in timeline.spans {
    to = from + span.minutes
    spans.push(SpanView { from: clock(from), to: clock(to), activity: span.activity })
    minutes.get_or_insert(span.activity.name, 0) += span.minutes
    from = to
  }

  TimelineView { name: combine.label(), minutes, timeline: spans }
}
