// A season's debrief, as players are sent it.
import json { Json }
import ./coop { Coop }
import ./debrief { Debrief }
import ./field { Field }
import ./grain { Tons, tons }
import ./season { DayPlan }
import ./views { BookingView, CostView }

pub data DebriefView is Json { saved_tons: Tons, plans: List<PlanView>, breakdown_cost: CostView }

pub fn DebriefView.of(coop: Coop) -> DebriefView {
  Debrief { saved, plans, breakdown_cost } = Debrief.of(coop)
  fields = coop.season.harvest.fields
  DebriefView {
    saved_tons: tons(saved),
    plans: List.filled_by(plans.size, at => PlanView.of(at + 1, plans[at], fields)),
    breakdown_cost: CostView.of(breakdown_cost),
  }
}

pub data PlanView { day: Int, machines: List<RouteView>, inspections: List<BookingView> }
pub data RouteView { name: Text, fields: List<Text> }

fn PlanView.of(day: Int, plan: DayPlan, fields: [Field]) -> PlanView {
  PlanView {
    day,
    machines: plan.routes.map(((machine, route)) => RouteView {
      name: machine.label(),
      fields: route.map(field => fields[field].name),
    }),
    inspections: plan.inspections.map(part => BookingView.of(part)),
  }
}
