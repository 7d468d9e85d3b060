// The routes for planning a day and reading its report, and the task that runs it.
import json { Json }
import server/http { Request, Response, SignedIn }
import server/verbs { Verbs }
import ./coop_view { CoopView }
import ./plan { PlanChange }
import ./report_view { ReportView }
import ./state { database, run_days }
import ./weather { Day }

pub fn add_routes(edit router: http.Router<Text>) {
  router.write("PUT /coops/:id/days/:day/machines/:machine", assign)
  router.write("PUT /coops/:id/days/:day/inspections/:machine/:part", book)
  router.write("DELETE /coops/:id/days/:day/inspections/:machine/:part", cancel)
  router.write("PUT /coops/:id/days/:day/ready", agree)
  router.read("GET /coops/:id/days/:day/report", show_report)
  router.background(() => run_days())
}

data Assignment is Json { fields: List<Text> }

fn assign(
  caller: SignedIn<Text>,
  request: Request,
  id: Str,
  day: Day,
  machine: Str,
  sent: Assignment,
) -> Response {
  change_plan(caller, request, id, day, :assign(machine, sent.fields))
}

fn book(
  caller: SignedIn<Text>,
  request: Request,
  id: Str,
  day: Day,
  machine: Str,
  part: Str,
) -> Response {
  change_plan(caller, request, id, day, :book(machine, part))
}

fn cancel(
  caller: SignedIn<Text>,
  request: Request,
  id: Str,
  day: Day,
  machine: Str,
  part: Str,
) -> Response {
  change_plan(caller, request, id, day, :cancel(machine, part))
}

data Agreement is Json { revision: Int }

fn agree(caller: SignedIn<Text>, request: Request, id: Str, day: Day, sent: Agreement) -> Response {
  change_plan(caller, request, id, day, :agree(sent.revision))
}

fn show_report(caller: SignedIn<Text>, request: Request, id: Str, day: Day) -> ReportView {
  database.read(request, state => {
    ReportView.of(state.report(caller, id, day), state.coop(caller, id))
  })
}

// Every change to a plan responds with the whole co-op, so a player sees the others' orders too.
fn change_plan(
  caller: SignedIn<Text>,
  request: Request,
  id: Str,
  day: Day,
  change: PlanChange,
) -> Response {
  database.write(request, caller, (state, tx) => {
    changed =
      state.change_coop(tx, id, coop => plan.apply(edit coop, tx.user_id, day, change, tx.now))
    http.json_of(200, CoopView.of(id, changed))
  })
}
