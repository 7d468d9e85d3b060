// The routes for planning a day and reading its report, and the task that runs it.
import error
import json { Json }
import server/http { Request, Response, SignedIn }
import server/saved_state { Tx }
import server/verbs { Verbs }
import ./coop { Coop }
import ./harvest { RouteRefusal }
import ./parts { Part, parts_of }
import ./report_view { ReportView }
import ./season { Order }
import ./state { database, run_days }
import ./views { CoopView }
import ./weather { Day }
import ./workshop { BookingRefusal }

pub fn add_routes(edit router: http.Router<Text>) {
  router.write("PUT /coops/:id/days/:day/machines/:machine", assign)
  router.write("PUT /coops/:id/days/:day/inspections/:machine/:part", book)
  router.write("DELETE /coops/:id/days/:day/inspections/:machine/:part", cancel)
  router.write("PUT /coops/:id/days/:day/ready", agree)
  router.read("GET /coops/:id/days/:day/report", show_report)
  router.background(() => run_days())
}

data Assignment is Json { fields: List<Text> }

fn assign(
  caller: SignedIn<Text>,
  request: Request,
  id: Str,
  day: Day,
  machine: Str,
  sent: Assignment,
) -> Response {
  change_coop(caller, request, id, (coop, tx) => {
    harvest = coop.season.harvest
    assigned = error.found(harvest.find_machine(machine))
    route = sent.fields.map(name => harvest.find_field(name) else fail route_error(:no_such_field))
    give_order(edit coop, day, :assign(assigned, route), tx)
  })
}

fn book(
  caller: SignedIn<Text>,
  request: Request,
  id: Str,
  day: Day,
  machine: Str,
  part: Str,
) -> Response {
  change_coop(caller, request, id, (coop, tx) => {
    give_order(edit coop, day, :book(find_part(coop, machine, part)), tx)
  })
}

fn cancel(
  caller: SignedIn<Text>,
  request: Request,
  id: Str,
  day: Day,
  machine: Str,
  part: Str,
) -> Response {
  change_coop(caller, request, id, (coop, tx) => {
    give_order(edit coop, day, :cancel(find_part(coop, machine, part)), tx)
  })
}

fn find_part(coop: Coop, machine: Str, name: Str) -> Part {
  parts = parts_of(error.found(coop.season.harvest.find_machine(machine)))
  error.found(parts.first_where(part => part.kind.name == name))
}

data Agreement is Json { revision: Int }

fn agree(caller: SignedIn<Text>, request: Request, id: Str, day: Day, sent: Agreement) -> Response {
  change_coop(caller, request, id, (coop, tx) => coop.agree(tx.user_id, day, sent.revision, tx.now))
}

fn show_report(caller: SignedIn<Text>, request: Request, id: Str, day: Day) -> ReportView {
  database.read(request, state => {
    ReportView.of(state.report(caller, id, day), state.coop(caller, id))
  })
}

// Every change to a plan responds with the whole co-op, so a player sees the others' orders too.
fn change_coop(
  caller: SignedIn<Text>,
  request: Request,
  id: Str,
  change: fn(edit Coop, Tx) fails error.Error,
) -> Response {
  database.write(request, caller, (state, tx) => {
    http.json_of(200, CoopView.of(id, state.change_coop(tx, id, coop => change(edit coop, tx))))
  })
}

fn give_order(edit coop: Coop, day: Day, order: Order, tx: Tx) {
  coop.change_plan(day, order, tx.now) catch e {
    fail match e {
      RouteRefusal(why) => route_error(why)
      BookingRefusal(why) => booking_error(why)
      error.Error(other) => other
    }
  }
}

fn route_error(why: RouteRefusal) -> error.Error {
  match why {
    :dryer_stays => error.bad_request("The dryer stays in the yard.", code: "dryer_stays")
    :no_such_field => error.bad_request("This co-op has no such field.", code: "no_such_field")
    :field_repeated => error.bad_request("A field is listed twice.", code: "field_repeated")
  }
}

fn booking_error(why: BookingRefusal) -> error.Error {
  match why {
    :no_symptom => error.conflict("That part has no symptom.", code: "no_symptom")
    :mechanic_busy => error.conflict("The mechanic's day is full.", code: "mechanic_busy")
  }
}
