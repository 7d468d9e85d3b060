// What a neighbor may ask of the plan, in the names that they send, and how each is refused.
import error
import ./coop { Coop }
import ./harvest { Harvest, RouteRefusal }
import ./parts { Part, parts_of }
import ./season { Order }
import ./weather { Day }
import ./workshop { BookingRefusal }

pub type PlanChange =
  | assign(machine: Text, fields: List<Text>)
  | book(machine: Text, part: Text)
  | cancel(machine: Text, part: Text)
  | agree(revision: Int)

pub fn apply(edit coop: Coop, member: Str, day: Day, change: PlanChange, now: Moment) {
  order = match change {
    :assign(machine, fields) => find_assignment(coop.season.harvest, machine, fields)
    :book(machine, part) => :book(find_part(coop.season.harvest, machine, part))
    :cancel(machine, part) => :cancel(find_part(coop.season.harvest, machine, part))
    :agree(revision) => return coop.agree(member, day, revision, now)
  }

  coop.change_plan(day, order, now) catch e {
    fail match e {
      RouteRefusal(why) => route_error(why)
      BookingRefusal(why) => booking_error(why)
      error.Error(other) => other
    }
  }
}

fn find_assignment(harvest: Harvest, machine: Str, fields: [Text]) -> Order {
  assigned = error.found(harvest.find_machine(machine))
  route = fields.map(name => harvest.find_field(name) else fail route_error(:no_such_field))
  :assign(assigned, route)
}

fn find_part(harvest: Harvest, machine: Str, name: Str) -> Part {
  parts = parts_of(error.found(harvest.find_machine(machine)))
  error.found(parts.first_where(part => part.kind.name == name))
}

fn route_error(why: RouteRefusal) -> error.Error {
  match why {
    :dryer_stays => error.bad_request("The dryer stays in the yard.", code: "dryer_stays")
    :no_such_field => error.bad_request("This co-op has no such field.", code: "no_such_field")
    :field_repeated => error.bad_request("A field is listed twice.", code: "field_repeated")
  }
}

fn booking_error(why: BookingRefusal) -> error.Error {
  match why {
    :no_symptom => error.conflict("That part has no symptom.", code: "no_symptom")
    :mechanic_busy => error.conflict("The mechanic's day is full.", code: "mechanic_busy")
  }
}
