// The names of the shared machines, what can stop one, and what a combine can be doing.

// Combines and carts count from 0.
pub type Machine = combine(Size) | cart(Size) | dryer

pub fn Machine.label(self) -> Text {
  match self {
    :combine(at) => "combine-{at + 1}"
    :cart(at) => "cart-{at + 1}"
    :dryer => "dryer"
  }
}

pub type StopCause = inspection | breakdown

// The machines that can't work in some minute.
pub type Stops { causes: List<(Machine, StopCause)> = [] }

pub fn Stops.new(take causes: List<(Machine, StopCause)> = []) -> Stops { Stops { causes } }

pub fn Stops.cause(self, machine: Machine) -> StopCause? {
  (try @causes.first_where(((stopped, _)) => stopped == machine)).1
}

pub fn Stops.has(self, machine: Machine) -> Bool { @cause(machine) is not none }

// What a combine did in one minute. The last six are the reasons that it stood with a full tank.
pub type Activity =
  | cutting
  | dew
  | moving
  | no_field
  | inspection
  | breakdown
  | no_cart_sent
  | carts_elsewhere
  | carts_busy
  | cart_stopped
  | dryer_full
  | dryer_stopped

pub spec fn Activity.is_waiting_for_cart(self) -> Bool {
  self is :no_cart_sent | :carts_elsewhere | :carts_busy | :cart_stopped | :dryer_full
    | :dryer_stopped
}
