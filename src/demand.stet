// Where carts count the combines in a minute. The two timings differ here, and nowhere else.
import ./harvest { Conditions, Harvest }
import ./machine { Activity }

// When carts start to count a combine at its next field: in the minute that it sets off, or in the
// one after. A season keeps the timing that it began with, so that it replays as it was played.
pub type Timing = prompt | minute_late

// The fields that call for a cart during one minute. A late timing only counts a combine at the
// field that it has already set off for. A prompt one also looks ahead as the minute starts, and
// looks again as it ends.
pub type Demand {
  is_prompt: Bool,
  new_fields: List<Size>,  // those that it saw by looking ahead
  pub readonly at_start: List<Size>,
}

// Call this before any machine moves. Once cutting has ended, both timings are late.
pub fn Demand.new(harvest: Harvest, now: Conditions) -> Demand {
  is_prompt = harvest.timing is :prompt and now.minute < now.weather.cutting_ends
  new_fields = if is_prompt { fields_to_set_off_for(harvest, now) } else { List<Size>() }
  at_start = fields_in_need(harvest, now) + new_fields
  Demand { is_prompt, new_fields, at_start }
}

// Partway through the minute, when only some of the combines have had their turn.
pub fn Demand.so_far(self, harvest: Harvest, now: Conditions) -> List<Size> {
  fields_in_need(harvest, now) + @new_fields
}

// Once the combines have done these `activities`. If one has just finished another's field, the
// other may have set off in this same minute, which nobody could know at its start.
pub fn Demand.at_end(
  take self,
  harvest: Harvest,
  now: Conditions,
  activities: [Activity],
) -> List<Size> {
  if @is_prompt and activities.has(:moving) {
    @at_start + fields_in_need(harvest, now)
  } else {
    @at_start
  }
}

// Each field where a working combine can use a cart, or will when it arrives.
fn fields_in_need(harvest: Harvest, now: Conditions) -> List<Size> {
  claim every at, combine in harvest.combines {
    if now.minute < now.weather.cutting_ends
        and not now.stops.has(:combine(at))
        and combine.is_on_course(harvest.fields) {
      every field in combine.route {
        if combine.is_sent_to_cut(field, harvest.fields) { result.has(field) }
      }
    }
  }

  var fields = List<Size>()
  for at, combine in harvest.combines {
    field = combine.field else continue
    if now.stops.has(:combine(at)) { continue }
    will_cut = now.minute < now.weather.cutting_ends and combine.next_field(harvest.fields) == field
    if will_cut or combine.tank.kg > 0 { fields.push(field) }
  }

  fields
}

// Each field that a working combine is about to set off for.
fn fields_to_set_off_for(harvest: Harvest, now: Conditions) -> List<Size> {
  var fields = List<Size>()
  for at, combine in harvest.combines {
    next = combine.next_field(harvest.fields) else continue
    if combine.field != next and not now.stops.has(:combine(at)) { fields.push(next) }
  }

  fields
}
