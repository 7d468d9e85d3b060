// A co-op is one game: a few neighbors, and the season that they play together.
import codec
import error
import sha256
import server/store
import ./field { FarmCount }
import ./season { Order, Season }
import ./weather { Day }

pub type CoopName = Text where 1 <= it.char_count() <= 80

// `member` is an account's id, and `farm` counts from 0.
pub data Neighbor { member: Text, name: Text, farm: Size }

// What's fixed when a co-op is founded. Players only see the seed once the season is over.
pub data Terms { name: CoopName, farms: FarmCount, seed: u32 }

pub type Coop {
  pub readonly terms: Terms,
  pub readonly invitation: Text,
  pub readonly neighbors: List<Neighbor>,
  pub readonly season: Season,
  pub readonly revision: Size = 1,  // counts the versions of the plan
}

pub Coop is Equal, store.Row

pub fn Coop.new(take terms: Terms, member: Str, member_name: Str) -> Coop {
  season = Season(terms.farms, terms.seed)
  Coop {
    terms,
    invitation: new_invitation(),
    neighbors: [Neighbor { member, name: member_name, farm: 0 }],
    season,
  }
}

fn new_invitation() -> Text { codec.hex(Random.bytes(16)) }

pub fn Coop.has_neighbor(self, member: Str) -> Bool {
  @neighbors.any(neighbor => neighbor.member == member)
}

pub fn Coop.is_invitation(self, code: Str) -> Bool { sha256.constant_time_eq(code, @invitation) }

// Gives a newcomer the first free farm.
pub fn Coop.join(edit self, member: Str, name: Str) {
  if @has_neighbor(member) {
    fail error.conflict("You're in this co-op already.", code: "joined")
  }

  farm = List
      .filled_by(@terms.farms, at => Size(at))
      .first_where(at => @neighbors.all(neighbor => neighbor.farm != at))
    else fail error.conflict("Every farm is taken.", code: "full")
  @neighbors.push(Neighbor { member, name, farm })
}

// The farm's fields stay in the co-op, and a newcomer may take it over. The invitation changes,
// so that whoever left has to be asked back.
pub fn Coop.leave(edit self, member: Str) {
  @neighbors.retain(neighbor => neighbor.member != member)
  @invitation = new_invitation()
}

// Every order names its day, so that a late one isn't carried out on the day after.
fn Coop.check_planning(self, day: Day) {
  if @season.next_day() != day {
    fail error.conflict("That isn't the day that's being planned.", code: "wrong_day")
  }
}

// Makes a change to the orders for `day`.
pub fn Coop.change_plan(edit self, day: Day, order: Order) {
  @check_planning(day)
  var season = copy @season
  season.obey(order)
  if season == @season { return }
  @season = season
  @revision += 1
}
