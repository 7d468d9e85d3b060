// A co-op is one game: a few neighbors, and the season that they play together.
import server/store
import ./field { FarmCount }
import ./season { Season }

pub type CoopName = Text where 1 <= it.char_count() <= 80

// `member` is an account's id, and `farm` counts from 0.
pub data Neighbor { member: Text, name: Text, farm: Size }

// What a co-op's founder chooses. Players only see the seed once the season is over.
pub data Terms { name: CoopName, farms: FarmCount, seed: u32 }

pub type Coop {
  pub readonly terms: Terms,
  pub readonly neighbors: List<Neighbor>,
  pub readonly season: Season,
}

pub Coop is Equal, store.Row

pub fn Coop.new(take terms: Terms, member: Str, member_name: Str) -> Coop {
  season = Season(terms.farms, terms.seed)
  Coop { terms, neighbors: [Neighbor { member, name: member_name, farm: 0 }], season }
}

pub fn Coop.has_neighbor(self, member: Str) -> Bool {
  @neighbors.any(neighbor => neighbor.member == member)
}

pub fn Coop.leave(edit self, member: Str) {
  @neighbors.retain(neighbor => neighbor.member != member)
}
