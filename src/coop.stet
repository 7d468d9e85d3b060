// A co-op is one game: a few neighbors, and the season that they play together.
import server/store
import ./field { FarmCount }

pub type CoopName = Text where 1 <= it.char_count() <= 80

// `member` is an account's id, and `farm` counts from 0.
pub data Neighbor { member: Text, name: Text, farm: Size }

pub type Coop {
  pub readonly name: CoopName,
  pub readonly farms: FarmCount,
  pub readonly neighbors: List<Neighbor>,
}

pub Coop is store.Row
pub Coop is Equal

pub fn Coop.new(name: CoopName, farms: FarmCount, member: Str, member_name: Str) -> Coop {
  Coop { name, farms, neighbors: [Neighbor { member, name: member_name, farm: 0 }] }
}

pub fn Coop.has_neighbor(self, member: Str) -> Bool {
  @neighbors.any(neighbor => neighbor.member == member)
}

pub fn Coop.leave(edit self, member: Str) {
  @neighbors.retain(neighbor => neighbor.member != member)
}
