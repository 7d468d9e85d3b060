// A co-op is one game: a few neighbors, the season that they play together, and the evenings on
// which they plan it.
import codec
import error
import sha256
import server/store
import ./field { FarmCount }
import ./report { Report }
import ./season { Order, Season }
import ./weather { Day }

// A stored co-op may have any of these names, and one that's given now also has to be readable.
pub type CoopName = Text where 1 <= it.char_count() <= 80

pub type ReadableName = CoopName
  where is_readable(it), "can't be only white space, or have a control character"

pub type EveningMinutes = Int where 1 <= it <= 30 * 24 * 60

// Whether a name has something other than white space, and no control character.
fn is_readable(name: Str) -> Bool {
  chars = name.char_list()
  chars.any(char => not char.is_space())
    and not chars.any(char => char is '\u{0}'..='\u{1f}' | '\u{7f}'..='\u{9f}')
}

// What's fixed when a co-op is founded. Players only see the seed once the season is over. Reports
// from before co-ops could be renamed still show the founding name.
pub data Terms {
  founding_name: CoopName,
  farms: FarmCount,
  seed: u32,
  evening_minutes: EveningMinutes,
}

pub Terms is store.Row { founding_name as "name" }

// `member` is an account's id, `farm` counts from 0, and `agreed_to` is a revision of the plan.
pub data Neighbor { member: Text, name: Text, farm: Size, agreed_to: Size? = none }

// Once a plan is `agreed`, it stays fixed even if the machine's clock is set back.
pub type Evening = open(until: Moment) | agreed(at: Moment) | over

pub type Coop {
  pub readonly terms: Terms,
  pub readonly invitation: Text,
  pub readonly neighbors: List<Neighbor>,
  pub readonly season: Season,
  pub readonly evening: Evening,
  pub readonly revision: Size = 1,  // counts the versions of the plan
  pub readonly renamed_to: CoopName? = none,
}
  // An evening only ends early if every neighbor has agreed to the plan, and nobody's agreement
  // carries over to another plan.
  claim every method {
    if @evening is :agreed(_) and old @evening is not :agreed(_) {
      every neighbor in @neighbors { neighbor.agreed_to == @revision }
    }
  }
  claim every method {
    @revision > old @revision or (@revision == old @revision and @season == old @season)
  }
  claim every method except [run_day] {
    if old @evening is :open(until) {
      @evening is :agreed(_) or @evening == :open(until)
    } else {
      @evening == old @evening and @season == old @season
    }
  }
  claim every method except [run_day] { @season.account() == (old @season).account() }
  // Nobody is marked as having agreed except by agreeing, not even a newcomer.
  claim every method except [agree] {
    every neighbor in @neighbors { neighbor.agreed_to is none or (old @neighbors).has(neighbor) }
  }
  // The name only changes by renaming, and the founding name is never lost.
  claim every method except [rename] { @renamed_to == old @renamed_to }
  claim every method { @terms == old @terms }

pub Coop is Equal, store.Row

pub fn Coop.new(take terms: Terms, member: Str, member_name: Str, now: Moment) -> Coop {
  proved require is_readable(terms.founding_name)
  claim result.name() == terms.founding_name and result.season.harvest.timing is :prompt
  claim every neighbor in result.neighbors { neighbor.agreed_to is none }

  season = Season(terms.farms, terms.seed, :prompt)
  evening = terms.new_evening(now)
  Coop {
    terms,
    invitation: new_invitation(),
    neighbors: [Neighbor { member, name: member_name, farm: 0 }],
    season,
    evening,
  }
}

fn Terms.new_evening(self, now: Moment) -> Evening { :open(now + 1m * @evening_minutes) }

fn new_invitation() -> Text { codec.hex(Random.bytes(16)) }

pub fn Coop.name(self) -> Text { @renamed_to else @terms.founding_name }

// A name is no part of the plan, so it may change at any time.
pub fn Coop.rename(edit self, name: CoopName) {
  proved require is_readable(name)
  claim @name() == name
  claim identical(self, Coop { ..old self, renamed_to: @renamed_to })
  claim if name == (old self).name() { identical(self, old self) }

  if name != @name() { @renamed_to = name }
}

pub fn Coop.has_neighbor(self, member: Str) -> Bool {
  claim result == any neighbor in @neighbors { neighbor.member == member }

  @neighbors.any(neighbor => neighbor.member == member)
}

pub fn Coop.is_invitation(self, code: Str) -> Bool { sha256.constant_time_eq(code, @invitation) }

// Gives a newcomer the first free farm.
pub fn Coop.join(edit self, member: Str, name: Str) {
  if @has_neighbor(member) {
    fail error.conflict("You're in this co-op already.", code: "joined")
  }

  farm = List
      .filled_by(@terms.farms, at => Size(at))
      .first_where(at => @neighbors.all(neighbor => neighbor.farm != at))
    else fail error.conflict("Every farm is taken.", code: "full")
  @neighbors.push(Neighbor { member, name, farm })
}

// The farm's fields stay in the co-op, and a newcomer may take it over. The invitation changes,
// so that whoever left has to be asked back.
pub fn Coop.leave(edit self, member: Str, now: Moment) {
  @neighbors.retain(neighbor => neighbor.member != member)
  @invitation = new_invitation()
  @close_if_agreed(now)
}

// When the next day is to run.
pub fn Coop.runs_at(self) -> Moment? {
  match @evening {
    :open(time) | :agreed(time) => time
    :over => none
  }
}

pub fn Coop.is_open(self, now: Moment) -> Bool { @evening is :open(until) and now < until }

// Every order names its day, so that a late one isn't carried out on the day after.
fn Coop.check_planning(self, day: Day, now: Moment) {
  if @season.next_day() != day {
    fail error.conflict("That isn't the day that's being planned.", code: "wrong_day")
  }

  if not @is_open(now) {
    fail error.conflict("The day is under way.", code: "evening_over")
  }
}

pub fn Coop.change_plan(edit self, day: Day, order: Order, now: Moment) {
  @check_planning(day, now)
  var season = copy @season
  season.obey(order)
  if season == @season { return }
  @season = season
  @revision += 1
}

pub fn Coop.is_ready(self, neighbor: Neighbor) -> Bool { neighbor.agreed_to == @revision }

// `revision` is the plan that the member was looking at.
pub fn Coop.agree(edit self, member: Str, day: Day, revision: Int, now: Moment) {
  claim if succeeds { revision == @revision }
  claim every neighbor in @neighbors { neighbor.member == member or (old @neighbors).has(neighbor) }

  @check_planning(day, now)
  if revision != @revision {
    fail error.conflict("The plan has changed. Look at it again.", code: "plan_changed")
  }

  for edit neighbor in @neighbors {
    if neighbor.member == member { neighbor.agreed_to = @revision }
  }

  @close_if_agreed(now)
}

fn Coop.close_if_agreed(edit self, now: Moment) {
  if @is_open(now) and @neighbors.all(neighbor => @is_ready(neighbor)) { @evening = :agreed(now) }
}

// The next evening counts from now, so that an outage doesn't cost the players their turns.
pub fn Coop.run_day(edit self, now: Moment) -> Report {
  require not @is_open(now) and not @season.is_over()
  claim result.opening == (old @season).account() and result.closing == @season.account()
  claim result.coop_name == @name()

  report = @season.run_day()
  @revision += 1
  @evening = if @season.is_over() { :over } else { @terms.new_evening(now) }
  Report { ..report, coop_name: @name() }
}
