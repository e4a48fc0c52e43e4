// One title: who has it, who is in line for it, and how it passes at a vacancy.
import time { Date }
import ./descent
import ./family { Family, PersonId }
import ./routes
import ./shares { Share }
import ./terms { Terms }

pub type Status = held(PersonId) | suspended(co_heirs: List<PersonId>) | extinct

// A title's status from this date on.
pub data Passing { date: Date, status: Status }

pub type Title {
  pub readonly name: Text,
  pub readonly terms: Terms,
  pub readonly status: Status,

  // This begins with the creation. A suspension has one entry, with the co-heirs that it began
  // with.
  pub readonly history: List<Passing>,
  pub readonly renunciations: Map<PersonId, Date> = Map(),
}

pub fn Title.new(date: Date, name: Str, terms: Terms) -> Title {
  status = Status.held(terms.founder)
  Title { name, terms, status, history: [Passing { date, status }] }
}

pub fn Title.holder(self) -> PersonId? {
  if @status is :held(holder) { holder } else { none }
}

// Returns those that the title has fallen to: its holder, its co-heirs, or nobody.
pub fn Title.takers(self) -> List<PersonId> {
  match @status {
    :held(holder) => [holder]
    :suspended(co_heirs) => co_heirs
    :extinct => []
  }
}

// Says whether the person could take the title, if their descent qualifies them.
pub fn Title.is_available(self, family: Family, person: PersonId) -> Bool {
  family.people[person].is_alive() and not @renunciations.has(person)
}

fn Title.could_succeed(self, family: Family, person: PersonId) -> Bool {
  @is_available(family, person) and @holder() != person
}

// Returns everyone but the holder who could inherit, nearest first. The branches of sisters who
// share are listed by age.
pub fn Title.line(self, family: Family) -> List<PersonId> {
  descent.branches(family, @terms, [@terms.founder])
    .filter(person => @could_succeed(family, person))
}

// Returns those that the title would fall to if it were vacant: the first in line, and any
// co-heirs.
pub fn Title.heirs(self, family: Family) -> List<PersonId> {
  line = @line(family)
  [first, ..] = line else return []
  if not @terms.rule.shares { return [first] }

  to_heirs = @routes_to_heirs(family)
  [first] + line[1..].filter(person => routes.ends_at(to_heirs, person))
}

// Returns the part of the title that each of its `heirs` stands to get.
pub fn Title.shares(self, family: Family) -> Map<PersonId, Share> {
  shares.of_heirs(@routes_to_heirs(family))
}

fn Title.routes_to_heirs(self, family: Family) -> routes.Routes {
  routes.follow(family, @terms, person => @could_succeed(family, person))
}

pub fn Title.record_renunciation(edit self, family: Family, date: Date, person: PersonId) {
  @renunciations[person] = date
  @note_departure(family, date, person)
}

// Call this when someone has died or renounced the title.
pub fn Title.note_departure(edit self, family: Family, date: Date, person: PersonId) {
  had_a_stake = match @status {
    :held(holder) => holder == person
    :suspended(co_heirs) => co_heirs.has(person)
    :extinct => false
  }

  if had_a_stake { @fill_vacancy(family, date) }
}

// Call this when a child has been born to `parents`, or adopted by them.
pub fn Title.note_arrival(edit self, family: Family, date: Date, parents: [PersonId]) {
  // A child stands behind any parent who could take the title, and so can't change who gets it.
  if @holder() is none and parents.any(parent => not @is_available(family, parent)) {
    @fill_vacancy(family, date)
  }
}

fn Title.fill_vacancy(edit self, family: Family, date: Date) {
  heirs = @heirs(family)
  status: Status = match heirs {
    [] => :extinct
    [heir] => :held(heir)
    else => :suspended(heirs)
  }

  stays_suspended = status is :suspended(_) and @status is :suspended(_)
  if status != @status and not stays_suspended { @history.push(Passing { date, status }) }
  @status = status
}
