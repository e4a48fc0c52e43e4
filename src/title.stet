// One title: who has it, who is in line for it, and how it passes at a vacancy.
import time { Date }
import ./descent
import ./family { Family, PersonId }
import ./routes
import ./shares { Share }
import ./terms { Terms }

pub type Status = held(PersonId) | suspended(co_heirs: List<PersonId>) | extinct

// A title's status from this date on.
pub data Passing { date: Date, status: Status }

pub type Title {
  pub readonly name: Text,
  pub readonly terms: Terms,
  pub readonly holder: PersonId?,
  pub readonly renunciations: Map<PersonId, Date> = Map(),

  // This begins with the creation. A suspension has one entry, with its first co-heirs.
  pub readonly history: List<Passing>,

  // While there's no holder, these save searching the family after most events. The first is the
  // co-heirs that the last search found, less those who have since died or renounced. While two are
  // left, the suspension goes on, unless someone in the second gets a child.
  known_co_heirs: Set<PersonId> = Set(),
  known_ahead: Set<PersonId> = Set(),
}
  claim @holder is none or @known_co_heirs.is_empty() and @known_ahead.is_empty()

pub fn Title.new(date: Date, name: Str, terms: Terms) -> Title {
  creation = Passing { date, status: :held(terms.founder) }
  Title { name, terms, holder: terms.founder, history: [creation] }
}

pub fn Title.status(self, family: Family) -> Status {
  claim (result is :extinct)
    == (@holder is none and every person: PersonId { not @is_open_to(family, person) })
  claim if result is :suspended(co_heirs) {
    every heir in co_heirs { @is_open_to(family, heir) }
  }

  claim if result is :suspended(co_heirs) {
    every person: PersonId { co_heirs.has(person) == @has_heir(family, person) }
  }

  claim if result is :held(holder) { @holder == holder } else { @holder is none }

  if @holder is some(holder) { return :held(holder) }
  heirs = @heirs(family)
  if heirs.is_empty() { :extinct } else { :suspended(heirs) }
}

// Returns those that the title has fallen to: its holder, its co-heirs, or nobody.
pub fn Title.takers(self, family: Family) -> List<PersonId> {
  if @holder is some(holder) { [holder] } else { @heirs(family) }
}

// Says whether the person could take the title, if their descent qualifies them.
pub fn Title.is_available(self, family: Family, person: PersonId) -> Bool {
  family.people.get(person) is some(found) and found.is_alive() and not @renunciations.has(person)
}

fn Title.could_succeed(self, family: Family, person: PersonId) -> Bool {
  @is_available(family, person) and @holder != person
}

// The person is alive, is qualified under the terms, and hasn't renounced the title.
pub spec fn Title.is_open_to(self, family: Family, person: PersonId) -> Bool {
  @is_free(family, person) and @terms.qualifies(family, person)
}

spec fn Title.is_free(self, family: Family, person: PersonId) -> Bool {
  person < family.people.size
    and family.people[person].died is none
    and not @renunciations.has(person)
}

// The founder's descendants, a whole branch at a time, and each at the first of their places.
spec fn Title.order_of_descent(self, family: Family) -> [PersonId] {
  descent.first_places(descent.whole_branch(family, @terms, @terms.founder))
}

// Returns everyone but the holder who could inherit, nearest first. The branches of sisters who
// share are listed by age.
pub fn Title.line(self, family: Family) -> List<PersonId> {
  claim result
    == @order_of_descent(family).filter(person => @is_free(family, person) and @holder != person)
  claim every person: PersonId { result.count_of(person) <= 1 }
  claim every person: PersonId {
    result.has(person) == (@is_open_to(family, person) and @holder != person)
  } by {
    descent.founders_branch(family, @terms, person)
  }

  descent.branches(family, @terms, [@terms.founder])
    .filter(person => @could_succeed(family, person))
}

// The title would fall to the person at the next vacancy, or has if it's vacant now.
pub spec fn Title.has_heir(self, family: Family, person: PersonId) -> Bool {
  routes.falls_to(family, @terms, id => @is_free(family, id) and @holder != id, person)
}

// Returns those that the title would fall to if it were vacant: the first in line, and any
// co-heirs.
pub fn Title.heirs(self, family: Family) -> List<PersonId> {
  claim result.first() == @line(family).first()
  claim every heir in result { @line(family).has(heir) }
  claim result.size <= 1 or @terms.rule == :daughters_share
  claim every person: PersonId { result.has(person) == @has_heir(family, person) }
  claim every person: PersonId { result.count_of(person) <= 1 }

  line = @line(family)
  proof routes.falls_to_first(family, @terms, id => @is_free(family, id) and @holder != id)
  [first, ..] = line else return []
  if not @terms.rule.shares { return [first] }

  to_heirs = @routes_to_heirs(family)
  [first] + line[1..].filter(person => routes.ends_at(to_heirs, person))
}

// Returns the part of the title that each of its `heirs` stands to get.
pub fn Title.shares(self, family: Family) -> Map<PersonId, Share> {
  shares.of_heirs(@routes_to_heirs(family))
}

fn Title.routes_to_heirs(self, family: Family) -> routes.Routes {
  claim routes.are_routes(family, @terms, id => @is_free(family, id) and @holder != id, result)

  spec takers =
    range_list(0, family.people.size).filter(id => @is_free(family, id) and @holder != id)
  found = routes.follow(family, @terms, person => @could_succeed(family, person))
  prove routes.are_routes_to(family, @terms, takers, found)
  proof routes.routes_to_listed(
    family,
    @terms,
    id => @is_free(family, id) and @holder != id,
    takers,
    found,
  )
  found
}

pub spec fn Title.is_rightly_held(self, family: Family) -> Bool {
  if @holder is some(holder) { @is_open_to(family, holder) }
}

// What one event may do to a title that `previous` held, or that nobody did.
pub spec fn Title.has_passed_rightly(self, family: Family, previous: PersonId?) -> Bool {
  if previous is some(holder) and @is_free(family, holder) { return @holder == holder }

  first = @order_of_descent(family).filter(person => @is_free(family, person)).first()
  @holder == first or @holder is none and (previous is none or @terms.rule == :daughters_share)
}

// The holder, if there is one, has a good descent, and is free unless they're `leaving`.
pub spec fn Title.awaits(self, family: Family, leaving: PersonId) -> Bool {
  if @holder is some(holder) {
    @terms.qualifies(family, holder) and @is_free(family, holder) == (holder != leaving)
  }
}

pub fn Title.record_renunciation(edit self, family: Family, date: Date, person: PersonId) {
  proved require @is_rightly_held(family)
  claim @is_rightly_held(family) and @has_passed_rightly(family, old @holder)
  claim @name == old @name and @terms == old @terms
  claim every id: PersonId {
    @renunciations.get(id) == if id == person { date } else { (old @renunciations).get(id) }
  }

  @renunciations[person] = date
  @note_departure(family, date, person)
}

// Call this when someone has died or renounced the title.
pub fn Title.note_departure(edit self, family: Family, date: Date, person: PersonId) {
  proved require @awaits(family, person)
  claim @is_rightly_held(family) and @has_passed_rightly(family, old @holder)
  claim @name == old @name
    and @terms == old @terms
    and identical(@renunciations, old @renunciations)

  was_co_heir = @known_co_heirs.swap_remove(person)
  if @holder == person or was_co_heir and @known_co_heirs.size < 2 { @fill_vacancy(family, date) }
}

// Call this when a child has been born to `parents`, or adopted by them.
pub fn Title.note_arrival(edit self, family: Family, date: Date, parents: [PersonId]) {
  proved require @is_rightly_held(family)
  claim @is_rightly_held(family) and @has_passed_rightly(family, old @holder)
  claim @name == old @name
    and @terms == old @terms
    and identical(@renunciations, old @renunciations)

  if parents.any(parent => @known_ahead.has(parent)) { @fill_vacancy(family, date) }
}

fn Title.fill_vacancy(edit self, family: Family, date: Date) {
  proved require if @holder is some(holder) { not @is_free(family, holder) }
  claim @is_rightly_held(family) and @has_passed_rightly(family, old @holder)
  claim @name == old @name
    and @terms == old @terms
    and identical(@renunciations, old @renunciations)

  heirs = @heirs(family)
  status: Status = match heirs {
    [] => :extinct
    [heir] => :held(heir)
    else => :suspended(heirs)
  }

  if status is :held(heir) {
    @holder = heir
    @known_co_heirs = Set()
    @known_ahead = Set()
  } else {
    @holder = none
    @known_co_heirs = Set.of(heirs)
    @known_ahead = routes.ranked_ahead(family, @terms, @routes_to_heirs(family))
  }

  previous = @latest_passing().status
  stays_suspended = status is :suspended(_) and previous is :suspended(_)
  if status != previous and not stays_suspended { @history.push(Passing { date, status }) }
}

pub fn Title.latest_passing(self) -> read Passing {
  @history.last() else panic("a title's history begins with its creation")
}
