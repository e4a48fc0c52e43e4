// One title, and what can be asked of it: who has it, and who is in line for it.
//
// title/events.stet has how events change it, and title/rules.stet what has to hold after each.
// title/search.stet has what a vacant title remembers, so that most events needn't search the
// family.
part title/events, title/rules, title/search, proofs/outlook, proofs/search, proofs/title

import time { Date }
import ./awards
import ./descent
import ./family { Family, PersonId, is_legible }
import ./renounced { BranchRenunciation, RenouncedBranches }
import ./routes
import ./shares { Share }
import ./terms { Terms, stays_qualified }

pub type Status = held(PersonId) | suspended(co_heirs: List<PersonId>) | extinct

// A title's status from this date on.
pub data Passing { date: Date, status: Status, is_by_award: Bool = false }

// On this date, the suspended title was given to this co-heir.
pub data Award { date: Date, person: PersonId }

pub type Title {
  pub readonly name: Text,
  pub readonly terms: Terms,
  pub readonly holder: PersonId?,
  pub readonly renunciations: Map<PersonId, Date> = Map(),
  pub readonly awards: List<Award> = [],  // The earliest is first.

  // Some of `renunciations` are for descendants too. `bound` has each descendant who was alive,
  // hadn't renounced and wasn't the holder when one of those reached them. It names the first.
  pub readonly renounced_branches: RenouncedBranches = RenouncedBranches(),
  pub readonly bound: Map<PersonId, BranchRenunciation> = Map(),

  // This begins with the creation. A suspension has one entry, with its first co-heirs.
  pub readonly history: List<Passing>,

  last_search: Search = Search {},
}
  claim is_legible(@name)
  claim every _, by in @bound { @renounced_branches.renunciations.has(by) }
  claim @holder is none or @last_search.co_heirs.is_empty() and @last_search.ahead.is_empty()

internal fn Title.new(date: Date, name: Str, terms: Terms) -> Title {
  proved require is_legible(name)

  creation = Passing { date, status: :held(terms.founder) }
  Title { name, terms, holder: terms.founder, history: [creation] }
}

pub fn Title.status(self, family: Family) -> Status {
  claim if @has_qualified_awards(family) {
    (result is :extinct)
      == (@holder is none and every person: PersonId { not @is_open_to(family, person) })
  }

  claim if @has_qualified_awards(family) and result is :suspended(co_heirs) {
    every heir in co_heirs { @is_open_to(family, heir) }
  }

  claim if result is :suspended(co_heirs) {
    every person: PersonId { co_heirs.has(person) == @has_heir(family, person) }
  }

  claim if result is :held(holder) { @holder == holder } else { @holder is none }

  if @holder is some(holder) { return :held(holder) }
  heirs = @heirs(family)
  if heirs.is_empty() { :extinct } else { :suspended(heirs) }
}

pub fn Title.latest_passing(self) -> read Passing {
  @history.last() else panic("a title's history begins with its creation")
}

pub spec fn Title.is_taken_by(self, family: Family, person: PersonId) -> Bool {
  if @holder is some(holder) { holder == person } else { @has_heir(family, person) }
}

// Returns those that the title has fallen to: its holder, its co-heirs, or nobody.
pub fn Title.takers(self, family: Family) -> List<PersonId> {
  claim every person: PersonId { result.has(person) == @is_taken_by(family, person) }

  if @holder is some(holder) { [holder] } else { @heirs(family) }
}

// Says whether the person could take the title, if their descent qualifies them.
pub fn Title.is_available(self, family: Family, person: PersonId) -> Bool {
  family.people.get(person) is some(found)
    and found.is_alive()
    and not @renunciations.has(person)
    and not @bound.has(person)
}

fn Title.could_succeed(self, family: Family, person: PersonId) -> Bool {
  @is_available(family, person) and @holder != person
}

// The person is alive, is qualified under the terms, hasn't renounced the title and isn't bound.
pub spec fn Title.is_open_to(self, family: Family, person: PersonId) -> Bool {
  @is_free(family, person) and @terms.qualifies(family, person)
}

pub spec fn Title.is_free(self, family: Family, person: PersonId) -> Bool {
  @has_not_left(family, person) and not @bound.has(person)
}

// The person could take the title at the next vacancy, if their descent brought it to them.
spec fn Title.is_candidate(self, family: Family, person: PersonId) -> Bool {
  @is_free(family, person) and @holder != person
}

// The person is alive, and hasn't renounced the title for themselves.
pub spec fn Title.has_not_left(self, family: Family, person: PersonId) -> Bool {
  person < family.people.size
    and family.people[person].died is none
    and not @renunciations.has(person)
}

// Everyone that the title has been awarded to, with the latest first.
spec fn Title.awardees(self) -> [PersonId] {
  claim result.size == @awards.size
  claim every at in 0..result.size { result[at] == @awards[@awards.size - 1 - at].person }

  @awards.reversed().map(award => award.person)
}

fn Title.list_awardees(self) -> List<PersonId> {
  claim result == @awardees()

  @awards.reversed().map(award => award.person)
}

// This holds whenever the title and the family come from the same Register.
pub spec fn Title.has_qualified_awards(self, family: Family) -> Bool {
  claim if result {
    every award in @awards { @terms.qualifies(family, award.person) }
  }

  prove every at, award in @awards { @awardees()[@awards.size - 1 - at] == award.person }

  awards.are_qualified(family, @terms, @awardees())
}

// Each award's branch and then the founder's, with everyone at the first of their places.
spec fn Title.order_of_descent(self, family: Family) -> [PersonId] {
  descent.first_places(descent.whole_branches(family, @terms, @awardees() + [@terms.founder]))
}

// Returns everyone but the holder who could inherit, nearest first. The latest award's branch comes
// first, and the founder's last. The branches of sisters who share are listed by age.
pub fn Title.line(self, family: Family) -> List<PersonId> {
  claim result == @order_of_descent(family).filter(person => @is_candidate(family, person))
  claim every person: PersonId { result.count_of(person) <= 1 }
  claim every person: PersonId {
    if @has_qualified_awards(family) {
      result.has(person) == (@is_open_to(family, person) and @holder != person)
    }
  } by {
    awards.branches_are_qualified(family, @terms, @awardees(), person)
  }

  descent.branches(family, @terms, @list_awardees() + [@terms.founder])
    .filter(person => @could_succeed(family, person))
}

// The title would fall to the person at the next vacancy, or has if it's vacant now.
pub spec fn Title.has_heir(self, family: Family, person: PersonId) -> Bool {
  awards.falls_to(family, @terms, @awardees(), id => @is_candidate(family, id), person)
}

// Returns those that the title would fall to if it were vacant: the first in line, and any
// co-heirs.
pub fn Title.heirs(self, family: Family) -> List<PersonId> {
  claim result.first() == @line(family).first()
  claim every heir in result { @line(family).has(heir) }
  claim result.size <= 1 or @terms.rule == :daughters_share
  claim every person: PersonId { result.has(person) == @has_heir(family, person) }
  claim every person: PersonId { result.count_of(person) <= 1 }

  line = @line(family)
  proof awards.falls_to_first(family, @terms, @awardees(), id => @is_candidate(family, id))
  [first, ..] = line else return []
  if not @terms.rule.shares { return [first] }

  to_heirs = @routes_to_heirs(family, @terms_in_force(family))
  [first] + line[1..].filter(person => routes.ends_at(to_heirs, person))
}

// Returns the part of the title that each of its `heirs` stands to get.
pub fn Title.shares(self, family: Family) -> Map<PersonId, Share> {
  shares.of_heirs(@routes_to_heirs(family, @terms_in_force(family)))
}

// Returns the latest of the `awardees`, as far as the first whose branch has a candidate.
fn Title.exhausted_heads(self, family: Family) -> List<PersonId> {
  claim @counts_exhausted(family, result.size) and result == @awardees()[..result.size]

  awardees = @list_awardees()
  count = routes.count_exhausted(family, @terms, person => @could_succeed(family, person), awardees)
  proof count_is_of_candidates(self, family, count)
  awardees[..count]
}

// Returns the terms with, as their founder, the head of the branch that a vacancy would go down.
fn Title.terms_in_force(self, family: Family) -> Terms {
  claim result == @terms_at_vacancy(family)

  count = @exhausted_heads(family).size
  @terms.founded_by(@list_awardees().get(count) else @terms.founder)
}

fn Title.routes_to_heirs(self, family: Family, in_force: Terms) -> routes.Routes {
  claim @are_routes_to_heirs(family, in_force, result)

  found = routes.follow(family, in_force, person => @could_succeed(family, person))
  proof routes_are_to_candidates(self, family, in_force, found)
  found
}
