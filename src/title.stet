// One title: who has it, who is in line for it, and how it passes at a vacancy.
part proofs/outlook, proofs/title

import time { Date }
import ./awards
import ./descent
import ./family { Family, PersonId, is_legible }
import ./renounced { BranchRenunciation, RenouncedBranches }
import ./routes
import ./shares { Share }
import ./terms { Terms, stays_qualified }

pub type Status = held(PersonId) | suspended(co_heirs: List<PersonId>) | extinct

// A title's status from this date on.
pub data Passing { date: Date, status: Status, is_by_award: Bool = false }

// On this date, the suspended title was given to this co-heir.
pub data Award { date: Date, person: PersonId }

pub type Title {
  pub readonly name: Text,
  pub readonly terms: Terms,
  pub readonly holder: PersonId?,
  pub readonly renunciations: Map<PersonId, Date> = Map(),
  pub readonly awards: List<Award> = [],  // The earliest is first.

  // Some of `renunciations` are for descendants too. `bound` has each descendant who was alive,
  // hadn't renounced and wasn't the holder when one of those reached them. It names the first.
  pub readonly renounced_branches: RenouncedBranches = RenouncedBranches(),
  pub readonly bound: Map<PersonId, BranchRenunciation> = Map(),

  // This begins with the creation. A suspension has one entry, with its first co-heirs.
  pub readonly history: List<Passing>,

  // While there's no holder, these save searching the family after most events. The first is the
  // co-heirs that the last search found, less those who have since died, renounced or been bound.
  // While two are left, the suspension goes on, unless someone in the second gets a child, and
  // isn't in a renounced branch.
  known_co_heirs: Set<PersonId> = Set(),
  known_ahead: Set<PersonId> = Set(),
}
  claim is_legible(@name)
  claim every _, by in @bound { @renounced_branches.renunciations.has(by) }
  claim @holder is none or @known_co_heirs.is_empty() and @known_ahead.is_empty()

internal fn Title.new(date: Date, name: Str, terms: Terms) -> Title {
  proved require is_legible(name)

  creation = Passing { date, status: :held(terms.founder) }
  Title { name, terms, holder: terms.founder, history: [creation] }
}

pub fn Title.status(self, family: Family) -> Status {
  claim if @has_qualified_awards(family) {
    (result is :extinct)
      == (@holder is none and every person: PersonId { not @is_open_to(family, person) })
  }

  claim if @has_qualified_awards(family) and result is :suspended(co_heirs) {
    every heir in co_heirs { @is_open_to(family, heir) }
  }

  claim if result is :suspended(co_heirs) {
    every person: PersonId { co_heirs.has(person) == @has_heir(family, person) }
  }

  claim if result is :held(holder) { @holder == holder } else { @holder is none }

  if @holder is some(holder) { return :held(holder) }
  heirs = @heirs(family)
  if heirs.is_empty() { :extinct } else { :suspended(heirs) }
}

pub spec fn Title.is_taken_by(self, family: Family, person: PersonId) -> Bool {
  if @holder is some(holder) { holder == person } else { @has_heir(family, person) }
}

// Returns those that the title has fallen to: its holder, its co-heirs, or nobody.
pub fn Title.takers(self, family: Family) -> List<PersonId> {
  claim every person: PersonId { result.has(person) == @is_taken_by(family, person) }

  if @holder is some(holder) { [holder] } else { @heirs(family) }
}

// Says whether the person could take the title, if their descent qualifies them.
pub fn Title.is_available(self, family: Family, person: PersonId) -> Bool {
  family.people.get(person) is some(found)
    and found.is_alive()
    and not @renunciations.has(person)
    and not @bound.has(person)
}

fn Title.could_succeed(self, family: Family, person: PersonId) -> Bool {
  @is_available(family, person) and @holder != person
}

// The person is alive, is qualified under the terms, hasn't renounced the title and isn't bound.
pub spec fn Title.is_open_to(self, family: Family, person: PersonId) -> Bool {
  @is_free(family, person) and @terms.qualifies(family, person)
}

pub spec fn Title.is_free(self, family: Family, person: PersonId) -> Bool {
  @has_not_left(family, person) and not @bound.has(person)
}

// The person is alive, and hasn't renounced the title for themselves.
pub spec fn Title.has_not_left(self, family: Family, person: PersonId) -> Bool {
  person < family.people.size
    and family.people[person].died is none
    and not @renunciations.has(person)
}

// Everyone that the title has been awarded to, with the latest first.
spec fn Title.awardees(self) -> [PersonId] {
  claim result.size == @awards.size
  claim every at in 0..result.size { result[at] == @awards[@awards.size - 1 - at].person }

  @awards.reversed().map(award => award.person)
}

fn Title.list_awardees(self) -> List<PersonId> {
  claim result == @awardees()

  @awards.reversed().map(award => award.person)
}

// This holds whenever the title and the family come from the same Register.
pub spec fn Title.has_qualified_awards(self, family: Family) -> Bool {
  claim if result {
    every award in @awards { @terms.qualifies(family, award.person) }
  }

  prove every at, award in @awards { @awardees()[@awards.size - 1 - at] == award.person }

  awards.are_qualified(family, @terms, @awardees())
}

// Each award's branch and then the founder's, with everyone at the first of their places.
spec fn Title.order_of_descent(self, family: Family) -> [PersonId] {
  descent.first_places(descent.whole_branches(family, @terms, @awardees() + [@terms.founder]))
}

// Returns everyone but the holder who could inherit, nearest first. The latest award's branch comes
// first, and the founder's last. The branches of sisters who share are listed by age.
pub fn Title.line(self, family: Family) -> List<PersonId> {
  claim result
    == @order_of_descent(family).filter(person => @is_free(family, person) and @holder != person)
  claim every person: PersonId { result.count_of(person) <= 1 }
  claim every person: PersonId {
    if @has_qualified_awards(family) {
      result.has(person) == (@is_open_to(family, person) and @holder != person)
    }
  } by {
    awards.branches_are_qualified(family, @terms, @awardees(), person)
  }

  descent.branches(family, @terms, @list_awardees() + [@terms.founder])
    .filter(person => @could_succeed(family, person))
}

// The title would fall to the person at the next vacancy, or has if it's vacant now.
pub spec fn Title.has_heir(self, family: Family, person: PersonId) -> Bool {
  awards.falls_to(family, @terms, @awardees(), id => @is_free(family, id) and @holder != id, person)
}

// Returns those that the title would fall to if it were vacant: the first in line, and any
// co-heirs.
pub fn Title.heirs(self, family: Family) -> List<PersonId> {
  claim result.first() == @line(family).first()
  claim every heir in result { @line(family).has(heir) }
  claim result.size <= 1 or @terms.rule == :daughters_share
  claim every person: PersonId { result.has(person) == @has_heir(family, person) }
  claim every person: PersonId { result.count_of(person) <= 1 }

  line = @line(family)
  proof awards.falls_to_first(
    family,
    @terms,
    @awardees(),
    id => @is_free(family, id) and @holder != id,
  )
  [first, ..] = line else return []
  if not @terms.rule.shares { return [first] }

  to_heirs = @routes_to_heirs(family, @terms_in_force(family))
  [first] + line[1..].filter(person => routes.ends_at(to_heirs, person))
}

// Returns the part of the title that each of its `heirs` stands to get.
pub fn Title.shares(self, family: Family) -> Map<PersonId, Share> {
  shares.of_heirs(@routes_to_heirs(family, @terms_in_force(family)))
}

// Returns the latest of the `awardees`, as far as the first whose branch has someone to succeed.
fn Title.exhausted_heads(self, family: Family) -> List<PersonId> {
  claim routes.counts_exhausted(
    family,
    @terms,
    id => @is_free(family, id) and @holder != id,
    @awardees(),
    result.size,
  )
  claim result == @awardees()[..result.size]

  spec candidates =
    range_list(0, family.people.size).filter(id => @is_free(family, id) and @holder != id)
  awardees = @list_awardees()
  count = routes.count_exhausted(family, @terms, person => @could_succeed(family, person), awardees)
  prove routes.counts_exhausted_of(family, @terms, candidates, awardees, count)
  proof routes.count_of_listed(
    family,
    @terms,
    id => @is_free(family, id) and @holder != id,
    candidates,
    awardees,
    count,
  )
  awardees[..count]
}

// Returns the terms with, as their founder, the head of the branch that a vacancy would go down.
fn Title.terms_in_force(self, family: Family) -> Terms {
  claim result == awards.terms_in_force(
    family,
    @terms,
    @awardees(),
    id => @is_free(family, id) and @holder != id,
  )

  count = @exhausted_heads(family).size
  @terms.founded_by(@list_awardees().get(count) else @terms.founder)
}

fn Title.routes_to_heirs(self, family: Family, in_force: Terms) -> routes.Routes {
  claim routes.are_routes(family, in_force, id => @is_free(family, id) and @holder != id, result)

  spec candidates =
    range_list(0, family.people.size).filter(id => @is_free(family, id) and @holder != id)
  found = routes.follow(family, in_force, person => @could_succeed(family, person))
  prove routes.are_routes_to(family, in_force, candidates, found)
  proof routes.routes_to_listed(
    family,
    in_force,
    id => @is_free(family, id) and @holder != id,
    candidates,
    found,
  )
  found
}

pub spec fn Title.is_rightly_held(self, family: Family) -> Bool {
  if @holder is some(holder) { @is_open_to(family, holder) }
}

// If nobody holds the title, then there's no heir, or there are at least two equal ones.
pub spec fn Title.is_rightly_vacant(self, family: Family) -> Bool {
  opaque

  @holder is not none
    or (every person: PersonId { not @is_open_to(family, person) })
    or @terms.rule == :daughters_share and any one: PersonId {
      any other: PersonId {
        one != other and @falls_to(family, one) and @falls_to(family, other)
      }
    }
}

// If the title were filled afresh, this person would get all or part of it.
pub spec fn Title.falls_to(self, family: Family, person: PersonId) -> Bool {
  awards.falls_to(family, @terms, @awardees(), id => @is_free(family, id), person)
}

// What one event may do to a title that `previous` held, or that nobody did. A holder keeps it
// until they die or renounce it. Otherwise it goes to the first in line if they're its only heir,
// or to nobody.
pub spec fn Title.has_passed_rightly(self, family: Family, previous: PersonId?) -> Bool {
  if previous is some(holder) and @has_not_left(family, holder) { return @holder == holder }
  if @holder is none { return @is_rightly_vacant(family) }

  @holder == @order_of_descent(family).filter(person => @is_free(family, person)).first()
    and every person: PersonId { @falls_to(family, person) == (@holder == person) }
}

pub spec fn Title.is_in_renounced_branch(self, family: Family, person: PersonId) -> Bool {
  renounced.is_covered(family, @terms, @renounced_branches.renunciations, person)
}

// What one event does to `bound`. A binding never changes. Anyone else is bound by the oldest
// renunciation whose branch they're now in, unless they've died, have renounced or held the title.
pub spec fn Title.has_bound_rightly(self, family: Family, earlier: Title) -> Bool {
  opaque

  every person: PersonId {
    @bound.get(person)
      == if earlier.bound.has(person)
          or earlier.holder == person
          or not @has_not_left(family, person) {
            earlier.bound.get(person)
          } else {
            @renounced_branches.renunciations.first_where(
              each => each.covers(family, @terms, person)
            )
          }
  }
}

// Nobody who is known to be in a renounced branch could succeed.
spec fn Title.has_bound_all_known(self, family: Family) -> Bool {
  every person: PersonId {
    if @renounced_branches.has(person) { @holder == person or not @is_free(family, person) }
  }
}

spec fn Title.has_bound_all(self, family: Family) -> Bool {
  @renounced_branches.is_current(family, @terms)
    and @renounced_branches.has_qualified_heads(family, @terms)
    and @has_bound_all_known(family)
}

// Nothing has changed since `earlier` but who the title has passed to.
spec fn Title.has_only_passed(self, earlier: Title) -> Bool {
  @name == earlier.name
    and @terms == earlier.terms
    and @awards == earlier.awards
    and identical(@renunciations, earlier.renunciations)
    and identical(@renounced_branches, earlier.renounced_branches)
    and identical(@bound, earlier.bound)
}

// The title has this holder, or is suspended among anyone, or is extinct, as the status says.
spec fn Title.is_still(self, family: Family, status: Status) -> Bool {
  is_extinct = every person: PersonId { not @is_open_to(family, person) }
  match status {
    :held(holder) => @holder == holder
    :suspended(_) => @holder is none and not is_extinct
    :extinct => @holder is none and is_extinct
  }
}

pub spec fn Title.has_current_history(self, family: Family) -> Bool {
  opaque

  @history.last() is some(latest) and @is_still(family, latest.status)
}

// What an event on this date does to a history. If the last entry no longer holds, it adds one.
pub spec fn Title.continues_history(self, family: Family, earlier: Title, date: Date) -> Bool {
  if earlier.history.last() is some(previous) and @is_still(family, previous.status) {
    return @history == earlier.history
  }

  latest = @history.last() else return false
  @history[..@history.size - 1] == earlier.history
    and latest.date == date
    and latest.is_by_award == (@awards.size > earlier.awards.size)
    and if latest.status is :suspended(co_heirs) {
      every person: PersonId { co_heirs.has(person) == @falls_to(family, person) }
    }
}

// The last entry in the history agrees with the holder, or with what the last search found.
spec fn Title.has_noted_search(self) -> Bool {
  latest = @history.last() else return false
  match latest.status {
    :held(holder) => @holder == holder
    :suspended(_) => @holder is none and not @known_co_heirs.is_empty()
    :extinct => @holder is none and @known_co_heirs.is_empty()
  }
}

// What the title remembers is right, except about `leaving`, and co-heirs who are in a renounced
// branch.
spec fn Title.remembers_rightly(self, family: Family, leaving: PersonId?) -> Bool {
  @has_noted_search()
    and if @holder is some(holder) {
      @terms.qualifies(family, holder)
        and not @bound.has(holder)
        and @has_not_left(family, holder) == (leaving != holder)
    } else {
      (@known_co_heirs.size >= 2 or @known_co_heirs.is_empty() and @outlook().is_hopeless(family))
        and (every heir in @known_co_heirs {
          @outlook().covers(family, heir)
            or @outlook().is_sure_of(family, heir) and (@is_free(family, heir) or leaving == heir)
        })
        and every id in @known_ahead { id < family.people.size and not @is_free(family, id) }
    }
}

// This holds between events, and while the title has yet to hear of one.
spec fn Title.is_sound(self, family: Family) -> Bool {
  @terms.founder < family.people.size
    and @has_qualified_awards(family)
    and @has_bound_all_known(family)
    and @renounced_branches.has_qualified_heads(family, @terms)
    and every heir in @known_co_heirs { not @renounced_branches.has(heir) }
}

// The title needs nothing done, except about `leaving`, who has just died or renounced it.
pub spec fn Title.awaits(self, family: Family, leaving: PersonId?) -> Bool {
  @is_sound(family)
    and @renounced_branches.is_current(family, @terms)
    and @remembers_rightly(family, leaving)
}

// The title has a rightful holder, or else `known_co_heirs` and `known_ahead` are right. Everyone
// that it should have bound is bound.
pub spec fn Title.is_settled(self, family: Family) -> Bool { @awaits(family, none) }

spec fn Title.awaits_search(self, parents: [PersonId]) -> Bool {
  any parent in parents {
    @known_ahead.has(parent) and not @renounced_branches.has(parent)
  }
}

// The title needs nothing done, unless one of these new parents is ahead of its heirs, or is in a
// renounced branch.
pub spec fn Title.awaits_child_of(
  self,
  family: Family,
  child: PersonId,
  parents: [PersonId],
) -> Bool {
  @is_sound(family)
    and @renounced_branches.awaits_child(family, @terms, child, parents)
    and (every parent in parents { family.link(parent, child) is not none })
    and (@remembers_rightly(family, none) or @awaits_search(parents))
}

internal fn Title.record_renunciation(edit self, family: Family, date: Date, person: PersonId) {
  proved require @is_settled(family)
  claim @is_rightly_held(family) and @is_rightly_vacant(family) and @is_settled(family)
  claim @has_passed_rightly(family, old @holder) and @has_bound_rightly(family, old self)
  claim @has_current_history(family) and @continues_history(family, old self, date)
  claim @name == old @name and @terms == old @terms and @awards == old @awards
  claim identical(@renounced_branches, old @renounced_branches) and identical(@bound, old @bound)
  claim every id: PersonId {
    @renunciations.get(id) == if id == person { date } else { (old @renunciations).get(id) }
  }

  @renunciations[person] = date
  @note_departure(family, date, person)
}

internal fn Title.record_branch_renunciation(
  edit self,
  family: Family,
  date: Date,
  person: PersonId,
) {
  proved require @is_settled(family) and person < family.people.size
  proved require @terms.qualifies(family, person)
  claim @is_rightly_held(family) and @is_rightly_vacant(family) and @is_settled(family)
  claim @has_passed_rightly(family, old @holder) and @has_bound_rightly(family, old self)
  claim @has_current_history(family) and @continues_history(family, old self, date)
  claim @name == old @name and @terms == old @terms and @awards == old @awards
  claim @renounced_branches.renunciations
    == old @renounced_branches.renunciations + [BranchRenunciation { date, person }]
  claim every id: PersonId {
    @renunciations.get(id) == if id == person { date } else { (old @renunciations).get(id) }
  }

  spec was = @outlook()
  proof renounced.knows_branches(@renounced_branches, family, @terms)
  prove every heir in @known_co_heirs { was.is_sure_of(family, heir) and @is_free(family, heir) }
  prove if @holder is none and @known_co_heirs.is_empty() { was.is_hopeless(family) }

  @renunciations[person] = date
  newcomers = @renounced_branches.add(family, @terms, BranchRenunciation { date, person })
  needs_search = @bind(family, newcomers)
  proof renounced.knows_branches(@renounced_branches, family, @terms)
  proof outlook_holds(was, @outlook(), family, family)
  prove @has_bound_rightly(family, old self)
  prove @renounced_branches.has(person)
  prove every heir in @known_co_heirs { not @outlook().covers(family, heir) }
  prove every heir in @known_co_heirs {
    @outlook().is_sure_of(family, heir) and @is_free(family, heir)
  }

  prove if not needs_search {
    @known_co_heirs.is_empty() == (old @known_co_heirs).is_empty()
  }

  prove needs_search or @holder == person or @is_settled(family)
  if needs_search or @holder == person { @fill_vacancy(family, date) }
  proof settled_is_right(self, family)
}

spec fn Title.is_after_binding(
  self,
  earlier: Title,
  family: Family,
  newcomers: [PersonId],
) -> Bool {
  identical(self, Title { ..earlier, bound: @bound, known_co_heirs: @known_co_heirs })
    and @known_co_heirs.size <= earlier.known_co_heirs.size
    and every id: PersonId {
      is_new = newcomers.has(id) and earlier.is_free(family, id) and @holder != id
      @bound.get(id)
          == (if is_new { @renounced_branches.oldest_over(id) } else { earlier.bound.get(id) })
        and @known_co_heirs.has(id) == (earlier.known_co_heirs.has(id) and not newcomers.has(id))
    }
}

// Binds those who have just come into a renounced branch. A holder isn't bound, since only their
// own death or renunciation takes the title away. Says whether too few known co-heirs are left for
// a suspension to go on without a search.
fn Title.bind(edit self, family: Family, newcomers: [PersonId]) -> Bool {
  proved require every person in newcomers { @renounced_branches.has(person) }
  claim @is_after_binding(old self, family, newcomers)
  claim result == (@known_co_heirs.size < min((old @known_co_heirs).size, 2))

  var has_lost_co_heir = false
  for done, person in newcomers {
    invariant @is_after_binding(old self, family, newcomers[..done])
    invariant has_lost_co_heir == (@known_co_heirs.size < (old @known_co_heirs).size)

    if @could_succeed(family, person) {
      @bound[person] =
        @renounced_branches.oldest_over(person) else panic("a newcomer is in a branch")
    }

    if @known_co_heirs.swap_remove(person) { has_lost_co_heir = true }
  }

  has_lost_co_heir and @known_co_heirs.size < 2
}

// The title is suspended, and the person is one of those that it's suspended among.
pub spec fn Title.has_co_heir(self, family: Family, person: PersonId) -> Bool {
  @holder is none
    and @has_heir(family, person)
    and any other: PersonId { other != person and @has_heir(family, other) }
}

pub spec fn Title.is_after_award(self, earlier: Title, date: Date, person: PersonId) -> Bool {
  @holder == person
    and @awards == earlier.awards + [Award { date, person }]
    and @history == earlier.history + [Passing { date, status: :held(person), is_by_award: true }]
    and @name == earlier.name
    and @terms == earlier.terms
    and identical(@renunciations, earlier.renunciations)
    and identical(@renounced_branches, earlier.renounced_branches)
    and identical(@bound, earlier.bound)
}

internal fn Title.record_award(edit self, date: Date, person: PersonId) {
  claim @is_after_award(old self, date, person)

  @awards.push(Award { date, person })
  @history.push(Passing { date, status: :held(person), is_by_award: true })
  @holder = person
  @known_co_heirs = Set()
  @known_ahead = Set()
}

// Call this when someone has died or renounced the title.
internal fn Title.note_departure(edit self, family: Family, date: Date, person: PersonId) {
  proved require @awaits(family, person)
  claim @is_rightly_held(family) and @is_rightly_vacant(family) and @is_settled(family)
  claim @has_passed_rightly(family, old @holder)
  claim @has_current_history(family) and @continues_history(family, old self, date)
  claim @has_only_passed(old self) and @has_bound_rightly(family, old self)

  was_co_heir = @known_co_heirs.swap_remove(person)
  if @holder == person or was_co_heir and @known_co_heirs.size < 2 { @fill_vacancy(family, date) }
  proof settled_is_right(self, family)
  proof binds_nobody(self, old self, family)
}

// Call this when the child has been born to `parents`, or adopted by them.
internal inline fn Title.note_arrival(
  edit self,
  family: Family,
  date: Date,
  child: PersonId,
  parents: [PersonId],
) {
  proved require @awaits_child_of(family, child, parents)
  claim @is_rightly_held(family) and @is_rightly_vacant(family) and @is_settled(family)
  claim @has_passed_rightly(family, old @holder)
  claim @has_current_history(family) and @continues_history(family, old self, date)
  claim @name == old @name
    and @terms == old @terms
    and @awards == old @awards
    and identical(@renunciations, old @renunciations)
  claim @renounced_branches.renunciations == old @renounced_branches.renunciations
  claim @has_bound_rightly(family, old self)

  // This runs for every title at every birth, and few titles have a renounced branch.
  needs_search =
    not @renounced_branches.renunciations.is_empty() and @bind_child(family, child, parents)
  if needs_search or @holder is none and parents.any(parent => @could_bring_heir(parent)) {
    @fill_vacancy(family, date)
  }

  proof settled_is_right(self, family)
}

// Binds the child and their branch, if a parent is in a renounced one. The result is as for `bind`.
fn Title.bind_child(edit self, family: Family, child: PersonId, parents: [PersonId]) -> Bool {
  proved require @awaits_child_of(family, child, parents)
  claim @has_bound_all(family) and @has_bound_rightly(family, old self)
  claim @name == old @name and @terms == old @terms and @awards == old @awards
  claim @holder == old @holder and @history == old @history
  claim identical(@renunciations, old @renunciations)
  claim @renounced_branches.renunciations == old @renounced_branches.renunciations
  claim if result { @holder is none } else { @is_settled(family) or @awaits_search(parents) }

  newcomers = @renounced_branches.note_child(family, @terms, child, parents)
  proof renounced.knows_branches(@renounced_branches, family, @terms)
  needs_search = @bind(family, newcomers)
  prove if (old self).awaits_search(parents) { @awaits_search(parents) }
  prove identical(@outlook(), (old self).outlook())
  prove every heir in @known_co_heirs {
    not @renounced_branches.has(heir) and not @outlook().covers(family, heir)
  }

  prove if not needs_search {
    @known_co_heirs.is_empty() == (old @known_co_heirs).is_empty()
  }

  prove if not needs_search and (old self).remembers_rightly(family, none) {
    @remembers_rightly(family, none)
  }

  needs_search
}

// Says whether a child of this parent could change who a vacant title falls to. Nobody inherits
// through a renounced branch, however it grows.
fn Title.could_bring_heir(self, parent: PersonId) -> Bool {
  @known_ahead.has(parent) and not @renounced_branches.has(parent)
}

fn Title.fill_vacancy(edit self, family: Family, date: Date) {
  proved require @terms.founder < family.people.size and @has_qualified_awards(family)
  proved require if @holder is some(holder) { not @has_not_left(family, holder) }
  proved require @has_bound_all(family)
  claim @is_rightly_held(family) and @is_rightly_vacant(family) and @is_settled(family)
  claim @has_passed_rightly(family, old @holder)
  claim @has_current_history(family) and @continues_history(family, old self, date)
  claim @has_only_passed(old self)

  heirs = @heirs(family)
  proof heirs_at_vacancy(self, family)
  prove every person: PersonId { heirs.has(person) == @falls_to(family, person) }
  status: Status = match heirs {
    [] => :extinct
    [heir] => :held(heir)
    else => :suspended(heirs)
  }

  if status is :held(heir) {
    @holder = heir
    @known_co_heirs = Set()
    @known_ahead = Set()
  } else {
    @holder = none
    @known_co_heirs = Set.of(heirs)
    in_force = @terms_in_force(family)
    to_heirs = @routes_to_heirs(family, in_force)
    var ahead = routes.ranked_ahead(family, in_force, to_heirs)
    spec nearer = ahead

    // An award never lapses, so a child in a later award's branch would end the suspension too.
    exhausted = @exhausted_heads(family)
    ahead.extend(descent.branches(family, @terms, exhausted))
    proof search_is_right(self, family, exhausted.size, to_heirs, nearer, ahead)
    proof same_heirs(self, old self, family)
    prove every heir in heirs {
      @falls_to(family, heir) and awards.is_sure_heir(family, @terms, @awardees(), ahead, heir)
    }

    prove if heirs.is_empty() {
      routes.is_all_within(family, @terms, ahead) and @known_co_heirs.is_empty()
    }

    prove if heirs.size >= 2 { heirs[0] != heirs[1] }
    prove if heirs.size >= 2 {
      @known_co_heirs.has(heirs[0]) and @known_co_heirs.has(heirs[1])
    }

    prove if heirs.size >= 2 { @known_co_heirs.size >= 2 }
    @known_ahead = ahead
    proof outlook_after_search(@outlook(), family)
    proof renounced.knows_branches(@renounced_branches, family, @terms)
  }

  previous = @latest_passing().status
  stays_suspended = status is :suspended(_) and previous is :suspended(_)
  if status != previous and not stays_suspended { @history.push(Passing { date, status }) }
  proof same_heirs(self, old self, family)
  prove @is_settled(family)
  proof settled_is_right(self, family)
}

pub fn Title.latest_passing(self) -> read Passing {
  @history.last() else panic("a title's history begins with its creation")
}
