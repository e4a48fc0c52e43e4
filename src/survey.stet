// Finds a title's nearer relatives, counting from one founder, and judges each one's descent.
//
// Follow the title down from that founder to its takers, who are the holder or the co-heirs. The
// nearer relatives are everyone on the way, and the whole branch of any sibling of theirs who is
// older, has a higher priority or would have shared. If the title is extinct, they're all of the
// founder's descendants. Someone who is qualified, and is kept out by their descent, needs one
// that's nearer than every descent of the takers.
part proofs/survey

import ./descent
import ./family { Family, PersonId }
import ./nearer { Descents, Lineage, has_nearer_descent }
import ./obstacles { Bar, Obstacle, Obstacles, has_all_rivals, is_true_obstacle }
import ./routes { Routes }
import ./terms { Terms }
import ./title { Title }

// What a relative's descent has to do with their not holding the title. Only the last two keep them
// out.
pub type Verdict =
  | ahead           // It's ahead of the takers, or would have shared.
  | has_held        // It may be behind now, but no descent takes a title from its holder.
  | left_to_awards  // It would be ahead if adoptions counted, but an award would still prevail.
  | unqualified(Bar)
  | outranked(Obstacle)

pub spec fn has_held(title: Title, person: PersonId) -> Bool {
  any passing in title.history { passing.status == :held(person) }
}

pub spec fn is_nearer_from(family: Family, title: Title, terms: Terms, person: PersonId) -> Bool {
  any takers: Set<PersonId> {
    (every id: PersonId { takers.has(id) == title.is_taken_by(family, id) })
      and has_nearer_descent(family, terms, takers, person)
  }
}

// Each walk answers one question, and the later ones are only made if a verdict needs them.
pub type Survey {
  qualified: Set<PersonId>,
  past_holders: Set<PersonId>,

  // Who is nearer than the routes by which the title comes down? This is in the order of the list.
  relatives: Obstacles,

  // Who is nearer than every descent of the takers, whether or not it counts?
  nearer_than_all: Obstacles = Obstacles(),

  // If adoptions counted, who would be ahead, and what would stand in the others' way?
  ahead_with_adoptions: Map<PersonId, Lineage> = Map(),
  obstacles_with_adoptions: Obstacles = Obstacles(),
}

// Counts from the founder in `terms`. It takes no account of awards, except that an adoption only
// costs a place in the branch of one of `heads`.
pub fn Survey.new(family: Family, title: Title, terms: Terms, heads: [PersonId]) -> Survey {
  claim result.is_right(family, title, terms)
  claim if every head in heads { nearer.is_reached(family, terms, head, :by_birth) } {
    result.has_true_lineages(family, terms)
  }

  takers = Set.of(title.takers(family))
  to_takers = routes.follow(family, terms, person => takers.has(person))
  ahead = routes.ranked_ahead(family, terms, to_takers)
  spec listed = range_list(0, family.people.size).filter(id => takers.has(id))
  prove routes.are_routes_to(family, terms, listed, to_takers)
  proof routes.routes_to_listed(family, terms, id => takers.has(id), listed, to_takers)
  proof routes.ahead_are_qualified(family, terms, id => takers.has(id), to_takers, ahead)

  qualified = Set.of(descent.qualified(family, terms))
  past_holders = everyone_who_has_held(title)
  relatives = obstacles.find(family, terms, takers, ahead, to_takers)
  if not relatives.any((person, obstacle) => obstacle is not none and qualified.has(person)) {
    return Survey { qualified, past_holders, relatives }
  }

  // Most holders have just one descent, and then a second walk would find the same.
  descents = nearer.descents_of(family, terms.founder, takers)
  nearer_than_all = if has_other_descents(descents, to_takers, relatives) {
    obstacles.find(family, terms, takers, ahead, descents)
  } else {
    copy relatives
  }

  prove every person, _ in nearer_than_all { has_nearer_descent(family, terms, takers, person) }
  may_blame_adoption = nearer_than_all.any(
    (person, obstacle) => obstacle is some(:barred(:adopted(_))) and qualified.has(person)
  )
  if not may_blame_adoption {
    return Survey { qualified, past_holders, relatives, nearer_than_all }
  }

  Survey {
    qualified,
    past_holders,
    relatives,
    nearer_than_all,
    ahead_with_adoptions: nearer.ahead_with_adoptions(family, terms, takers, descents, heads),
    obstacles_with_adoptions: find_with_adoptions(family, terms, takers, descents),
  }
}

// Returns the nearer relatives, branch by branch and eldest first.
pub fn Survey.listed(self) -> List<PersonId> {
  claim every person in result { @lists(person) }
  claim every later in 0..result.size {
    every earlier in 0..later { result[earlier] != result[later] }
  }

  @relatives.keys().filter(person => @lists(person))
}

pub fn Survey.lists(self, person: PersonId) -> Bool {
  obstacle = @relatives.get(person) else return false
  obstacle is none
    or @nearer_than_all.has(person)
    or not @qualified.has(person)
    or @past_holders.has(person)
}

// Says whether the person is in this founder's branch.
pub fn Survey.qualifies(self, person: PersonId) -> Bool { @qualified.has(person) }

pub fn Survey.verdict(self, person: PersonId) -> Verdict {
  proved require @lists(person)

  eldest = @relatives[person] else return :ahead
  if eldest is :barred(bar) and not @qualified.has(person) { return :unqualified(bar) }
  if @past_holders.has(person) { return :has_held }

  match @nearer_than_all[person] {
    none => :ahead
    some(:barred(:adopted(_))) => @verdict_on_adoption(person)
    some(obstacle) => :outranked(obstacle)
  }
}

// An adoption is only blamed if counting it would put the person ahead, or give them a share.
// Otherwise they get the verdict that they'd have with adoptions counted.
fn Survey.verdict_on_adoption(self, person: PersonId) -> Verdict {
  if @ahead_with_adoptions.get(person) is some(:by_adoption_of(child)) {
    return :outranked(:barred(:adopted(child)))
  }

  obstacle = @obstacles_with_adoptions[person] else return :left_to_awards
  :outranked(obstacle)
}

// Says whether any of the takers' descents parts from their routes at one of these relatives.
fn has_other_descents(descents: Descents, to_takers: Routes, relatives: Obstacles) -> Bool {
  claim result or every parent, _ in relatives {
    every child: PersonId {
      if nearer.has_step(descents, parent, child) { nearer.has_step(to_takers, parent, child) }
    }
  }

  descents.any(
    (parent, next) => relatives.has(parent) and not nearer.has_steps(to_takers, parent, next)
  )
}

// Returns the obstacles that the nearer descents would have if the terms admitted adoptions.
fn find_with_adoptions(
  family: Family,
  terms: Terms,
  takers: Set<PersonId>,
  descents: Descents,
) -> Obstacles {
  claim every person, obstacle in result { holds_if_qualified(family, terms, person, obstacle) }

  ahead = nearer.ahead_with_adoptions(family, terms, takers, descents, [terms.founder]).keys()
  obstacles.find(family, Terms { ..terms, admits_adopted: true }, takers, Set.of(ahead), descents)
}

fn everyone_who_has_held(title: Title) -> Set<PersonId> {
  claim every person: PersonId { result.has(person) == has_held(title, person) }

  var holders = Set<PersonId>()
  for passing in title.history {
    if passing.status is :held(holder) { holders.add(holder) }
  }

  holders
}
