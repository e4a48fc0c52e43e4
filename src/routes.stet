// The routes by which a title comes down from its founder. There's one, unless it divides among
// daughters. A candidate is anyone who could take the title if it came to them.
part proofs/ahead, proofs/routes

import ./descent
import ./family { Family, PersonId }
import ./terms { Terms, ranking_is_ordered }

// Maps everyone on a route to the children that the title goes on to, and an heir to no children.
// Parents come before their children.
pub type Routes = Map<PersonId, List<PersonId>>

// Says whether someone is a candidate. Claims call it, so it can't panic.
pub type CanTake = fn(PersonId) -> Bool

// The person, or someone in their branch, can take the title.
pub spec fn leads_to_candidate(
  family: Family,
  terms: Terms,
  can_take: CanTake,
  person: PersonId,
) -> Bool {
  decreases max(family.people.size - person, 0)

  person < family.people.size
    and (can_take(person) or any child in person + 1..family.people.size {
      terms.passes(family, person, child) and leads_to_candidate(family, terms, can_take, child)
    })
}

// If the title comes to the parent, then all or part of it goes on to this child.
pub spec fn goes_on(
  family: Family,
  terms: Terms,
  can_take: CanTake,
  parent: PersonId,
  child: PersonId,
) -> Bool {
  terms.passes(family, parent, child)
    and not can_take(parent)
    and leads_to_candidate(family, terms, can_take, child)
    and every sibling: PersonId {
      if terms.passes(family, parent, sibling) and terms.outranks(family, sibling, child) {
        not leads_to_candidate(family, terms, can_take, sibling)
      }
    }
}

// All or part of the title comes down to the person, who takes it if they can.
pub spec fn comes_to(family: Family, terms: Terms, can_take: CanTake, person: PersonId) -> Bool {
  claim if result {
    terms.qualifies(family, person) and leads_to_candidate(family, terms, can_take, person)
  }

  decreases person

  if person == terms.founder { return leads_to_candidate(family, terms, can_take, person) }
  any parent in 0..person {
    comes_to(family, terms, can_take, parent) and goes_on(family, terms, can_take, parent, person)
  }
}

// The title falls to the person, alone or with co-heirs.
pub spec fn falls_to(family: Family, terms: Terms, can_take: CanTake, person: PersonId) -> Bool {
  comes_to(family, terms, can_take, person) and can_take(person)
}

// `next` is where the title goes after it has come to the person.
pub spec fn is_step(
  family: Family,
  terms: Terms,
  can_take: CanTake,
  person: PersonId,
  next: [PersonId],
) -> Bool {
  next.is_empty() == can_take(person) and every child: PersonId {
    next.has(child) == goes_on(family, terms, can_take, person, child)
  }
}

pub spec fn are_routes(family: Family, terms: Terms, can_take: CanTake, routes: Routes) -> Bool {
  (every person: PersonId {
    routes.has(person) == comes_to(family, terms, can_take, person)
  }) and every person, next in routes { is_step(family, terms, can_take, person, next) }
}

// The same, given a list of everyone who can take the title. A caller's proof can name a list, but
// not the closure that its code passed.
pub spec fn are_routes_to(family: Family, terms: Terms, candidates: [Int], routes: Routes) -> Bool {
  are_routes(family, terms, id => candidates.has(id), routes)
}

// Follows the title down from the founder, and stops on each route at the first person who
// `can_take` it. There are no routes if nobody can.
pub fn follow(family: Family, terms: Terms, can_take: CanTake) -> Routes {
  spec candidates = range_list(0, family.people.size).filter(id => can_take(id))
  claim are_routes_to(family, terms, candidates, result)

  by_age = qualified_by_age(family, terms)
  has_candidate = mark_branches(family, terms, can_take, by_age)

  var routes = Routes(), is_reached = List.filled(family.people.size, false)
  is_reached[terms.founder] = has_candidate[terms.founder]
  for at, person in by_age {
    invariant every id in 0..is_reached.size {
      if is_reached[id] { comes_to(family, terms, can_take, id) }
    }

    invariant if has_candidate[terms.founder] { is_reached[terms.founder] }
    invariant every id in by_age[..at] {
      if comes_to(family, terms, can_take, id) { routes.has(id) }
    }

    invariant every id, next in routes {
      comes_to(family, terms, can_take, id) and is_step(family, terms, can_take, id, next)
    }

    invariant every _, next in routes {
      every child in next { child < is_reached.size and is_reached[child] }
    }

    prove every parent in 0..person {
      if comes_to(family, terms, can_take, parent)
          and goes_on(family, terms, can_take, parent, person) {
        is_reached[person]
      }
    } by {
      prove routes[parent].has(person)
    }

    if not is_reached[person] { continue }

    next = next_on_route(family, terms, can_take, has_candidate, person)
    prove every child in next { comes_to(family, terms, can_take, child) }
    spec was_reached = is_reached
    for done, child in next {
      invariant every id in 0..is_reached.size {
        is_reached[id] == (was_reached[id] or next[..done].has(id))
      }

      is_reached[child] = true
    }

    routes[person] = next
  }

  prove are_routes(family, terms, can_take, routes)
  proof routes_to_listed(family, terms, can_take, candidates, routes)
  routes
}

// The first `count` heads have no candidate in their branches, and the next one has, if there is
// one.
pub spec fn counts_exhausted(
  family: Family,
  terms: Terms,
  can_take: CanTake,
  heads: [PersonId],
  count: Int,
) -> Bool {
  0 <= count <= heads.size
    and (every at in 0..count { not leads_to_candidate(family, terms, can_take, heads[at]) })
    and (count == heads.size or leads_to_candidate(family, terms, can_take, heads[count]))
}

// The same, given a list of everyone who can take the title.
pub spec fn counts_exhausted_of(
  family: Family,
  terms: Terms,
  candidates: [Int],
  heads: [PersonId],
  count: Int,
) -> Bool {
  counts_exhausted(family, terms, id => candidates.has(id), heads, count)
}

// Returns how many of `heads` come before the first whose branch has someone who `can_take` the
// title. That's all of them if none has.
pub fn count_exhausted(family: Family, terms: Terms, can_take: CanTake, heads: [PersonId]) -> Size {
  spec candidates = range_list(0, family.people.size).filter(id => can_take(id))
  claim counts_exhausted_of(family, terms, candidates, heads, result)

  if heads.is_empty() { return 0 }

  by_age = branches_by_age(family, terms, heads)
  has_candidate = mark_branches(family, terms, can_take, by_age)
  count = heads.find_where(head => has_candidate[head]) else heads.size
  proof count_of_listed(family, terms, can_take, candidates, heads, count)
  count
}

fn branches_by_age(family: Family, terms: Terms, heads: [PersonId]) -> List<PersonId> {
  claim lists_branches_by_age(family, terms, result) and every head in heads { result.has(head) }

  proof descent.branches_are_whole(family, terms, heads)
  descent.branches(family, terms, heads).sorted()
}

fn qualified_by_age(family: Family, terms: Terms) -> List<PersonId> {
  claim lists_qualified_by_age(family, terms, result)
    and lists_branches_by_age(family, terms, result)

  descent.qualified(family, terms).sorted()
}

// Says of each person in `by_age` whether they, or anyone in their branch, can take the title.
fn mark_branches(
  family: Family,
  terms: Terms,
  can_take: CanTake,
  by_age: [PersonId],
) -> List<Bool> {
  proved require lists_branches_by_age(family, terms, by_age)
  claim result.size == family.people.size
  claim every id in by_age {
    id < result.size and result[id] == leads_to_candidate(family, terms, can_take, id)
  }

  var has_candidate = List.filled(family.people.size, false)
  for at, person in reverse by_age {
    invariant every id in by_age[at..] {
      id < has_candidate.size
        and has_candidate[id] == leads_to_candidate(family, terms, can_take, id)
    }

    prove every child: PersonId {
      if terms.passes(family, person, child) {
        has_candidate[child] == leads_to_candidate(family, terms, can_take, child)
      }
    } by {
      prove by_age.has(child)
    }

    proof leads_by_ranking(family, terms, can_take, person)
    has_candidate[person] =
      can_take(person) or terms.ranked_children(family, person).any(child => has_candidate[child])
  }

  has_candidate
}

fn next_on_route(
  family: Family,
  terms: Terms,
  can_take: CanTake,
  has_candidate: [Bool],
  person: PersonId,
) -> List<PersonId> {
  proved require marks_branches(family, terms, can_take, has_candidate)
  proved require comes_to(family, terms, can_take, person)
  claim is_step(family, terms, can_take, person, result)

  if can_take(person) { return [] }

  prove every child in terms.ranking(family, person) {
    has_candidate[child] == leads_to_candidate(family, terms, can_take, child)
  }

  var next = terms.ranked_children(family, person).filter(child => has_candidate[child])
  prove next == leading_children(family, terms, can_take, person)
  proof step_from(family, terms, can_take, person)
  if not terms.rule.is_shared_by(family.people[next[0]].sex) { next.truncate(1) }
  next
}

pub fn ends_at(routes: Routes, person: PersonId) -> Bool {
  routes.get(person) is some(next) and next.is_empty()
}

// Returns those who would have come before the routes' heirs, or shared with them: everyone on the
// way, and the branches that were tried and had nobody to take the title.
pub fn ranked_ahead(family: Family, terms: Terms, routes: Routes) -> Set<PersonId> {
  claim is_all_ahead(family, terms, routes, result)

  var ahead = Set<PersonId>()
  var heads: List<PersonId> = if routes.is_empty() { [terms.founder] } else { [] }
  for person, next in routes {
    invariant every id: PersonId {
      ahead.has(id) == (not _rest.has(id) and is_on_the_way(routes, id))
    }

    invariant every head: PersonId {
      heads.has(head)
        == (routes.is_empty() and head == terms.founder or any parent: PersonId {
          not _rest.has(parent) and is_tried(family, terms, routes, parent, head)
        })
    }

    on_route = next.first() else continue
    ahead.add(person)
    tried = tried_children(family, terms, routes, person, on_route)

    heads.append(tried)
  }

  prove every head: PersonId {
    heads.has(head) == heads_tried_branch(family, terms, routes, head)
  }

  branches = descent.branches(family, terms, heads)
  prove every id: PersonId {
    branches.has(id) == is_in_tried_branch(family, terms, routes, id)
  } by {
    descent.branches_members(family, terms, heads, id)
  }

  ahead.extend(branches)
  ahead
}

// Returns the parent's children who were tried before the child `on_route`, or would have shared
// with her.
fn tried_children(
  family: Family,
  terms: Terms,
  routes: Routes,
  parent: PersonId,
  on_route: PersonId,
) -> List<PersonId> {
  claim every child: PersonId {
    result.has(child)
      == (terms.passes(family, parent, child)
        and if terms.is_sharer(family, on_route) {
          not routes.has(child)
        } else {
          terms.outranks(family, child, on_route)
        })
  }

  ranked = terms.ranked_children(family, parent)
  if terms.rule.is_shared_by(family.people[on_route].sex) {
    return ranked.filter(child => not routes.has(child))
  }

  proof ranking_is_ordered(terms, family, parent)
  ranked[..ranked.find(on_route) else panic("a route goes to a ranked child")]
}

// The title falls to the first in order of descent who can take it. Unless daughters share, it
// falls to nobody else.
pub proof fn falls_to_first(family: Family, terms: Terms, can_take: CanTake) {
  require every id: PersonId {
    if can_take(id) { id < family.people.size }
  }

  spec branch = descent.whole_branch(family, terms, terms.founder)
  spec first = descent.first_places(branch).filter(id => can_take(id)).first()
  claim (first is not none) == leads_to_candidate(family, terms, can_take, terms.founder)
  claim if first is some(person) { falls_to(family, terms, can_take, person) }
  claim every person: PersonId {
    if terms.rule != :daughters_share and falls_to(family, terms, can_take, person) {
      first == person
    }
  } by {
    one_route(family, terms, can_take, person)
    first_candidate_unfolds(family, terms, can_take, person)
  }

  first_place_is_first(branch, can_take)
  first_candidate_unfolds(family, terms, can_take, terms.founder)
  if first is not none {
    first_candidate_is_reached(family, terms, can_take, terms.founder)
  }
}
