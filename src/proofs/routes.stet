// Why the routes that `follow` finds are those that `comes_to` describes.
part of routes

spec fn lists_qualified_by_age(family: Family, terms: Terms, people: [PersonId]) -> Bool {
  (every person: PersonId { people.has(person) == terms.qualifies(family, person) })
    and every later in 0..people.size {
      every earlier in 0..later { people[earlier] <= people[later] }
    }
}

// The people are in order of age, and whoever the title can pass to from one of them is among them.
spec fn lists_branches_by_age(family: Family, terms: Terms, people: [PersonId]) -> Bool {
  (every parent in people {
    every child: PersonId {
      if terms.passes(family, parent, child) { people.has(child) }
    }
  })
    and every later in 0..people.size {
      every earlier in 0..later { people[earlier] <= people[later] }
    }
}

spec fn marks_branches(family: Family, terms: Terms, can_take: CanTake, marks: [Bool]) -> Bool {
  marks.size == family.people.size and every id in 0..marks.size {
    if terms.qualifies(family, id) { marks[id] == leads_to_candidate(family, terms, can_take, id) }
  }
}

proof fn leads_by_ranking(family: Family, terms: Terms, can_take: CanTake, person: PersonId) {
  claim leads_to_candidate(family, terms, can_take, person)
    == (person < family.people.size
      and (can_take(person) or any child in terms.ranking(family, person) {
        leads_to_candidate(family, terms, can_take, child)
      }))
}

// The children whose branches have someone to take the title, in the order of their claims.
spec fn leading_children(
  family: Family,
  terms: Terms,
  can_take: CanTake,
  parent: PersonId,
) -> [PersonId] {
  terms.ranking(family, parent).filter(child => leads_to_candidate(family, terms, can_take, child))
}

// The title goes on to the first of those, or to them all if that's a sister who shares.
proof fn step_from(family: Family, terms: Terms, can_take: CanTake, parent: PersonId) {
  require leads_to_candidate(family, terms, can_take, parent), not can_take(parent)

  spec leading = leading_children(family, terms, can_take, parent)
  claim leading.size > 0
  claim every child: PersonId {
    goes_on(family, terms, can_take, parent, child)
      == if terms.is_sharer(family, leading[0]) { leading.has(child) } else { child == leading[0] }
  }

  ranking_is_ordered(terms, family, parent)
  prove every child: PersonId {
    leading.has(child)
      == (terms.passes(family, parent, child)
        and leads_to_candidate(family, terms, can_take, child))
  }

  prove leading.size > 0
  prove every child in leading {
    child == leading[0]
      or terms.outranks(family, leading[0], child)
      or terms.is_sharer(family, child) and terms.is_sharer(family, leading[0])
  }
}

pub proof fn leads_to_more(
  family: Family,
  terms: Terms,
  fewer: CanTake,
  more: CanTake,
  person: PersonId,
) {
  require every id in 0..family.people.size {
    if fewer(id) { more(id) }
  }

  claim if leads_to_candidate(family, terms, fewer, person) {
    leads_to_candidate(family, terms, more, person)
  }

  decreases max(family.people.size - person, 0)

  prove every child in person + 1..family.people.size {
    if leads_to_candidate(family, terms, fewer, child) {
      leads_to_candidate(family, terms, more, child)
    }
  } by {
    leads_to_more(family, terms, fewer, more, child)
  }
}

spec fn first_of(people: [PersonId], can_take: CanTake) -> PersonId? {
  people.filter(id => can_take(id)).first()
}

spec fn first_candidate(
  family: Family,
  terms: Terms,
  can_take: CanTake,
  head: PersonId,
) -> PersonId? {
  first_of(descent.whole_branch(family, terms, head), can_take)
}

proof fn first_of_joined(one: [PersonId], other: [PersonId], can_take: CanTake) {
  claim first_of(one + other, can_take) == (first_of(one, can_take) else first_of(other, can_take))
}

proof fn first_place_is_first(people: [PersonId], can_take: CanTake) {
  claim first_of(descent.first_places(people), can_take) == first_of(people, can_take)
  decreases people.size

  if people.last() is some(last) {
    spec before = people[..people.size - 1]
    first_place_is_first(before, can_take)
    prove people == before + [last]
    first_of_joined(before, [last], can_take)
    first_of_joined(descent.first_places(before), [last], can_take)
  }
}

proof fn first_of_branches(family: Family, terms: Terms, can_take: CanTake, heads: [PersonId]) {
  require every head in heads {
    (first_candidate(family, terms, can_take, head) is not none)
      == leads_to_candidate(family, terms, can_take, head)
  }

  spec leading = heads.filter(head => leads_to_candidate(family, terms, can_take, head))
  claim first_of(descent.whole_branches(family, terms, heads), can_take)
    == if leading.first() is some(head) {
      first_candidate(family, terms, can_take, head)
    } else {
      none
    }

  decreases heads.size

  if heads.size > 0 {
    first_of_branches(family, terms, can_take, heads[1..])
    prove heads == [heads[0]] + heads[1..]
    prove descent.whole_branches(family, terms, heads)
      == descent.whole_branch(family, terms, heads[0])
        + descent.whole_branches(family, terms, heads[1..])
  }
}

// A branch's first candidate is its head, or else the first candidate of the leading child's
// branch.
proof fn first_candidate_unfolds(family: Family, terms: Terms, can_take: CanTake, head: PersonId) {
  require every id: PersonId {
    if can_take(id) { id < family.people.size }
  }

  spec first = first_candidate(family, terms, can_take, head)
  claim (first is not none) == leads_to_candidate(family, terms, can_take, head)
  claim if can_take(head) {
    first == head
  } else if leading_children(family, terms, can_take, head).first() is some(child) {
    first == first_candidate(family, terms, can_take, child)
  }

  decreases max(family.people.size - head, 0)

  spec children = terms.ranking(family, head)
  prove every child in children {
    (first_candidate(family, terms, can_take, child) is not none)
      == leads_to_candidate(family, terms, can_take, child)
  } by {
    first_candidate_unfolds(family, terms, can_take, child)
  }

  descent.branch_unfolds(family, terms, head)
  first_of_branches(family, terms, can_take, children)
  first_of_joined([head], descent.whole_branches(family, terms, children), can_take)
  leads_by_ranking(family, terms, can_take, head)
}

// If the branches before `heads[at]` have no candidate, then the first of them all is in that one,
// unless it has none either and there are more to come.
pub proof fn first_of_heads(
  family: Family,
  terms: Terms,
  can_take: CanTake,
  heads: [PersonId],
  at: Int,
) {
  require every id: PersonId {
    if can_take(id) { id < family.people.size }
  }

  require 0 <= at < heads.size
  require every earlier in 0..at {
    not leads_to_candidate(family, terms, can_take, heads[earlier])
  }

  require at == heads.size - 1 or leads_to_candidate(family, terms, can_take, heads[at])
  claim descent.first_places(descent.whole_branches(family, terms, heads))
      .filter(id => can_take(id))
      .first()
    == descent.first_places(descent.whole_branch(family, terms, heads[at]))
      .filter(id => can_take(id))
      .first()

  prove every head in heads {
    (first_candidate(family, terms, can_take, head) is not none)
      == leads_to_candidate(family, terms, can_take, head)
  } by {
    first_candidate_unfolds(family, terms, can_take, head)
  }

  first_of_branches(family, terms, can_take, heads)
  first_place_is_first(descent.whole_branches(family, terms, heads), can_take)
  first_place_is_first(descent.whole_branch(family, terms, heads[at]), can_take)
}

proof fn first_candidate_is_reached(
  family: Family,
  terms: Terms,
  can_take: CanTake,
  head: PersonId,
) {
  require every id: PersonId {
    if can_take(id) { id < family.people.size }
  }

  require comes_to(family, terms, can_take, head)
  claim first_candidate(family, terms, can_take, head) is some(person)
    and falls_to(family, terms, can_take, person)
  decreases max(family.people.size - head, 0)

  first_candidate_unfolds(family, terms, can_take, head)
  if not can_take(head) {
    step_from(family, terms, can_take, head)
    spec child = leading_children(family, terms, can_take, head)[0]
    first_candidate_is_reached(family, terms, can_take, child)
  }
}

proof fn one_route(family: Family, terms: Terms, can_take: CanTake, person: PersonId) {
  require every id: PersonId {
    if can_take(id) { id < family.people.size }
  }

  require terms.rule != :daughters_share, comes_to(family, terms, can_take, person)
  claim first_candidate(family, terms, can_take, person)
    == first_candidate(family, terms, can_take, terms.founder)
  decreases person

  prove every parent in 0..person {
    if comes_to(family, terms, can_take, parent)
        and goes_on(family, terms, can_take, parent, person) {
      first_candidate(family, terms, can_take, person)
        == first_candidate(family, terms, can_take, terms.founder)
    }
  } by {
    one_route(family, terms, can_take, parent)
    first_candidate_unfolds(family, terms, can_take, parent)
    step_from(family, terms, can_take, parent)
  }
}

// Anyone that the title comes to when more people can take it, it still comes to when fewer can,
// if one of those is in their branch.
pub proof fn with_fewer_candidates(
  family: Family,
  terms: Terms,
  fewer: CanTake,
  more: CanTake,
  person: PersonId,
) {
  require every id in 0..family.people.size {
    if fewer(id) { more(id) }
  }

  claim if leads_to_candidate(family, terms, fewer, person)
      and comes_to(family, terms, more, person) {
    comes_to(family, terms, fewer, person)
  }

  decreases person

  prove every id: PersonId {
    if leads_to_candidate(family, terms, fewer, id) { leads_to_candidate(family, terms, more, id) }
  } by {
    leads_to_more(family, terms, fewer, more, id)
  }

  prove every parent in 0..person {
    if leads_to_candidate(family, terms, fewer, person)
        and comes_to(family, terms, more, parent)
        and goes_on(family, terms, more, parent, person) {
      comes_to(family, terms, fewer, parent) and goes_on(family, terms, fewer, parent, person)
    }
  } by {
    with_fewer_candidates(family, terms, fewer, more, parent)
  }
}

// Two ways of saying who can take the title give the same routes.
pub proof fn with_same_candidates(family: Family, terms: Terms, one: CanTake, other: CanTake) {
  require every id in 0..family.people.size { one(id) == other(id) }
  claim every id: PersonId {
    leads_to_candidate(family, terms, one, id) == leads_to_candidate(family, terms, other, id)
      and comes_to(family, terms, one, id) == comes_to(family, terms, other, id)
  } by {
    leads_to_more(family, terms, one, other, id)
    leads_to_more(family, terms, other, one, id)
    with_fewer_candidates(family, terms, one, other, id)
    with_fewer_candidates(family, terms, other, one, id)
  }
}

// A list of those who can take the title stands in for a test of each person.
pub proof fn routes_to_listed(
  family: Family,
  terms: Terms,
  can_take: CanTake,
  candidates: [Int],
  routes: Routes,
) {
  require every id in 0..family.people.size { can_take(id) == candidates.has(id) }
  claim are_routes_to(family, terms, candidates, routes)
    == are_routes(family, terms, can_take, routes)

  with_same_candidates(family, terms, can_take, id => candidates.has(id))
}

pub proof fn count_of_listed(
  family: Family,
  terms: Terms,
  can_take: CanTake,
  candidates: [Int],
  heads: [PersonId],
  count: Int,
) {
  require every id in 0..family.people.size { can_take(id) == candidates.has(id) }
  claim counts_exhausted_of(family, terms, candidates, heads, count)
    == counts_exhausted(family, terms, can_take, heads, count)

  with_same_candidates(family, terms, can_take, id => candidates.has(id))
}

pub proof fn candidate_in_branch(family: Family, terms: Terms, can_take: CanTake, head: PersonId) {
  claim leads_to_candidate(family, terms, can_take, head)
    == any id in descent.whole_branch(family, terms, head) {
      id < family.people.size and can_take(id)
    }

  with_same_candidates(family, terms, can_take, id => id < family.people.size and can_take(id))
  first_candidate_unfolds(family, terms, id => id < family.people.size and can_take(id), head)
}

pub proof fn comes_through_founder(
  family: Family,
  terms: Terms,
  can_take: CanTake,
  person: PersonId,
) {
  claim if comes_to(family, terms, can_take, person) {
    leads_to_candidate(family, terms, can_take, terms.founder)
  }

  decreases person

  prove every parent in 0..person {
    if comes_to(family, terms, can_take, parent) {
      leads_to_candidate(family, terms, can_take, terms.founder)
    }
  } by {
    comes_through_founder(family, terms, can_take, parent)
  }
}

proof fn routes_start_at_founder(family: Family, terms: Terms, can_take: CanTake, routes: Routes) {
  require are_routes(family, terms, can_take, routes)
  claim routes.is_empty() == not leads_to_candidate(family, terms, can_take, terms.founder)

  if not routes.is_empty() {
    spec first = routes.keys()[0]
    comes_through_founder(family, terms, can_take, first)
  }
}

// A founder who can take the title takes the whole of it.
pub proof fn founder_takes_all(family: Family, terms: Terms, can_take: CanTake) {
  require terms.founder < family.people.size, can_take(terms.founder)
  claim every person: PersonId {
    falls_to(family, terms, can_take, person) == (person == terms.founder)
  } by {
    stops_at_founder(family, terms, can_take, person)
  }
}

proof fn stops_at_founder(family: Family, terms: Terms, can_take: CanTake, person: PersonId) {
  require can_take(terms.founder)
  claim if comes_to(family, terms, can_take, person) { person == terms.founder }
  decreases person

  prove every parent in 0..person {
    if comes_to(family, terms, can_take, parent) { parent == terms.founder }
  } by {
    stops_at_founder(family, terms, can_take, parent)
  }
}
