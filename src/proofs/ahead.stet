// Why only those that `ranked_ahead` returns can stand in an heir's way, as the family changes.
part of routes

spec fn is_on_the_way(routes: Routes, person: PersonId) -> Bool {
  routes.get(person) is some(next) and not next.is_empty()
}

// A route goes through the parent, and this child's branch would have come first or had a share.
spec fn is_tried(
  family: Family,
  terms: Terms,
  routes: Routes,
  parent: PersonId,
  child: PersonId,
) -> Bool {
  next = routes.get(parent) else return false
  on_route = next.first() else return false
  terms.passes(family, parent, child)
    and if terms.is_sharer(family, on_route) {
      not routes.has(child)
    } else {
      terms.outranks(family, child, on_route)
    }
}

spec fn heads_tried_branch(family: Family, terms: Terms, routes: Routes, head: PersonId) -> Bool {
  routes.is_empty() and head == terms.founder
    or any parent: PersonId { is_tried(family, terms, routes, parent, head) }
}

spec fn is_in_tried_branch(family: Family, terms: Terms, routes: Routes, person: PersonId) -> Bool {
  any head: PersonId {
    heads_tried_branch(family, terms, routes, head)
      and descent.whole_branch(family, terms, head).has(person)
  }
}

pub spec fn is_all_ahead(
  family: Family,
  terms: Terms,
  routes: Routes,
  ahead: Set<PersonId>,
) -> Bool {
  every id: PersonId {
    ahead.has(id) == (is_on_the_way(routes, id) or is_in_tried_branch(family, terms, routes, id))
  }
}

// The title would fall to the person even if everyone who isn't `ahead` could take it.
pub spec fn is_sure_heir(
  family: Family,
  terms: Terms,
  ahead: Set<PersonId>,
  person: PersonId,
) -> Bool {
  falls_to(family, terms, id => not ahead.has(id), person)
}

// Everyone who is qualified is `ahead`.
pub spec fn is_all_within(family: Family, terms: Terms, ahead: Set<PersonId>) -> Bool {
  not leads_to_candidate(family, terms, id => not ahead.has(id), terms.founder)
}

// Nobody ahead can take the title. And it would come down the same routes even if everyone else
// could, so only those who are ahead can stand in an heir's way.
pub proof fn only_those_ahead_matter(
  family: Family,
  terms: Terms,
  can_take: CanTake,
  routes: Routes,
  ahead: Set<PersonId>,
) {
  require every id: PersonId {
    if can_take(id) { id < family.people.size }
  }

  require terms.founder < family.people.size
  require are_routes(family, terms, can_take, routes), is_all_ahead(family, terms, routes, ahead)
  claim every id in ahead { id < family.people.size and not can_take(id) }
  claim every id: PersonId {
    if falls_to(family, terms, can_take, id) { is_sure_heir(family, terms, ahead, id) }
  }

  claim leads_to_candidate(family, terms, can_take, terms.founder)
    or is_all_within(family, terms, ahead)

  prove every id in ahead { id < family.people.size and not can_take(id) } by {
    ahead_cannot_take(family, terms, can_take, routes, id)
  }

  prove every head: PersonId {
    if heads_tried_branch(family, terms, routes, head) {
      not leads_to_candidate(family, terms, id => not ahead.has(id), head)
    }
  } by {
    candidate_in_branch(family, terms, id => not ahead.has(id), head)
  }

  prove every parent: PersonId {
    every child: PersonId {
      every sibling: PersonId {
        if comes_to(family, terms, can_take, parent)
            and goes_on(family, terms, can_take, parent, child)
            and terms.passes(family, parent, sibling)
            and terms.outranks(family, sibling, child) {
          heads_tried_branch(family, terms, routes, sibling)
        }
      }
    }
  } by {
    outranker_is_tried(family, terms, can_take, routes, parent, child, sibling)
  }

  prove every id: PersonId {
    if comes_to(family, terms, can_take, id) and not can_take(id) { ahead.has(id) }
  }

  prove every person: PersonId {
    if comes_to(family, terms, can_take, person) {
      comes_to(family, terms, id => not ahead.has(id), person)
    }
  } by {
    with_more_candidates(family, terms, can_take, id => not ahead.has(id), person)
  }

  routes_start_at_founder(family, terms, can_take, routes)
}

// The family has grown, but not so as to change where the title goes.
pub proof fn heirs_stay(earlier: Family, later: Family, terms: Terms, can_take: CanTake) {
  require grows_behind_candidates(earlier, later, terms, can_take),
    terms.founder < earlier.people.size
  claim every id: PersonId {
    if falls_to(earlier, terms, can_take, id) { falls_to(later, terms, can_take, id) }
  } by {
    routes_stay(earlier, later, terms, can_take, id)
  }

  claim leads_to_candidate(later, terms, can_take, terms.founder)
    == leads_to_candidate(earlier, terms, can_take, terms.founder)

  candidates_stay(earlier, later, terms, can_take, terms.founder)
}

// So long as nobody who is ahead can take the title, it falls to each sure heir who can.
pub proof fn sure_heirs_inherit(
  family: Family,
  terms: Terms,
  can_take: CanTake,
  ahead: Set<PersonId>,
) {
  require every id in ahead { not can_take(id) }
  claim every person: PersonId {
    if is_sure_heir(family, terms, ahead, person) and can_take(person) {
      falls_to(family, terms, can_take, person)
    }
  } by {
    with_fewer_candidates(family, terms, can_take, id => not ahead.has(id), person)
  }

  claim if is_all_within(family, terms, ahead) {
    not leads_to_candidate(family, terms, can_take, terms.founder)
  }

  leads_to_more(family, terms, can_take, id => not ahead.has(id), terms.founder)
}

proof fn tried_has_no_candidate(
  family: Family,
  terms: Terms,
  can_take: CanTake,
  routes: Routes,
  parent: PersonId,
  child: PersonId,
) {
  require are_routes(family, terms, can_take, routes),
    is_tried(family, terms, routes, parent, child)
  claim not leads_to_candidate(family, terms, can_take, child)
}

proof fn ahead_cannot_take(
  family: Family,
  terms: Terms,
  can_take: CanTake,
  routes: Routes,
  person: PersonId,
) {
  require are_routes(family, terms, can_take, routes), terms.founder < family.people.size
  require is_on_the_way(routes, person) or is_in_tried_branch(family, terms, routes, person)
  claim person < family.people.size and not can_take(person)

  prove every head: PersonId {
    if heads_tried_branch(family, terms, routes, head)
        and descent.whole_branch(family, terms, head).has(person) {
      person < family.people.size and not can_take(person)
    }
  } by {
    prove every parent: PersonId {
      if is_tried(family, terms, routes, parent, head) {
        terms.qualifies(family, head) and not leads_to_candidate(family, terms, can_take, head)
      }
    } by {
      tried_has_no_candidate(family, terms, can_take, routes, parent, head)
    }

    descent.branch_is_qualified(family, terms, head, person)
    candidate_in_branch(family, terms, can_take, head)
  }
}

proof fn outranker_is_tried(
  family: Family,
  terms: Terms,
  can_take: CanTake,
  routes: Routes,
  parent: PersonId,
  child: PersonId,
  sibling: PersonId,
) {
  require are_routes(family, terms, can_take, routes)
  require comes_to(family, terms, can_take, parent), goes_on(family, terms, can_take, parent, child)
  require terms.passes(family, parent, sibling), terms.outranks(family, sibling, child)
  claim is_tried(family, terms, routes, parent, sibling)
}

// More people can take the title, but none of them is on a route or in a branch that outranks one.
proof fn with_more_candidates(
  family: Family,
  terms: Terms,
  fewer: CanTake,
  more: CanTake,
  person: PersonId,
) {
  require every id in 0..family.people.size {
    if fewer(id) { more(id) }
  }

  require every parent: PersonId {
    every child: PersonId {
      if comes_to(family, terms, fewer, parent) and goes_on(family, terms, fewer, parent, child) {
        not more(parent) and every sibling: PersonId {
          if terms.passes(family, parent, sibling) and terms.outranks(family, sibling, child) {
            not leads_to_candidate(family, terms, more, sibling)
          }
        }
      }
    }
  }

  claim if comes_to(family, terms, fewer, person) { comes_to(family, terms, more, person) }
  decreases person

  leads_to_more(family, terms, fewer, more, person)
  prove every parent in 0..person {
    if comes_to(family, terms, fewer, parent) and goes_on(family, terms, fewer, parent, person) {
      comes_to(family, terms, more, parent) and goes_on(family, terms, more, parent, person)
    }
  } by {
    with_more_candidates(family, terms, fewer, more, parent)
  }
}

// Anyone who has gained a child since `earlier` would take the title ahead of that child, unless
// nobody in the child's branch could take it.
pub spec fn grows_behind_candidates(
  earlier: Family,
  later: Family,
  terms: Terms,
  can_take: CanTake,
) -> Bool {
  later.keeps_descents_of(earlier) and every parent in 0..earlier.people.size {
    can_take(parent) or every child: PersonId {
      terms.passes(later, parent, child) == terms.passes(earlier, parent, child)
        or not leads_to_candidate(later, terms, can_take, child)
    }
  }
}

pub proof fn candidates_stay(
  earlier: Family,
  later: Family,
  terms: Terms,
  can_take: CanTake,
  person: PersonId,
) {
  require grows_behind_candidates(earlier, later, terms, can_take), person < earlier.people.size
  claim leads_to_candidate(later, terms, can_take, person)
    == leads_to_candidate(earlier, terms, can_take, person)
  decreases max(earlier.people.size - person, 0)

  prove every child in person + 1..earlier.people.size {
    leads_to_candidate(later, terms, can_take, child)
      == leads_to_candidate(earlier, terms, can_take, child)
  } by {
    candidates_stay(earlier, later, terms, can_take, child)
  }
}

proof fn routes_stay(
  earlier: Family,
  later: Family,
  terms: Terms,
  can_take: CanTake,
  person: PersonId,
) {
  require grows_behind_candidates(earlier, later, terms, can_take),
    comes_to(earlier, terms, can_take, person)
  claim comes_to(later, terms, can_take, person)
  decreases person

  prove every id in 0..earlier.people.size {
    leads_to_candidate(later, terms, can_take, id)
      == leads_to_candidate(earlier, terms, can_take, id)
  } by {
    candidates_stay(earlier, later, terms, can_take, id)
  }

  prove every parent in 0..person {
    if comes_to(earlier, terms, can_take, parent)
        and goes_on(earlier, terms, can_take, parent, person) {
      comes_to(later, terms, can_take, parent) and goes_on(later, terms, can_take, parent, person)
    }
  } by {
    routes_stay(earlier, later, terms, can_take, parent)
  }
}

// Those who are ahead are qualified, and include the founder unless the founder can take the title.
pub proof fn ahead_are_qualified(
  family: Family,
  terms: Terms,
  can_take: CanTake,
  routes: Routes,
  ahead: Set<PersonId>,
) {
  require are_routes(family, terms, can_take, routes), is_all_ahead(family, terms, routes, ahead)
  claim can_take(terms.founder) or ahead.has(terms.founder)
  claim every person in ahead { terms.qualifies(family, person) } by {
    prove every head: PersonId {
      if heads_tried_branch(family, terms, routes, head)
          and descent.whole_branch(family, terms, head).has(person) {
        terms.qualifies(family, person)
      }
    } by {
      descent.branch_is_qualified(family, terms, head, person)
    }
  }

  routes_start_at_founder(family, terms, can_take, routes)
}
