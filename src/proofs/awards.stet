// What's known of a founder's branch, carried over to the branch that's in force.
part of awards

// Whether a branch has a candidate doesn't depend on who founded the title.
proof fn leads_alike(
  family: Family,
  terms: Terms,
  head: PersonId,
  can_take: CanTake,
  person: PersonId,
) {
  claim leads_to_candidate(family, terms.founded_by(head), can_take, person)
    == leads_to_candidate(family, terms, can_take, person)
  decreases max(family.people.size - person, 0)

  prove every child in person + 1..family.people.size {
    leads_to_candidate(family, terms.founded_by(head), can_take, child)
      == leads_to_candidate(family, terms, can_take, child)
  } by {
    leads_alike(family, terms, head, can_take, child)
  }
}

spec fn exhausted_count(
  family: Family,
  terms: Terms,
  awardees: [PersonId],
  can_take: CanTake,
) -> Int {
  claim routes.counts_exhausted(family, terms, can_take, awardees, result)

  awardees.find_where(person => leads_to_candidate(family, terms, can_take, person))
    else awardees.size
}

// The awards' branches add nobody to the founder's.
pub proof fn branches_are_qualified(
  family: Family,
  terms: Terms,
  awardees: [PersonId],
  person: PersonId,
) {
  require are_qualified(family, terms, awardees)
  claim descent.whole_branches(family, terms, awardees + [terms.founder]).has(person)
    == terms.qualifies(family, person)

  descent.branches_members(family, terms, awardees + [terms.founder], person)
  descent.founders_branch(family, terms, person)
  prove every head in awardees {
    if descent.whole_branch(family, terms, head).has(person) { terms.qualifies(family, person) }
  } by {
    descent.branch_is_qualified(family, terms, head, person)
  }
}

// The title falls to the first in order of descent who can take it, and only to those in that
// order. Unless daughters share, it falls to nobody else.
pub proof fn falls_to_first(family: Family, terms: Terms, awardees: [PersonId], can_take: CanTake) {
  require every id: PersonId {
    if can_take(id) { id < family.people.size }
  }

  spec heads = awardees + [terms.founder]
  spec order = descent.first_places(descent.whole_branches(family, terms, heads))
  spec first = order.filter(id => can_take(id)).first()
  claim if first is some(person) { falls_to(family, terms, awardees, can_take, person) }
  claim every person: PersonId {
    if terms.rule != :daughters_share and falls_to(family, terms, awardees, can_take, person) {
      first == person
    }
  }

  claim every person: PersonId {
    if falls_to(family, terms, awardees, can_take, person) { order.has(person) }
  }

  spec count = exhausted_count(family, terms, awardees, can_take)
  spec in_force = terms_in_force(family, terms, awardees, can_take)
  routes.first_of_heads(family, terms, can_take, heads, count)
  routes.falls_to_first(family, in_force, can_take)
  prove every person: PersonId {
    if falls_to(family, terms, awardees, can_take, person) { order.has(person) }
  } by {
    descent.founders_branch(family, in_force, person)
    descent.branches_members(family, terms, heads, person)
  }
}

// Two ways of saying who can take the title give the same heirs.
pub proof fn with_same_candidates(
  family: Family,
  terms: Terms,
  awardees: [PersonId],
  one: CanTake,
  other: CanTake,
) {
  require every id in 0..family.people.size { one(id) == other(id) }
  claim every person: PersonId {
    falls_to(family, terms, awardees, one, person)
      == falls_to(family, terms, awardees, other, person)
  }

  routes.with_same_candidates(family, terms, one, other)
  routes.with_same_candidates(family, terms_in_force(family, terms, awardees, one), one, other)
}

// If anyone in the latest award's branch can take the title, then that branch is in force.
pub proof fn latest_is_in_force(
  family: Family,
  terms: Terms,
  awardees: [PersonId],
  can_take: CanTake,
  heir: PersonId,
) {
  require awardees.size > 0, heir < family.people.size, can_take(heir)
  require terms.founded_by(awardees[0]).qualifies(family, heir)
  claim terms_in_force(family, terms, awardees, can_take) == terms.founded_by(awardees[0])

  descent.founders_branch(family, terms.founded_by(awardees[0]), heir)
  routes.candidate_in_branch(family, terms.founded_by(awardees[0]), can_take, awardees[0])
}

// The title would fall to the person even if everyone who isn't `ahead` could take it.
pub spec fn is_sure_heir(
  family: Family,
  terms: Terms,
  awardees: [PersonId],
  ahead: Set<PersonId>,
  person: PersonId,
) -> Bool {
  falls_to(family, terms, awardees, id => not ahead.has(id), person)
}

// `ahead` is those who are `nearer` in the branch in force, and the branches that come before it.
// None of them can take the title, and nobody else can stand in an heir's way.
pub proof fn only_those_ahead_matter(
  family: Family,
  terms: Terms,
  awardees: [PersonId],
  can_take: CanTake,
  count: Int,
  to_heirs: routes.Routes,
  nearer: Set<PersonId>,
  ahead: Set<PersonId>,
) {
  spec in_force = terms_in_force(family, terms, awardees, can_take)

  require every id: PersonId {
    if can_take(id) { id < family.people.size }
  }

  require terms.founder < family.people.size, are_qualified(family, terms, awardees)
  require routes.counts_exhausted(family, terms, can_take, awardees, count)
  require routes.are_routes(family, in_force, can_take, to_heirs)
  require routes.is_all_ahead(family, in_force, to_heirs, nearer)
  require every id: PersonId {
    ahead.has(id)
      == (nearer.has(id) or descent.whole_branches(family, terms, awardees[..count]).has(id))
  }

  claim every id in ahead { id < family.people.size and not can_take(id) }
  claim every id: PersonId {
    if falls_to(family, terms, awardees, can_take, id) {
      is_sure_heir(family, terms, awardees, ahead, id)
    }
  }

  claim routes.is_all_within(family, terms, ahead)
    or any id: PersonId { falls_to(family, terms, awardees, can_take, id) }

  routes.only_those_ahead_matter(family, in_force, can_take, to_heirs, nearer)
  prove every id in ahead { id < family.people.size and not can_take(id) } by {
    descent.branches_members(family, terms, awardees[..count], id)
    prove every head in awardees[..count] {
      if descent.whole_branch(family, terms, head).has(id) {
        id < family.people.size and not can_take(id)
      }
    } by {
      descent.branch_is_qualified(family, terms, head, id)
      routes.candidate_in_branch(family, terms, can_take, head)
    }
  }

  prove every at in 0..count {
    not leads_to_candidate(family, terms, id => not ahead.has(id), awardees[at])
  } by {
    prove every id in descent.whole_branch(family, terms, awardees[at]) { ahead.has(id) } by {
      descent.branches_members(family, terms, awardees[..count], id)
    }

    routes.candidate_in_branch(family, terms, id => not ahead.has(id), awardees[at])
  }

  routes.leads_to_more(family, terms, can_take, id => not ahead.has(id), in_force.founder)
  routes.sure_heirs_inherit(family, in_force, id => not ahead.has(id), nearer)
  leads_alike(family, terms, in_force.founder, can_take, in_force.founder)
  routes.falls_to_first(family, in_force, can_take)
}

// The family has grown, but not so as to change where the title goes.
pub proof fn heirs_stay(
  earlier: Family,
  later: Family,
  terms: Terms,
  awardees: [PersonId],
  can_take: CanTake,
) {
  require routes.grows_behind_candidates(earlier, later, terms, can_take)
  require terms.founder < earlier.people.size, are_qualified(earlier, terms, awardees)

  claim every id: PersonId {
    if falls_to(earlier, terms, awardees, can_take, id) {
      falls_to(later, terms, awardees, can_take, id)
    }
  }

  claim leads_to_candidate(later, terms, can_take, terms.founder)
    == leads_to_candidate(earlier, terms, can_take, terms.founder)

  routes.heirs_stay(earlier, later, terms, can_take)
  prove every head in awardees {
    leads_to_candidate(later, terms, can_take, head)
      == leads_to_candidate(earlier, terms, can_take, head)
  } by {
    routes.candidates_stay(earlier, later, terms, can_take, head)
  }

  spec head = awardees.get(exhausted_count(earlier, terms, awardees, can_take)) else terms.founder
  prove every id: PersonId {
    leads_to_candidate(later, terms.founded_by(head), can_take, id)
      == leads_to_candidate(later, terms, can_take, id)
  } by {
    leads_alike(later, terms, head, can_take, id)
  }

  routes.heirs_stay(earlier, later, terms.founded_by(head), can_take)
}

// If fewer people can take the title, it still falls to each heir who can.
pub proof fn with_fewer_candidates(
  family: Family,
  terms: Terms,
  awardees: [PersonId],
  fewer: CanTake,
  more: CanTake,
  person: PersonId,
) {
  require every id in 0..family.people.size {
    if fewer(id) { more(id) }
  }

  require falls_to(family, terms, awardees, more, person), fewer(person)
  claim falls_to(family, terms, awardees, fewer, person)

  spec count = exhausted_count(family, terms, awardees, more)
  spec in_force = terms_in_force(family, terms, awardees, more)
  routes.with_fewer_candidates(family, in_force, fewer, more, person)
  routes.comes_through_founder(family, in_force, fewer, person)
  leads_alike(family, terms, in_force.founder, fewer, in_force.founder)
  prove every at in 0..count { not leads_to_candidate(family, terms, fewer, awardees[at]) } by {
    routes.leads_to_more(family, terms, fewer, more, awardees[at])
  }
}
