// Why `known_co_heirs` and `known_ahead` stay right, though most events don't search the family.
part of title

proof fn heirs_at_vacancy(title: Title, family: Family) {
  require if title.holder is some(holder) { not title.is_free(family, holder) }
  claim every person: PersonId {
    title.has_heir(family, person) == title.falls_to(family, person)
  }

  awards.with_same_candidates(
    family,
    title.terms,
    title.awardees(),
    id => title.is_free(family, id) and title.holder != id,
    id => title.is_free(family, id),
  )
}

proof fn same_heirs(one: Title, other: Title, family: Family) {
  require one.terms == other.terms,
    one.awards == other.awards,
    identical(one.renunciations, other.renunciations),
    identical(one.bound, other.bound)
  claim every person: PersonId {
    one.falls_to(family, person) == other.falls_to(family, person)
  }

  awards.with_same_candidates(
    family,
    one.terms,
    one.awardees(),
    id => one.is_free(family, id),
    id => other.is_free(family, id),
  )
}

proof fn search_is_right(
  title: Title,
  family: Family,
  count: Int,
  to_heirs: routes.Routes,
  nearer: Set<PersonId>,
  ahead: Set<PersonId>,
) {
  spec in_force = awards.terms_in_force(
    family,
    title.terms,
    title.awardees(),
    id => title.is_free(family, id) and title.holder != id,
  )

  require title.holder is none,
    title.terms.founder < family.people.size,
    title.has_qualified_awards(family)
  require routes.counts_exhausted(
    family,
    title.terms,
    id => title.is_free(family, id) and title.holder != id,
    title.awardees(),
    count,
  )
  require routes.are_routes(
    family,
    in_force,
    id => title.is_free(family, id) and title.holder != id,
    to_heirs,
  )
  require routes.is_all_ahead(family, in_force, to_heirs, nearer)
  require every id: PersonId {
    ahead.has(id)
      == (nearer.has(id)
        or descent.whole_branches(family, title.terms, title.awardees()[..count]).has(id))
  }

  claim every id in ahead { id < family.people.size and not title.is_free(family, id) }
  claim every person: PersonId {
    if title.falls_to(family, person) {
      awards.is_sure_heir(family, title.terms, title.awardees(), ahead, person)
    }
  }

  claim routes.is_all_within(family, title.terms, ahead)
    or any person: PersonId { title.falls_to(family, person) }

  heirs_at_vacancy(title, family)
  awards.only_those_ahead_matter(
    family,
    title.terms,
    title.awardees(),
    id => title.is_free(family, id) and title.holder != id,
    count,
    to_heirs,
    nearer,
    ahead,
  )
}

// `later` differs by this child of these parents, or by the death of `leaving`.
pub proof fn awaits_change(
  title: Title,
  earlier: Family,
  later: Family,
  child: PersonId,
  parents: [PersonId],
  leaving: PersonId?,
) {
  require title.is_settled(earlier), later.keeps_descents_of(earlier)
  require later.has_changed_only(earlier, parents, leaving)
  require later.has_linked_only(earlier, child, parents)
  claim if leaving is none { title.awaits_child_of(later, child, parents) }
  claim if parents.is_empty() { title.awaits(later, leaving) }

  renounced.awaits_new_links(title.renounced_branches, earlier, later, title.terms, child, parents)
  renounced.knows_branches(title.renounced_branches, earlier, title.terms)
  renounced.heads_stay_qualified(title.renounced_branches, earlier, later, title.terms)
  prove every person in title.awardees() { title.terms.qualifies(later, person) } by {
    stays_qualified(title.terms, earlier, later, person)
  }

  if title.holder is some(holder) {
    // A held title remembers no search, and only needs its holder to stay qualified.
    stays_qualified(title.terms, earlier, later, holder)
  } else if not title.awaits_search(parents) {
    outlook_holds(title.outlook(), title.outlook(), earlier, later)
  }

  prove title.is_sound(later)
  prove title.remembers_rightly(later, leaving) or title.awaits_search(parents)
}

// What a title remembers is enough to show that it's rightly held or rightly vacant.
pub proof fn settled_is_right(title: Title, family: Family) {
  require title.is_settled(family)
  claim title.is_rightly_held(family) and title.is_rightly_vacant(family)
  claim title.has_current_history(family)

  if title.holder is none {
    spec outlook = title.outlook()
    renounced.knows_branches(title.renounced_branches, family, title.terms)

    // This is why the outlook can stand in for a search.
    prove every id: PersonId {
      if title.is_free(family, id) { outlook.might_take(family, id) }
    }

    routes.leads_to_more(
      family,
      title.terms,
      id => title.is_free(family, id),
      id => outlook.might_take(family, id),
      title.terms.founder,
    )
    routes.falls_to_first(family, title.terms, id => title.is_free(family, id))
    awards.falls_to_first(family, title.terms, title.awardees(), id => title.is_free(family, id))
    prove every heir in title.known_co_heirs {
      title.falls_to(family, heir) and title.is_open_to(family, heir)
    } by {
      awards.with_fewer_candidates(
        family,
        title.terms,
        title.awardees(),
        id => title.is_free(family, id),
        id => outlook.might_take(family, id),
        heir,
      )
      awards.branches_are_qualified(family, title.terms, title.awardees(), heir)
    }

    if title.known_co_heirs.size >= 2 {
      spec (one, other) = (title.known_co_heirs.keys()[0], title.known_co_heirs.keys()[1])
      prove title.falls_to(family, one) and title.falls_to(family, other)
    } else {
      prove every person: PersonId { not title.is_open_to(family, person) } by {
        descent.founders_branch(family, title.terms, person)
      }
    }
  }
}

pub proof fn branch_is_shut_out(title: Title, family: Family, person: PersonId) {
  require title.is_settled(family)
  claim if title.is_in_renounced_branch(family, person) {
    title.holder == person or not title.is_free(family, person)
  }

  renounced.knows_branches(title.renounced_branches, family, title.terms)
}

// An event that changes no branch binds nobody.
pub proof fn binds_nobody(title: Title, earlier: Title, family: Family) {
  require title.is_settled(family), identical(title.bound, earlier.bound)
  require earlier.has_bound_all_known(family)
  require identical(title.renounced_branches, earlier.renounced_branches)
  require every id: PersonId {
    if earlier.renunciations.has(id) { title.renunciations.has(id) }
  }

  claim title.has_bound_rightly(family, earlier)

  renounced.knows_branches(title.renounced_branches, family, title.terms)
}

// An heir to a title that nobody holds isn't the only one.
pub proof fn is_one_of_several(title: Title, family: Family, person: PersonId) {
  require title.is_rightly_vacant(family), title.holder is none
  require title.has_heir(family, person), title.is_open_to(family, person)
  claim title.has_co_heir(family, person)

  heirs_at_vacancy(title, family)
}

// An award to a co-heir passes the title as a vacancy would, now that their branch comes first.
pub proof fn award_is_right(
  title: Title,
  earlier: Title,
  family: Family,
  date: Date,
  person: PersonId,
) {
  require earlier.is_settled(family), earlier.holder is none, earlier.is_open_to(family, person)
  require title.is_after_award(earlier, date, person)
  claim title.is_rightly_held(family)
    and title.is_rightly_vacant(family)
    and title.is_settled(family)
  claim title.has_passed_rightly(family, none)
  claim title.has_current_history(family) and title.continues_history(family, earlier, date)
  claim title.has_bound_rightly(family, earlier)

  spec branch = title.terms.founded_by(person)
  prove title.awardees() == [person] + earlier.awardees()
  prove title.is_settled(family)
  settled_is_right(title, family)
  binds_nobody(title, earlier, family)
  awards.latest_is_in_force(
    family,
    title.terms,
    title.awardees(),
    id => title.is_free(family, id),
    person,
  )
  awards.falls_to_first(family, title.terms, title.awardees(), id => title.is_free(family, id))
  routes.founder_takes_all(family, branch, id => title.is_free(family, id))
  prove every other: PersonId { title.falls_to(family, other) == (other == person) }
}

// A vacant title stays in the latest award's branch, if `heir` is there to inherit it.
pub proof fn stays_in_branch(title: Title, family: Family, latest: Award, heir: PersonId) {
  spec branch = title.terms.founded_by(latest.person)

  require title.awards.last() == latest, title.is_free(family, heir), branch.qualifies(family, heir)

  claim every person: PersonId {
    if title.falls_to(family, person) { branch.qualifies(family, person) }
  }

  claim if title.holder is none {
    every person: PersonId {
      title.has_heir(family, person) == title.falls_to(family, person)
    }
  }

  awards.latest_is_in_force(
    family,
    title.terms,
    title.awardees(),
    id => title.is_free(family, id),
    heir,
  )
  if title.holder is none { heirs_at_vacancy(title, family) }
}
