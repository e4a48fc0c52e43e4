// Why a title's last search stays right, though most events don't search the family.
part of title

proof fn search_is_right(
  title: Title,
  family: Family,
  count: Int,
  to_heirs: routes.Routes,
  nearer: Set<PersonId>,
  ahead: Set<PersonId>,
) {
  spec in_force = title.terms_at_vacancy(family)

  require title.holder is none,
    title.terms.founder < family.people.size,
    title.has_qualified_awards(family)
  require title.counts_exhausted(family, count),
    title.are_routes_to_heirs(family, in_force, to_heirs)
  require routes.is_all_ahead(family, in_force, to_heirs, nearer)
  require every id: PersonId {
    ahead.has(id)
      == (nearer.has(id)
        or descent.whole_branches(family, title.terms, title.awardees()[..count]).has(id))
  }

  claim every id in ahead { id < family.people.size and not title.is_free(family, id) }
  claim every person: PersonId {
    if title.falls_to(family, person) {
      awards.is_sure_heir(family, title.terms, title.awardees(), ahead, person)
    }
  }

  claim routes.is_all_within(family, title.terms, ahead)
    or any person: PersonId { title.falls_to(family, person) }

  heirs_at_vacancy(title, family)
  awards.only_those_ahead_matter(
    family,
    title.terms,
    title.awardees(),
    id => title.is_candidate(family, id),
    count,
    to_heirs,
    nearer,
    ahead,
  )
}

// `later` differs by this child of these parents, or by the death of `leaving`.
pub proof fn awaits_change(
  title: Title,
  earlier: Family,
  later: Family,
  child: PersonId?,
  parents: [PersonId],
  leaving: PersonId?,
) {
  require title.is_settled(earlier), later.keeps_descents_of(earlier)
  require later.has_changed_only(earlier, parents, leaving)
  require if child is some(id) {
    later.has_linked_only(earlier, id, parents)
  } else {
    parents.is_empty() and later.people.size == earlier.people.size
  }

  claim if leaving is none and child is some(id) { title.awaits_child_of(later, id, parents) }
  claim if parents.is_empty() { title.awaits(later, leaving) }

  renounced.awaits_new_links(title.renounced_branches, earlier, later, title.terms, child, parents)
  renounced.knows_branches(title.renounced_branches, earlier, title.terms)
  renounced.heads_stay_qualified(title.renounced_branches, earlier, later, title.terms)
  prove every person in title.awardees() { title.terms.qualifies(later, person) } by {
    stays_qualified(title.terms, earlier, later, person)
  }

  if title.holder is some(holder) {
    // A held title remembers no search, and only needs its holder to stay qualified.
    stays_qualified(title.terms, earlier, later, holder)
  } else if not title.awaits_search(parents) {
    outlook_holds(title.outlook(), title.outlook(), earlier, later)
  }

  prove title.is_sound(later)
  prove title.remembers_rightly(later, leaving) or title.awaits_search(parents)
}

// What a title remembers is enough to show that it's rightly held or rightly vacant.
pub proof fn settled_is_right(title: Title, family: Family) {
  require title.is_settled(family)
  claim title.is_rightly_held(family) and title.is_rightly_vacant(family)
  claim title.has_current_history(family)

  if title.holder is none {
    spec outlook = title.outlook()
    renounced.knows_branches(title.renounced_branches, family, title.terms)

    // This is why the outlook can stand in for a search.
    prove every id: PersonId {
      if title.is_free(family, id) { outlook.might_take(family, id) }
    }

    routes.leads_to_more(
      family,
      title.terms,
      id => title.is_free(family, id),
      id => outlook.might_take(family, id),
      title.terms.founder,
    )
    routes.falls_to_first(family, title.terms, id => title.is_free(family, id))
    awards.falls_to_first(family, title.terms, title.awardees(), id => title.is_free(family, id))
    prove every heir in title.last_search.co_heirs {
      title.falls_to(family, heir) and title.is_open_to(family, heir)
    } by {
      awards.with_fewer_candidates(
        family,
        title.terms,
        title.awardees(),
        id => title.is_free(family, id),
        id => outlook.might_take(family, id),
        heir,
      )
      awards.branches_are_qualified(family, title.terms, title.awardees(), heir)
    }

    if title.last_search.co_heirs.size >= 2 {
      spec (one, other) =
        (title.last_search.co_heirs.keys()[0], title.last_search.co_heirs.keys()[1])
      prove title.falls_to(family, one) and title.falls_to(family, other)
    } else {
      prove every person: PersonId { not title.is_open_to(family, person) } by {
        descent.founders_branch(family, title.terms, person)
      }
    }
  }
}
