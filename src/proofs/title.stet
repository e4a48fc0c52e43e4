// Why `known_co_heirs` and `known_ahead` stay right, though most events don't search the family.
part of title

proof fn heirs_at_vacancy(title: Title, family: Family) {
  require if title.holder is some(holder) { not title.is_free(family, holder) }
  claim every person: PersonId {
    title.has_heir(family, person) == title.falls_to(family, person)
  }

  routes.with_same_takers(
    family,
    title.terms,
    id => title.is_free(family, id) and title.holder != id,
    id => title.is_free(family, id),
  )
}

proof fn same_heirs(one: Title, other: Title, family: Family) {
  require one.terms == other.terms, identical(one.renunciations, other.renunciations)
  claim every person: PersonId {
    one.falls_to(family, person) == other.falls_to(family, person)
  }

  routes.with_same_takers(
    family,
    one.terms,
    id => one.is_free(family, id),
    id => other.is_free(family, id),
  )
}

proof fn search_is_right(
  title: Title,
  family: Family,
  to_heirs: routes.Routes,
  ahead: Set<PersonId>,
) {
  require title.holder is none, title.terms.founder < family.people.size
  require routes.are_routes(
    family,
    title.terms,
    id => title.is_free(family, id) and title.holder != id,
    to_heirs,
  )
  require routes.is_all_ahead(family, title.terms, to_heirs, ahead)
  claim every id in ahead { id < family.people.size and not title.is_free(family, id) }
  claim every person: PersonId {
    if title.falls_to(family, person) { routes.is_sure_heir(family, title.terms, ahead, person) }
  }

  claim routes.is_all_within(family, title.terms, ahead)
    or any person: PersonId { title.falls_to(family, person) }

  heirs_at_vacancy(title, family)
  routes.only_those_ahead_matter(
    family,
    title.terms,
    id => title.is_free(family, id) and title.holder != id,
    to_heirs,
    ahead,
  )
  routes.falls_to_first(family, title.terms, id => title.is_free(family, id) and title.holder != id)
}

// `later` differs by a child of these parents, or by the death of `leaving`.
pub proof fn awaits_change(
  title: Title,
  earlier: Family,
  later: Family,
  parents: [PersonId],
  leaving: PersonId?,
) {
  require title.is_settled(earlier), later.keeps_descents_of(earlier)
  require later.has_changed_only(earlier, parents, leaving)
  claim title.awaits(later, leaving) or any parent in parents { title.known_ahead.has(parent) }

  if title.holder is some(holder) {
    terms.stays_qualified(title.terms, earlier, later, holder)
  } else if not parents.any(parent => title.known_ahead.has(parent)) {
    routes.heirs_stay_sure(earlier, later, title.terms, title.known_ahead)
  }
}

// What a title remembers is enough to show that it's rightly held or rightly vacant.
pub proof fn settled_is_right(title: Title, family: Family) {
  require title.is_settled(family)
  claim title.is_rightly_held(family) and title.is_rightly_vacant(family)
  claim title.has_current_history(family)

  if title.holder is none {
    routes.sure_heirs_inherit(
      family,
      title.terms,
      id => title.is_free(family, id),
      title.known_ahead,
    )
    routes.falls_to_first(family, title.terms, id => title.is_free(family, id))
    if title.known_co_heirs.size >= 2 {
      spec (one, other) = (title.known_co_heirs.keys()[0], title.known_co_heirs.keys()[1])
      prove one != other and title.known_co_heirs.has(one) and title.known_co_heirs.has(other)
      prove title.falls_to(family, one) and title.falls_to(family, other)
    } else {
      prove every person: PersonId { not title.is_open_to(family, person) } by {
        descent.founders_branch(family, title.terms, person)
      }
    }
  }
}
