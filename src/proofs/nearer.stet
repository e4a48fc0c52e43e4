// What's known of descents while they're being followed.
part of nearer

pub spec fn has_step(descents: Descents, parent: PersonId, child: PersonId) -> Bool {
  descents.get(parent) is some(next) and next.has(child)
}

// `descents` has each of the parent's children who is a taker, or an ancestor of one.
pub spec fn has_all_from(
  family: Family,
  takers: Set<PersonId>,
  descents: Descents,
  parent: PersonId,
) -> Bool {
  every child: PersonId {
    every taker in takers {
      if family.link(parent, child) is not none and family.descends_from(taker, child) {
        has_step(descents, parent, child)
      }
    }
  }
}

// The search has been to each of the child's parents, unless they're older than the founder.
spec fn has_parents(
  family: Family,
  founder: PersonId,
  descents: Descents,
  seen: Set<PersonId>,
  child: PersonId,
) -> Bool {
  every parent: PersonId {
    if founder <= parent and family.link(parent, child) is not none {
      seen.has(parent) and has_step(descents, parent, child)
    }
  }
}

proof fn ancestors_are_seen(
  family: Family,
  founder: PersonId,
  descents: Descents,
  seen: Set<PersonId>,
  person: PersonId,
) {
  require seen.has(person), every id in seen { has_parents(family, founder, descents, seen, id) }
  claim every id: PersonId {
    if founder <= id and family.descends_from(person, id) { seen.has(id) }
  }

  decreases person

  prove every parent in 0..person {
    if seen.has(parent) {
      every id: PersonId {
        if founder <= id and family.descends_from(parent, id) { seen.has(id) }
      }
    }
  } by {
    ancestors_are_seen(family, founder, descents, seen, parent)
  }
}

// The person would be qualified if adoptions counted, and descends by way of any adopted child
// that the lineage names.
pub spec fn is_reached(family: Family, terms: Terms, person: PersonId, lineage: Lineage) -> Bool {
  family.descends_from(person, terms.founder)
    and Terms { ..terms, admits_adopted: true }.qualifies(family, person)
    and if lineage is :by_adoption_of(at) {
      family.descends_from(person, at) and any parent in 0..at {
        family.link(parent, at) == :by_adoption and family.descends_from(parent, terms.founder)
      }
    }
}

pub proof fn qualified_are_reached(family: Family, terms: Terms, person: PersonId) {
  require terms.qualifies(family, person)
  claim is_reached(family, terms, person, :by_birth)
  decreases person

  prove every parent in 0..person {
    if terms.qualifies(family, parent) { is_reached(family, terms, parent, :by_birth) }
  } by {
    qualified_are_reached(family, terms, parent)
  }
}
