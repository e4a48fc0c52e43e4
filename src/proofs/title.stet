// What's known of a title's candidates and heirs, who is bound, and awards. Those about what it
// remembers of a search are in search.stet.
part of title

// These apply the rules of routes.stet and awards.stet to the title's own candidates.

spec fn Title.candidates(self, family: Family) -> [Int] {
  range_list(0, family.people.size).filter(id => @is_candidate(family, id))
}

spec fn Title.counts_exhausted(self, family: Family, count: Int) -> Bool {
  routes.counts_exhausted(family, @terms, id => @is_candidate(family, id), @awardees(), count)
}

spec fn Title.terms_at_vacancy(self, family: Family) -> Terms {
  awards.terms_in_force(family, @terms, @awardees(), id => @is_candidate(family, id))
}

spec fn Title.are_routes_to_heirs(
  self,
  family: Family,
  in_force: Terms,
  found: routes.Routes,
) -> Bool {
  routes.are_routes(family, in_force, id => @is_candidate(family, id), found)
}

// routes.stet makes its claims about a list of candidates. These two carry them over to the title.
proof fn count_is_of_candidates(title: Title, family: Family, count: Int) {
  spec (terms, listed, heads) = (title.terms, title.candidates(family), title.awardees())

  require routes.counts_exhausted_of(family, terms, listed, heads, count)

  claim title.counts_exhausted(family, count)

  routes.count_of_listed(family, terms, id => title.is_candidate(family, id), listed, heads, count)
}

proof fn routes_are_to_candidates(
  title: Title,
  family: Family,
  in_force: Terms,
  found: routes.Routes,
) {
  spec listed = title.candidates(family)

  require routes.are_routes_to(family, in_force, listed, found)

  claim title.are_routes_to_heirs(family, in_force, found)

  routes.routes_to_listed(family, in_force, id => title.is_candidate(family, id), listed, found)
}

proof fn heirs_at_vacancy(title: Title, family: Family) {
  require if title.holder is some(holder) { not title.is_free(family, holder) }
  claim every person: PersonId {
    title.has_heir(family, person) == title.falls_to(family, person)
  }

  awards.with_same_candidates(
    family,
    title.terms,
    title.awardees(),
    id => title.is_candidate(family, id),
    id => title.is_free(family, id),
  )
}

proof fn same_heirs(one: Title, other: Title, family: Family) {
  require one.terms == other.terms,
    one.awards == other.awards,
    identical(one.renunciations, other.renunciations),
    identical(one.bound, other.bound)
  claim every person: PersonId {
    one.falls_to(family, person) == other.falls_to(family, person)
  }

  awards.with_same_candidates(
    family,
    one.terms,
    one.awardees(),
    id => one.is_free(family, id),
    id => other.is_free(family, id),
  )
}

pub proof fn branch_is_shut_out(title: Title, family: Family, person: PersonId) {
  require title.is_settled(family)
  claim if title.is_in_renounced_branch(family, person) {
    title.holder == person or not title.is_free(family, person)
  }

  renounced.knows_branches(title.renounced_branches, family, title.terms)
}

// An event that changes no branch binds nobody.
pub proof fn binds_nobody(title: Title, earlier: Title, family: Family) {
  require title.is_settled(family), identical(title.bound, earlier.bound)
  require earlier.has_bound_all_known(family)
  require identical(title.renounced_branches, earlier.renounced_branches)
  require every id: PersonId {
    if earlier.renunciations.has(id) { title.renunciations.has(id) }
  }

  claim title.has_bound_rightly(family, earlier)

  renounced.knows_branches(title.renounced_branches, family, title.terms)
}

// An heir to a title that nobody holds isn't the only one.
pub proof fn is_one_of_several(title: Title, family: Family, person: PersonId) {
  require title.is_rightly_vacant(family), title.holder is none
  require title.has_heir(family, person), title.is_open_to(family, person)
  claim title.has_co_heir(family, person)

  heirs_at_vacancy(title, family)
}

// An award to a co-heir passes the title as a vacancy would, now that their branch comes first.
pub proof fn award_is_right(
  title: Title,
  earlier: Title,
  family: Family,
  date: Date,
  person: PersonId,
) {
  require earlier.is_settled(family), earlier.holder is none, earlier.is_open_to(family, person)
  require title.is_after_award(earlier, date, person)
  claim title.follows_from(family, earlier, date) and title.has_bound_rightly(family, earlier)

  spec branch = title.terms.founded_by(person)
  prove title.awardees() == [person] + earlier.awardees()
  settled_is_right(title, family)
  binds_nobody(title, earlier, family)
  awards.latest_is_in_force(
    family,
    title.terms,
    title.awardees(),
    id => title.is_free(family, id),
    person,
  )
  awards.falls_to_first(family, title.terms, title.awardees(), id => title.is_free(family, id))
  routes.founder_takes_all(family, branch, id => title.is_free(family, id))
}

// A vacant title stays in the latest award's branch, if `heir` is there to inherit it.
pub proof fn stays_in_branch(title: Title, family: Family, latest: Award, heir: PersonId) {
  spec branch = title.terms.founded_by(latest.person)

  require title.awards.last() == latest, title.is_free(family, heir), branch.qualifies(family, heir)

  claim every person: PersonId {
    if title.falls_to(family, person) { branch.qualifies(family, person) }
  }

  claim if title.holder is none {
    every person: PersonId {
      title.has_heir(family, person) == title.falls_to(family, person)
    }
  }

  awards.latest_is_in_force(
    family,
    title.terms,
    title.awardees(),
    id => title.is_free(family, id),
    heir,
  )
  if title.holder is none { heirs_at_vacancy(title, family) }
}
