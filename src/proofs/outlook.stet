// Why a search stays right while a renounced branch grows, or another is added.
part of title

// What a vacant title knows of who could ever take it.
spec data Outlook {
  terms: Terms,
  awardees: [PersonId],
  ahead: Set<PersonId>,
  renunciations: [BranchRenunciation],
}

spec fn Title.outlook(self) -> Outlook {
  Outlook {
    terms: @terms,
    awardees: @awardees(),
    ahead: @last_search.ahead,
    renunciations: @renounced_branches.renunciations,
  }
}

spec fn Outlook.covers(self, family: Family, person: PersonId) -> Bool {
  renounced.is_covered(family, @terms, @renunciations, person)
}

spec fn Outlook.might_take(self, family: Family, person: PersonId) -> Bool {
  not @ahead.has(person) and not @covers(family, person)
}

// The title would fall to the person even if everyone who might take it could.
spec fn Outlook.is_sure_of(self, family: Family, person: PersonId) -> Bool {
  awards.falls_to(family, @terms, @awardees, id => @might_take(family, id), person)
}

spec fn Outlook.is_hopeless(self, family: Family) -> Bool {
  not routes.leads_to_candidate(family, @terms, id => @might_take(family, id), @terms.founder)
}

// What a search finds still holds once the renounced branches are ruled out.
proof fn outlook_after_search(outlook: Outlook, family: Family) {
  spec (terms, ahead) = (outlook.terms, outlook.ahead)
  claim every heir: PersonId {
    if awards.is_sure_heir(family, terms, outlook.awardees, ahead, heir)
        and not outlook.covers(family, heir) {
      outlook.is_sure_of(family, heir)
    }
  } by {
    awards.with_fewer_candidates(
      family,
      terms,
      outlook.awardees,
      id => outlook.might_take(family, id),
      id => not ahead.has(id),
      heir,
    )
  }

  claim if routes.is_all_within(family, terms, ahead) { outlook.is_hopeless(family) }

  routes.leads_to_more(
    family,
    terms,
    id => outlook.might_take(family, id),
    id => not ahead.has(id),
    terms.founder,
  )
}

// Nobody in the branch of someone who is covered might take the title.
proof fn covered_branch_is_exhausted(outlook: Outlook, family: Family, person: PersonId) {
  claim if outlook.covers(family, person) {
    not routes.leads_to_candidate(
      family,
      outlook.terms,
      id => outlook.might_take(family, id),
      person,
    )
  }

  decreases max(family.people.size - person, 0)

  prove every child in person + 1..family.people.size {
    if outlook.covers(family, child) {
      not routes.leads_to_candidate(
        family,
        outlook.terms,
        id => outlook.might_take(family, id),
        child,
      )
    }
  } by {
    covered_branch_is_exhausted(outlook, family, child)
  }
}

// There may be more renunciations, and more children, though not of anyone who is ahead and isn't
// covered. An heir who isn't covered is then as sure as before.
proof fn outlook_holds(was: Outlook, outlook: Outlook, earlier: Family, later: Family) {
  spec (terms, awardees) = (was.terms, was.awardees)

  require outlook.terms == terms, outlook.awardees == awardees, identical(outlook.ahead, was.ahead)
  require every each in was.renunciations { outlook.renunciations.has(each) }
  require later.keeps_descents_of(earlier), terms.founder < earlier.people.size
  require awards.are_qualified(earlier, terms, awardees)
  require every parent in was.ahead {
    was.covers(earlier, parent) or every child: PersonId {
      terms.passes(later, parent, child) == terms.passes(earlier, parent, child)
    }
  }

  claim every heir: PersonId {
    if was.is_sure_of(earlier, heir) and not outlook.covers(later, heir) {
      outlook.is_sure_of(later, heir)
    }
  }

  claim if was.is_hopeless(earlier) { outlook.is_hopeless(later) }

  prove every id: PersonId {
    if was.covers(earlier, id) { outlook.covers(later, id) }
  } by {
    prove every each in was.renunciations {
      if each.covers(earlier, terms, id) { each.covers(later, terms, id) }
    } by {
      stays_qualified(terms.founded_by(each.person), earlier, later, id)
    }
  }

  prove every heir: PersonId {
    if was.is_sure_of(earlier, heir) and not outlook.covers(later, heir) {
      awards.falls_to(earlier, terms, awardees, id => outlook.might_take(later, id), heir)
    }
  } by {
    awards.with_fewer_candidates(
      earlier,
      terms,
      awardees,
      id => outlook.might_take(later, id),
      id => was.might_take(earlier, id),
      heir,
    )
  }

  routes.leads_to_more(
    earlier,
    terms,
    id => outlook.might_take(later, id),
    id => was.might_take(earlier, id),
    terms.founder,
  )
  prove every parent: PersonId {
    every child: PersonId {
      if outlook.covers(later, parent) and terms.passes(later, parent, child) {
        not routes.leads_to_candidate(later, terms, id => outlook.might_take(later, id), child)
      }
    }
  } by {
    covered_branch_is_exhausted(outlook, later, parent)
  }

  awards.heirs_stay(earlier, later, terms, awardees, id => outlook.might_take(later, id))
}
