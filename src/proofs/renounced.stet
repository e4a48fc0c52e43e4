// Why `oldest` is right, though a branch is only walked as far as something changes.
part of renounced

// The person is known to be under the renunciation at this position, or an older one.
spec fn RenouncedBranches.is_under(self, person: PersonId, position: Int) -> Bool {
  @oldest.get(person) is some(known) and known <= position
}

spec fn RenouncedBranches.has_only_descendants(self, family: Family, terms: Terms) -> Bool {
  every person, position in @oldest {
    person < family.people.size
      and position < @renunciations.size
      and @renunciations[position].covers(family, terms, person)
  }
}

// Whoever has changed since `earlier` is now under this position, and so are their children, apart
// from those who are waiting.
spec fn RenouncedBranches.has_spread(
  self,
  earlier: RenouncedBranches,
  family: Family,
  terms: Terms,
  position: Size,
  waiting: [PersonId],
) -> Bool {
  (every person, was in earlier.oldest { @is_under(person, was) })
    and every person, known in @oldest {
      earlier.oldest.get(person) == known
        or known == position and every child: PersonId {
          if terms.passes(family, person, child) {
            @is_under(child, position) or waiting.has(child)
          }
        }
    }
}

// Spreading from the child accounts for their link to one parent, and loses no other.
proof fn link_is_known(
  branches: RenouncedBranches,
  earlier: RenouncedBranches,
  family: Family,
  terms: Terms,
  child: PersonId,
  parent: PersonId,
  parents: [PersonId],
  others: [PersonId],
) {
  require earlier.awaits_child(family, terms, child, parents)
  require every id in parents { id == parent or others.has(id) }
  require branches.renunciations == earlier.renunciations,
    branches.has_only_descendants(family, terms)
  require earlier.oldest.get(parent) is some(position)
    and branches.is_under(child, position)
    and branches.has_spread(earlier, family, terms, position, [])
  claim branches.awaits_child(family, terms, child, others)

  prove every id: PersonId {
    every position: Int {
      if earlier.is_under(id, position) { branches.is_under(id, position) }
    }
  }
}

proof fn descendants_are_under(
  branches: RenouncedBranches,
  family: Family,
  terms: Terms,
  position: Size,
  person: PersonId,
) {
  require branches.is_current(family, terms), position < branches.renunciations.size

  spec renunciation = branches.renunciations[position]
  claim if renunciation.covers(family, terms, person) { branches.is_under(person, position) }

  decreases person

  prove every parent in 0..person {
    if renunciation.covers(family, terms, parent) { branches.is_under(parent, position) }
  } by {
    descendants_are_under(branches, family, terms, position, parent)
  }
}

// `has` and `oldest_over` give what a search of every branch would.
pub proof fn knows_branches(branches: RenouncedBranches, family: Family, terms: Terms) {
  require branches.is_current(family, terms)
  claim every person: PersonId {
    spec first = branches.renunciations.first_where(each => each.covers(family, terms, person))
    branches.has(person) == is_covered(family, terms, branches.renunciations, person)
      and branches.oldest_over(person) == first
  } by {
    prove every position, each in branches.renunciations {
      if each.covers(family, terms, person) { branches.is_under(person, position) }
    } by {
      descendants_are_under(branches, family, terms, position, person)
    }
  }
}

// The only links that `later` has gained are from the parents to the child, if there is one.
pub proof fn awaits_new_links(
  branches: RenouncedBranches,
  earlier: Family,
  later: Family,
  terms: Terms,
  child: PersonId?,
  parents: [PersonId],
) {
  require branches.is_current(earlier, terms), later.keeps_descents_of(earlier)
  require every parent: PersonId {
    every other: PersonId {
      other == child and parents.has(parent)
        or later.link(parent, other) == earlier.link(parent, other)
    }
  }

  claim branches.awaits_child(later, terms, child, parents)

  prove every person, position in branches.oldest {
    branches.renunciations[position].covers(later, terms, person)
  } by {
    stays_qualified(
      terms.founded_by(branches.renunciations[position].person),
      earlier,
      later,
      person,
    )
  }
}

pub proof fn heads_stay_qualified(
  branches: RenouncedBranches,
  earlier: Family,
  later: Family,
  terms: Terms,
) {
  require branches.has_qualified_heads(earlier, terms), later.keeps_descents_of(earlier)
  claim branches.has_qualified_heads(later, terms)

  prove every id: PersonId {
    if terms.qualifies(earlier, id) { terms.qualifies(later, id) }
  } by {
    stays_qualified(terms, earlier, later, id)
  }
}
