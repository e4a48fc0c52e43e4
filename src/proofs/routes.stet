// Why the routes that `follow` finds are those that `comes_to` describes.
part of routes

spec fn lists_qualified_by_age(family: Family, terms: Terms, people: [PersonId]) -> Bool {
  (every person: PersonId { people.has(person) == terms.qualifies(family, person) })
    and every later in 0..people.size {
      every earlier in 0..later { people[earlier] <= people[later] }
    }
}

spec fn marks_branches(family: Family, terms: Terms, can_take: CanTake, marks: [Bool]) -> Bool {
  marks.size == family.people.size and every id in 0..marks.size {
    if terms.qualifies(family, id) { marks[id] == leads_to_taker(family, terms, can_take, id) }
  }
}

proof fn leads_by_ranking(family: Family, terms: Terms, can_take: CanTake, person: PersonId) {
  claim leads_to_taker(family, terms, can_take, person)
    == (person < family.people.size
      and (can_take(person) or any child in terms.ranking(family, person) {
        leads_to_taker(family, terms, can_take, child)
      }))
}

// The children whose branches have someone to take the title, in the order of their claims.
spec fn leading_children(
  family: Family,
  terms: Terms,
  can_take: CanTake,
  parent: PersonId,
) -> [PersonId] {
  terms.ranking(family, parent).filter(child => leads_to_taker(family, terms, can_take, child))
}

// The title goes on to the first of those, or to them all if that's a sister who shares.
proof fn step_from(family: Family, terms: Terms, can_take: CanTake, parent: PersonId) {
  require leads_to_taker(family, terms, can_take, parent), not can_take(parent)

  spec leading = leading_children(family, terms, can_take, parent)
  claim leading.size > 0
  claim every child: PersonId {
    goes_on(family, terms, can_take, parent, child)
      == if terms.is_sharer(family, leading[0]) { leading.has(child) } else { child == leading[0] }
  }

  ranking_is_ordered(terms, family, parent)
  prove every child: PersonId {
    leading.has(child)
      == (terms.passes(family, parent, child) and leads_to_taker(family, terms, can_take, child))
  }

  prove leading.size > 0
  prove every child in leading {
    child == leading[0]
      or terms.outranks(family, leading[0], child)
      or terms.is_sharer(family, child) and terms.is_sharer(family, leading[0])
  }
}
