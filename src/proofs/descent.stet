// Why `branches` lists what `whole_branch` describes, though it never enters a branch twice.
part of descent

// The branches of those who are waiting, from the top of the stack down.
spec fn pending(family: Family, terms: Terms, waiting: [PersonId]) -> [PersonId] {
  top = waiting.last() else return []
  whole_branch(family, terms, top) + pending(family, terms, waiting[..waiting.size - 1])
}

// Take anyone on the stack, and anyone listed who is no older. The children of the second are all
// listed, or wait above the first. So if the person on top is listed, their whole branch is.
spec fn has_no_loose_ends(
  family: Family,
  terms: Terms,
  order: [PersonId],
  waiting: [PersonId],
) -> Bool {
  every at in 0..waiting.size {
    every parent in order {
      every child in terms.ranking(family, parent) {
        parent < waiting[at]
          or order.has(child)
          or any above in at + 1..waiting.size { waiting[above] == child }
      }
    }
  }
}

pub proof fn branch_unfolds(family: Family, terms: Terms, person: PersonId) {
  claim whole_branch(family, terms, person)
    == [person] + whole_branches(family, terms, terms.ranking(family, person))

  branch_unfolds_through(family, terms, person, terms.ranking(family, person).size)
}

proof fn branch_unfolds_through(family: Family, terms: Terms, person: PersonId, count: Int) {
  spec children = terms.ranking(family, person)

  require 0 <= count <= children.size

  claim branch_through(family, terms, person, count)
    == [person] + whole_branches(family, terms, children[..count])

  if count > 0 { branch_unfolds_through(family, terms, person, count - 1) }
}

proof fn pending_after_push(family: Family, terms: Terms, waiting: [PersonId], heads: [PersonId]) {
  claim pending(family, terms, waiting + heads.reversed())
    == whole_branches(family, terms, heads) + pending(family, terms, waiting)

  if heads.size > 0 {
    pending_after_push(family, terms, waiting, heads[1..])
    prove heads == [heads[0]] + heads[1..]
  }
}

proof fn repeats_add_nothing(before: [PersonId], repeats: [PersonId], after: [PersonId]) {
  require every person in repeats { before.has(person) }
  claim first_places(before + repeats + after) == first_places(before + after)
  decreases repeats.size + after.size

  if after.size > 0 {
    repeats_add_nothing(before, repeats, after[..after.size - 1])
  } else if repeats.size > 0 {
    repeats_add_nothing(before, repeats[..repeats.size - 1], after)
  }
}

// Returns the child whose branch has this descendant.
spec fn child_above(family: Family, terms: Terms, head: PersonId, person: PersonId) -> PersonId? {
  terms.ranking(family, head).first_where(child => whole_branch(family, terms, child).has(person))
}

pub proof fn branches_members(family: Family, terms: Terms, heads: [PersonId], person: PersonId) {
  claim whole_branches(family, terms, heads).has(person)
    == any head in heads { whole_branch(family, terms, head).has(person) }
}

proof fn branch_members(family: Family, terms: Terms, head: PersonId, person: PersonId) {
  claim whole_branch(family, terms, head).has(person)
    == (person == head or child_above(family, terms, head, person) is not none)

  branch_unfolds(family, terms, head)
  branches_members(family, terms, terms.ranking(family, head), person)
}

proof fn branch_is_listed(
  family: Family,
  terms: Terms,
  order: [PersonId],
  head: PersonId,
  person: PersonId,
) {
  require order.has(head), whole_branch(family, terms, head).has(person)
  require every parent in order {
    every child in terms.ranking(family, parent) { parent < head or order.has(child) }
  }

  claim order.has(person)
  decreases max(family.people.size - head, 0)

  branch_members(family, terms, head, person)
  if child_above(family, terms, head, person) is some(child) {
    branch_is_listed(family, terms, order, child, person)
  }
}

proof fn skipping(family: Family, terms: Terms, order: [PersonId], waiting: [PersonId]) {
  require waiting.size > 0, order.has(waiting[waiting.size - 1])
  require has_no_loose_ends(family, terms, order, waiting)

  spec top = waiting[waiting.size - 1]
  spec rest = waiting[..waiting.size - 1]
  claim has_no_loose_ends(family, terms, order, rest)
  claim first_places(order + pending(family, terms, rest))
    == first_places(order + pending(family, terms, waiting))

  prove every person in whole_branch(family, terms, top) { order.has(person) } by {
    branch_is_listed(family, terms, order, top, person)
  }

  repeats_add_nothing(order, whole_branch(family, terms, top), pending(family, terms, rest))
}

proof fn listing(family: Family, terms: Terms, order: [PersonId], waiting: [PersonId]) {
  require waiting.size > 0
  require has_no_loose_ends(family, terms, order, waiting)

  spec top = waiting[waiting.size - 1]
  spec rest = waiting[..waiting.size - 1]
  spec next = rest + terms.ranking(family, top).reversed()
  claim has_no_loose_ends(family, terms, order + [top], next)
  claim (order + [top]) + pending(family, terms, next) == order + pending(family, terms, waiting)

  branch_unfolds(family, terms, top)
  pending_after_push(family, terms, rest, terms.ranking(family, top))
}

pub proof fn branch_is_qualified(family: Family, terms: Terms, head: PersonId, person: PersonId) {
  require terms.qualifies(family, head), whole_branch(family, terms, head).has(person)
  claim terms.qualifies(family, person)
  decreases max(family.people.size - head, 0)

  branch_members(family, terms, head, person)
  if child_above(family, terms, head, person) is some(child) {
    prove terms.passes(family, head, child)
    branch_is_qualified(family, terms, child, person)
  }
}

proof fn branch_has_children(
  family: Family,
  terms: Terms,
  head: PersonId,
  parent: PersonId,
  child: PersonId,
) {
  require whole_branch(family, terms, head).has(parent), terms.passes(family, parent, child)
  claim whole_branch(family, terms, head).has(child)
  decreases max(family.people.size - head, 0)

  branch_members(family, terms, head, parent)
  branch_members(family, terms, head, child)
  branch_members(family, terms, child, child)
  if child_above(family, terms, head, parent) is some(next) {
    branch_has_children(family, terms, next, parent, child)
  }
}

proof fn qualified_are_in_branch(family: Family, terms: Terms, person: PersonId) {
  require terms.qualifies(family, person)
  claim whole_branch(family, terms, terms.founder).has(person)
  decreases person

  prove every parent in 0..person {
    if terms.passes(family, parent, person) and terms.qualifies(family, parent) {
      whole_branch(family, terms, terms.founder).has(person)
    }
  } by {
    qualified_are_in_branch(family, terms, parent)
    branch_has_children(family, terms, terms.founder, parent, person)
  }
}

// Branches have their heads, and the children of everyone in them.
pub proof fn branches_are_whole(family: Family, terms: Terms, heads: [PersonId]) {
  spec everyone = whole_branches(family, terms, heads)
  claim every head in heads { everyone.has(head) } by { branch_members(family, terms, head, head) }

  claim every parent in everyone {
    every child: PersonId {
      if terms.passes(family, parent, child) { everyone.has(child) }
    }
  } by {
    prove every head in heads {
      if whole_branch(family, terms, head).has(parent) {
        whole_branch(family, terms, head).has(child)
      }
    } by {
      branch_has_children(family, terms, head, parent, child)
    }
  }
}

// From anyone in `child_of`, the terms let the title pass down to the person.
spec fn leads_down(
  family: Family,
  terms: Terms,
  child_of: Map<PersonId, PersonId>,
  person: PersonId,
) -> Bool {
  every parent, child in child_of {
    parent == person or terms.passes(family, parent, child) and child_of.has(child)
  }
}
