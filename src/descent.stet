// The order of descent under a title's terms. The dead are included, since their branches go on.
part proofs/descent

import ./family { Family, PersonId }
import ./terms { Terms }

// A person, and then the whole branch of each of their children in turn. Someone who descends from
// them twice is in it twice.
pub spec fn whole_branch(family: Family, terms: Terms, person: PersonId) -> [PersonId] {
  branch_through(family, terms, person, terms.ranking(family, person).size)
}

// The same, as far as the end of the branches of the first `count` children.
spec fn branch_through(family: Family, terms: Terms, person: PersonId, count: Int) -> [PersonId] {
  decreases (max(family.people.size - person, 0), max(count, 0))

  child = terms.ranking(family, person).get(count - 1) else return [person]
  prove terms.passes(family, person, child)
  branch_through(family, terms, person, count - 1)
    + branch_through(family, terms, child, terms.ranking(family, child).size)
}

// Keeps each person at the first of their places.
pub spec fn first_places(people: [PersonId]) -> [PersonId] {
  claim every person: PersonId { result.has(person) == people.has(person) }
  claim every person: PersonId { result.count_of(person) <= 1 }

  last = people.last() else return []
  before = first_places(people[..people.size - 1])
  if before.has(last) { before } else { before + [last] }
}

pub spec fn whole_branches(family: Family, terms: Terms, heads: [PersonId]) -> [PersonId] {
  heads.flat_map(head => whole_branch(family, terms, head))
}

// Returns each of `heads` followed by their whole branch. Someone who descends from them more than
// once appears only at the first of their places.
pub fn branches(family: Family, terms: Terms, heads: [PersonId]) -> List<PersonId> {
  claim result == first_places(whole_branches(family, terms, heads))

  var order = List<PersonId>(), is_listed = List.filled(family.people.size, false)

  // This is a stack, and not recursion, so that no pedigree is too deep.
  var waiting = heads.reversed()
  proof pending_after_push(family, terms, [], heads)
  while not waiting.is_empty() {
    invariant every id: PersonId { order.has(id) == (id < is_listed.size and is_listed[id]) }
    invariant first_places(order) == order
    invariant first_places(order + pending(family, terms, waiting))
      == first_places(whole_branches(family, terms, heads))

    // This is why someone who is already listed can be skipped, along with their whole branch.
    invariant has_no_loose_ends(family, terms, order, waiting)

    spec stack = waiting
    person = waiting.remove(waiting.size - 1)
    if is_listed[person] {
      proof skipping(family, terms, order, stack)
      continue
    }

    proof listing(family, terms, order, stack)
    is_listed[person] = true
    order.push(person)
    waiting.append(terms.ranked_children(family, person).reversed())
  }

  order
}

// Returns everyone whom the terms qualify, living or dead.
pub fn qualified(family: Family, terms: Terms) -> List<PersonId> {
  claim every person: PersonId { result.has(person) == terms.qualifies(family, person) } by {
    founders_branch(family, terms, person)
  }

  branches(family, terms, [terms.founder])
}

// Returns a descent that qualifies the person, if there is one. It begins with the founder, or with
// the nearest ancestor who is `known` to be qualified.
pub fn find(
  family: Family,
  terms: Terms,
  known: Set<PersonId>,
  person: PersonId,
) -> List<PersonId>? {
  proved require every id in known { terms.qualifies(family, id) }
  claim if result is some(found) {
    found.has(person) and every id in found { terms.qualifies(family, id) }
  }

  // This maps each ancestor to the child from whom they were reached.
  var child_of = Map.of_pairs([(person, person)]), waiting = Deque<PersonId>()
  waiting.push_back(person)
  while waiting.pop_front() is some(ancestor) {
    invariant leads_down(family, terms, child_of, person)
    invariant every id in waiting { child_of.has(id) }

    if ancestor == terms.founder or known.has(ancestor) {
      var found: List<PersonId> = [ancestor], at = ancestor
      while at != person {
        invariant child_of.has(at) and found.has(at)
        invariant every id in found { terms.qualifies(family, id) }

        at = child_of[at]
        found.push(at)
      }

      return found
    }

    for parent in family.parents_of(ancestor) {
      invariant leads_down(family, terms, child_of, person) and child_of.has(ancestor)
      invariant every id in waiting { child_of.has(id) }

      if parent < terms.founder or child_of.has(parent) { continue }
      if terms.admits_child(family, family.people[parent], ancestor) {
        child_of[parent] = ancestor
        waiting.push_back(parent)
      }
    }
  }

  none
}

// The founder's branch has everyone who is qualified, and nobody else.
pub proof fn founders_branch(family: Family, terms: Terms, person: PersonId) {
  claim whole_branch(family, terms, terms.founder).has(person) == terms.qualifies(family, person)

  if terms.qualifies(family, person) { qualified_are_in_branch(family, terms, person) }
  if whole_branch(family, terms, terms.founder).has(person) {
    branch_is_qualified(family, terms, terms.founder, person)
  }
}
