// Which descents are nearer than a title's holder or co-heirs, who are its takers. Here a descent
// is any chain of births and adoptions from the founder, whether or not the terms count it.
part proofs/nearer

import ./family { Family, PersonId, Sex }
import ./terms { Terms }

// Maps everyone on some descents to the children that those go on to.
pub type Descents = Map<PersonId, List<PersonId>>

// Of two siblings, `one` is older, has a higher priority or would have shared.
pub spec fn is_nearer(family: Family, terms: Terms, one: PersonId, other: PersonId) -> Bool {
  one < other
    or terms.outranks(family, one, other)
    or terms.is_sharer(family, one) and terms.is_sharer(family, other)
}

// The person has a descent that's nearer than every descent of the takers. It goes through none of
// them, and wherever one of their descents parts from it, it has the nearer child.
pub spec fn has_nearer_descent(
  family: Family,
  terms: Terms,
  takers: Set<PersonId>,
  person: PersonId,
) -> Bool {
  decreases person

  not takers.has(person)
    and (person == terms.founder or any parent in 0..person {
      family.link(parent, person) is not none
        and has_nearer_descent(family, terms, takers, parent)
        and every sibling: PersonId {
          if sibling != person
              and family.link(parent, sibling) is not none
              and any taker in takers { family.descends_from(taker, sibling) } {
            is_nearer(family, terms, person, sibling)
          }
        }
    })
}

// Returns every descent of the takers, from the founder or from anyone younger.
pub fn descents_of(family: Family, founder: PersonId, takers: Set<PersonId>) -> Descents {
  claim every parent: PersonId {
    if founder <= parent { has_all_from(family, takers, result, parent) }
  }

  var descents = Descents(), seen = takers, waiting = takers.keys()
  while waiting.pop() is some(child) {
    invariant every id in takers { seen.has(id) }
    invariant every id in seen {
      waiting.has(id) or has_parents(family, founder, descents, seen, id)
    }

    parents = family.parents_of(child)
    for done, parent in parents {
      invariant every id in takers { seen.has(id) }
      invariant every id in seen {
        id == child or waiting.has(id) or has_parents(family, founder, descents, seen, id)
      }

      invariant every id in parents[..done] {
        id < founder or seen.has(id) and has_step(descents, id, child)
      }

      if parent < founder { continue }
      descents.get_or_insert(parent, []).push(child)
      if seen.add(parent) { waiting.push(parent) }
    }
  }

  prove every taker in takers {
    every id: PersonId {
      if founder <= id and family.descends_from(taker, id) { seen.has(id) }
    }
  } by {
    ancestors_are_seen(family, founder, descents, seen, taker)
  }

  descents
}

pub fn has_steps(descents: Descents, parent: PersonId, next: [PersonId]) -> Bool {
  claim if result {
    every child in next { has_step(descents, parent, child) }
  }

  descents.get(parent) is some(known) and Set.of(known).has_all(Set.of(next))
}

// Returns the parent's children, by age, who are nearer than each sibling that `rivals` go on to.
// Off those descents, that's all of them.
pub fn children(
  family: Family,
  terms: Terms,
  rivals: Descents,
  parent: PersonId,
) -> List<PersonId> {
  claim every child in result {
    family.link(parent, child) is not none and every rival: PersonId {
      if has_step(rivals, parent, rival) and rival != child {
        is_nearer(family, terms, child, rival)
      }
    }
  }

  var nearer = family.people[parent].children
  next = rivals.get(parent) else return nearer

  // Whoever is nearer than the eldest son, or the eldest daughter, is nearer than the others.
  for done, sex in Sex.all {
    invariant every child in nearer {
      family.link(parent, child) is not none and every rival in next {
        if rival != child
            and any each in Sex.all[..done] { family.people.get(rival)?.sex == each } {
          is_nearer(family, terms, child, rival)
        }
      }
    }

    eldest = next.filter(rival => family.people[rival].sex == sex).min() else continue
    nearer.retain(
      child => child <= eldest
        or terms.rule.is_shared_by(sex)
        or terms.rule.defers(sex) and not terms.rule.defers(family.people[child].sex)
    )
  }

  nearer
}

// How someone descends from the head of a branch. If it's by adoptions, this has the last child.
pub type Lineage = by_birth | by_adoption_of(PersonId)

// Returns those with a nearer descent from one of `heads` that would be ahead of the takers, or
// would share, if adoptions counted.
pub fn ahead_with_adoptions(
  family: Family,
  terms: Terms,
  takers: Set<PersonId>,
  descents: Descents,
  heads: [PersonId],
) -> Map<PersonId, Lineage> {
  spec has_true_heads = every head in heads { is_reached(family, terms, head, :by_birth) }
  claim if has_true_heads {
    every person, lineage in result { is_reached(family, terms, person, lineage) }
  }

  var waiting = List<(PersonId, Lineage)>(), found = Map<PersonId, Lineage>()
  for head in heads {
    invariant every entry in waiting { heads.has(entry.0) and entry.1 is :by_birth }

    waiting.push((head, :by_birth))
  }

  while waiting.pop() is some((person, lineage)) {
    invariant if has_true_heads {
      every entry in waiting { is_reached(family, terms, entry.0, entry.1) }
    }

    invariant if has_true_heads {
      every id, known in found { is_reached(family, terms, id, known) }
    }

    if takers.has(person) or found.has(person) { continue }

    found[person] = lineage
    goes_to_son =
      descents.get(person) is some(next) and next.any(child => family.people[child].sex == :male)
    for child in reverse children(family, terms, descents, person) {
      invariant if has_true_heads {
        every entry in waiting { is_reached(family, terms, entry.0, entry.1) }
      }

      sex = family.people[child].sex
      if not terms.rule.admits(sex) or terms.rule.defers(sex) and goes_to_son { continue }
      is_adopted = family.people[person].adopted.has(child)
      waiting.push((child, if is_adopted { :by_adoption_of(child) } else { lineage }))
    }
  }

  found
}
