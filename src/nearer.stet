// Which descents are nearer than a title's holder or co-heirs. Here a descent is any chain of
// births and adoptions from the founder, whether or not the terms count it.
import ./family { Family, PersonId, Sex }
import ./terms { Terms }
import ./title { Title }

// Maps everyone on some descents to the children that those go on to.
pub type Descents = Map<PersonId, List<PersonId>>

// Of two siblings, `one` is older, has a higher priority or would have shared.
spec fn is_nearer(family: Family, terms: Terms, one: PersonId, other: PersonId) -> Bool {
  one < other
    or terms.outranks(family, one, other)
    or terms.is_sharer(family, one) and terms.is_sharer(family, other)
}

// The person is the holder or a co-heir, or an ancestor of one.
spec fn is_above_taker(family: Family, title: Title, person: PersonId) -> Bool {
  any taker: PersonId {
    title.is_taken_by(family, taker) and family.is_in_branch(taker, person)
  }
}

// The person has a descent that's nearer than every descent of the holder or the co-heirs. It goes
// through none of them, and wherever one of their descents parts from it, it has the nearer child.
pub spec fn has_nearer_descent(
  family: Family,
  title: Title,
  terms: Terms,
  person: PersonId,
) -> Bool {
  decreases person

  not title.is_taken_by(family, person)
    and (person == terms.founder or any parent in 0..person {
      family.link(parent, person) is not none
        and has_nearer_descent(family, title, terms, parent)
        and every sibling: PersonId {
          if sibling != person
              and family.link(parent, sibling) is not none
              and is_above_taker(family, title, sibling) {
            is_nearer(family, terms, person, sibling)
          }
        }
    })
}

// Returns every descent of the takers, from the founder or from anyone younger.
pub fn descents_of(family: Family, founder: PersonId, takers: Set<PersonId>) -> Descents {
  var descents = Descents(), seen = takers, waiting = takers.keys()
  while waiting.pop() is some(child) {
    for parent in family.parents_of(child) {
      if parent < founder { continue }
      descents.get_or_insert(parent, []).push(child)
      if seen.add(parent) { waiting.push(parent) }
    }
  }

  descents
}

pub fn goes_on_to_all(descents: Descents, parent: PersonId, next: [PersonId]) -> Bool {
  descents.get(parent) is some(known) and Set.of(known).has_all(Set.of(next))
}

// Returns the parent's children, by age, who are nearer than each sibling that `rivals` go on to.
// Off those descents, that's all of them.
pub fn children(
  family: Family,
  terms: Terms,
  rivals: Descents,
  parent: PersonId,
) -> List<PersonId> {
  var nearer = family.people[parent].children
  next = rivals.get(parent) else return nearer

  // Whoever is nearer than the eldest son, or the eldest daughter, is nearer than the others.
  for sex in Sex.all {
    eldest = next.filter(rival => family.people[rival].sex == sex).min() else continue
    nearer.retain(
      child => child <= eldest
        or terms.rule.is_shared_by(sex)
        or terms.rule.defers(sex) and not terms.rule.defers(family.people[child].sex)
    )
  }

  nearer
}

// Returns those with a nearer descent from one of `heads` that would be ahead of the takers, or
// would share, if adoptions counted. Each has the last adopted child on it, if there is one.
pub fn ahead_with_adoptions(
  family: Family,
  terms: Terms,
  takers: Set<PersonId>,
  descents: Descents,
  heads: [PersonId],
) -> Map<PersonId, PersonId?> {
  var waiting = List<(PersonId, PersonId?)>(), found = Map<PersonId, PersonId?>()
  for head in heads { waiting.push((head, none)) }
  while waiting.pop() is some((person, adopted)) {
    if takers.has(person) or found.has(person) { continue }

    found[person] = adopted
    goes_to_son =
      descents.get(person) is some(next) and next.any(child => family.people[child].sex == :male)
    for child in reverse children(family, terms, descents, person) {
      sex = family.people[child].sex
      if not terms.rule.admits(sex) or terms.rule.defers(sex) and goes_to_son { continue }
      waiting.push((child, if family.people[person].adopted.has(child) { child } else { adopted }))
    }
  }

  found
}
