// Which descents are nearer than a title's holder or co-heirs. Here a descent is any chain of births
// and adoptions from the founder, whether or not the terms count it.
import ./family { Family, PersonId }
import ./terms { Terms }
import ./title { Title }

// Of two siblings, `one` is older, has a higher priority or would have shared.
spec fn is_nearer(family: Family, terms: Terms, one: PersonId, other: PersonId) -> Bool {
  one < other
    or terms.outranks(family, one, other)
    or terms.is_sharer(family, one) and terms.is_sharer(family, other)
}

// The person is the holder or a co-heir, or an ancestor of one.
spec fn is_above_taker(family: Family, title: Title, person: PersonId) -> Bool {
  any taker: PersonId { title.is_taken_by(family, taker) and family.is_in_branch(taker, person) }
}

// The person has a descent that's nearer than every descent of the holder or the co-heirs. It goes
// through none of them, and wherever one of their descents parts from it, it has the nearer child.
pub spec fn has_nearer_descent(
  family: Family,
  title: Title,
  terms: Terms,
  person: PersonId,
) -> Bool {
  decreases person

  not title.is_taken_by(family, person) and (person == terms.founder or any parent in 0..person {
    family.link(parent, person) is not none
      and has_nearer_descent(family, title, terms, parent)
      and every sibling: PersonId {
        if sibling != person
            and family.link(parent, sibling) is not none
            and is_above_taker(family, title, sibling) {
          is_nearer(family, terms, person, sibling)
        }
      }
  })
}
