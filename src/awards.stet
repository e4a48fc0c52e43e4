// Which branch a title comes down once it has been awarded. Throughout, `awardees` is everyone
// that it has been awarded to, with the latest first.
part proofs/awards

import ./descent
import ./family { Family, PersonId }
import ./routes { CanTake, leads_to_candidate }
import ./terms { Terms }

// The awardees all descend from the founder, as they do in any Register.
pub spec fn are_qualified(family: Family, terms: Terms, awardees: [PersonId]) -> Bool {
  every person in awardees { terms.qualifies(family, person) }
}

// The terms as if the title had been founded by the latest of the awardees whose branch has someone
// to take it. If there's no such branch, they're the title's own.
pub spec fn terms_in_force(
  family: Family,
  terms: Terms,
  awardees: [PersonId],
  can_take: CanTake,
) -> Terms {
  head = awardees.first_where(person => leads_to_candidate(family, terms, can_take, person))
  terms.founded_by(head else terms.founder)
}

// The title falls to the person, alone or with co-heirs.
pub spec fn falls_to(
  family: Family,
  terms: Terms,
  awardees: [PersonId],
  can_take: CanTake,
  person: PersonId,
) -> Bool {
  routes.falls_to(family, terms_in_force(family, terms, awardees, can_take), can_take, person)
}
