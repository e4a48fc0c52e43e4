// Explains why each nearer relative doesn't hold a title.
//
// Follow the title down from its founder to the holder, or to each co-heir. The nearer relatives
// are everyone on the way, and the whole branch of any sibling of theirs who is older, has a higher
// priority or would have shared. If the title is extinct, they're all of the founder's descendants.
import time { Date }
import ./family { Family, PersonId }
import ./routes { Routes }
import ./terms { Terms }
import ./title { Title }

// The cases that hold an id name the person at whom the claim fails. That's either the relative or
// an ancestor that they claim through.
pub type Reason =
  | died(Date)
  | renounced(Date)
  | came_later  // A birth or an adoption put them ahead after the title had passed.
  | woman(PersonId)
  | adopted(PersonId)
  | sons_come_first(PersonId)

pub data PassedOver { person: PersonId, reason: Reason }

// Returns each nearer relative once, branch by branch and eldest first.
pub fn explain(family: Family, title: Title) -> List<PassedOver> {
  terms = title.terms
  takers = Set.of(title.takers(family))
  to_takers = routes.follow(family, terms, person => takers.has(person))
  ahead = routes.ranked_ahead(family, terms, to_takers)

  // Each person waits with whatever stands in the way of the descent by which they were found.
  var waiting: List<(PersonId, Reason?)> = [(terms.founder, none)]
  var relatives = List<PassedOver>(), seen = Set<PersonId>()
  while waiting.pop() is some((person, found_with)) {
    if takers.has(person) or not seen.add(person) { continue }

    obstacle = if ahead.has(person) { none } else { found_with }
    relatives.push(PassedOver { person, reason: obstacle else own_reason(family, title, person) })
    for child in reverse nearer_children(family, terms, to_takers, person) {
      reason = bar(family, terms, person, child) else (obstacle else :sons_come_first(child))
      waiting.push((child, reason))
    }
  }

  relatives
}

// Returns the children to account for, by age. Off the routes, that's all of them.
fn nearer_children(
  family: Family,
  terms: Terms,
  to_takers: Routes,
  parent: PersonId,
) -> List<PersonId> {
  children = family.people[parent].children
  chosen = to_takers.get(parent)?.first() else return children
  sex = family.people[chosen].sex
  if terms.rule.is_shared_by(sex) { return children }

  children.filter(
    child => child <= chosen
      or terms.rule.defers(sex) and not terms.rule.defers(family.people[child].sex)
  )
}

// Returns what keeps the title from ever passing from this parent to this child.
fn bar(family: Family, terms: Terms, parent: PersonId, child: PersonId) -> Reason? {
  if not terms.rule.admits(family.people[child].sex) { return :woman(child) }
  if not terms.admits_adopted and family.people[parent].adopted.has(child) {
    return :adopted(child)
  }

  none
}

// The reason for someone whose descent is no obstacle.
fn own_reason(family: Family, title: Title, person: PersonId) -> Reason {
  if title.renunciations.get(person) is some(date) { return :renounced(date) }
  if family.people[person].died is some(date) { return :died(date) }
  :came_later
}
