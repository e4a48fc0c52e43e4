// The order of descent under a title's terms. The dead are included, since their branches go on.
import ./family { Family, PersonId }
import ./terms { Terms }

// Returns each of `heads` followed by their whole branch. Someone who descends from them more than
// once appears only at the first of their places.
pub fn branches(family: Family, terms: Terms, heads: [PersonId]) -> List<PersonId> {
  var order = List<PersonId>(), is_listed = List.filled(family.people.size, false)

  // This is a stack, and not recursion, so that no pedigree is too deep.
  var waiting = heads.reversed()
  while waiting.pop() is some(person) {
    if is_listed[person] { continue }
    is_listed[person] = true
    order.push(person)
    waiting.append(terms.ranked_children(family, person).reversed())
  }

  order
}
