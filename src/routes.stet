// The routes by which a title comes down from its founder. There's one, unless it divides among
// daughters.
import ./descent
import ./family { Family, PersonId }
import ./terms { Terms }

// Maps everyone on a route to the children that the title goes on to, and an heir to no children.
// Parents come before their children.
pub type Routes = Map<PersonId, List<PersonId>>

// Follows the title down from the founder, and stops on each route at the first person who
// `can_take` it. There are no routes if nobody can.
pub fn follow(family: Family, terms: Terms, can_take: fn(PersonId) -> Bool) -> Routes {
  by_age = descent.branches(family, terms, [terms.founder]).sorted()

  var has_taker = List.filled(family.people.size, false)
  for person in reverse by_age {
    has_taker[person] =
      can_take(person) or terms.ranked_children(family, person).any(child => has_taker[child])
  }

  var routes = Routes(), is_reached = List.filled(family.people.size, false)
  is_reached[terms.founder] = has_taker[terms.founder]
  for person in by_age {
    if not is_reached[person] { continue }

    var next = List<PersonId>()
    if not can_take(person) {
      next = terms.ranked_children(family, person).filter(child => has_taker[child])
      if not terms.rule.is_shared_by(family.people[next[0]].sex) { next.truncate(1) }
    }

    for child in next { is_reached[child] = true }
    routes[person] = next
  }

  routes
}

pub fn ends_at(routes: Routes, person: PersonId) -> Bool {
  routes.get(person) is some(next) and next.is_empty()
}

// Returns those who would have come before the routes' heirs, or shared with them: everyone on the
// way, and the branches that were tried and had nobody to take the title.
pub fn ranked_ahead(family: Family, terms: Terms, routes: Routes) -> Set<PersonId> {
  var ahead = Set<PersonId>()
  var heads: List<PersonId> = if routes.is_empty() { [terms.founder] } else { [] }
  for person, next in routes {
    chosen = next.first() else continue
    ahead.add(person)
    ranked = terms.ranked_children(family, person)
    if terms.rule.is_shared_by(family.people[chosen].sex) {
      heads.append(ranked.filter(child => not routes.has(child)))
    } else {
      heads.extend(ranked[..ranked.find(chosen) else panic("a route goes to a ranked child")])
    }
  }

  ahead.extend(descent.branches(family, terms, heads))
  ahead
}
