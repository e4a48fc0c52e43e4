// Walks down a title's nearer descents, and notes what stands in the way of each.
import ./family { Family, PersonId }
import ./nearer { Descents, has_nearer_descent }
import ./terms { Terms }

// Why the terms don't allow a descent. The id here, and in `sons_come_first`, is of the person at
// whom the claim fails. That's either the relative or an ancestor that they claim through.
pub type Bar = woman(PersonId) | adopted(PersonId)

// What stands in the way of a descent. That's its last bar, or else its first daughter whom the
// rule puts after sons.
pub type Obstacle = barred(Bar) | sons_come_first(PersonId)

// Has each person with the obstacle on the descent by which they were found, or none if it's clear.
pub type Obstacles = Map<PersonId, Obstacle?>

// The person descends from the founder. The obstacle is on one of their descents, and if there's
// none then they're qualified.
pub spec fn is_true_obstacle(
  family: Family,
  terms: Terms,
  person: PersonId,
  obstacle: Obstacle?,
) -> Bool {
  family.descends_from(person, terms.founder) and match obstacle {
    some(:barred(bar)) => is_in_descent(family, terms, person, bar)
    some(:sons_come_first(at)) => comes_after_sons(family, terms, person, at)
    none => terms.qualifies(family, person)
  }
}

// The terms have this bar, and the person is, or descends from, the one that it names.
pub spec fn is_in_descent(family: Family, terms: Terms, person: PersonId, bar: Bar) -> Bool {
  match bar {
    :woman(at) => terms.rule == :males_only
      and is_woman(family, at)
      and claims_through(family, terms, person, at)
    :adopted(at) => not terms.admits_adopted
      and claims_through(family, terms, person, at)
      and any parent in 0..at {
        family.link(parent, at) == :by_adoption and family.descends_from(parent, terms.founder)
      }
  }
}

// The person is qualified, and is, or descends from, a daughter whom the rule puts after sons.
pub spec fn comes_after_sons(family: Family, terms: Terms, person: PersonId, at: PersonId) -> Bool {
  terms.rule is :sons_first | :daughters_share
    and is_woman(family, at)
    and claims_through(family, terms, person, at)
    and terms.qualifies(family, person)
}

// One of the person's descents from the founder goes through `at`, who isn't the founder.
spec fn claims_through(family: Family, terms: Terms, person: PersonId, at: PersonId) -> Bool {
  at != terms.founder
    and family.descends_from(at, terms.founder)
    and family.descends_from(person, at)
}

spec fn is_woman(family: Family, person: PersonId) -> Bool {
  person < family.people.size and family.people[person].sex == :female
}

// Wherever a descent of the takers goes on from someone who was found, `rivals` has that step.
pub spec fn has_all_rivals(
  family: Family,
  takers: Set<PersonId>,
  rivals: Descents,
  found: Obstacles,
) -> Bool {
  every person, _ in found { nearer.has_all_from(family, takers, rivals, person) }
}

// Follows the descents that are nearer than those in `rivals`, branch by branch and eldest first.
// Nothing stands in the way of those who are `ahead`, however they're found.
pub fn find(
  family: Family,
  terms: Terms,
  takers: Set<PersonId>,
  ahead: Set<PersonId>,
  rivals: Descents,
) -> Obstacles {
  proved require every person in ahead { terms.qualifies(family, person) }
  claim every person, obstacle in result {
    is_true_obstacle(family, terms, person, obstacle) and not takers.has(person)
  }

  claim if has_all_rivals(family, takers, rivals, result) {
    every person, _ in result { has_nearer_descent(family, terms, takers, person) }
  }

  var waiting: List<(PersonId, Obstacle?)> = [(terms.founder, none)], found = Obstacles()
  while waiting.pop() is some((person, found_with)) {
    invariant every entry in waiting { is_true_obstacle(family, terms, entry.0, entry.1) }
    invariant every id, obstacle in found {
      is_true_obstacle(family, terms, id, obstacle) and not takers.has(id)
    }

    invariant if has_all_rivals(family, takers, rivals, found) {
      (every id, _ in found { has_nearer_descent(family, terms, takers, id) })
        and every entry in waiting {
          takers.has(entry.0) or has_nearer_descent(family, terms, takers, entry.0)
        }
    }

    if takers.has(person) or found.has(person) { continue }

    obstacle = if ahead.has(person) { none } else { found_with }
    found[person] = obstacle
    for child in reverse nearer.children(family, terms, rivals, person) {
      invariant every entry in waiting { is_true_obstacle(family, terms, entry.0, entry.1) }
      invariant if has_all_rivals(family, takers, rivals, found) {
        every entry in waiting {
          takers.has(entry.0) or has_nearer_descent(family, terms, takers, entry.0)
        }
      }

      in_the_way: Obstacle? = match find_bar(family, terms, person, child) {
        some(bar) => :barred(bar)
        none if terms.rule.defers(family.people[child].sex) => obstacle else :sons_come_first(child)
        none => obstacle
      }

      prove person < child and family.link(person, child) is not none
      prove family.descends_from(child, child) and family.descends_from(child, terms.founder)
      prove is_true_obstacle(family, terms, child, in_the_way)
      waiting.push((child, in_the_way))
    }
  }

  found
}

// Returns what keeps the title from ever passing from this parent to this child.
fn find_bar(family: Family, terms: Terms, parent: PersonId, child: PersonId) -> Bar? {
  if not terms.rule.admits(family.people[child].sex) { return :woman(child) }
  if not terms.admits_adopted and family.people[parent].adopted.has(child) {
    return :adopted(child)
  }

  none
}
