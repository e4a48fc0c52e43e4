// What `by_descent` knows of the people that it has yet to account for.
part of passed_over

// The reason is true of the person, and is about their descent, so it's true of their children too.
spec fn is_obstacle(
  family: Family,
  title: Title,
  terms: Terms,
  person: PersonId,
  reason: Reason,
) -> Bool {
  reason is :barred(_) | :sons_come_first(_) and is_true_of(family, title, terms, person, reason)
}

// The person descends from the founder, and has an obstacle unless they won't need one.
spec fn can_wait(
  family: Family,
  title: Title,
  terms: Terms,
  takers: Set<PersonId>,
  ahead: Set<PersonId>,
  person: PersonId,
  found_with: Reason?,
) -> Bool {
  family.is_in_branch(person, terms.founder)
    and (takers.has(person)
      or ahead.has(person)
      or found_with is some(reason) and is_obstacle(family, title, terms, person, reason))
}
