// What's known of each walk in a survey, which is why its verdicts are true.
part of survey

// An obstacle that was found with adoptions counted is a true one for anyone who is qualified.
spec fn holds_if_qualified(
  family: Family,
  terms: Terms,
  person: PersonId,
  obstacle: Obstacle?,
) -> Bool {
  if terms.qualifies(family, person) { is_true_obstacle(family, terms, person, obstacle) }
}

pub spec fn Survey.is_right(self, family: Family, title: Title, terms: Terms) -> Bool {
  opaque

  (every person: PersonId {
    @qualified.has(person) == terms.qualifies(family, person)
      and @past_holders.has(person) == has_held(title, person)
  })
    and (every person, obstacle in @relatives {
      is_true_obstacle(family, terms, person, obstacle) and not title.is_taken_by(family, person)
    })
    and (every person, obstacle in @nearer_than_all {
      is_true_obstacle(family, terms, person, obstacle)
        and is_nearer_from(family, title, terms, person)
    })
    and every person, obstacle in @obstacles_with_adoptions {
      holds_if_qualified(family, terms, person, obstacle)
    }
}

pub spec fn Survey.has_true_lineages(self, family: Family, terms: Terms) -> Bool {
  every person, lineage in @ahead_with_adoptions {
    nearer.is_reached(family, terms, person, lineage)
  }
}
