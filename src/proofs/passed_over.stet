// What's known of the reasons while they're being worked out.
part of passed_over

// All that `explain` claims of one reason.
spec fn is_fair(family: Family, title: Title, person: PersonId, reason: Reason) -> Bool {
  (if title.has_qualified_awards(family) { is_true_of(family, title, title.terms, person, reason) })
    and match reason {
      :barred(_) => not title.terms.qualifies(family, person)
      :sons_come_first(_) | :ranks_lower(_) =>
        not has_held(title, person) and is_nearer_somewhere(family, title, person)
      else => true
    }
}

spec fn is_true_standing(
  family: Family,
  title: Title,
  person: PersonId,
  standing: Standing,
) -> Bool {
  match standing {
    :ahead => if title.has_qualified_awards(family) { title.terms.qualifies(family, person) }
    :level => true
    :behind(award) => keeps_out(family, title, award, person)
  }
}

// A reason that's true counting from a qualified person is true counting from the founder.
proof fn true_from_founder(
  family: Family,
  title: Title,
  head: PersonId,
  person: PersonId,
  reason: Reason,
) {
  spec branch = title.terms.founded_by(head)

  require title.terms.qualifies(family, head), branch.qualifies(family, person)
  require is_true_of(family, title, branch, person, reason)

  claim is_true_of(family, title, title.terms, person, reason)

  qualifies_through(title.terms, family, head, person)
  prove every id: PersonId {
    if family.descends_from(id, head) {
      family.descends_from(id, title.terms.founder) and (id == head or id != title.terms.founder)
    }
  } by {
    descends_from_founder(family, title.terms, head, id)
  }
}

proof fn descends_from_founder(family: Family, terms: Terms, head: PersonId, person: PersonId) {
  require terms.qualifies(family, head), family.descends_from(person, head)
  claim family.descends_from(person, terms.founder)
  claim terms.founder <= head <= person
  decreases person

  if person == head {
    prove every parent in 0..person {
      if terms.qualifies(family, parent) {
        family.descends_from(parent, terms.founder) and terms.founder <= parent
      }
    } by {
      descends_from_founder(family, terms, parent, parent)
    }
  } else {
    prove every parent in 0..person {
      if family.descends_from(parent, head) {
        family.descends_from(parent, terms.founder) and terms.founder <= head <= parent
      }
    } by {
      descends_from_founder(family, terms, head, parent)
    }
  }
}
