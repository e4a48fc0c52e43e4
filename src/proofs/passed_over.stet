// What's known of the reasons while they're being worked out.
part of passed_over

// All that `explain` claims of one reason.
spec fn is_fair(family: Family, title: Title, person: PersonId, reason: Reason) -> Bool {
  opaque

  (if title.has_qualified_awards(family) { is_true_of(family, title, title.terms, person, reason) })
    and match reason {
      :barred(_) => not title.terms.qualifies(family, person)
      :sons_come_first(_) | :ranks_lower(_) =>
        not has_held(title, person) and is_nearer_somewhere(family, title, person)
      else => true
    }
}

// All that `explain` claims of its list.
spec fn is_fair_list(family: Family, title: Title, relatives: [PassedOver]) -> Bool {
  (every relative in relatives { is_fair_entry(family, title, relative) })
    and every later in 0..relatives.size {
      every earlier in 0..later { relatives[earlier].person != relatives[later].person }
    }
}

spec fn is_fair_entry(family: Family, title: Title, relative: PassedOver) -> Bool {
  is_fair(family, title, relative.person, relative.reason)
    and family.descends_from(relative.person, title.terms.founder)
    and not title.is_taken_by(family, relative.person)
}

// The verdict gives a fair reason, or else it gives none and the person is qualified.
spec fn is_fair_verdict(family: Family, title: Title, person: PersonId, verdict: Verdict) -> Bool {
  opaque

  if reason_of(verdict) is some(reason) { return is_fair(family, title, person, reason) }
  if title.has_qualified_awards(family) { title.terms.qualifies(family, person) }
}

// A survey from the founder is fair to everyone in it, and one from a head to those in that branch.
proof fn verdict_is_fair(
  family: Family,
  title: Title,
  head: PersonId,
  from_head: Survey,
  person: PersonId,
  verdict: Verdict,
) {
  spec branch = title.terms.founded_by(head)

  require can_head(family, title, head), from_head.is_right(family, title, branch)
  require if title.has_qualified_awards(family) {
    title.terms.qualifies(family, head) and from_head.has_true_lineages(family, branch)
  }

  require head == title.terms.founder or branch.qualifies(family, person)
  require from_head.lists(person), from_head.verdict(person) == verdict

  claim is_fair_verdict(family, title, person, verdict)
  claim family.descends_from(person, head) and not title.is_taken_by(family, person)

  if head == title.terms.founder {
    prove branch == title.terms
  } else if title.has_qualified_awards(family) {
    qualifies_through(title.terms, family, head, person)
    if reason_of(verdict) is some(reason) { true_from_founder(family, title, head, person, reason) }
  }
}

spec fn is_true_standing(
  family: Family,
  title: Title,
  person: PersonId,
  standing: Standing,
) -> Bool {
  match standing {
    :ahead => if title.has_qualified_awards(family) { title.terms.qualifies(family, person) }
    :level => true
    :behind(award) => keeps_out(family, title, award, person)
  }
}

// A reason that's true counting from a qualified person is true counting from the founder.
proof fn true_from_founder(
  family: Family,
  title: Title,
  head: PersonId,
  person: PersonId,
  reason: Reason,
) {
  spec branch = title.terms.founded_by(head)

  require title.terms.qualifies(family, head), branch.qualifies(family, person)
  require is_true_of(family, title, branch, person, reason)

  claim is_true_of(family, title, title.terms, person, reason)

  qualifies_through(title.terms, family, head, person)
  prove every id: PersonId {
    if family.descends_from(id, head) {
      family.descends_from(id, title.terms.founder) and (id == head or id != title.terms.founder)
    }
  } by {
    descends_from_founder(family, title.terms, head, id)
  }
}

proof fn descends_from_founder(family: Family, terms: Terms, head: PersonId, person: PersonId) {
  require terms.qualifies(family, head), family.descends_from(person, head)
  claim family.descends_from(person, terms.founder)
  claim terms.founder <= head <= person
  decreases person

  if person == head {
    prove every parent in 0..person {
      if terms.qualifies(family, parent) {
        family.descends_from(parent, terms.founder) and terms.founder <= parent
      }
    } by {
      descends_from_founder(family, terms, parent, parent)
    }
  } else {
    prove every parent in 0..person {
      if family.descends_from(parent, head) {
        family.descends_from(parent, terms.founder) and terms.founder <= head <= parent
      }
    } by {
      descends_from_founder(family, terms, head, parent)
    }
  }
}
