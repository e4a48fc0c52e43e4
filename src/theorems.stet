// The main theorems about awards and renunciations, which README.md puts in words. They build on
// the claims of `Register` and `Register.apply`, which give the other rules.
part of register

// An award adds nobody to a line, takes only the new holder out of it, and puts nobody in it twice.
pub proof fn award_keeps_lines(earlier: Register, later: Register, event: Event, position: Size) {
  require event.occurrence is :award(_, _),
    later.has_recorded(earlier, event),
    position < earlier.titles.size

  spec was = earlier.titles[position]
  spec title = later.titles[position]
  claim if was.line(earlier.family) returns before {
    if title.line(later.family) returns after {
      every person: PersonId {
        after.has(person) == (before.has(person) and title.holder != person)
          and after.count_of(person) <= 1
      }
    }
  }
}

// While anyone in the latest award's branch could inherit, a vacant title neither passes to nor is
// suspended among anyone outside it.
pub proof fn latest_award_prevails(
  earlier: Register,
  later: Register,
  date: Date,
  position: Size,
  latest: Award,
  heir: PersonId,
) {
  require later.follows_from(earlier, date), position < earlier.titles.size

  spec title = later.titles[position]
  spec branch = title.terms.founded_by(latest.person)

  require if earlier.titles[position].holder is some(holder) {
    not title.is_free(later.family, holder)
  }

  require title.awards.last() == latest
  require title.is_free(later.family, heir), branch.qualifies(later.family, heir)

  claim every person: PersonId {
    if title.is_taken_by(later.family, person) { branch.qualifies(later.family, person) }
  }

  stays_in_branch(title, later.family, latest, heir)
}

// Nobody who is bound holds the title, is in its line or is one of its heirs. Nor is anyone else in
// a renounced branch, apart from a holder.
pub proof fn bound_are_shut_out(register: Register, position: Size, person: PersonId) {
  require position < register.titles.size

  spec (family, title) = (register.family, register.titles[position])

  require title.bound.has(person) or title.is_in_renounced_branch(family, person)

  claim if title.bound.has(person) { title.holder != person }
  claim if title.line(family) returns line { not line.has(person) }
  claim not title.has_heir(family, person)

  branch_is_shut_out(title, family, person)
}

// Once someone is bound, they stay so. Nobody in a renounced branch gains the title, even by the
// event that brings them into it.
pub proof fn bound_never_gain(
  earlier: Register,
  later: Register,
  date: Date,
  position: Size,
  person: PersonId,
) {
  require later.follows_from(earlier, date), position < earlier.titles.size

  spec (was, title) = (earlier.titles[position], later.titles[position])
  claim if was.bound.has(person) { title.bound.get(person) == was.bound.get(person) }
  claim if title.is_in_renounced_branch(later.family, person) and title.holder == person {
    was.holder == person
  }
}
