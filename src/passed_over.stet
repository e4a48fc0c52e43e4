// Explains why each nearer relative doesn't hold a title.
//
// A Survey says who the nearer relatives are, and judges their descents. Someone in the award's
// branch that has the title has to be nearer within that branch too. `choose_reason` says which
// reason wins.
part proofs/passed_over

import time { Date }
import ./descent
import ./family { Family, PersonId }
import ./nearer
import ./obstacles { Bar, comes_after_sons, is_in_descent }
import ./renounced { BranchRenunciation }
import ./survey { Survey, Verdict, has_held, is_nearer_from }
import ./terms { Terms, qualifies_through }
import ./title { Award, Title }

pub type Reason =
  | died(Date)
  | renounced(Date)
  | bound(BranchRenunciation)  // This is the first that bound them.
  | came_later                 // A birth or an adoption put them ahead after the title had passed.
  | barred(Bar)
  | ranks_lower(Bar)  // A nearer descent is barred, and another qualifies them but comes later.
  | sons_come_first(PersonId)
  | awarded(Award)  // This is the earliest award that puts them behind.

pub data PassedOver { person: PersonId, reason: Reason }

// What the reason says about the person is so, tracing their descent by these terms.
spec fn is_true_of(
  family: Family,
  title: Title,
  terms: Terms,
  person: PersonId,
  reason: Reason,
) -> Bool {
  match reason {
    :died(date) => person < family.people.size and family.people[person].died == date
    :renounced(date) => title.renunciations.get(person) == date
    :bound(by) => title.bound.get(person) == by and not title.renunciations.has(person)
    :came_later => title.is_free(family, person) and terms.qualifies(family, person)
    :barred(bar) => is_in_descent(family, terms, person, bar)
    :ranks_lower(bar) =>
      is_in_descent(family, terms, person, bar) and terms.qualifies(family, person)
    :sons_come_first(at) => comes_after_sons(family, terms, person, at)
    :awarded(award) => title.is_open_to(family, person) and keeps_out(family, title, award, person)
  }
}

// The award was made, and its branch has the holder or a co-heir, but not this person.
spec fn keeps_out(family: Family, title: Title, award: Award, person: PersonId) -> Bool {
  branch = title.terms.founded_by(award.person)
  title.awards.has(award) and not branch.qualifies(family, person) and any taker: PersonId {
    title.is_taken_by(family, taker) and branch.qualifies(family, taker)
  }
}

// The person has a nearer descent from the founder, or from the head of an award's branch that has
// the holder or a co-heir.
spec fn is_nearer_somewhere(family: Family, title: Title, person: PersonId) -> Bool {
  any head: PersonId {
    can_head(family, title, head)
      and is_nearer_from(family, title, title.terms.founded_by(head), person)
  }
}

spec fn can_head(family: Family, title: Title, head: PersonId) -> Bool {
  head == title.terms.founder
    or (any award in title.awards { award.person == head }) and any taker: PersonId {
      title.is_taken_by(family, taker) and title.terms.founded_by(head).qualifies(family, taker)
    }
}

// Returns each nearer relative once, branch by branch and eldest first.
pub fn explain(family: Family, title: Title) -> List<PassedOver> {
  claim every relative in result {
    if title.has_qualified_awards(family) {
      is_true_of(family, title, title.terms, relative.person, relative.reason)
    }
  }

  // Nobody whom the terms qualify is told that they can't inherit.
  claim every relative in result {
    if relative.reason is :barred(_) { not title.terms.qualifies(family, relative.person) }
  }

  // Nobody who has held the title is told that someone's better descent kept them from it.
  claim every relative in result {
    if relative.reason is :sons_come_first(_) | :ranks_lower(_) {
      not has_held(title, relative.person)
    }
  }

  // Nobody is told that they rank lower, or that sons come first, without a nearer descent.
  claim every relative in result {
    if relative.reason is :sons_come_first(_) | :ranks_lower(_) {
      is_nearer_somewhere(family, title, relative.person)
    }
  }

  claim every relative in result {
    family.descends_from(relative.person, title.terms.founder)
      and not title.is_taken_by(family, relative.person)
  }

  claim every later in 0..result.size {
    every earlier in 0..later { result[earlier].person != result[later].person }
  }

  if title.awards.is_empty() {
    explain_without_awards(family, title)
  } else {
    explain_after_awards(family, title)
  }
}

fn explain_without_awards(family: Family, title: Title) -> List<PassedOver> {
  claim is_fair_list(family, title, result)

  from_founder = Survey(family, title, title.terms, [title.terms.founder])
  listed = from_founder.listed()
  var relatives = List<PassedOver>()
  for done, person in listed {
    invariant relatives.size == done and every at, each in relatives { each.person == listed[at] }

    // Every reason so far is fair.
    invariant every each in relatives { is_fair_entry(family, title, each) }

    verdict = from_founder.verdict(person)
    proof verdict_is_fair(family, title, title.terms.founder, from_founder, person, verdict)
    reason = choose_reason(family, title, person, :level, verdict, verdict)
    relatives.push(PassedOver { person, reason })
  }

  relatives
}

fn explain_after_awards(family: Family, title: Title) -> List<PassedOver> {
  claim is_fair_list(family, title, result)

  (standings, head) = weigh_awards(family, title)
  later_heads =
    title.awards.map(award => award.person).filter(person => standings[person] is :ahead)
  heads = later_heads + [head]
  prove every each in heads {
    if title.has_qualified_awards(family) {
      nearer.is_reached(family, title.terms, each, :by_birth)
    }
  } by {
    nearer.qualified_are_reached(family, title.terms, each)
  }

  from_founder = Survey(family, title, title.terms, heads)
  from_head = Survey(family, title, title.terms.founded_by(head), [head])

  // Within the branch that has the title, no other descent makes anyone nearer.
  listed = from_founder.listed()
    .filter(person => not from_head.qualifies(person) or from_head.lists(person))
  prove every later in 0..listed.size {
    every earlier in 0..later { listed[earlier] != listed[later] }
  }

  var relatives = List<PassedOver>()
  for done, person in listed {
    invariant relatives.size == done and every at, each in relatives { each.person == listed[at] }

    // Every reason so far is fair.
    invariant every each in relatives { is_fair_entry(family, title, each) }

    verdict = from_founder.verdict(person)
    in_branch = if from_head.qualifies(person) { from_head.verdict(person) } else { verdict }
    proof verdict_is_fair(family, title, title.terms.founder, from_founder, person, verdict)
    proof if from_head.qualifies(person) {
      verdict_is_fair(family, title, head, from_head, person, in_branch)
    }

    reason = choose_reason(family, title, person, standings[person], verdict, in_branch)
    relatives.push(PassedOver { person, reason })
  }

  relatives
}

// Of the reasons on each line, the first that the person has wins. `in_branch` is the verdict
// within the branch that has the title. For anyone outside it, that's the one from the founder.
fn choose_reason(
  family: Family,
  title: Title,
  person: PersonId,
  standing: Standing,
  from_founder: Verdict,
  in_branch: Verdict,
) -> Reason {
  proved require is_true_standing(family, title, person, standing)
  proved require is_fair_verdict(family, title, person, from_founder)
  proved require is_fair_verdict(family, title, person, in_branch)
  claim is_fair(family, title, person, result)

  departure = find_departure(family, title, person)
  match (standing, reason_of(in_branch)) {
    (:ahead, _) | (:level, none) => departure else :came_later
    (:level, some(within)) => reason_of(from_founder) else departure else within
    (:behind(award), _) => reason_of(from_founder) else departure else :awarded(award)
  }
}

// Returns none if the person's descent isn't what keeps them out.
fn reason_of(verdict: Verdict) -> Reason? {
  match verdict {
    :ahead | :has_held | :left_to_awards => none
    :unqualified(bar) => :barred(bar)
    :outranked(:barred(bar)) => :ranks_lower(bar)
    :outranked(:sons_come_first(at)) => :sons_come_first(at)
  }
}

// Returns what took the person out of the line, or none if they could still take the title.
fn find_departure(family: Family, title: Title, person: PersonId) -> Reason? {
  if title.renunciations.get(person) is some(date) { return :renounced(date) }
  if title.bound.get(person) is some(renunciation) { return :bound(renunciation) }
  if family.people[person].died is some(date) { return :died(date) }
  none
}

// Where the awards put someone, against the holder or the co-heirs. Those who are ahead are in a
// later award's branch, which had nobody to take the title when it last passed.
type Standing = ahead | level | behind(Award)

// Returns everyone's standing, by id, and the head of the branch that has the title. That's the
// founder if no award's branch has it.
fn weigh_awards(family: Family, title: Title) -> (List<Standing>, PersonId) {
  claim every person, standing in result.0 { is_true_standing(family, title, person, standing) }
  claim if title.has_qualified_awards(family) { title.terms.qualifies(family, result.1) }
  claim can_head(family, title, result.1)

  takers = Set.of(title.takers(family))
  var standings = List.filled(family.people.size, Standing.level), head = title.terms.founder
  for award in title.awards {
    // Each award leaves every standing true.
    invariant every id, standing in standings { is_true_standing(family, title, id, standing) }
    invariant if title.has_qualified_awards(family) { title.terms.qualifies(family, head) }
    invariant can_head(family, title, head)

    branch = descent.qualified(family, title.terms.founded_by(award.person))
    has_title = branch.any(person => takers.has(person))
    prove every id in branch { is_true_standing(family, title, id, :ahead) } by {
      if title.has_qualified_awards(family) {
        qualifies_through(title.terms, family, award.person, id)
      }
    }

    // This is why everyone outside the branch can be put behind.
    prove every id: PersonId {
      if has_title and not branch.has(id) { keeps_out(family, title, award, id) }
    }

    if has_title {
      head = award.person
      for edit standing in standings {
        if standing is not :behind(_) { standing = :behind(award) }
      }
    }

    for done, person in branch {
      invariant every id, standing in standings {
        branch[done..].has(id) or is_true_standing(family, title, id, standing)
      }

      standings[person] = if has_title { :level } else { :ahead }
    }
  }

  (standings, head)
}
