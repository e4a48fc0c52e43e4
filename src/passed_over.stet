// Explains why each nearer relative doesn't hold a title.
//
// Follow the title down from its founder to the holder, or to each co-heir. The nearer relatives
// are everyone on the way, and the whole branch of any sibling of theirs who is older, has a higher
// priority or would have shared. If the title is extinct, they're all of the founder's descendants.
// Someone who is qualified, and is kept out by their descent, needs one that's nearer than every
// descent of the holder or the co-heirs. Someone in the award's branch that has the title has to be
// nearer within that branch too.
part proofs/passed_over

import time { Date }
import ./descent
import ./family { Family, PersonId }
import ./nearer { Descents, has_nearer_descent }
import ./obstacles {
  Bar, Obstacles, comes_after_sons, has_all_rivals, is_in_descent, is_true_obstacle,
}
import ./renounced { BranchRenunciation }
import ./routes
import ./terms { Terms, qualifies_through }
import ./title { Award, Title }

pub type Reason =
  | died(Date)
  | renounced(Date)
  | bound(BranchRenunciation)  // This is the first that bound them.
  | came_later                 // A birth or an adoption put them ahead after the title had passed.
  | barred(Bar)
  | ranks_lower(Bar)  // A nearer descent is barred, and another qualifies them but comes later.
  | sons_come_first(PersonId)
  | awarded(Award)  // This is the earliest award that puts them behind.

pub data PassedOver { person: PersonId, reason: Reason }

// What the reason says about the person is so, tracing their descent by these terms.
spec fn is_true_of(
  family: Family,
  title: Title,
  terms: Terms,
  person: PersonId,
  reason: Reason,
) -> Bool {
  match reason {
    :died(date) => person < family.people.size and family.people[person].died == date
    :renounced(date) => title.renunciations.get(person) == date
    :bound(by) => title.bound.get(person) == by and not title.renunciations.has(person)
    :came_later => title.is_free(family, person) and terms.qualifies(family, person)
    :barred(bar) => is_in_descent(family, terms, person, bar)
    :ranks_lower(bar) =>
      is_in_descent(family, terms, person, bar) and terms.qualifies(family, person)
    :sons_come_first(at) => comes_after_sons(family, terms, person, at)
    :awarded(award) => title.is_open_to(family, person) and keeps_out(family, title, award, person)
  }
}

// The award was made, and its branch has the holder or a co-heir, but not this person.
spec fn keeps_out(family: Family, title: Title, award: Award, person: PersonId) -> Bool {
  branch = title.terms.founded_by(award.person)
  title.awards.has(award) and not branch.qualifies(family, person) and any taker: PersonId {
    title.is_taken_by(family, taker) and branch.qualifies(family, taker)
  }
}

// The person has a nearer descent from the founder, or from the head of an award's branch that has
// the holder or a co-heir.
spec fn is_nearer_somewhere(family: Family, title: Title, person: PersonId) -> Bool {
  any head: PersonId {
    can_head(family, title, head)
      and is_nearer_from(family, title, title.terms.founded_by(head), person)
  }
}

spec fn is_nearer_from(family: Family, title: Title, terms: Terms, person: PersonId) -> Bool {
  any takers: Set<PersonId> {
    (every id: PersonId { takers.has(id) == title.is_taken_by(family, id) })
      and has_nearer_descent(family, terms, takers, person)
  }
}

spec fn can_head(family: Family, title: Title, head: PersonId) -> Bool {
  head == title.terms.founder
    or (any award in title.awards { award.person == head }) and any taker: PersonId {
      title.is_taken_by(family, taker) and title.terms.founded_by(head).qualifies(family, taker)
    }
}

spec fn has_held(title: Title, person: PersonId) -> Bool {
  any passing in title.history { passing.status == :held(person) }
}

// Returns each nearer relative once, branch by branch and eldest first.
pub fn explain(family: Family, title: Title) -> List<PassedOver> {
  claim every relative in result {
    if title.has_qualified_awards(family) {
      is_true_of(family, title, title.terms, relative.person, relative.reason)
    }
  }

  // Nobody whom the terms qualify is told that they can't inherit.
  claim every relative in result {
    if relative.reason is :barred(_) { not title.terms.qualifies(family, relative.person) }
  }

  // Nobody who has held the title is told that someone's better descent kept them from it.
  claim every relative in result {
    if relative.reason is :sons_come_first(_) | :ranks_lower(_) {
      not has_held(title, relative.person)
    }
  }

  // Nobody is told that they rank lower, or that sons come first, without a nearer descent.
  claim every relative in result {
    if relative.reason is :sons_come_first(_) | :ranks_lower(_) {
      is_nearer_somewhere(family, title, relative.person)
    }
  }

  claim every relative in result {
    family.descends_from(relative.person, title.terms.founder)
      and not title.is_taken_by(family, relative.person)
  }

  claim every later in 0..result.size {
    every earlier in 0..later { result[earlier].person != result[later].person }
  }

  prove can_head(family, title, title.terms.founder)
  prove title.terms.founded_by(title.terms.founder) == title.terms
  if title.awards.is_empty() {
    return by_descent(family, title, title.terms, [title.terms.founder])
  }

  (standings, head) = weigh_awards(family, title)
  later_heads =
    title.awards.map(award => award.person).filter(person => standings[person] is :ahead)
  heads = later_heads + [head]
  prove every each in heads {
    if title.has_qualified_awards(family) { nearer.is_reached(family, title.terms, each, none) }
  } by {
    nearer.qualified_are_reached(family, title.terms, each)
  }

  from_founder = by_descent(family, title, title.terms, heads)
  branch = Set.of(descent.qualified(family, title.terms.founded_by(head)))
  from_head = reasons_within(family, title, head)

  var relatives = List<PassedOver>()
  for done, relative in from_founder {
    // Every reason stays fair, though an award may change it.
    invariant every each in relatives { is_fair(family, title, each.person, each.reason) }
    invariant every each in relatives {
      any at in 0..done { from_founder[at].person == each.person }
    }

    // Nobody is listed twice, since each comes from a different place in `from_founder`.
    invariant every later in 0..relatives.size {
      every earlier in 0..later { relatives[earlier].person != relatives[later].person }
    }

    person = relative.person
    own = own_reason(family, title, person)
    var reason = relative.reason
    prove is_fair(family, title, person, reason)

    // Within the branch that has the title, no other descent makes anyone nearer or less near.
    if branch.has(person) {
      within = from_head.get(person) else continue
      if reason is :came_later or within == own { reason = within }
    }

    prove is_fair(family, title, person, reason)
    match standings[person] {
      :behind(award) if reason is :came_later => reason = :awarded(award)
      :ahead => reason = own
      else => {}
    }

    relatives.push(PassedOver { person, reason })
  }

  relatives
}

// Returns the reason of each nearer relative, counting from this person.
fn reasons_within(family: Family, title: Title, head: PersonId) -> Map<PersonId, Reason> {
  proved require if title.has_qualified_awards(family) { title.terms.qualifies(family, head) }
  proved require can_head(family, title, head)
  claim every person, reason in result {
    if title.terms.founded_by(head).qualifies(family, person) {
      is_fair(family, title, person, reason)
    }
  }

  relatives = by_descent(family, title, title.terms.founded_by(head), [head])
  prove every relative in relatives {
    if title.terms.founded_by(head).qualifies(family, relative.person) {
      is_fair(family, title, relative.person, relative.reason)
    }
  } by {
    if title.has_qualified_awards(family) {
      true_from_founder(family, title, head, relative.person, relative.reason)
    }
  }

  Map.of(relatives, relative => (relative.person, relative.reason))
}

// Where the awards put someone, against the holder or the co-heirs. Those who are ahead are in a
// later award's branch, which had nobody to take the title when it last passed.
type Standing = ahead | level | behind(Award)

// Returns everyone's standing, by id, and the head of the branch that has the title. That's the
// founder if no award's branch has it.
fn weigh_awards(family: Family, title: Title) -> (List<Standing>, PersonId) {
  claim every person, standing in result.0 { is_true_standing(family, title, person, standing) }
  claim if title.has_qualified_awards(family) { title.terms.qualifies(family, result.1) }
  claim can_head(family, title, result.1)

  takers = Set.of(title.takers(family))
  var standings = List.filled(family.people.size, Standing.level), head = title.terms.founder
  for award in title.awards {
    // Each award leaves every standing true.
    invariant every id, standing in standings { is_true_standing(family, title, id, standing) }
    invariant if title.has_qualified_awards(family) { title.terms.qualifies(family, head) }
    invariant can_head(family, title, head)

    branch = descent.qualified(family, title.terms.founded_by(award.person))
    has_title = branch.any(person => takers.has(person))
    prove every id in branch { is_true_standing(family, title, id, :ahead) } by {
      if title.has_qualified_awards(family) {
        qualifies_through(title.terms, family, award.person, id)
      }
    }

    prove every id: PersonId {
      if has_title and not branch.has(id) { keeps_out(family, title, award, id) }
    }

    if has_title {
      head = award.person
      for edit standing in standings {
        if standing is not :behind(_) { standing = :behind(award) }
      }
    }

    for done, person in branch {
      invariant every id, standing in standings {
        branch[done..].has(id) or is_true_standing(family, title, id, standing)
      }

      standings[person] = if has_title { :level } else { :ahead }
    }
  }

  (standings, head)
}

// Returns the nearer relatives, counted from the founder in `terms`. It takes no account of awards,
// except that an adoption only costs a place in the branch of one of `heads`.
fn by_descent(family: Family, title: Title, terms: Terms, heads: [PersonId]) -> List<PassedOver> {
  spec has_true_heads = every head in heads { nearer.is_reached(family, terms, head, none) }
  claim every relative in result {
    if has_true_heads {
      is_true_of(family, title, terms, relative.person, relative.reason)
    }
  }

  claim every relative in result {
    if relative.reason is :barred(_) { not terms.qualifies(family, relative.person) }
  }

  claim every relative in result {
    if relative.reason is :sons_come_first(_) | :ranks_lower(_) {
      not has_held(title, relative.person) and is_nearer_from(family, title, terms, relative.person)
    }
  }

  claim every relative in result {
    family.descends_from(relative.person, terms.founder)
      and not title.is_taken_by(family, relative.person)
  }

  claim every later in 0..result.size {
    every earlier in 0..later { result[earlier].person != result[later].person }
  }

  qualified = Set.of(descent.qualified(family, terms))
  holders = everyone_who_has_held(title)
  takers = Set.of(title.takers(family))
  to_takers = routes.follow(family, terms, person => takers.has(person))
  ahead = routes.ranked_ahead(family, terms, to_takers)
  spec listed = range_list(0, family.people.size).filter(id => takers.has(id))
  prove routes.are_routes_to(family, terms, listed, to_takers)
  proof routes.routes_to_listed(family, terms, id => takers.has(id), listed, to_takers)
  proof routes.ahead_are_qualified(family, terms, id => takers.has(id), to_takers, ahead)

  found = obstacles.find(family, terms, takers, ahead, to_takers)

  // Whoever is qualified, and is kept out by their descent, has to be nearer than the takers' other
  // descents too.
  var by_nearer_descent = Obstacles()
  if found.any((person, obstacle) => obstacle is not none and qualified.has(person)) {
    descents = nearer.descents_of(family, terms.founder, takers)
    has_others = descents.any(
      (parent, next) => found.has(parent) and not nearer.has_steps(to_takers, parent, next)
    )

    prove every person, _ in found { nearer.has_all_from(family, takers, descents, person) }
    prove if not has_others { has_all_rivals(family, takers, to_takers, found) } by {
      prove every person, _ in found {
        every child: PersonId {
          if nearer.has_step(descents, person, child) { nearer.has_step(to_takers, person, child) }
        }
      }
    }

    // Most holders have just one descent, and then a second walk would find the same.
    by_nearer_descent = if has_others {
      obstacles.find(family, terms, takers, ahead, descents)
    } else {
      copy found
    }

    prove every person, _ in by_nearer_descent { has_nearer_descent(family, terms, takers, person) }
    weigh_adoptions(edit by_nearer_descent, family, terms, qualified, takers, descents, heads)
  }

  var relatives = List<PassedOver>()
  for person, found_with in found {
    invariant every relative in relatives {
      found.has(relative.person)
        and not _rest.has(relative.person)
        and (if has_true_heads {
          is_true_of(family, title, terms, relative.person, relative.reason)
        })
        and match relative.reason {
          :barred(_) => not qualified.has(relative.person)
          :sons_come_first(_) | :ranks_lower(_) =>
            not holders.has(relative.person) and by_nearer_descent.has(relative.person)
          else => true
        }
    }

    invariant every later in 0..relatives.size {
      every earlier in 0..later { relatives[earlier].person != relatives[later].person }
    }

    is_lower = found_with is not none and qualified.has(person) and not holders.has(person)
    obstacle = if is_lower { by_nearer_descent.get(person) else continue } else { found_with }
    reason: Reason = match obstacle {
      some(:barred(bar)) if not qualified.has(person) => :barred(bar)
      some(:barred(bar)) if is_lower => :ranks_lower(bar)
      some(:sons_come_first(at)) if is_lower => :sons_come_first(at)
      else => own_reason(family, title, person)
    }

    relatives.push(PassedOver { person, reason })
  }

  relatives
}

// An adoption only makes someone rank lower if counting it would put them ahead, or give them a
// share. Otherwise they get the obstacle that they'd have with adoptions counted, which is none if
// it would be an award.
fn weigh_adoptions(
  edit found: Obstacles,
  family: Family,
  terms: Terms,
  qualified: Set<PersonId>,
  takers: Set<PersonId>,
  descents: Descents,
  heads: [PersonId],
) {
  spec has_true_heads = every head in heads { nearer.is_reached(family, terms, head, none) }
  proved require every person, obstacle in found {
    is_true_obstacle(family, terms, person, obstacle)
  }

  proved require every person in qualified { terms.qualifies(family, person) }
  claim every person, obstacle in found {
    (old found).has(person)
      and if has_true_heads { is_true_obstacle(family, terms, person, obstacle) }
  }

  by_adoption = found.filter_map(
    (person, obstacle) => if obstacle is some(:barred(:adopted(_))) and qualified.has(person) {
      person
    } else {
      none
    }
  )
  if by_adoption.is_empty() { return }

  lifted = nearer.ahead_with_adoptions(family, terms, takers, descents, heads)
  clear = nearer.ahead_with_adoptions(family, terms, takers, descents, [terms.founder]).keys()
  with_adoptions = Terms { ..terms, admits_adopted: true }
  counted = obstacles.find(family, with_adoptions, takers, Set.of(clear), descents)
  for person in by_adoption {
    invariant every id, obstacle in found {
      (old found).has(id) and if has_true_heads { is_true_obstacle(family, terms, id, obstacle) }
    }

    found[person] = match lifted.get(person) {
      some(some(at)) => :barred(:adopted(at))
      else => counted[person]
    }
  }
}

fn everyone_who_has_held(title: Title) -> Set<PersonId> {
  claim every person: PersonId { result.has(person) == has_held(title, person) }

  var holders = Set<PersonId>()
  for passing in title.history {
    if passing.status is :held(holder) { holders.add(holder) }
  }

  holders
}

// The reason for someone whose descent is no obstacle, or who held the title in spite of it.
fn own_reason(family: Family, title: Title, person: PersonId) -> Reason {
  if title.renunciations.get(person) is some(date) { return :renounced(date) }
  if title.bound.get(person) is some(renunciation) { return :bound(renunciation) }
  if family.people[person].died is some(date) { return :died(date) }
  :came_later
}
