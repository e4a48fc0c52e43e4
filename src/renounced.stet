// The branches that a title has been renounced for, and who is in them, living or dead.
part proofs/renounced

import time { Date }
import ./descent
import ./family { Family, PersonId }
import ./terms { Terms, stays_qualified }

// On this date, the person renounced a title for themselves and their descendants.
pub data BranchRenunciation { date: Date, person: PersonId }

// The person made the renunciation, or descends from whoever did under the terms.
pub spec fn BranchRenunciation.covers(
  self,
  family: Family,
  terms: Terms,
  person: PersonId,
) -> Bool {
  terms.founded_by(@person).qualifies(family, person)
}

pub spec fn is_covered(
  family: Family,
  terms: Terms,
  renunciations: [BranchRenunciation],
  person: PersonId,
) -> Bool {
  any each in renunciations { each.covers(family, terms, person) }
}

pub type RenouncedBranches {
  pub readonly renunciations: List<BranchRenunciation> = [],  // The oldest is first.

  // For everyone in a branch, this has the position of the oldest renunciation that they're under.
  oldest: Map<PersonId, Size> = Map(),

  // These are on the descents that qualified those who renounced, so the next search can stop
  // early.
  known_qualified: Set<PersonId> = Set(),
}

internal fn RenouncedBranches.new() -> RenouncedBranches { RenouncedBranches {} }

// `oldest` is right for this family.
pub spec fn RenouncedBranches.is_current(self, family: Family, terms: Terms) -> Bool {
  @awaits_child(family, terms, child: none, parents: [])
}

// The same, except that it may not know that `child`, if there is one, is a child of `parents`.
pub spec fn RenouncedBranches.awaits_child(
  self,
  family: Family,
  terms: Terms,
  child: PersonId?,
  parents: [PersonId],
) -> Bool {
  @has_only_descendants(family, terms)
    and (every position, each in @renunciations { @is_under(each.person, position) })
    and every parent, position in @oldest {
      every other: PersonId {
        if terms.passes(family, parent, other) {
          @is_under(other, position) or other == child and parents.has(parent)
        }
      }
    }
}

// Everyone who has renounced a branch is qualified, and `known_qualified` is right.
pub spec fn RenouncedBranches.has_qualified_heads(self, family: Family, terms: Terms) -> Bool {
  opaque

  (every each in @renunciations { terms.qualifies(family, each.person) })
    and every id in @known_qualified { terms.qualifies(family, id) }
}

// Since `earlier`, these people have come into a branch, and nobody has left one.
pub spec fn RenouncedBranches.has_gained(
  self,
  earlier: RenouncedBranches,
  newcomers: [PersonId],
) -> Bool {
  every id: PersonId {
    @has(id) == (earlier.has(id) or newcomers.has(id))
      and not (earlier.has(id) and newcomers.has(id))
  }
}

internal fn RenouncedBranches.has(self, person: PersonId) -> Bool { @oldest.has(person) }

// Only someone whom the terms qualify may renounce a branch, though they may be bound themselves.
internal fn RenouncedBranches.can_add(self, family: Family, terms: Terms, head: PersonId) -> Bool {
  proved require @has_qualified_heads(family, terms)
  claim if result { terms.qualifies(family, head) }

  descent.find(family, terms, @known_qualified, head) is not none
}

// Returns the oldest renunciation whose branch has the person.
internal fn RenouncedBranches.oldest_over(self, person: PersonId) -> BranchRenunciation? {
  @renunciations[try @oldest.get(person)]
}

// Adds the person's branch. Returns those in it who weren't in any before.
internal fn RenouncedBranches.add(
  edit self,
  family: Family,
  terms: Terms,
  renunciation: BranchRenunciation,
) -> List<PersonId> {
  proved require @is_current(family, terms) and renunciation.person < family.people.size
  proved require @has_qualified_heads(family, terms)
  claim if terms.qualifies(family, renunciation.person) { @has_qualified_heads(family, terms) }
  claim @is_current(family, terms) and @has_gained(old self, result)
  claim @renunciations == old @renunciations + [renunciation]

  if descent.find(family, terms, @known_qualified, renunciation.person) is some(found) {
    @known_qualified.extend(found)
  }

  @renunciations.push(renunciation)
  @spread(family, terms, renunciation.person, @renunciations.size - 1)
}

// Call this when the child has been born to `parents`, or adopted by them. Returns those whom that
// brings into a branch, and who weren't in any before.
internal fn RenouncedBranches.note_child(
  edit self,
  family: Family,
  terms: Terms,
  child: PersonId,
  parents: [PersonId],
) -> List<PersonId> {
  proved require @awaits_child(family, terms, child, parents)
  proved require every parent in parents { family.link(parent, child) is not none }
  claim @is_current(family, terms) and @has_gained(old self, result)
  claim @renunciations == old @renunciations and every id in result { child <= id }
  claim if (old self).has_qualified_heads(family, terms) { @has_qualified_heads(family, terms) }

  var newcomers = List<PersonId>()
  for done, parent in parents {
    invariant @awaits_child(family, terms, child, parents[done..])
    invariant @has_gained(old self, newcomers) and @renunciations == old @renunciations

    position = @oldest.get(parent) else continue
    prove terms.passes(family, parent, child)
      == terms.admits_child(family, family.people[parent], child)
    if terms.admits_child(family, family.people[parent], child) {
      spec before = self
      newcomers.append(@spread(family, terms, child, position))
      proof link_is_known(
        self,
        before,
        family,
        terms,
        child,
        parent,
        parents[done..],
        parents[done + 1..],
      )
    }
  }

  newcomers
}

// Puts the head's whole branch under the renunciation at this position. Returns those who weren't
// under any before.
fn RenouncedBranches.spread(
  edit self,
  family: Family,
  terms: Terms,
  head: PersonId,
  position: Size,
) -> List<PersonId> {
  proved require @has_only_descendants(family, terms) and head < family.people.size
  proved require position < @renunciations.size
    and @renunciations[position].covers(family, terms, head)
  claim @has_only_descendants(family, terms) and @is_under(head, position)
  claim @has_spread(old self, family, terms, position, []) and every id in result { head <= id }
  claim @has_gained(old self, result) and @renunciations == old @renunciations

  var newcomers = List<PersonId>(), waiting: List<PersonId> = [head]
  while waiting.pop() is some(person) {
    invariant @has_gained(old self, newcomers) and @renunciations == old @renunciations
    invariant @has_only_descendants(family, terms) and every id in newcomers { head <= id }
    invariant @is_under(head, position) or waiting.has(head)
    invariant @has_spread(old self, family, terms, position, waiting)
    invariant every id in waiting {
      head <= id < family.people.size and @renunciations[position].covers(family, terms, id)
    }

    match @oldest.get(person) {
      some(known) if known <= position => continue  // The same goes for their whole branch.
      some(_) => {}
      none => newcomers.push(person)
    }

    @oldest[person] = position
    waiting.append(terms.ranked_children(family, person))
  }

  newcomers
}
