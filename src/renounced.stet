// The branches that a title has been renounced for, and who is in them, living or dead.
import time { Date }
import ./family { Family, PersonId }
import ./terms { Terms }

// On this date, the person renounced a title for themselves and their descendants.
pub data BranchRenunciation { date: Date, person: PersonId }

pub type RenouncedBranches {
  pub readonly renunciations: List<BranchRenunciation> = [],  // The oldest is first.

  // For everyone in a branch, this has the position of the oldest renunciation that they're under.
  oldest: Map<PersonId, Size> = Map(),
}

internal fn RenouncedBranches.new() -> RenouncedBranches { RenouncedBranches {} }

internal fn RenouncedBranches.has(self, person: PersonId) -> Bool { @oldest.has(person) }

// Returns the oldest renunciation whose branch has the person.
internal fn RenouncedBranches.oldest_over(self, person: PersonId) -> BranchRenunciation? {
  @renunciations[try @oldest.get(person)]
}

// Adds the person's branch. Returns those in it who weren't in any before.
internal fn RenouncedBranches.add(
  edit self,
  family: Family,
  terms: Terms,
  renunciation: BranchRenunciation,
) -> List<PersonId> {
  @renunciations.push(renunciation)
  @spread(family, terms, renunciation.person, @renunciations.size - 1)
}

// Call this when the child has been born to `parents`, or adopted by them. Returns those whom that
// brings into a branch, and who weren't in any before.
internal fn RenouncedBranches.note_child(
  edit self,
  family: Family,
  terms: Terms,
  child: PersonId,
  parents: [PersonId],
) -> List<PersonId> {
  var newcomers = List<PersonId>()
  for parent in parents {
    position = @oldest.get(parent) else continue
    if terms.admits_child(family, family.people[parent], child) {
      newcomers.append(@spread(family, terms, child, position))
    }
  }

  newcomers
}

// Puts the head's whole branch under the renunciation at this position. Returns those who weren't
// under any before.
fn RenouncedBranches.spread(
  edit self,
  family: Family,
  terms: Terms,
  head: PersonId,
  position: Size,
) -> List<PersonId> {
  var newcomers = List<PersonId>(), waiting: List<PersonId> = [head]
  while waiting.pop() is some(person) {
    match @oldest.get(person) {
      some(known) if known <= position => continue  // The same goes for their whole branch.
      some(_) => {}
      none => newcomers.push(person)
    }

    @oldest[person] = position
    waiting.append(terms.ranked_children(family, person))
  }

  newcomers
}
