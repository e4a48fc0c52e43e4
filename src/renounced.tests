import ./helpers { family_of }
import ./terms { Rule }

const day = Date { year: 1800, month: 1, day: 1 }

// Henry (0) has Anne (1) and Ben (2). Their children, Carl (3) and Dora (4), have Ed (5).
fn cousins() -> Family {
  family_of([
    ("Henry", :male, ""),
    ("Anne", :female, "Henry"),
    ("Ben", :male, "Henry"),
    ("Carl", :male, "Anne"),
    ("Dora", :female, "Ben"),
    ("Ed", :male, "Carl Dora"),
  ])
}

fn by(person: PersonId) -> BranchRenunciation { BranchRenunciation { date: day, person } }

fn branch(rule: Rule, head: PersonId) -> List<PersonId> {
  var branches = RenouncedBranches()
  branches.add(cousins(), Terms { founder: 0, rule }, by(head)).sorted()
}

test "a branch goes down from its head as far as the terms allow, and has everyone once" {
  expect branch(:sons_first, 0) == [0, 1, 2, 3, 4, 5]
  expect branch(:sons_first, 2) == [2, 4, 5]
  expect branch(:males_only, 0) == [0, 2]
  expect branch(:males_only, 1) == [1, 3, 5]
}

test "someone in two branches is a newcomer once, and is under the older renunciation" {
  (family, terms) = (cousins(), Terms { founder: 0, rule: :sons_first })
  var branches = RenouncedBranches()
  expect branches.add(family, terms, by(2)).sorted() == [2, 4, 5]
  expect branches.add(family, terms, by(1)).sorted() == [1, 3]
  expect branches.add(family, terms, by(4)).is_empty()
  expect branches.oldest_over(5) == by(2) and branches.oldest_over(3) == by(1)
  expect branches.oldest_over(0) is none
}

test "an adopted child brings their own branch, if the terms admit them" {
  admits_adopted = each(true, false)
  terms = Terms { founder: 0, rule: :sons_first, admits_adopted }
  var family = cousins(), branches = RenouncedBranches()
  _ = branches.add(family, terms, by(1))
  _ = branches.add(family, terms, by(4))
  _ = family.record_adoption("Ben", ["Anne"])
  newcomers = branches.note_child(family, terms, 2, [1])
  expect newcomers.has(2) == admits_adopted and not newcomers.has(4)
  expect branches.oldest_over(4) == by(if admits_adopted { 1 } else { 4 })
}
