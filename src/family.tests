fn day(number: Int) -> Date {
  Date.of(1800, 1, number) else panic("that's a day in January")
}

// Henry is 0, Mary is 1, and their daughter Anne is 2.
fn household() -> Family {
  var family = Family()
  _ = family.record_birth(day(1), "Henry", :male, [])
  _ = family.record_birth(day(2), "Mary", :female, [])
  _ = family.record_birth(day(3), "Anne", :female, ["Henry", "Mary"])
  family
}

test "a child belongs to each parent, by birth or by adoption" {
  var family = household()
  _ = family.record_birth(day(4), "Tom", :male, [])
  expect family.record_adoption("Tom", ["Mary"]) == (3, [1])
  expect family.people[0].children == [2]
  expect family.people[1].children == [2, 3] and family.people[1].adopted == [3]
}

test "a child with two adopters is adopted by both" {
  var family = household()
  _ = family.record_birth(day(4), "Tom", :male, [])
  expect family.record_adoption("Tom", ["Mary", "Henry"]) == (3, [1, 0])
  expect family.people.map(person => person.children) == [[2, 3], [2, 3], [], []]
  expect family.people.map(person => person.adopted) == [[3], [3], [], []]
}

test "an adoption has one or two adopters of either sex, and can be followed by another" {
  var family = household()
  _ = family.record_birth(day(4), "Sue", :female, [])
  _ = family.record_birth(day(4), "Tom", :male, [])
  expect family.record_adoption("Tom", []) fails :wrong_adopter_count(0)
  expect family.record_adoption("Tom", ["Henry", "Mary", "Anne"]) fails :wrong_adopter_count(3)
  expect family.record_adoption("Tom", ["Mary", "Anne"]) == (4, [1, 2])
  expect family.record_adoption("Tom", ["Sue", "Henry"]) == (4, [3, 0])
}

test "a child's parents are listed in the order that they came, however many there are" {
  var family = household()
  _ = family.record_birth(day(4), "Sue", :female, ["Mary"])
  _ = family.record_birth(day(4), "Tom", :male, ["Sue"])
  expect family.parents_of(0).is_empty() and family.parents_of(2) == [0, 1]
  expect family.parents_of(4) == [3]

  _ = family.record_adoption("Tom", ["Mary", "Henry"])
  expect family.parents_of(4) == [3, 1, 0]
  _ = family.record_adoption("Tom", ["Anne"])
  expect family.parents_of(4) == [3, 1, 0, 2]
}

test "a name is the same in any case, and however its accents were typed" {
  var family = household()
  _ = family.record_birth(day(4), "Zoë", :female, [])
  expect family.find("HENRY") == 0 and family.find("Zoe\u{308}") == 3
  expect family.find("Zoe") fails :unknown_person("Zoe")
  expect family.record_birth(day(5), "anne", :female, []) fails :name_is_taken("anne")
}

test "a child may be born after the father's death, but not after the day of the mother's" {
  var family = household()
  _ = family.record_death(day(4), "Henry")
  _ = family.record_death(day(5), "Mary")
  expect family.record_birth(day(5), "Tom", :male, ["Henry", "Mary"]) == [0, 1]
  expect family.record_birth(day(6), "Sam", :male, ["Henry", "Mary"]) fails :is_dead("Mary")
}

test "the dead don't die again, adopt or get adopted" {
  var family = household()
  _ = family.record_birth(day(4), "Tom", :male, [])
  _ = family.record_death(day(5), "Mary")
  expect family.record_death(day(6), "Mary") fails :is_dead("Mary")
  expect family.record_adoption("Tom", ["Mary"]) fails :is_dead("Mary")
  expect family.record_adoption("Mary", ["Henry"]) fails :is_dead("Mary")
}

test "nobody becomes their own ancestor, or the same person's parent twice" {
  var family = household()
  expect family.record_adoption("Henry", ["Anne"]) fails :adopter_is_not_older("Anne", "Henry")
  expect family.record_adoption("Anne", ["Anne"]) fails :adopter_is_not_older("Anne", "Anne")
  expect family.record_adoption("Anne", ["Mary"]) fails :already_a_parent("Mary", "Anne")
  expect family.record_adoption("Mary", ["Henry", "Henry"]) fails :already_a_parent("Henry", "Mary")
  expect family.record_birth(day(4), "Tom", :male, ["Tom"]) fails :unknown_person("Tom")
  expect family.record_birth(day(4), "Tom", :male, ["Mary", "Mary"]) fails :already_a_parent(
    "Mary",
    "Tom",
  )
  expect family == household()
}
