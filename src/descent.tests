import ./helpers { family_of }
import ./terms { Rule }

fn order_of(family: Family, rule: Rule, admits_adopted: Bool = false) -> Text {
  order = branches(family, Terms { founder: 0, rule, admits_adopted }, [0])
  order.map(id => family.people[id].name).join(" ")
}

fn two_generations() -> Family {
  family_of([
    ("Henry", :male, ""),
    ("Ward", :male, ""),
    ("Anne", :female, "Henry"),
    ("Ben", :male, "Henry"),
    ("Carl", :male, "Henry"),
    ("Dan", :male, "Carl"),
    ("Eve", :female, "Ben"),
    ("Fred", :male, "Anne"),
  ])
}

test "each rule finishes a branch before it starts the next" {
  family = two_generations()
  expect order_of(family, :eldest_first) == "Henry Anne Fred Ben Eve Carl Dan"
  expect order_of(family, :sons_first) == "Henry Ben Eve Carl Dan Anne Fred"
  expect order_of(family, :males_only) == "Henry Ben Carl Dan"
}

test "an adopted child ranks by age, if the terms admit one" {
  var family = two_generations()
  _ = family.record_adoption("Ward", ["Henry"])
  expect order_of(family, :males_only) == "Henry Ben Carl Dan"
  expect order_of(family, :males_only, admits_adopted: true) == "Henry Ward Ben Carl Dan"
}

test "a child of cousins appears once, at the best place that the terms allow" {
  family = family_of([
    ("Henry", :male, ""),
    ("Anne", :female, "Henry"),
    ("Ben", :male, "Henry"),
    ("Carl", :male, "Henry"),
    ("Dora", :female, "Anne"),
    ("Ed", :male, "Carl"),
    ("Twice", :male, "Dora Ed"),
  ])

  expect order_of(family, :eldest_first) == "Henry Anne Dora Twice Ben Carl Ed"
  expect order_of(family, :males_only) == "Henry Ben Carl Ed Twice"
}

test "a woman may found a title that passes only to men" {
  family = family_of([("Mary", :female, ""), ("Anne", :female, "Mary"), ("Ben", :male, "Mary")])
  expect order_of(family, :males_only) == "Mary Ben"
}
