import random

fn listed(routes: [(PersonId, List<PersonId>)]) -> Text {
  of_heirs(Map.of_pairs(routes)).map((heir, share) => "{heir}={share}").sorted().join(" ")
}

test "shares are by branch, and add up where branches meet" {
  expect listed([]) == ""
  expect listed([(0, [])]) == "0=1/1"
  expect listed([(0, [1, 2]), (1, []), (2, [3, 4]), (3, []), (4, [])]) == "1=1/2 3=1/4 4=1/4"
  expect listed([(0, [1, 2, 3]), (1, [4]), (2, [4]), (3, []), (4, [])]) == "3=1/3 4=2/3"
  expect listed([(0, [1, 2]), (1, [4]), (2, [3, 4]), (3, []), (4, [])]) == "3=1/4 4=3/4"
}

// Follows every route from the person separately, and counts the parts that end with the heir.
fn parts_for(routes: Routes, person: PersonId, parts: Int, heir: PersonId) -> Int {
  if person == heir { return parts }

  next = routes[person]
  next.sum(child => parts_for(routes, child, parts / next.size, heir))
}

test "an heir's share is the sum of what each route brings, however the routes meet" (seed: u64) {
  var rng = random.new(seed), routes = Routes(), reached = Set.of([0])
  for person in 0..10 {
    if not reached.has(person) { continue }

    younger = List.filled_by(9 - person, at => Size(person + 1 + at))
    routes[person] = rng.sample(younger, rng.between(if person == 0 { 2 } else { 0 }, 3))
    for child in routes[person] { reached.add(child) }
  }

  whole = 6.pow(9)  // This can be divided by two or three in each of nine generations.
  shares = of_heirs(routes)
  expect shares.size == routes.count((_, next) => next.is_empty())
  for heir, share in shares {
    parts = parts_for(routes, 0, whole, heir)
    expect "{share}" == "{parts / parts.gcd(whole)}/{whole / parts.gcd(whole)}"
  }
}

test "a share that's halved 70 times is exact" {
  var routes = Routes()
  for generation in 0..70 {
    routes[2 * generation] = [2 * generation + 1, 2 * generation + 2]
    routes[2 * generation + 1] = []
  }

  routes[140] = []
  expect "{of_heirs(routes)[140]}" == "1/1180591620717411303424"
}
