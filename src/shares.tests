fn listed(routes: [(PersonId, List<PersonId>)]) -> Text {
  of_heirs(Map.of_pairs(routes)).map((heir, share) => "{heir}={share}").sorted().join(" ")
}

test "shares are by branch, and add up where branches meet" {
  expect listed([]) == ""
  expect listed([(0, [])]) == "0=1/1"
  expect listed([(0, [1, 2]), (1, []), (2, [3, 4]), (3, []), (4, [])]) == "1=1/2 3=1/4 4=1/4"
  expect listed([(0, [1, 2, 3]), (1, [4]), (2, [4]), (3, []), (4, [])]) == "3=1/3 4=2/3"
}

test "a share that's halved 70 times is exact" {
  var routes = Routes()
  for generation in 0..70 {
    routes[2 * generation] = [2 * generation + 1, 2 * generation + 2]
    routes[2 * generation + 1] = []
  }

  routes[140] = []
  expect "{of_heirs(routes)[140]}" == "1/1180591620717411303424"
}
