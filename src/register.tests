import ./family { FamilyError }
import ./title { Status }

fn in_year(year: Int, take occurrence: Occurrence) -> Event {
  Event { date: Date.of(year, 1, 1) else panic("that's a year"), occurrence }
}

// Henry holds Ash. His children are Anne and then Ben.
fn house(rule: Rule) -> List<Event> {
  [
    in_year(1700, :birth("Henry", :male, [])),
    in_year(1720, :creation(Grant { title: "Ash", founder: "Henry", rule })),
    in_year(1721, :birth("Anne", :female, ["Henry"])),
    in_year(1722, :birth("Ben", :male, ["Henry"])),
  ]
}

fn status_name(register: Register, status: Status) -> Text {
  if status is :held(holder) { register.family.people[holder].name } else { "{status}" }
}

// Returns the first title's history, and then its line.
fn summary(events: [Event], until: Date? = none) -> Text {
  register = replay(events, until)
  title = register.titles[0]
  history = title.history.map(passing => status_name(register, passing.status))
  line = title.line(register.family).map(heir => register.family.people[heir].name)
  "{history.join(" > ")} | {line.join(" ")}"
}

test "a title passes to the first in line when its holder dies" {
  death = [in_year(1750, :death("Henry"))]
  expect summary(house(:eldest_first) + death) == "Henry > Anne | Ben"
  expect summary(house(:sons_first) + death) == "Henry > Ben | Anne"
  expect summary(house(:males_only) + death) == "Henry > Ben | "
}

test "a renunciation takes one person out of the line, and not their children" {
  events = house(:sons_first) + [
    in_year(1745, :renunciation("Ben", "Ash")),
    in_year(1746, :birth("Carl", :male, ["Ben"])),
    in_year(1750, :renunciation("Henry", "Ash")),
  ]

  expect summary(events) == "Henry > Carl | Anne"
}

test "a nearer heir who is born late waits for the next vacancy" {
  events = house(:sons_first) + [
    in_year(1749, :death("Ben")),
    in_year(1749, :death("Henry")),
    in_year(1750, :birth("Carl", :male, ["Ben"])),
    in_year(1751, :birth("Dan", :male, ["Anne"])),
  ]

  expect summary(events) == "Henry > Anne | Carl Dan"
  expect summary(events + [in_year(1760, :death("Anne"))]) == "Henry > Anne > Carl | Dan"
}

test "an extinct title revives for a posthumous heir" {
  events = house(:males_only) + [
    in_year(1749, :death("Ben")),
    in_year(1749, :death("Henry")),
    in_year(1750, :birth("Cora", :female, ["Ben"])),
    in_year(1750, :birth("Carl", :male, ["Ben"])),
  ]

  expect summary(events) == "Henry > extinct > Carl | "
}

test "events are replayed by date, as far as the end of the day asked for" {
  events = (house(:sons_first) + [in_year(1750, :death("Henry"))]).reversed()
  expect summary(events, Date.of(1749, 12, 31)) == "Henry | Ben Anne"
  expect summary(events, Date.of(1750, 1, 1)) == "Henry > Ben | Anne"
  expect replay(events + [in_year(1760, :death("Henry"))], Date.of(1730, 1, 1)) fails RefusedEvent {
    position: 5,
    reason: "Henry is dead by then",
    cause: :family(:is_dead("Henry")),
  }
}

test "an event that's refused changes nothing" {
  before = replay(house(:sons_first) + [in_year(1740, :renunciation("Ben", "Ash"))])
  var register = copy before
  expect register.apply(in_year(1739, :death("Henry"))) fails RegisterError.out_of_order(_)
  expect register.apply(
    in_year(1750, :renunciation("Ben", "ash"))
  ) fails RegisterError.already_renounced("Ben", "ash")
  expect register.apply(
    in_year(1750, :renunciation("Ben", "Elm"))
  ) fails RegisterError.unknown_title("Elm")
  again = Grant { title: "ASH", founder: "Anne", rule: :sons_first }
  expect register.apply(in_year(1750, :creation(again))) fails RegisterError.title_exists("ASH")
  expect register == before
}

test "a name that could forge a line of a report is refused, even if it's not from a roll" {
  name = each("Tom\n  Held by Tom", "Tom\u{1b}[2J", "Tom\u{202e}")
  before = replay(house(:sons_first))
  var register = copy before
  expect register.apply(in_year(1750, :birth(name, :male, []))) fails FamilyError.unprintable_name
  grant = Grant { title: name, founder: "Anne", rule: :sons_first }
  expect register.apply(in_year(1750, :creation(grant))) fails FamilyError.unprintable_name
  expect register == before
}

fn complaint(take occurrence: Occurrence) -> Text {
  _ = replay(house(:sons_first) + [in_year(1750, occurrence)]) catch e { return e.reason }
  "accepted"
}

test "a person or a title can't have a blank name" {
  name = each("", " ", "\u{a0}", "\u{200b}")
  expect complaint(:birth(name, :male, ["Henry"])) == "a name can't be blank"
  expect complaint(:creation(Grant { title: name, founder: "Anne", rule: :sons_first }))
    == "a name can't be blank"
}

test "a birth with three parents or more is refused" {
  expect complaint(:birth("Carl", :male, ["Henry", "Anne", "Ben"]))
    == "Henry and Ben can't both be the father"
  expect complaint(:birth("Carl", :male, ["Anne", "Ben", "Henry", "Nobody"]))
    == "Ben and Henry can't both be the father"
}
