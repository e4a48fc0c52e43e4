import ./helpers { followed_by }
import ./register { Register }
import ./roll

// Henry holds Ash, and his children are Anne, Ben and Carl. Returns the reasons after these events.
fn reasons(terms: Str, events: [Str]) -> Text {
  house = """
    1700-01-01 birth Henry male
    1720-01-01 creation Ash for Henry {terms}
    1721-01-01 birth Anne female to Henry
    1722-01-01 birth Ben male to Henry
    1723-01-01 birth Carl male to Henry
    """
  reasons_in(roll.replay(followed_by(house, events)))
}

fn reasons_in(state: Register) -> Text {
  family = state.family
  explain(family, state.titles[0])
    .map(relative => "{family.people[relative.person].name} {brief(family, relative.reason)}")
    .join(", ")
}

// Gives the reason with no date, and with the name of anyone that it mentions.
fn brief(family: Family, reason: Reason) -> Text {
  match reason {
    :died(_) => "died"
    :renounced(_) => "renounced"
    :bound(by) => "bound({family.people[by.person].name})"
    :came_later => "came_later"
    :barred(:woman(at)) => "woman({family.people[at].name})"
    :barred(:adopted(at)) => "adopted({family.people[at].name})"
    :ranks_lower(bar) => "ranks_lower({brief(family, :barred(bar))})"
    :sons_come_first(at) => "sons_come_first({family.people[at].name})"
    :awarded(award) => "awarded({family.people[award.person].name})"
  }
}

test "nobody is nearer than the founder, and juniors aren't passed over" {
  expect reasons("eldest-first", []) == ""
  expect reasons("eldest-first", ["death Henry"]) == "Henry died"
}

test "an elder sister's branch is passed over as the rule says" {
  events = ["birth Dan male to Anne", "death Henry"]
  expect reasons("sons-first", events)
    == "Henry died, Anne sons_come_first(Anne), Dan sons_come_first(Anne)"
  expect reasons("males-only", events) == "Henry died, Anne woman(Anne), Dan woman(Anne)"
}

test "younger brothers' branches are accounted for when a sister inherits" {
  events = [
    "birth Ward male",
    "adoption Ward by Ben",
    "renunciation Ben of Ash",
    "death Ben",
    "death Carl",
    "death Henry",
    "birth Late male to Carl",
  ]

  expect reasons("sons-first", events)
    == "Henry died, Ben renounced, Ward adopted(Ward), Carl died, Late came_later"
}

test "someone with two descents is judged by the better one" {
  events = ["birth Twice male to Anne and Ben", "death Twice", "death Ben", "death Henry"]
  expect reasons("males-only", events) == "Henry died, Anne woman(Anne), Twice died, Ben died"
}

test "someone who ranks lower is told of a descent that's nearer, and not of the first one" {
  events = [
    "birth Dan male to Henry",
    "birth Eve female to Ben",
    "birth Joe male to Carl and Anne",
    "birth Bob male to Dan and Eve",
    "adoption Bob by Anne",
    "death Ben",
    "death Carl",
    "death Henry",
  ]

  // Joe holds the title. Among Anne's children, Bob is behind him.
  expect reasons("males-only", events)
    == "Henry died, Anne woman(Anne), Bob ranks_lower(woman(Eve)), Ben died, Eve woman(Eve), "
      + "Carl died"
}

// Returns the reason of the person who is named Ned.
fn neds(listed: Str) -> Text {
  listed.split_text(", ").first_where(entry => entry.starts_with("Ned ")) else "not listed"
}

test "the adoption that's blamed is one that would put the person ahead" {
  start = ["birth Dan male to Henry", "birth Tom male to Dan", "birth Ned male to Tom"]
  events = start[..] + ["adoption Ned by Anne", "death Henry"]
  terms = each("sons-first", "daughters-share")
  expect neds(reasons(terms, events)) == "Ned sons_come_first(Anne)"
  expect neds(reasons(terms, events + ["adoption Ned by Ben", "death Ben"]))
    == "Ned ranks_lower(adopted(Ned))"
  expect neds(reasons(terms, events + ["adoption Tom by Ben", "death Ben"]))
    == "Ned ranks_lower(adopted(Tom))"
}

test "a daughter who held the title lost it by her own death or renunciation, and not to a son" {
  (leaving, reason) = each(("death Anne", "died"), ("renunciation Anne of Ash", "renounced"))
  events = [
    "birth Dan male to Anne",
    "death Ben",
    "death Carl",
    "death Henry",
    "birth Late male to Henry",
    leaving,
  ]

  expect reasons("sons-first", events)
    == "Henry died, Anne {reason}, Dan sons_come_first(Anne), Ben died, Carl died"
}

test "co-heirs and those behind them aren't passed over, but a sister whose share lapsed is" {
  events = [
    "birth Dora female to Henry",
    "birth Eve female to Henry",
    "birth Fred male to Anne",
    "death Ben",
    "death Carl",
    "death Eve",
    "death Henry",
  ]

  expect reasons("daughters-share", events) == "Henry died, Ben died, Carl died, Eve died"
}

test "an extinct title accounts for every descendant" {
  expect reasons("males-only", [
    "birth Dora female to Carl",
    "death Ben",
    "death Carl",
    "death Henry",
  ]) == "Henry died, Anne woman(Anne), Ben died, Carl died, Dora woman(Dora)"
}

test "a title's own founder and descendants are accounted for, and no other relatives" {
  state = roll.replay("""
    1700-01-01 birth Henry male
    1721-01-01 birth Anne female to Henry
    1722-01-01 birth Ben male to Henry
    1745-01-01 birth Cora female to Ben
    1746-01-01 birth Dan male to Ben
    1750-01-01 creation Ash for Ben sons-first
    1760-01-01 renunciation Ben of Ash
    """)
  expect reasons_in(state) == "Ben renounced, Cora sons_come_first(Cora)"
}

// The reasons once Anne and Dora are co-heirs, and these events have followed.
fn reasons_after_suspension(events: [Str]) -> Text {
  start = ["birth Dora female to Henry", "death Ben", "death Carl", "death Henry"]
  reasons("daughters-share", start[..] + events).replace(", Ben died, Carl died", "")
}

test "an award whose branch has died out puts nobody behind" {
  events = ["birth Eve female to Henry", "award Ash to Anne", "death Anne", "award Ash to Eve"]

  expect reasons_after_suspension(events) == "Henry died, Anne died, Dora awarded(Eve)"
}

test "someone who is nearer within an award's branch is given their reason within it" {
  events = [
    "birth Tom male to Anne",
    "birth Eve female to Dora",
    "birth Will male to Dora",
    "birth Kit male to Tom and Eve",
    "award Ash to Dora",
    "death Dora",
  ]

  expect reasons_after_suspension(events)
    == "Henry died, Anne awarded(Dora), Tom awarded(Dora), Kit sons_come_first(Eve), "
      + "Dora died, Eve sons_come_first(Eve)"
}

test "an heir whom an award puts first in line isn't told that sons come first" {
  events = [
    "award Ash to Dora",
    "birth Late male to Henry",
    "renunciation Dora of Ash",
    "birth Will male to Dora",
  ]

  expect reasons_after_suspension(events)
    == "Henry died, Anne sons_come_first(Anne), Dora renounced, Will came_later"
  expect reasons_after_suspension(events[..] + ["death Will"]).ends_with("Will died")
}

test "someone who was ahead of the holder within an award's branch is told why they left it" {
  (leaving, reason) = each(("death Will", "died"), ("renunciation Will of Ash", "renounced"))
  events = [
    "award Ash to Dora",
    "birth Late male to Henry",
    "birth Will male to Dora",
    "birth Kit male to Dora and Late",
    leaving,
    "death Dora",
  ]

  // From the founder, Kit's best descent is through a son, and Will's is through a daughter.
  expect reasons_after_suspension(events)
    == "Henry died, Anne sons_come_first(Anne), Dora died, Will {reason}, Late awarded(Dora)"
}

test "an adoption is blamed for a share, but not if an award would keep the person out anyway" {
  events = ["birth Ned male to Dora", "adoption Ned by Anne", "death Anne"]
  expect neds(reasons_after_suspension(["birth Eve female to Henry"][..] + events))
    == "Ned ranks_lower(adopted(Ned))"

  // Eve and Fay are co-heirs in Ben's branch, and Ned descends from Carl.
  cousins = [
    "birth Eve female to Ben",
    "birth Fay female to Ben",
    "birth Ned male to Carl",
    "adoption Ned by Eve",
    "death Ben",
    "death Henry",
    "award Ash to Fay",
  ]

  expect neds(reasons("daughters-share", cousins)) == "Ned awarded(Fay)"
  expect neds(reasons("daughters-share", cousins[..] + ["death Ned"])) == "Ned died"
}

test "an adoption is blamed if an award would put it ahead of a son" {
  events = [
    "award Ash to Dora",
    "birth Late male to Henry",
    "birth Ned male to Late",
    "adoption Ned by Dora",
    "death Dora",
  ]

  expect neds(reasons_after_suspension(events)) == "Ned ranks_lower(adopted(Ned))"
}

test "a co-heir's child isn't passed over, even if another co-heir has a better descent" {
  events = [
    "award Ash to Dora",
    "birth Late male to Henry",
    "birth Eve female to Dora",
    "birth Fay female to Dora and Late",
    "birth Ward male",
    "adoption Ward by Eve",
    "death Dora",
  ]

  expect reasons_after_suspension(events)
    == "Henry died, Anne sons_come_first(Anne), Dora died, Late awarded(Dora)"
}

test "a relative is told of the renunciation that bound them first, or else of the oldest" {
  events = [
    "birth Dan male to Ben",
    "renunciation Anne of Ash with-descendants",
    "renunciation Ben of Ash with-descendants",
    "adoption Dan by Anne",
    "birth Ed male to Dan",
    "death Henry",
  ]

  expect reasons("eldest-first with-adopted", events)
    == "Henry died, Anne renounced, Dan bound(Ben), Ed bound(Anne), Ben renounced"
}

test "someone who died before an adoption could bind them is told of their death" {
  events = [
    "birth Dan male to Ben",
    "birth Ed male to Dan",
    "renunciation Anne of Ash with-descendants",
    "death Dan",
    "adoption Ben by Anne",
    "death Ben",
    "death Henry",
  ]

  expect reasons("eldest-first with-adopted", events)
    == "Henry died, Anne renounced, Ben bound(Anne), Dan died, Ed bound(Anne)"
}

test "a holder in a renounced branch lost the title by their own death" {
  events = [
    "birth Dan male to Ben",
    "death Henry",
    "adoption Ben by Anne",
    "renunciation Anne of Ash with-descendants",
    "death Ben",
  ]

  expect reasons("sons-first with-adopted", events)
    == "Henry died, Anne sons_come_first(Anne), Ben died, Dan bound(Anne)"
}
