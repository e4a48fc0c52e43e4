import ./helpers { followed_by }
import ./register { Register }
import ./roll

// Henry holds Ash, and has three daughters.
const barony = """
  1700-01-01 birth Henry male
  1720-01-01 creation Ash for Henry daughters-share
  1721-01-01 birth Anne female to Henry
  1722-01-01 birth Beth female to Henry
  1723-01-01 birth Cora female to Henry
  """

fn barony_with_adopted() -> Text {
  barony.replace("daughters-share", "daughters-share with-adopted")
}

fn after(events: [Str]) -> Register { roll.replay(followed_by(barony, events)) }

fn status_after(events: [Str]) -> Text {
  state = after(events)
  match state.titles[0].status(state.family) {
    :held(holder) => "held by {state.family.people[holder].name}"
    :suspended(co_heirs) => co_heirs.map(heir => state.family.people[heir].name).join(" = ")
    :extinct => "extinct"
  }
}

test "a title is suspended among daughters, unless a son's branch lives" {
  expect status_after(["death Henry"]) == "Anne = Beth = Cora"
  expect status_after(["birth Dan male to Henry", "death Henry"]) == "held by Dan"
  expect status_after([
    "birth Dan male to Henry",
    "birth Eve female to Dan",
    "death Dan",
    "death Henry",
  ]) == "held by Eve"
}

test "a co-heir's share goes to her own heir, and the suspension is one entry in the history" {
  events = ["death Henry", "birth Dora female to Anne", "birth Ed male to Anne", "death Anne"]
  expect status_after(events) == "Ed = Beth = Cora"
  expect after(events).titles[0].history.map(passing => passing.status)
    == [:held(0), :suspended([1, 2, 3])]
}

test "a suspension ends when one heir is left, or a nearer one is born" {
  expect status_after(["death Henry", "death Anne", "renunciation Cora of Ash"]) == "held by Beth"
  expect status_after(["death Henry", "birth Dan male to Henry"]) == "held by Dan"
}

test "a suspension ends when every share meets in one person" {
  events = [
    "birth Dan male to Anne",
    "birth Eve female to Beth",
    "birth Twice male to Dan and Eve",
    "death Henry",
    "death Anne",
    "death Beth",
    "death Cora",
    "death Dan",
    "death Eve",
  ]

  expect status_after(events[..events.size - 1]) == "Twice = Eve"
  expect status_after(events) == "held by Twice"
}

test "co-heirs are listed in the order of the line, even after an adoption has changed it" {
  state =
    roll.replay("{barony_with_adopted()}\n1750-01-01 death Henry\n1751-01-01 adoption Cora by Anne")
  expect state.titles[0].status(state.family) == :suspended([1, 3, 2])
}

test "a nearer heir ends a suspension, whichever of two parents they claim through" {
  parents = each("Henry and Wife", "Wife and Henry")
  is_born = each(true, false)
  var events: List<Text> = ["birth Wife female", "renunciation Henry of Ash"]
  if is_born {
    events.push("birth Dan male to {parents}")
  } else {
    events.append(["birth Dan male", "adoption Dan by {parents}"])
  }

  state = roll.replay(followed_by(barony_with_adopted(), events))
  expect state.titles[0].history.map(passing => passing.status)
    == [:held(0), :suspended([1, 2, 3]), :held(5)]
}

test "a suspended title can be awarded to any co-heir, even one who came to be so later" {
  events = ["death Henry", "birth Dora female to Anne", "birth Eve female to Anne", "death Anne"]
  name = each("Dora", "Eve", "Beth", "Cora")
  award = "award ash to {name.lower_ascii()}"
  awarded = events[..] + [award[..]]
  expect status_after(awarded) == "held by {name}"
  expect after(awarded).titles[0].history.map(passing => passing.is_by_award)
    == [false, false, true]
}

fn line_after(events: [Str]) -> Text {
  state = after(events)
  shares = state.titles[0].shares(state.family)
  state.titles[0].line(state.family)
    .map(heir => {
      name = state.family.people[heir].name
      if shares.get(heir) is some(share) { "{name} {share}" } else { name }
    })
    .join(", ")
}

test "an award's branch comes first, even before a nearer heir who arrives later" {
  events = [
    "birth Ed male to Beth",
    "death Henry",
    "award Ash to Beth",
    "birth Dan male to Henry",
    "death Beth",
    "death Ed",
  ]

  expect line_after(events[..4]) == "Ed 1/1, Dan, Anne, Cora"
  expect status_after(events[..5]) == "held by Ed"
  expect status_after(events) == "held by Dan"
}

test "a second award comes before the first, which comes before the founder's branch" {
  events = [
    "birth Dora female to Cora",
    "birth Eve female to Cora",
    "birth Fay female to Cora",
    "birth Guy male to Fay",
    "death Henry",
    "award Ash to Cora",
    "death Cora",
    "award Ash to Fay",
    "death Guy",
    "death Fay",
    "death Dora",
    "death Eve",
  ]

  expect line_after(events[..7]) == "Dora 1/3, Eve 1/3, Fay 1/3, Guy, Anne, Beth"
  expect line_after(events[..8]) == "Guy 1/1, Dora, Eve, Anne, Beth"
  expect line_after(events[..9]) == "Dora 1/2, Eve 1/2, Anne, Beth"
  expect status_after(events[..10]) == "Dora = Eve"
  expect status_after(events) == "Anne = Beth"
}

test "an award never lapses, even if its branch wouldn't have had a share" {
  events = [
    "renunciation Henry of Ash",
    "award Ash to Beth",
    "birth Dan male to Henry",
    "birth Eve female to Dan",
    "birth Fay female to Dan",
    "death Dan",
    "renunciation Beth of Ash",
  ]

  expect status_after(events) == "Eve = Fay"
  expect status_after(events[..] + ["birth Guy male to Beth"]) == "held by Guy"

  late = events[..] + ["death Eve", "birth Guy male to Beth"]
  expect status_after(late) == "held by Fay" and line_after(late) == "Guy 1/1, Anne, Cora"
}

test "a renounced branch leaves together, so the history gains one entry at most" {
  events = [
    "birth Dan male to Henry",
    "birth Ed male to Dan",
    "death Henry",
    "renunciation Dan of Ash with-descendants",
    "birth Fred male to Ed",
    "birth Guy male to Anne",
    "renunciation Anne of Ash with-descendants",
  ]

  expect status_after(events) == "Beth = Cora"
  expect after(events).titles[0].history.map(passing => passing.status)
    == [:held(0), :held(4), :suspended([1, 2, 3])]
}

test "a suspension ends when the other co-heirs are bound, even by someone who isn't one" {
  events = [
    "birth Tom male to Cora",
    "birth Dora female to Anne and Tom",
    "birth Eve female to Beth and Tom",
    "death Anne",
    "death Beth",
    "death Henry",
    "renunciation Tom of Ash with-descendants",
  ]

  expect status_after(events[..6]) == "Dora = Eve = Cora"
  expect status_after(events) == "held by Cora"
}

test "an adoption into a renounced branch binds a co-heir, but doesn't displace a holder" {
  text = """
    {barony_with_adopted()}
    1720-06-01 birth Tom male to Henry
    1750-01-01 renunciation Tom of Ash with-descendants
    1751-01-01 death Henry
    1752-01-01 adoption Anne by Tom
    1753-01-01 adoption Beth by Tom
    1754-01-01 adoption Cora by Tom
    1755-01-01 birth Dan male to Cora
    1756-01-01 death Cora
    """
  expect roll.replay(text).titles[0].history.map(passing => (passing.date.year, passing.status))
    == [(1720, :held(0)), (1751, :suspended([2, 3, 4])), (1753, :held(4)), (1756, :extinct)]
}

test "a holder keeps the title when a parent renounces it with descendants" {
  events = [
    "birth Al male to Henry",
    "birth Wife female to Cora",
    "birth Dan male to Al and Wife",
    "birth Ed male to Dan",
    "death Al",
    "death Henry",
    "renunciation Wife of Ash with-descendants",
  ]

  expect status_after(events) == "held by Dan"
  expect line_after(events) == "Anne 1/3, Beth 1/3, Cora 1/3"
}
