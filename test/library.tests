// These tests see only what another project would, after `stet add`.
import succession { Event, FamilyError, Grant, RefusedEvent, Register, RollError }
import time { Date }

const barony = """
  1700-01-01 birth Henry male
  1720-01-01 creation Ash for Henry daughters-share
  1721-01-01 birth Anne female to Henry
  1722-01-01 birth Beth female to Henry
  1750-01-01 death Henry
  """

fn in_year(year: Int) -> Date { Date.of(year, 1, 1) else panic("that's a year") }

test "another project can replay a roll, and ask about its titles" {
  state = succession.replay_roll(barony)
  (family, title) = (state.family, state.titles[state.find_title("Ash")])
  (anne, beth) = (family.find("Anne"), family.find("Beth"))
  expect title.status(family) == :suspended([anne, beth]) and title.line(family) == [anne, beth]
  expect "{title.shares(family)[beth]}" == "1/2"
  expect succession.passed_over(family, title).map(relative => relative.reason)
    == [:died(in_year(1750))]
  expect succession.describe(family, title).contains("now among Anne; Beth")

  expect succession.replay_roll(barony, in_year(1749)).titles[0].holder == family.find("Henry")
  expect succession.replay_roll("\nnonsense") fails RollError { line: 2, .. }
}

test "another project can give events as a list, or one at a time" {
  grant = Grant { title: "Ash", founder: "Henry", rule: :males_only }
  birth = Event { date: in_year(1700), occurrence: :birth("Henry", :male, []) }
  creation = Event { date: in_year(1720), occurrence: :creation(grant) }

  var state = Register()
  expect state.apply(creation) fails FamilyError.unknown_person("Henry")
  state.apply(birth)
  state.apply(creation)
  expect state.titles[0].holder == state.family.find("Henry")

  expect succession.replay([creation, birth]).titles[0].history == state.titles[0].history
  expect succession.replay([creation, birth], in_year(1719)).titles.is_empty()
  expect succession.replay([birth, birth]) fails RefusedEvent { position: 1, .. }
}
