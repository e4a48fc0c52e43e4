// These tests see only what another project would, after `stet add`.
import succession {
  Event, FamilyError, Grant, Occurrence, Refusal, RefusedEvent, Register, RegisterError, RollError,
}
import time { Date }

const barony = """
  1700-01-01 birth Henry male
  1720-01-01 creation Ash for Henry daughters-share
  1721-01-01 birth Anne female to Henry
  1722-01-01 birth Beth female to Henry
  1750-01-01 death Henry
  """

fn in_year(year: Int) -> Date { Date.of(year, 1, 1) else panic("that's a year") }

test "another project can replay a roll, and ask about its titles" {
  state = succession.replay_roll(barony)
  (family, title) = (state.family, state.titles[state.find_title("Ash")])
  (anne, beth) = (family.find("Anne"), family.find("Beth"))
  expect title.status(family) == :suspended([anne, beth]) and title.line(family) == [anne, beth]
  expect "{title.shares(family)[beth]}" == "1/2"
  expect succession.passed_over(family, title).map(relative => relative.reason)
    == [:died(in_year(1750))]
  expect succession.describe(family, title).contains("now among Anne; Beth")

  expect succession.replay_roll(barony, in_year(1749)).titles[0].holder == family.find("Henry")
  expect succession.replay_roll("\nnonsense") fails RollError { line: 2, .. }
}

test "another project can give events as a list, or one at a time" {
  grant = Grant { title: "Ash", founder: "Henry", rule: :males_only }
  birth = Event { date: in_year(1700), occurrence: :birth("Henry", :male, []) }
  creation = Event { date: in_year(1720), occurrence: :creation(grant) }

  var state = Register()
  expect state.apply(creation) fails FamilyError.unknown_person("Henry")
  state.apply(birth)
  state.apply(creation)
  expect state.titles[0].holder == state.family.find("Henry")

  expect succession.replay([creation, birth]).titles[0].history == state.titles[0].history
  expect succession.replay([creation, birth], in_year(1719)).titles.is_empty()
  expect succession.replay([birth, birth]) fails RefusedEvent { position: 1, .. }
}

test "another project can tell refusals apart without their words, however it gives events" {
  start: List<Occurrence> = [
    :birth("Hugh", :male, []),
    :birth("Ralph", :male, []),
    :birth("Maud", :female, []),
    :birth("Joan", :female, []),
    :birth("Ward", :male, []),
    :birth("Giles", :male, []),
    :death("Giles"),
  ]
  cases: List<(Occurrence, FamilyError)> = [
    (:birth("Piers", :male, ["Giles"]), :father_died_too_early("Giles", in_year(1800))),
    (:birth("Piers", :male, ["Hugh", "Ralph"]), :two_fathers("Hugh", "Ralph")),
    (:birth("Piers", :male, ["Maud", "Joan"]), :two_mothers("Maud", "Joan")),
    (:birth("Piers", :male, ["Maud", "Hugh", "Joan"]), :two_mothers("Maud", "Joan")),
    (:adoption("Ward", []), :wrong_adopter_count(0)),
    (:adoption("Ward", ["Hugh", "Maud", "Joan"]), :wrong_adopter_count(3)),
    (:death("Giles"), :is_dead("Giles")),
  ]
  (occurrence, error) = each(cases)
  earlier = start.map(early => Event { date: in_year(1800), occurrence: early })
  event = Event { date: in_year(1850), occurrence }

  var state = succession.replay(earlier)
  expect state.apply(event) fails FamilyError(given) and given == error
  expect succession.replay(earlier + [event]) fails RefusedEvent { cause, .. }
    and cause == :family(error)
}

test "another project can tell why a roll was refused" {
  expect succession.replay_roll(
    "{barony}\n1760-01-01 birth Cora female to Anne and Beth"
  ) fails RollError { line: 6, cause: some(:family(:two_mothers("Anne", "Beth"))), .. }
  expect succession.replay_roll("{barony}\n1760-01-01 renunciation Anne of Elm") fails RollError {
    line: 6,
    cause: some(:register(:unknown_title("Elm"))),
    ..,
  }

  expect succession.replay_roll("nonsense") fails RollError { cause: none, .. }
}

test "another project can award a title, and tell why an award was refused" {
  before = succession.replay_roll("""
    {barony}
    1720-01-01 creation Elm for Henry eldest-first
    1720-01-01 creation Oak for Henry males-only
    1745-01-01 birth Cora female to Anne
    """)
  cases: List<(Occurrence, Refusal)> = [
    (:award("Yew", "Anne"), :register(:unknown_title("Yew"))),
    (:award("Elm", "Beth"), :register(:title_is_held("Elm", "Anne"))),
    (:award("Oak", "Anne"), :register(:title_is_extinct("Oak"))),
    (:award("Ash", "Dora"), :family(:unknown_person("Dora"))),
    (:award("Ash", "Cora"), :register(:not_a_co_heir("Cora", "Ash", ["Anne", "Beth"]))),
    (:award("Ash", "Henry"), :register(:not_a_co_heir("Henry", "Ash", ["Anne", "Beth"]))),
  ]
  (occurrence, refusal) = each(cases)
  date = in_year(1760)

  var state = copy before
  match refusal {
    :family(error) =>
      expect state.apply(Event { date, occurrence }) fails FamilyError(given) and given == error
    :register(error) =>
      expect state.apply(Event { date, occurrence }) fails RegisterError(given) and given == error
  }

  expect state == before

  state.apply(Event { date, occurrence: :award("Ash", "Beth") })
  expect state.titles[0].awards == [succession.Award { date, person: state.family.find("Beth") }]
  expect succession.describe(state.family, state.titles[0]).contains("1760-01-01 Beth (by award)")
  expect state.titles[1..] == before.titles[1..]
}

test "another project can renounce a title with descendants, and see who is bound" {
  var state = succession.replay_roll("""
    {barony}
    1720-01-01 creation Elm for Henry eldest-first
    1745-01-01 birth Cora female to Anne
    """)
  before = copy state
  date = in_year(1760)
  state.apply(Event { date, occurrence: :renunciation_with_descendants("Anne", "Ash") })

  (family, title) = (state.family, state.titles[0])
  renunciation = succession.BranchRenunciation { date, person: family.find("Anne") }
  expect title.holder == family.find("Beth") and title.line(family).is_empty()
  expect title.renounced_branches.renunciations == [renunciation]
  expect title.bound.get(family.find("Cora")) == renunciation
  expect succession.passed_over(family, title).map(relative => relative.reason)
    == [:died(in_year(1750)), :renounced(date), :bound(renunciation)]
  expect state.titles[1] == before.titles[1]
}

test "another project is refused a renunciation with descendants by someone who isn't qualified" {
  before = succession.replay_roll("{barony}\n1730-01-01 birth Maud female")
  event = Event { date: in_year(1760), occurrence: :renunciation_with_descendants("Maud", "Ash") }
  var state = copy before
  expect state.apply(event) fails RegisterError.not_qualified("Maud", "Ash")
  expect state == before
}
