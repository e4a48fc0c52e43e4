// Makes up the stories of families that intermarry and adopt a lot. Every event in a story is one
// that could happen. The tests at the end check that the stories reach the rarer situations.
import random
import time { Date }
import ./family { Sex }
import ./model { Dignity, Link, Model, days_after, end, without_repeats }
import ./register { Event, Grant, Occurrence }
import ./renounced { BranchRenunciation }
import ./terms { Rule }
import ./title { Award }

// An event, and the model as it stood just afterward.
pub data Step { event: Event, model: Model }

const first_day = Date { year: 1700, month: 1, day: 1 }

// In a family of `daughters`, titles are suspended and awarded far more often. The last two are
// like the first two, but some of their renunciations are with descendants.
pub table House | rules: List<Rule> | sons_in_ten: Int | award_odds: Int | tries: Int
    | binds: Bool {
  mixed      | copy Rule.all      | 4 | 8 | 55  | false
  daughters  | [:daughters_share] | 1 | 2 | 110 | false
  renouncers | copy Rule.all      | 4 | 8 | 55  | true
  heiresses  | [:daughters_share] | 1 | 6 | 110 | true
}

// The first person founds the house's titles, and then anything may happen. About half of the
// events are on the same day as the one before.
pub fn random_story(edit rng: random.Rng, house: House) -> List<Step> {
  var model = Model { is_male: [rng.below(2) == 0] }, date = first_day
  sex: Sex = if model.is_male[0] { :male } else { :female }
  var story: List<Step> = [Step { event: Event { date, occurrence: :birth("p0", sex, []) }, model }]
  for rule in house.rules {
    for admits_adopted in [false, true] {
      grant = Grant { title: "t{model.dignities.size}", founder: "p0", rule, admits_adopted }
      model.dignities.push(Dignity(date, 0, rule, admits_adopted))
      story.push(Step { event: Event { date, occurrence: :creation(grant) }, model })
    }
  }

  for _ in 0..house.tries {
    // The model's time grows as the square of this, which a long story can take into the thousands.
    if house != :mixed and model.chains(0, _ => true).size > 220 { break }

    date = days_after(date, rng.below(2) * rng.between(1, 40))
    occurrence = model.invent(edit rng, house, date) else continue
    model.settle(date)
    story.push(Step { event: Event { date, occurrence }, model })

    if rng.below(house.award_odds) == 0 and model.invent_award(edit rng, date) is some(award) {
      model.settle(date)
      story.push(Step { event: Event { date, occurrence: award }, model })
    }
  }

  story
}

type Kind = birth | adoption | death | creation | renunciation

// Each event's kind is drawn from these, apart from awards. Reordering them changes the story that
// each seed gives, and so the counts in the tests below.
const kinds: List<Kind> = [
  :birth,
  :birth,
  :birth,
  :birth,
  :birth,
  :adoption,
  :death,
  :death,
  :creation,
  :adoption,
  :renunciation,
  :renunciation,
]

// Makes up an event, and records it in the model. Returns none if it picked an impossible one.
fn Model.invent(edit self, edit rng: random.Rng, house: House, date: Date) -> Occurrence? {
  anyone = rng.below(@is_male.size)
  match kinds[rng.below(kinds.size)] {
    :birth => @invent_birth(edit rng, house, date)
    :adoption => @invent_adoption(edit rng, house, anyone)
    :death => @invent_death(edit rng, date, anyone)
    :creation => @invent_creation(edit rng, date, anyone)
    :renunciation => @invent_renunciation(edit rng, house, date, anyone)
  }
}

fn Model.invent_birth(edit self, edit rng: random.Rng, house: House, date: Date) -> Occurrence {
  child = @is_male.size
  everyone = List.filled_by(child, id => id)
  fathers = everyone.filter(id => @is_male[id] and not @is_long_dead(id, date))
  mothers = everyone.filter(id => not @is_male[id] and not @died.has(id))
  var parents = rng.sample(fathers, 1) + rng.sample(mothers, 1)
  rng.shuffle(edit parents)
  parents.truncate(rng.below(4))
  @is_male.push(rng.below(10) < house.sons_in_ten)
  for parent in parents { @add_link(Link { parent, child, is_adoption: false }) }

  sex: Sex = if @is_male[child] { :male } else { :female }
  :birth("p{child}", sex, parents.map(parent => "p{parent}"))
}

fn Model.invent_adoption(
  edit self,
  edit rng: random.Rng,
  house: House,
  anyone: Int,
) -> Occurrence? {
  // In a house that binds, some adoptions are of a taker, who may then be bound.
  takers = @dignities[1].takers
  child = if house.binds and rng.below(3) == 0 { try rng.choice(takers) } else { anyone }
  adopters = List
    .filled_by(child, id => id)
    .filter(
      parent => not @died.has(parent)
        and not @links.any(link => link.parent == parent and link.child == child)
    )

  // Only someone who has renounced a title that nobody holds can adopt an heir for it, and one who
  // has renounced with descendants binds the child.
  renouncers = adopters.filter(
    parent => @dignities.any(
      each => each.takers.size != 1 and each.renounced.has(parent)
        or each.admits_adopted and each.with_descendants.any(by => by.person == parent)
    )
  )
  var parents = without_repeats(rng.sample(renouncers, 1) + rng.sample(adopters, 2))
  parents.truncate(rng.below(4).clamp(1, 2))
  rng.shuffle(edit parents)
  if @died.has(child) or parents.is_empty() { return none }
  for parent in parents { @add_link(Link { parent, child, is_adoption: true }) }
  :adoption("p{child}", parents.map(parent => "p{parent}"))
}

// Deaths favor the old, so that titles fall vacant.
fn Model.invent_death(edit self, edit rng: random.Rng, date: Date, anyone: Int) -> Occurrence? {
  eldest = try List.filled_by(@is_male.size, id => id).find_where(id => not @died.has(id))
  dying = if @died.has(anyone) or rng.below(2) == 0 { eldest } else { anyone }
  @died[dying] = date
  :death("p{dying}")
}

fn Model.invent_creation(edit self, edit rng: random.Rng, date: Date, founder: Int) -> Occurrence? {
  if @died.has(founder) { return none }

  (rule, admits_adopted) = (Rule.all[rng.below(Rule.all.size)], rng.below(2) == 0)
  grant = Grant { title: "t{@dignities.size}", founder: "p{founder}", rule, admits_adopted }
  @dignities.push(Dignity(date, founder, rule, admits_adopted))
  :creation(grant)
}

fn Model.invent_renunciation(
  edit self,
  edit rng: random.Rng,
  house: House,
  date: Date,
  anyone: Int,
) -> Occurrence? {
  // A house that binds keeps to its first titles, so that renounced branches meet.
  position = rng.below(if house.binds { 2 * house.rules.size } else { @dignities.size })
  qualified =
    without_repeats(@lawful_chains(@dignities[position]).map(end)).filter(id => not @died.has(id))
  edit dignity = @dignities[position]
  with_descendants = house.binds and rng.below(3) > 0

  // These are mostly by someone other than a taker, or few titles would last.
  is_by_any_qualified = with_descendants and rng.below(4) > 0
  leaving = try rng.choice(if is_by_any_qualified { qualified } else { dignity.takers + [anyone] })
  if @died.has(leaving) or dignity.renounced.has(leaving) { return none }
  if with_descendants and not qualified.has(leaving) { return none }
  dignity.renounced[leaving] = date
  if not with_descendants { return :renunciation("p{leaving}", "t{position}") }

  dignity.with_descendants.push(BranchRenunciation { date, person: Size(leaving) })
  :renunciation_with_descendants("p{leaving}", "t{position}")
}

// Awards one of the suspended titles to any of its co-heirs. Returns none if there isn't one.
fn Model.invent_award(edit self, edit rng: random.Rng, date: Date) -> Occurrence? {
  positions = List.filled_by(@dignities.size, position => position)
  position = try rng.choice(positions.filter(at => @dignities[at].takers.size > 1))
  edit dignity = @dignities[position]
  person = try rng.choice(dignity.takers)
  dignity.awards.push(Award { date, person: Size(person) })
  dignity.takers = [person]
  dignity.has_grown = false
  :award("t{position}", "p{person}")
}

// Someone descends from the first person twice, by births alone.
fn has_double_descent(story: [Step]) -> Bool {
  descendants = story[story.size - 1].model.chains(0, link => not link.is_adoption).map(end)
  without_repeats(descendants).size < descendants.size
}

// The event is a birth, on a later day than the father's death.
fn Step.is_posthumous_birth(self) -> Bool {
  child = @model.is_male.size - 1
  @event.occurrence is :birth(_, _, _)
    and @model.links.any(
      link => link.child == child
        and @model.died.get(link.parent) is some(died)
        and died < @event.date
    )
}

// The event has just given heirs to an extinct title.
fn Step.revives_title(self) -> Bool {
  @model.dignities.any(each => each.past_takers is [.., (_, []), (_, [_, ..])])
}

test "double descents, posthumous births and revived titles are each in most random families" {
  set_time_limit(120s)
  stories = List.filled_by(100, seed => {
    var rng = random.new(u64(seed))
    random_story(edit rng, :mixed)
  })

  expect stories.count(story => has_double_descent(story)) >= 50
  expect stories.count(story => story.any(step => step.is_posthumous_birth())) >= 50
  expect stories.count(story => story.any(step => step.revives_title())) >= 50
}

// Says whether a title meets the condition at any time in the story.
fn ever(story: [Step], holds: fn(Model, Dignity) -> Bool) -> Bool {
  story.any(step => step.model.dignities.any(dignity => holds(step.model, dignity)))
}

// The title is held or suspended, but not in its latest award's branch.
fn Model.has_fallen_back(self, dignity: Dignity) -> Bool {
  dignity.awards.last() is some(latest)
    and not dignity.takers.is_empty()
    and @branch_of(dignity, dignity.takers).founder != latest.person
}

fn Model.has_revived_award(self, dignity: Dignity) -> Bool {
  @has_fallen_back(dignity)
    and @branch_of(dignity, @line(dignity)).founder == dignity.branches()[0].founder
}

fn Model.has_nested_awards(self, dignity: Dignity) -> Bool {
  dignity.branches() is [latest, previous, _, ..] and @is_qualified(previous, latest.founder)
}

test "random families reach second awards, and awards' branches that die out and revive" {
  set_time_limit(120s)
  stories = List.filled_by(100, seed => {
    var rng = random.new(u64(seed))
    random_story(edit rng, :daughters)
  })

  expect stories.count(story => ever(story, (_, each) => each.awards.size >= 2)) >= 50
  expect stories.count(story => ever(story, (model, each) => model.has_nested_awards(each))) >= 50
  expect stories.count(story => ever(story, (model, each) => model.has_fallen_back(each))) >= 50
  expect stories.count(story => ever(story, (model, each) => model.has_revived_award(each))) >= 5
}

fn Model.branches_over(self, dignity: Dignity, person: Int) -> List<BranchRenunciation> {
  dignity.with_descendants.filter(
    each => @is_qualified(Dignity { ..dignity, founder: each.person }, person)
  )
}

fn Model.has_spared_holder(self, dignity: Dignity) -> Bool {
  dignity.takers is [holder] and not @branches_over(dignity, holder).is_empty()
}

// Someone is under an older renunciation than the one that bound them.
fn Model.is_bound_twice(self, dignity: Dignity) -> Bool {
  dignity.bound.any((person, by) => @branches_over(dignity, person).first() != by)
}

// The event is an adoption, and has just bound someone who was a co-heir.
fn Step.binds_co_heir(self) -> Bool {
  @event.occurrence is :adoption(_, _)
    and @model.dignities.any(
      each => each.past_takers is [.., (_, before), _] and before.any(heir => each.bound.has(heir))
    )
}

test "random families bind co-heirs by adoption, bind people twice, and spare holders" {
  set_time_limit(120s)
  stories = List.filled_by(100, seed => {
    var rng = random.new(u64(seed))
    random_story(edit rng, :heiresses)
  })

  expect stories.count(story => ever(story, (model, each) => model.has_spared_holder(each))) >= 10
  expect stories.count(story => ever(story, (model, each) => model.is_bound_twice(each))) >= 10
  expect stories.count(story => story.any(step => step.binds_co_heir())) >= 3
}
