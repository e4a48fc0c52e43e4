// Compares the register with a slow model, on random families that intermarry and adopt a lot. The
// model lists every chain of descent, and reconsiders every title after every event. It shares no
// logic with the code, and has to stay that way.
import random
import time { Date }
import ./family { Sex }
import ./passed_over { Bar, PassedOver }
import ./register { Event, Grant, Occurrence, Register }
import ./renounced { BranchRenunciation }
import ./roll
import ./terms { Rule }
import ./title { Award, Passing, Status, Title }

data Link { parent: Int, child: Int, is_adoption: Bool }

data Dignity {
  rule: Rule,
  admits_adopted: Bool,
  founder: Int,
  takers: List<Int>,
  past_takers: List<(Date, List<Int>)>,  // These are from the creation, and after every event.
  renounced: Map<Int, Date> = Map(),
  with_descendants: List<BranchRenunciation> = [],
  bound: Map<Int, BranchRenunciation> = Map(),
  awards: List<Award> = [],
  has_grown: Bool = false,  // Someone has been born or adopted since the takers were chosen.
}

fn Dignity.new(date: Date, founder: Int, rule: Rule, admits_adopted: Bool) -> Dignity {
  Dignity { rule, admits_adopted, founder, takers: [founder], past_takers: [(date, [founder])] }
}

// Has the first day of each tenure, of each suspension and of each extinction.
fn Dignity.history(self) -> List<Passing> {
  var periods = copy @past_takers
  periods.dedup_by(((_, takers)) => (min(takers.size, 2), if takers is [one] { one } else { 0 }))
  periods.map(((date, takers)) => {
    is_by_award = @awards.any(award => takers == [Int(award.person)])
    Passing { date, status: status_of(takers), is_by_award }
  })
}

// The title as if each of those that it was awarded to had founded it, latest first, and then as
// it is.
fn Dignity.branches(self) -> List<Dignity> {
  heads = @awards.reversed().map(award => Int(award.person)) + [@founder]
  heads.map(founder => Dignity { ..self, founder })
}

fn status_of(takers: [Int]) -> Status {
  match takers {
    [] => :extinct
    [holder] => :held(holder)
    else => :suspended(takers.map(person => Size(person)))
  }
}

// People are numbered in order of birth.
data Model {
  is_male: List<Bool> = [],
  died: Map<Int, Date> = Map(),
  links: List<Link> = [],
  dignities: List<Dignity> = [],
}

// A chain of descent, from an ancestor down.
type Chain = List<Int>

fn end(chain: Chain) -> Int { chain[chain.size - 1] }

fn Model.chains(self, start: Int, allows: fn(Link) -> Bool) -> List<Chain> {
  var chains: List<Chain> = [[start]], done = 0
  while done < chains.size {
    chain = copy chains[done]
    for link in @links {
      if link.parent == end(chain) and allows(link) { chains.push(chain + [link.child]) }
    }

    done += 1
  }

  chains
}

fn Model.seniority(self, dignity: Dignity, person: Int) -> (Bool, Int) {
  (dignity.rule != :eldest_first and not @is_male[person], person)
}

// Returns the chains that the terms allow, best first.
fn Model.lawful_chains(self, dignity: Dignity) -> List<Chain> {
  @chains(
    dignity.founder,
    link => (dignity.admits_adopted or not link.is_adoption)
      and (dignity.rule != :males_only or @is_male[link.child]),
  ).sorted_by(chain => chain.map(person => @seniority(dignity, person)))
}

fn Model.is_free(self, dignity: Dignity, person: Int) -> Bool {
  not @died.has(person)
    and not dignity.renounced.has(person)
    and not dignity.bound.has(person)
    and dignity.takers != [person]
}

fn without_repeats(people: [Int]) -> List<Int> { Set.of(people).keys() }

fn Model.line(self, dignity: Dignity) -> List<Int> {
  everyone = dignity.branches().flat_map(branch => @lawful_chains(branch).map(end))
  without_repeats(everyone).filter(person => @is_free(dignity, person))
}

// Returns the first branch that has any of these people, or else the founder's.
fn Model.branch_of(self, dignity: Dignity, people: [Int]) -> Dignity {
  dignity.branches().first_where(branch => people.any(person => @is_qualified(branch, person)))
    else dignity
}

fn Model.share_alike(self, dignity: Dignity, one: Int, other: Int) -> Bool {
  dignity.rule == :daughters_share and not @is_male[one] and not @is_male[other]
}

// Says whether `one` shuts `other` out, at the place where they part.
fn Model.beats(self, dignity: Dignity, one: Chain, other: Chain) -> Bool {
  for at in 0..min(one.size, other.size) {
    if one[at] == other[at] { continue }
    return not @share_alike(dignity, one[at], other[at])
      and @seniority(dignity, one[at]) < @seniority(dignity, other[at])
  }

  one.size < other.size
}

// Returns the chains to `candidates` that no other such chain beats.
fn Model.winners(self, dignity: Dignity, candidates: [Int]) -> List<Chain> {
  chains = @lawful_chains(dignity).filter(chain => candidates.has(end(chain)))
  chains.filter(chain => not chains.any(other => @beats(dignity, other, chain)))
}

fn Model.heirs(self, dignity: Dignity) -> List<Int> {
  line = @line(dignity)
  ends = @winners(@branch_of(dignity, line), line).map(end)
  line.filter(person => ends.has(person))
}

fn share_text(winners: [Chain], heir: Int) -> Text {
  var numerator = 0, denominator = 1
  for chain in winners.filter(each => end(each) == heir) {
    var ways = 1
    for at in 1..chain.size {
      siblings = winners.filter(other => other.size > at and other[..at] == chain[..at])
      ways *= without_repeats(siblings.map(other => other[at])).size
    }

    (top, bottom) = (numerator * ways + denominator, denominator * ways)
    numerator = top / top.gcd(bottom)
    denominator = bottom / top.gcd(bottom)
  }

  "{numerator}/{denominator}"
}

// Each renunciation in turn binds everyone in its branch who is still free, which a holder isn't.
fn Model.bind(edit self, position: Int) {
  for renunciation in copy @dignities[position].with_descendants {
    branch = Dignity { ..@dignities[position], founder: renunciation.person }
    for person in @lawful_chains(branch).map(end) {
      if @is_free(branch, person) { @dignities[position].bound[person] = renunciation }
    }
  }
}

fn Model.settle(edit self, date: Date) {
  for position in 0..@dignities.size {
    @bind(position)
    dignity = copy @dignities[position]
    if dignity.takers is [holder] and not @died.has(holder) and not dignity.renounced.has(holder) {
      continue
    }

    @dignities[position].takers = @heirs(dignity)
    @dignities[position].has_grown = false
  }

  for edit dignity in @dignities { dignity.past_takers.push((date, dignity.takers)) }
}

fn Model.passed_over(self, dignity: Dignity) -> List<Int> {
  branch = @branch_of(dignity, dignity.takers)
  within = @listed_by_descent(branch)
  @listed_by_descent(dignity)
    .filter(person => within.has(person) or not @is_qualified(branch, person))
}

// Someone who is qualified, and whose descent keeps them out, needs a nearer one to be listed.
fn Model.listed_by_descent(self, dignity: Dignity) -> List<Int> {
  relatives = @nearer_relatives(dignity)
  nearer = @nearer_descents(dignity, relatives).map(end)
  relatives.filter(
    person => nearer.has(person)
      or not @is_qualified(dignity, person)
      or not @is_shut_out(dignity, person)
  )
}

// Where they part, `one` has the child who is older, has a higher priority or would have shared.
fn Model.is_nearer(self, dignity: Dignity, one: Chain, other: Chain) -> Bool {
  for at in 0..min(one.size, other.size) {
    if one[at] == other[at] { continue }
    return one[at] < other[at]
      or @seniority(dignity, one[at]) < @seniority(dignity, other[at])
      or @share_alike(dignity, one[at], other[at])
  }

  one.size < other.size
}

// Returns these people's descents that are nearer than every descent of the takers, whether or not
// any of them count.
fn Model.nearer_descents(self, dignity: Dignity, people: [Int]) -> List<Chain> {
  chains = @chains(dignity.founder, _ => true)
  of_takers = chains.filter(chain => dignity.takers.has(end(chain)))
  chains.filter(
    chain => people.has(end(chain)) and of_takers.all(other => @is_nearer(dignity, chain, other))
  )
}

// Returns the branches that a descent could be ahead in: those of later awards, and then the one
// that has the title.
fn Model.leading_branches(self, dignity: Dignity) -> List<Dignity> {
  (branches, head) = (dignity.branches(), @branch_of(dignity, dignity.takers).founder)
  branches[..=branches.find_where(branch => branch.founder == head) else panic("it's a branch")]
}

// Returns the person's nearer descents, from the founder and in the branch that has the title.
fn Model.nearer_descents_of(self, dignity: Dignity, person: Int) -> List<Chain> {
  branch = @branch_of(dignity, dignity.takers)
  @nearer_descents(dignity, [person]) + @nearer_descents(branch, [person])
}

// Returns those of the chains that the terms allow, and that no descent of a taker beats.
fn Model.unbeaten(self, dignity: Dignity, chains: [Chain]) -> List<Chain> {
  (lawful, winners) = (@lawful_chains(dignity), @winners(dignity, dignity.takers))
  chains.filter(
    chain => lawful.has(chain) and not winners.any(winner => @beats(dignity, winner, chain))
  )
}

fn Model.would_lose_with_adoptions(self, dignity: Dignity, chain: Chain) -> Bool {
  @unbeaten(Dignity { ..dignity, founder: chain[0], admits_adopted: true }, [chain]).is_empty()
}

// Returns the person's nearer descents in these branches that would be ahead of the takers, or
// would share, if adoptions counted.
fn Model.lifting_descents(self, branches: [Dignity], person: Int) -> List<Chain> {
  branches.flat_map(branch => {
    counted = Dignity { ..branch, admits_adopted: true }
    @unbeaten(counted, @nearer_descents(branch, [person]))
  })
}

fn Model.nearer_relatives(self, dignity: Dignity) -> List<Int> {
  if dignity.takers.is_empty() {
    return without_repeats(@chains(dignity.founder, _ => true).map(end))
  }

  winners = @winners(dignity, dignity.takers)

  // After an award, one co-heir's descent from the founder may beat another's.
  on_the_way = winners.flat_map(chain => chain) + dignity.takers
  var nearer = on_the_way.filter(person => not dignity.takers.has(person))
  for chain in winners {
    for at in 1..chain.size {
      for link in @links {
        (sibling, chosen) = (link.child, chain[at])
        if link.parent != chain[at - 1] or on_the_way.has(sibling) { continue }
        if sibling < chosen
            or @seniority(dignity, sibling) < @seniority(dignity, chosen)
            or @share_alike(dignity, sibling, chosen) {
          nearer.append(@chains(sibling, next => not on_the_way.has(next.child)).map(end))
        }
      }
    }
  }

  without_repeats(nearer)
}

// Says whether the person's descent from this founder keeps them out, if awards are left aside.
fn Model.is_shut_out(self, dignity: Dignity, person: Int) -> Bool {
  winners = @winners(dignity, dignity.takers)

  // A holder is never displaced, so no descent can be what keeps out someone who has been one.
  has_held = dignity.past_takers.any(((_, takers)) => takers == [person])
  not has_held
    and @lawful_chains(dignity)
      .all(chain => end(chain) != person or winners.any(winner => @beats(dignity, winner, chain)))
}

// Returns the awards that put the person behind the takers, earliest first.
fn Model.awards_against(self, dignity: Dignity, person: Int) -> List<Award> {
  var against = List<Award>()
  for award in reverse dignity.awards {
    branch = Dignity { ..dignity, founder: award.person }
    if @is_qualified(branch, person) { break }
    if dignity.takers.any(taker => @is_qualified(branch, taker)) { against.insert(0, award) }
  }

  against
}

fn Model.is_true(self, dignity: Dignity, relative: PassedOver) -> Bool {
  person = relative.person
  is_in_line = @line(dignity).has(person)
  against = @awards_against(dignity, person)

  // Were they free to take it, they'd still lose if the title were filled afresh from among them
  // and the takers. If not, their descent from the founder is no obstacle, whatever it is.
  would_lose = @is_shut_out(@branch_of(dignity, dignity.takers + [person]), person)
  is_shut_out = @is_shut_out(dignity, person) and (would_lose or not against.is_empty())
  is_outranked = if is_in_line and against.is_empty() { would_lose } else { is_shut_out }

  // If only the awards would keep them out with adoptions counted, their descent needn't be blamed.
  is_clear = not is_shut_out
    or @is_qualified(dignity, person)
      and not @lifting_descents([dignity], person).is_empty()
      and @lifting_descents(@leading_branches(dignity), person).is_empty()

  match relative.reason {
    :died(date) => is_clear and @died.get(person) == date and not dignity.bound.has(person)
    :renounced(date) => is_clear and dignity.renounced.get(person) == date
    :bound(renunciation) =>
      is_clear and dignity.bound.get(person) == renunciation and not dignity.renounced.has(person)
    :came_later => not would_lose and dignity.has_grown and is_in_line
    :barred(bar) => @has_bar(dignity, person, bar)
      and not @is_qualified(dignity, person)
      and bar is :woman(at) | :adopted(at)
      and not @is_qualified(dignity, at)
    :ranks_lower(bar) => is_outranked
      and @has_bar(dignity, person, bar)
      and @is_qualified(dignity, person)
      and match bar {
        :woman(at) => @nearer_descents_of(dignity, person).any(chain => chain.has(at))
        :adopted(at) => @lifting_descents(@leading_branches(dignity), person)
          .any(chain => @has_adoption(chain, at))
      }
    :sons_come_first(at) => is_outranked
      and @is_qualified(dignity, person)
      and @nearer_descents_of(dignity, person)
        .any(chain => chain.has(at) and @would_lose_with_adoptions(dignity, chain))
      and not @is_male[at]
      and dignity.rule is :sons_first | :daughters_share
    :awarded(award) => is_clear and is_in_line and against.first() == award
  }
}

fn Model.is_qualified(self, dignity: Dignity, person: Int) -> Bool {
  @lawful_chains(dignity).any(chain => end(chain) == person)
}

fn Model.has_bar(self, dignity: Dignity, person: Int, bar: Bar) -> Bool {
  match bar {
    :woman(at) => @descends(person, at) and not @is_male[at] and dignity.rule == :males_only
    :adopted(at) => @descends(person, at)
      and not dignity.admits_adopted
      and @links.any(link => link.child == at and link.is_adoption)
  }
}

fn Model.has_adoption(self, chain: Chain, child: Int) -> Bool {
  chain.find(child) is some(at)
    and at > 0
    and @links.has(Link { parent: chain[at - 1], child, is_adoption: true })
}

fn Model.descends(self, person: Int, ancestor: Int) -> Bool {
  @chains(ancestor, _ => true).any(chain => end(chain) == person)
}

fn Model.is_long_dead(self, person: Int, date: Date) -> Bool {
  @died.get(person) is some(died) and date > days_after(died, 365)
}

// Makes up an event, and records it in the model. Returns none if it picked an impossible one.
fn Model.invent(edit self, edit rng: random.Rng, house: House, date: Date) -> Occurrence? {
  population = @is_male.size
  person = rng.below(population)
  is_dead = @died.has(person)
  match rng.below(12) {
    0..=4 => {
      everyone = List.filled_by(population, id => id)
      fathers = everyone.filter(id => @is_male[id] and not @is_long_dead(id, date))
      mothers = everyone.filter(id => not @is_male[id] and not @died.has(id))
      var parents = rng.sample(fathers, 1) + rng.sample(mothers, 1)
      rng.shuffle(edit parents)
      parents.truncate(rng.below(4))
      @is_male.push(rng.below(10) < house.sons_in_ten)
      for parent in parents {
        @add_link(Link { parent, child: population, is_adoption: false })
      }

      sex: Sex = if @is_male[population] { :male } else { :female }
      :birth("p{population}", sex, parents.map(parent => "p{parent}"))
    }
    5 | 9 => {
      // In a house that binds, some adoptions are of a taker, who may then be bound.
      takers = @dignities[1].takers
      child = if house.binds and rng.below(3) == 0 { try rng.choice(takers) } else { person }
      adopters = List
        .filled_by(child, id => id)
        .filter(
          parent => not @died.has(parent)
            and not @links.any(link => link.parent == parent and link.child == child)
        )

      // Only someone who has renounced a title that nobody holds can adopt an heir for it, and
      // one who has renounced with descendants binds the child.
      renouncers = adopters.filter(
        parent => @dignities.any(
          each => each.takers.size != 1 and each.renounced.has(parent)
            or each.admits_adopted and each.with_descendants.any(by => by.person == parent)
        )
      )
      var parents = without_repeats(rng.sample(renouncers, 1) + rng.sample(adopters, 2))
      parents.truncate(rng.below(4).clamp(1, 2))
      rng.shuffle(edit parents)
      if @died.has(child) or parents.is_empty() { return none }
      for parent in parents { @add_link(Link { parent, child, is_adoption: true }) }
      :adoption("p{child}", parents.map(parent => "p{parent}"))
    }
    6 | 7 => {
      // Deaths favor the old, so that titles fall vacant.
      eldest = try List.filled_by(population, id => id).find_where(id => not @died.has(id))
      dying = if is_dead or rng.below(2) == 0 { eldest } else { person }
      @died[dying] = date
      :death("p{dying}")
    }
    8 => {
      if is_dead { return none }
      (rule, admits_adopted) = (Rule.all[rng.below(Rule.all.size)], rng.below(2) == 0)
      grant = Grant { title: "t{@dignities.size}", founder: "p{person}", rule, admits_adopted }
      @dignities.push(Dignity(date, person, rule, admits_adopted))
      :creation(grant)
    }
    else => {
      // A house that binds keeps to its first titles, so that renounced branches meet.
      position = rng.below(if house.binds { 2 * house.rules.size } else { @dignities.size })
      qualified = without_repeats(@lawful_chains(@dignities[position]).map(end))
        .filter(id => not @died.has(id))
      edit dignity = @dignities[position]
      with_descendants = house.binds and rng.below(3) > 0

      // These are mostly by someone other than a taker, or few titles would last.
      is_anyone = with_descendants and rng.below(4) > 0
      leaving = try rng.choice(if is_anyone { qualified } else { dignity.takers + [person] })
      if @died.has(leaving) or dignity.renounced.has(leaving) { return none }
      if with_descendants and not qualified.has(leaving) { return none }
      dignity.renounced[leaving] = date
      if not with_descendants { return :renunciation("p{leaving}", "t{position}") }

      dignity.with_descendants.push(BranchRenunciation { date, person: Size(leaving) })
      :renunciation_with_descendants("p{leaving}", "t{position}")
    }
  }
}

// Awards one of the suspended titles to any of its co-heirs. Returns none if there isn't one.
fn Model.invent_award(edit self, edit rng: random.Rng, date: Date) -> Occurrence? {
  positions = List.filled_by(@dignities.size, position => position)
  position = try rng.choice(positions.filter(at => @dignities[at].takers.size > 1))
  edit dignity = @dignities[position]
  person = try rng.choice(dignity.takers)
  dignity.awards.push(Award { date, person: Size(person) })
  dignity.takers = [person]
  dignity.has_grown = false
  :award("t{position}", "p{person}")
}

fn Model.add_link(edit self, link: Link) {
  @links.push(link)
  for edit dignity in @dignities { dignity.has_grown = true }
}

fn expect_agreement(model: Model, dignity: Dignity, state: Register, title: Title) {
  expect title.takers(state.family) == dignity.takers
  expect (title.holder is not none) == (dignity.takers.size == 1)
  expect title.status(state.family) == status_of(dignity.takers)
  expect title.history == dignity.history() and title.awards == dignity.awards
  expect title.line(state.family) == model.line(dignity)
  expect title.bound.size == dignity.bound.size
  for person, renunciation in title.bound { expect dignity.bound.get(person) == renunciation }

  heirs = model.heirs(dignity)
  winners = model.winners(model.branch_of(dignity, heirs), heirs)
  shares = title.shares(state.family)
  expect title.heirs(state.family) == heirs and shares.size == heirs.size
  for heir in heirs { expect "{shares[heir]}" == share_text(winners, heir) }

  relatives = passed_over.explain(state.family, title)
  expect relatives.map(relative => relative.person).sorted() == model.passed_over(dignity).sorted()
  for relative in relatives { expect model.is_true(dignity, relative) }
}

fn expect_all_agree(model: Model, state: Register) {
  expect state.family.people.size == model.is_male.size
  expect state.titles.size == model.dignities.size
  for position, dignity in model.dignities {
    expect_agreement(model, dignity, state, state.titles[position])
  }
}

// An event, and the model as it stood just afterward.
data Step { event: Event, model: Model }

const first_day = Date { year: 1700, month: 1, day: 1 }

fn days_after(date: Date, days: Int) -> Date { date.plus_days(days) else panic("that's a date") }

// In a family of `daughters`, titles are suspended and awarded far more often. The last two are
// like the first two, but some of their renunciations are with descendants.
table House  | rules: List<Rule>  | sons_in_ten: Int | award_odds: Int | tries: Int | binds: Bool {
  mixed      | copy Rule.all      | 4                | 8               | 55         | false
  daughters  | [:daughters_share] | 1                | 2               | 110        | false
  renouncers | copy Rule.all      | 4                | 8               | 55         | true
  heiresses  | [:daughters_share] | 1                | 6               | 110        | true
}

// The first person founds the house's titles, and then anything may happen. About half of the
// events are on the same day as the one before.
fn random_story(edit rng: random.Rng, house: House) -> List<Step> {
  var model = Model { is_male: [rng.below(2) == 0] }, date = first_day
  sex: Sex = if model.is_male[0] { :male } else { :female }
  var story: List<Step> = [Step { event: Event { date, occurrence: :birth("p0", sex, []) }, model }]
  for rule in house.rules {
    for admits_adopted in [false, true] {
      grant = Grant { title: "t{model.dignities.size}", founder: "p0", rule, admits_adopted }
      model.dignities.push(Dignity(date, 0, rule, admits_adopted))
      story.push(Step { event: Event { date, occurrence: :creation(grant) }, model })
    }
  }

  for _ in 0..house.tries {
    // The model's time grows as the square of this, which a long story can take into the thousands.
    if house != :mixed and model.chains(0, _ => true).size > 220 { break }

    date = days_after(date, rng.below(2) * rng.between(1, 40))
    occurrence = model.invent(edit rng, house, date) else continue
    model.settle(date)
    story.push(Step { event: Event { date, occurrence }, model })

    if rng.below(house.award_odds) == 0 and model.invent_award(edit rng, date) is some(award) {
      model.settle(date)
      story.push(Step { event: Event { date, occurrence: award }, model })
    }
  }

  story
}

test "every title agrees with the model after every event" (seed: u64) {
  set_time_limit(120s)
  var rng = random.new(seed), state = Register()
  for step in random_story(edit rng, each(House.all)) {
    state.apply(step.event)
    expect_all_agree(step.model, state)
  }
}

// Someone descends from the first person twice, by births alone.
fn has_double_descent(story: [Step]) -> Bool {
  descendants = story[story.size - 1].model.chains(0, link => not link.is_adoption).map(end)
  without_repeats(descendants).size < descendants.size
}

// The event is a birth, on a later day than the father's death.
fn Step.is_posthumous_birth(self) -> Bool {
  child = @model.is_male.size - 1
  @event.occurrence is :birth(_, _, _)
    and @model.links.any(
      link => link.child == child
        and @model.died.get(link.parent) is some(died)
        and died < @event.date
    )
}

// The event has just given heirs to an extinct title.
fn Step.revives_title(self) -> Bool {
  @model.dignities.any(each => each.past_takers is [.., (_, []), (_, [_, ..])])
}

test "double descents, posthumous births and revived titles are each in most random families" {
  set_time_limit(120s)
  stories = List.filled_by(100, seed => {
    var rng = random.new(u64(seed))
    random_story(edit rng, :mixed)
  })

  expect stories.count(story => has_double_descent(story)) >= 50
  expect stories.count(story => story.any(step => step.is_posthumous_birth())) >= 50
  expect stories.count(story => story.any(step => step.revives_title())) >= 50
}

// Says whether a title meets the condition at any time in the story.
fn ever(story: [Step], holds: fn(Model, Dignity) -> Bool) -> Bool {
  story.any(step => step.model.dignities.any(dignity => holds(step.model, dignity)))
}

// The title is held or suspended, but not in its latest award's branch.
fn Model.has_fallen_back(self, dignity: Dignity) -> Bool {
  dignity.awards.last() is some(latest)
    and not dignity.takers.is_empty()
    and @branch_of(dignity, dignity.takers).founder != latest.person
}

fn Model.has_revived_award(self, dignity: Dignity) -> Bool {
  @has_fallen_back(dignity)
    and @branch_of(dignity, @line(dignity)).founder == dignity.branches()[0].founder
}

fn Model.has_nested_awards(self, dignity: Dignity) -> Bool {
  dignity.branches() is [latest, previous, _, ..] and @is_qualified(previous, latest.founder)
}

test "random families reach second awards, and awards' branches that die out and revive" {
  set_time_limit(120s)
  stories = List.filled_by(100, seed => {
    var rng = random.new(u64(seed))
    random_story(edit rng, :daughters)
  })

  expect stories.count(story => ever(story, (_, each) => each.awards.size >= 2)) >= 50
  expect stories.count(story => ever(story, (model, each) => model.has_nested_awards(each))) >= 50
  expect stories.count(story => ever(story, (model, each) => model.has_fallen_back(each))) >= 50
  expect stories.count(story => ever(story, (model, each) => model.has_revived_award(each))) >= 5
}

fn Model.branches_over(self, dignity: Dignity, person: Int) -> List<BranchRenunciation> {
  dignity.with_descendants.filter(
    each => @is_qualified(Dignity { ..dignity, founder: each.person }, person)
  )
}

fn Model.has_spared_holder(self, dignity: Dignity) -> Bool {
  dignity.takers is [holder] and not @branches_over(dignity, holder).is_empty()
}

// Someone is under an older renunciation than the one that bound them.
fn Model.is_bound_twice(self, dignity: Dignity) -> Bool {
  dignity.bound.any((person, by) => @branches_over(dignity, person).first() != by)
}

// The event is an adoption, and has just bound someone who was a co-heir.
fn Step.binds_co_heir(self) -> Bool {
  @event.occurrence is :adoption(_, _)
    and @model.dignities.any(
      each => each.past_takers is [.., (_, before), _] and before.any(heir => each.bound.has(heir))
    )
}

test "random families bind co-heirs by adoption, bind people twice, and spare holders" {
  set_time_limit(120s)
  stories = List.filled_by(100, seed => {
    var rng = random.new(u64(seed))
    random_story(edit rng, :heiresses)
  })

  expect stories.count(story => ever(story, (model, each) => model.has_spared_holder(each))) >= 10
  expect stories.count(story => ever(story, (model, each) => model.is_bound_twice(each))) >= 10
  expect stories.count(story => story.any(step => step.binds_co_heir())) >= 3
}

fn roll_line(event: Event) -> Text {
  words: Text = match event.occurrence {
    :birth(name, sex, []) => "birth {name} {sex}"
    :birth(name, sex, parents) => "birth {name} {sex} to {parents.join(" and ")}"
    :adoption(name, parents) => "adoption {name} by {parents.join(" and ")}"
    :death(name) => "death {name}"
    :creation(grant) => {
      option = if grant.admits_adopted { " with-adopted" } else { "" }
      "creation {grant.title} for {grant.founder} {grant.rule.name.replace("_", "-")}{option}"
    }
    :renunciation(name, title) => "renunciation {name} of {title}"
    :renunciation_with_descendants(name, title) => "renunciation {name} of {title} with-descendants"
    :award(title, name) => "award {title} to {name}"
  }

  "{event.date} {words}"
}

// Puts the events in any order that keeps those of one day in theirs.
fn jumbled(edit rng: random.Rng, events: [Event]) -> List<Event> {
  var dates = events.map(event => event.date), left = copy events
  rng.shuffle(edit dates)

  var mixed = List<Event>()
  for date in dates {
    mixed.push(left.remove(left.find_where(event => event.date == date) else panic("one is left")))
  }

  mixed
}

test "a jumbled roll agrees with the model as of the end of any day" (seed: u64) {
  set_time_limit(120s)
  var rng = random.new(seed)
  story = random_story(edit rng, each(House.all))
  text = jumbled(edit rng, story.map(step => step.event)).map(roll_line).join("\n")
  expect_all_agree(story[story.size - 1].model, roll.replay(text))

  for step in rng.sample(story, 3) {
    for offset in -1..=1 {
      day = days_after(step.event.date, offset)
      model = story.last_where(each => each.event.date <= day)?.model else Model {}
      expect_all_agree(model, roll.replay(text, day))
    }
  }
}

// The rest of what Unicode counts as the end of a line.
const odd_endings: List<Text> = ["\r", "\u{b}", "\u{c}", "\u{85}", "\u{2028}", "\u{2029}"]

test "a roll is read in full or refused, whatever its comments and line endings" (seed: u64) {
  set_time_limit(120s)
  var rng = random.new(seed)
  story = random_story(edit rng, each(House.all))
  notes: List<Text> = ["", " ", " #", "\t# \"see #2", "\n", "\n# 1700-01-01 death p0"]
  var lines = List<Text>(), endings = List<Text>()
  for step in story {
    lines.push(roll_line(step.event) + notes[rng.below(notes.size)])
    endings.push(if rng.below(2) == 0 { "\n" } else { "\r\n" })
  }

  whole = roll.replay(story.map(step => roll_line(step.event)).join("\n"))
  expect roll.replay(with_endings(lines, endings)) == whole

  at = rng.below(lines.size)
  for ending in odd_endings {
    endings[at] = ending
    state = roll.replay(with_endings(lines, endings)) catch _ { continue }
    expect state == whole
  }
}

fn with_endings(lines: [Text], endings: [Text]) -> Text {
  List.filled_by(lines.size, at => lines[at] + endings[at]).join("")
}

// Makes up an event without asking whether it could happen. It may name a person or a title that
// doesn't exist yet. Also returns every true objection to it, in the words of a refusal.
fn Model.invent_blindly(self, edit rng: random.Rng, date: Date) -> (Occurrence, List<Text>) {
  (population, title_count) = (@is_male.size, @dignities.size)
  person = if rng.below(3) == 0 { population } else { rng.below(population) }
  position = if rng.below(3) == 0 { title_count } else { rng.below(title_count + 1) }
  parents = List.filled_by([0, 1, 1, 2, 2, 3][rng.below(6)], _ => rng.below(population + 1))
  (name, title, parent_names) = ("P{person}", "T{position}", parents.map(parent => "P{parent}"))

  var objections = List<Text>()
  occurrence: Occurrence = match rng.below(7) {
    0 => {
      if person < population { objections.push("there's already someone named {name}") }
      for parent in parents {
        can_be_dead = @died.get(parent) is some(died) and (@is_male[parent] or died == date)
        if not can_be_dead {
          objections.append(@absence(parent))
        } else if @is_long_dead(parent, date) {
          objections.push("P{parent} died on {@died[parent]}, more than 365 days before this birth")
        }
      }

      objections.append(@second_links(parents, person))
      objections.append(@rivalries(parents))
      :birth(name, :female, parent_names)
    }
    1 => {
      if parents.is_empty() or parents.size >= 3 {
        objections.push("an adoption needs one or two adopters, but this has {parents.size}")
      }

      for id in parents + [person] { objections.append(@absence(id)) }
      for parent in parents.filter(each => each >= person) {
        objections.push("P{parent} has to be older than {name} to adopt them")
      }

      objections.append(@second_links(parents, person))
      :adoption(name, parent_names)
    }
    2 => {
      objections.append(@absence(person))
      :death(name)
    }
    3 => {
      objections.append(@absence(person))
      if position < title_count { objections.push("there's already a title named {title}") }
      :creation(Grant { title, founder: name, rule: :males_only })
    }
    4 | 5 => {
      objections.append(@objections_to_award(position, person))
      :award(title, name)
    }
    else => {
      objections.append(@absence(person))
      if position == title_count {
        objections.push("no title named {title} has been created by then")
      } else if @dignities[position].renounced.has(person) {
        objections.push("{name} has already renounced {title}")
      }

      if rng.below(2) == 0 { return (:renunciation(name, title), objections) }

      // Any other objection comes first.
      if objections.is_empty() and not @is_qualified(@dignities[position], person) {
        objections.push(
          "{name} can't renounce {title} with descendants, since its terms don't qualify them"
        )
      }

      :renunciation_with_descendants(name, title)
    }
  }

  (occurrence, objections)
}

fn Model.absence(self, person: Int) -> List<Text> {
  if person >= @is_male.size { return ["P{person} hasn't been born by then"] }
  if @died.has(person) { ["P{person} is dead by then"] } else { [] }
}

fn Model.objections_to_award(self, position: Int, person: Int) -> List<Text> {
  title = "T{position}"
  dignity = @dignities.get(position) else return ["no title named {title} has been created by then"]
  match dignity.takers {
    [] => ["{title} can't be awarded, since it's extinct"]
    [holder] => ["{title} can't be awarded, since p{holder} holds it"]
    _ if person >= @is_male.size => @absence(person)
    _ if dignity.takers.has(person) => []
    else => {
      among = dignity.takers.map(heir => "p{heir}").join("; ")
      ["P{person} isn't a co-heir to {title}, which is suspended among {among}"]
    }
  }
}

fn Model.second_links(self, parents: [Int], child: Int) -> List<Text> {
  parents
    .filter(
      parent => parents.count(other => other == parent) > 1
        or @links.any(link => link.parent == parent and link.child == child)
    )
    .map(parent => "P{parent} is already a parent of P{child}")
}

fn Model.rivalries(self, parents: [Int]) -> List<Text> {
  known = without_repeats(parents).filter(parent => parent < @is_male.size)
  known.flat_map(one => {
    role = if @is_male[one] { "father" } else { "mother" }
    known
      .filter(other => other != one and @is_male[other] == @is_male[one])
      .map(other => "P{one} and P{other} can't both be the {role}")
  })
}

fn refusal(edit state: Register, event: Event) -> Text? {
  state.apply(event) catch e { return "{e}" }
  none
}

test "an event is refused just when the model objects to it, and for a true reason" (seed: u64) {
  set_time_limit(120s)
  var rng = random.new(seed), state = Register()
  for step in random_story(edit rng, each(House.all)) {
    state.apply(step.event)
    latest = step.event.date
    death = rng.choice(step.model.died.values()) else latest
    dates = [-1, 0, 0, 1, 1].map(days => days_after(latest, days))
      + [365, 366].map(days => days_after(death, days))
    for date in dates {
      (occurrence, objections) = step.model.invent_blindly(edit rng, date)
      is_late = date < latest

      var trial = copy state
      if refusal(edit trial, Event { date, occurrence }) is some(reason) {
        expect objections.has(reason)
          or is_late and reason == "the register has already reached {latest}"
        expect trial == state
      } else {
        expect objections.is_empty() and not is_late
      }
    }
  }
}
