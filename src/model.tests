// A slow model of the register, which agreement.tests compares it with. The model lists every chain
// of descent, and reconsiders every title after every event. It shares no logic with the code, and
// has to stay that way.
import time { Date }
import ./obstacles { Bar }
import ./passed_over { PassedOver }
import ./renounced { BranchRenunciation }
import ./terms { Rule }
import ./title { Award, Passing, Status }

pub data Link { parent: Int, child: Int, is_adoption: Bool }

pub data Dignity {
  rule: Rule,
  admits_adopted: Bool,
  founder: Int,
  takers: List<Int>,
  past_takers: List<(Date, List<Int>)>,  // These are from the creation, and after every event.
  renounced: Map<Int, Date> = Map(),
  with_descendants: List<BranchRenunciation> = [],
  bound: Map<Int, BranchRenunciation> = Map(),
  awards: List<Award> = [],
  has_grown: Bool = false,  // Someone has been born or adopted since the takers were chosen.
}

pub fn Dignity.new(date: Date, founder: Int, rule: Rule, admits_adopted: Bool) -> Dignity {
  Dignity { rule, admits_adopted, founder, takers: [founder], past_takers: [(date, [founder])] }
}

// Has the first day of each tenure, of each suspension and of each extinction.
pub fn Dignity.history(self) -> List<Passing> {
  var periods = copy @past_takers
  periods.dedup_by(((_, takers)) => (min(takers.size, 2), if takers is [one] { one } else { 0 }))
  periods.map(((date, takers)) => {
    is_by_award = @awards.any(award => takers == [Int(award.person)])
    Passing { date, status: status_of(takers), is_by_award }
  })
}

// The title as if each of those that it was awarded to had founded it, latest first, and then as
// it is.
pub fn Dignity.branches(self) -> List<Dignity> {
  heads = @awards.reversed().map(award => Int(award.person)) + [@founder]
  heads.map(founder => Dignity { ..self, founder })
}

pub fn status_of(takers: [Int]) -> Status {
  match takers {
    [] => :extinct
    [holder] => :held(holder)
    else => :suspended(takers.map(person => Size(person)))
  }
}

// People are numbered in order of birth.
pub data Model {
  is_male: List<Bool> = [],
  died: Map<Int, Date> = Map(),
  links: List<Link> = [],
  dignities: List<Dignity> = [],
}

// A chain of descent, from an ancestor down.
type Chain = List<Int>

pub fn end(chain: Chain) -> Int { chain[chain.size - 1] }

pub fn Model.chains(self, start: Int, allows: fn(Link) -> Bool) -> List<Chain> {
  var chains: List<Chain> = [[start]], done = 0
  while done < chains.size {
    chain = copy chains[done]
    for link in @links {
      if link.parent == end(chain) and allows(link) { chains.push(chain + [link.child]) }
    }

    done += 1
  }

  chains
}

fn Model.seniority(self, dignity: Dignity, person: Int) -> (Bool, Int) {
  (dignity.rule != :eldest_first and not @is_male[person], person)
}

// Returns the chains that the terms allow, best first.
pub fn Model.lawful_chains(self, dignity: Dignity) -> List<Chain> {
  @chains(
    dignity.founder,
    link => (dignity.admits_adopted or not link.is_adoption)
      and (dignity.rule != :males_only or @is_male[link.child]),
  ).sorted_by(chain => chain.map(person => @seniority(dignity, person)))
}

fn Model.is_free(self, dignity: Dignity, person: Int) -> Bool {
  not @died.has(person)
    and not dignity.renounced.has(person)
    and not dignity.bound.has(person)
    and dignity.takers != [person]
}

pub fn without_repeats(people: [Int]) -> List<Int> { Set.of(people).keys() }

pub fn Model.line(self, dignity: Dignity) -> List<Int> {
  everyone = dignity.branches().flat_map(branch => @lawful_chains(branch).map(end))
  without_repeats(everyone).filter(person => @is_free(dignity, person))
}

// Returns the first branch that has any of these people, or else the founder's.
pub fn Model.branch_of(self, dignity: Dignity, people: [Int]) -> Dignity {
  dignity.branches().first_where(branch => people.any(person => @is_qualified(branch, person)))
    else dignity
}

fn Model.share_alike(self, dignity: Dignity, one: Int, other: Int) -> Bool {
  dignity.rule == :daughters_share and not @is_male[one] and not @is_male[other]
}

// Says whether `one` shuts `other` out, at the place where they part.
fn Model.beats(self, dignity: Dignity, one: Chain, other: Chain) -> Bool {
  for at in 0..min(one.size, other.size) {
    if one[at] == other[at] { continue }
    return not @share_alike(dignity, one[at], other[at])
      and @seniority(dignity, one[at]) < @seniority(dignity, other[at])
  }

  one.size < other.size
}

// Returns the chains to `candidates` that no other such chain beats.
pub fn Model.winners(self, dignity: Dignity, candidates: [Int]) -> List<Chain> {
  chains = @lawful_chains(dignity).filter(chain => candidates.has(end(chain)))
  chains.filter(chain => not chains.any(other => @beats(dignity, other, chain)))
}

pub fn Model.heirs(self, dignity: Dignity) -> List<Int> {
  line = @line(dignity)
  ends = @winners(@branch_of(dignity, line), line).map(end)
  line.filter(person => ends.has(person))
}

pub fn share_text(winners: [Chain], heir: Int) -> Text {
  var numerator = 0, denominator = 1
  for chain in winners.filter(each => end(each) == heir) {
    var ways = 1
    for at in 1..chain.size {
      siblings = winners.filter(other => other.size > at and other[..at] == chain[..at])
      ways *= without_repeats(siblings.map(other => other[at])).size
    }

    (top, bottom) = (numerator * ways + denominator, denominator * ways)
    numerator = top / top.gcd(bottom)
    denominator = bottom / top.gcd(bottom)
  }

  "{numerator}/{denominator}"
}

// Each renunciation in turn binds everyone in its branch who is still free, which a holder isn't.
fn Model.bind(edit self, position: Int) {
  for renunciation in copy @dignities[position].with_descendants {
    branch = Dignity { ..@dignities[position], founder: renunciation.person }
    for person in @lawful_chains(branch).map(end) {
      if @is_free(branch, person) { @dignities[position].bound[person] = renunciation }
    }
  }
}

pub fn Model.settle(edit self, date: Date) {
  for position in 0..@dignities.size {
    @bind(position)
    dignity = copy @dignities[position]
    if dignity.takers is [holder] and not @died.has(holder) and not dignity.renounced.has(holder) {
      continue
    }

    @dignities[position].takers = @heirs(dignity)
    @dignities[position].has_grown = false
  }

  for edit dignity in @dignities { dignity.past_takers.push((date, dignity.takers)) }
}

pub fn Model.passed_over(self, dignity: Dignity) -> List<Int> {
  branch = @branch_of(dignity, dignity.takers)
  within = @listed_by_descent(branch)
  @listed_by_descent(dignity)
    .filter(person => within.has(person) or not @is_qualified(branch, person))
}

// Someone who is qualified, and whose descent keeps them out, needs a nearer one to be listed.
fn Model.listed_by_descent(self, dignity: Dignity) -> List<Int> {
  relatives = @nearer_relatives(dignity)
  nearer = @nearer_descents(dignity, relatives).map(end)
  relatives.filter(
    person => nearer.has(person)
      or not @is_qualified(dignity, person)
      or not @is_shut_out(dignity, person)
  )
}

// Where they part, `one` has the child who is older, has a higher priority or would have shared.
fn Model.is_nearer(self, dignity: Dignity, one: Chain, other: Chain) -> Bool {
  for at in 0..min(one.size, other.size) {
    if one[at] == other[at] { continue }
    return one[at] < other[at]
      or @seniority(dignity, one[at]) < @seniority(dignity, other[at])
      or @share_alike(dignity, one[at], other[at])
  }

  one.size < other.size
}

// Returns these people's descents that are nearer than every descent of the takers, whether or not
// any of them count.
fn Model.nearer_descents(self, dignity: Dignity, people: [Int]) -> List<Chain> {
  chains = @chains(dignity.founder, _ => true)
  of_takers = chains.filter(chain => dignity.takers.has(end(chain)))
  chains.filter(
    chain => people.has(end(chain)) and of_takers.all(other => @is_nearer(dignity, chain, other))
  )
}

// Returns the branches that a descent could be ahead in: those of later awards, and then the one
// that has the title.
fn Model.leading_branches(self, dignity: Dignity) -> List<Dignity> {
  (branches, head) = (dignity.branches(), @branch_of(dignity, dignity.takers).founder)
  branches[..=branches.find_where(branch => branch.founder == head) else panic("it's a branch")]
}

// Returns the person's nearer descents, from the founder and in the branch that has the title.
fn Model.nearer_descents_of(self, dignity: Dignity, person: Int) -> List<Chain> {
  branch = @branch_of(dignity, dignity.takers)
  @nearer_descents(dignity, [person]) + @nearer_descents(branch, [person])
}

// Returns those of the chains that the terms allow, and that no descent of a taker beats.
fn Model.unbeaten(self, dignity: Dignity, chains: [Chain]) -> List<Chain> {
  (lawful, winners) = (@lawful_chains(dignity), @winners(dignity, dignity.takers))
  chains.filter(
    chain => lawful.has(chain) and not winners.any(winner => @beats(dignity, winner, chain))
  )
}

fn Model.would_lose_with_adoptions(self, dignity: Dignity, chain: Chain) -> Bool {
  @unbeaten(Dignity { ..dignity, founder: chain[0], admits_adopted: true }, [chain]).is_empty()
}

// Returns the person's nearer descents in these branches that would be ahead of the takers, or
// would share, if adoptions counted.
fn Model.lifting_descents(self, branches: [Dignity], person: Int) -> List<Chain> {
  branches.flat_map(branch => {
    counted = Dignity { ..branch, admits_adopted: true }
    @unbeaten(counted, @nearer_descents(branch, [person]))
  })
}

fn Model.nearer_relatives(self, dignity: Dignity) -> List<Int> {
  if dignity.takers.is_empty() {
    return without_repeats(@chains(dignity.founder, _ => true).map(end))
  }

  winners = @winners(dignity, dignity.takers)

  // After an award, one co-heir's descent from the founder may beat another's.
  on_the_way = winners.flat_map(chain => chain) + dignity.takers
  var nearer = on_the_way.filter(person => not dignity.takers.has(person))
  for chain in winners {
    for at in 1..chain.size {
      for link in @links {
        (sibling, on_route) = (link.child, chain[at])
        if link.parent != chain[at - 1] or on_the_way.has(sibling) { continue }
        if sibling < on_route
            or @seniority(dignity, sibling) < @seniority(dignity, on_route)
            or @share_alike(dignity, sibling, on_route) {
          nearer.append(@chains(sibling, next => not on_the_way.has(next.child)).map(end))
        }
      }
    }
  }

  without_repeats(nearer)
}

// Says whether the person's descent from this founder keeps them out, if awards are left aside.
fn Model.is_shut_out(self, dignity: Dignity, person: Int) -> Bool {
  winners = @winners(dignity, dignity.takers)

  // A holder is never displaced, so no descent can be what keeps out someone who has been one.
  has_held = dignity.past_takers.any(((_, takers)) => takers == [person])
  not has_held
    and @lawful_chains(dignity)
      .all(chain => end(chain) != person or winners.any(winner => @beats(dignity, winner, chain)))
}

// Returns the awards that put the person behind the takers, earliest first.
fn Model.awards_against(self, dignity: Dignity, person: Int) -> List<Award> {
  var against = List<Award>()
  for award in reverse dignity.awards {
    branch = Dignity { ..dignity, founder: award.person }
    if @is_qualified(branch, person) { break }
    if dignity.takers.any(taker => @is_qualified(branch, taker)) { against.insert(0, award) }
  }

  against
}

pub fn Model.is_true(self, dignity: Dignity, relative: PassedOver) -> Bool {
  person = relative.person
  is_in_line = @line(dignity).has(person)
  against = @awards_against(dignity, person)

  // Were they free to take it, they'd still lose if the title were filled afresh from among them
  // and the takers. If not, their descent from the founder is no obstacle, whatever it is.
  would_lose = @is_shut_out(@branch_of(dignity, dignity.takers + [person]), person)
  is_shut_out = @is_shut_out(dignity, person) and (would_lose or not against.is_empty())
  is_outranked = if is_in_line and against.is_empty() { would_lose } else { is_shut_out }

  // If only the awards would keep them out with adoptions counted, their descent needn't be blamed.
  is_clear = not is_shut_out
    or @is_qualified(dignity, person)
      and not @lifting_descents([dignity], person).is_empty()
      and @lifting_descents(@leading_branches(dignity), person).is_empty()

  match relative.reason {
    :died(date) => is_clear and @died.get(person) == date and not dignity.bound.has(person)
    :renounced(date) => is_clear and dignity.renounced.get(person) == date
    :bound(renunciation) =>
      is_clear and dignity.bound.get(person) == renunciation and not dignity.renounced.has(person)
    :came_later => not would_lose and dignity.has_grown and is_in_line
    :barred(bar) => @has_bar(dignity, person, bar)
      and not @is_qualified(dignity, person)
      and bar is :woman(at) | :adopted(at)
      and not @is_qualified(dignity, at)
    :ranks_lower(bar) => is_outranked
      and @has_bar(dignity, person, bar)
      and @is_qualified(dignity, person)
      and match bar {
        :woman(at) => @nearer_descents_of(dignity, person).any(chain => chain.has(at))
        :adopted(at) => @lifting_descents(@leading_branches(dignity), person)
          .any(chain => @has_adoption(chain, at))
      }
    :sons_come_first(at) => is_outranked
      and @is_qualified(dignity, person)
      and @nearer_descents_of(dignity, person)
        .any(chain => chain.has(at) and @would_lose_with_adoptions(dignity, chain))
      and not @is_male[at]
      and dignity.rule is :sons_first | :daughters_share
    :awarded(award) => is_clear and is_in_line and against.first() == award
  }
}

pub fn Model.is_qualified(self, dignity: Dignity, person: Int) -> Bool {
  @lawful_chains(dignity).any(chain => end(chain) == person)
}

fn Model.has_bar(self, dignity: Dignity, person: Int, bar: Bar) -> Bool {
  match bar {
    :woman(at) => @descends(person, at) and not @is_male[at] and dignity.rule == :males_only
    :adopted(at) => @descends(person, at)
      and not dignity.admits_adopted
      and @links.any(link => link.child == at and link.is_adoption)
  }
}

fn Model.has_adoption(self, chain: Chain, child: Int) -> Bool {
  chain.find(child) is some(at)
    and at > 0
    and @links.has(Link { parent: chain[at - 1], child, is_adoption: true })
}

fn Model.descends(self, person: Int, ancestor: Int) -> Bool {
  @chains(ancestor, _ => true).any(chain => end(chain) == person)
}

pub fn Model.is_long_dead(self, person: Int, date: Date) -> Bool {
  @died.get(person) is some(died) and date > days_after(died, 365)
}

pub fn Model.add_link(edit self, link: Link) {
  @links.push(link)
  for edit dignity in @dignities { dignity.has_grown = true }
}

pub fn days_after(date: Date, days: Int) -> Date {
  date.plus_days(days) else panic("that's a date")
}
