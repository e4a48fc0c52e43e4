// A Register takes a family's events in order, and passes each title down as they happen.
//
// The claims on `Register` and `Register.apply` give what's proved of every event. theorems.stet
// has what follows from them about awards and renunciations.
part theorems, proofs/register

import time { Date }
import unicode
import ./family { Family, FamilyError, PersonId, Sex, check_name, is_same_name, key_of }
import ./renounced { BranchRenunciation }
import ./terms { Rule, Terms }
import ./title {
  Award, Passing, Title, awaits_change, award_is_right, binds_nobody, branch_is_shut_out,
  is_one_of_several, stays_in_branch,
}

pub data Grant { title: Text, founder: Text, rule: Rule, admits_adopted: Bool = false }

pub type Occurrence =
  | birth(name: Text, sex: Sex, parents: List<Text>)
  | adoption(name: Text, parents: List<Text>)
  | death(name: Text)
  | creation(Grant)
  | renunciation(name: Text, title: Text)
  | renunciation_with_descendants(name: Text, title: Text)
  | award(title: Text, name: Text)

pub data Event { date: Date, occurrence: Occurrence }

pub type RegisterError =
  | out_of_order(latest: Date)
  | unknown_title(Text)
  | title_exists(Text)
  | already_renounced(name: Text, title: Text)
  | not_qualified(name: Text, title: Text)
  | title_is_held(title: Text, holder: Text)
  | title_is_extinct(Text)
  | not_a_co_heir(name: Text, title: Text, co_heirs: List<Text>)

RegisterError is Shown {
  fn text(self) -> Text {
    match self {
      :out_of_order(latest) => "the register has already reached {latest}"
      :unknown_title(title) => "no title named {title} has been created by then"
      :title_exists(title) => "there's already a title named {title}"
      :already_renounced(name, title) => "{name} has already renounced {title}"
      :not_qualified(name, title) =>
        "{name} can't renounce {title} with descendants, since its terms don't qualify them"
      :title_is_held(title, holder) => "{title} can't be awarded, since {holder} holds it"
      :title_is_extinct(title) => "{title} can't be awarded, since it's extinct"
      :not_a_co_heir(name, title, co_heirs) =>
        "{name} isn't a co-heir to {title}, which is suspended among {co_heirs.join("; ")}"
    }
  }
}

pub type Register {
  pub readonly family: Family,
  pub readonly titles: List<Title> = [],  // These are in order of creation.
  pub readonly latest: Date? = none,
  title_positions: Map<Text, Size> = Map(),  // The keys come from `unicode.name_key`.
}
  // Nobody was born after the latest event, so no death can be dated before a recorded birth.
  claim if @latest is some(latest) {
    @family.is_all_born_by(latest)
  } else {
    @family.people.is_empty()
  }

  // Every holder is alive, is qualified under the title's terms, hasn't renounced it and isn't
  // bound.
  claim every title in @titles { title.is_rightly_held(@family) }

  // Nobody is bound by someone whom the title's terms don't qualify.
  claim every title in @titles {
    every _, renunciation in title.bound { title.terms.qualifies(@family, renunciation.person) }
  }

  // A title only goes without a holder if it has no heir, or has several equal ones.
  claim every title in @titles { title.is_rightly_vacant(@family) }

  // The last entry in each history says how the title stands now.
  claim every title in @titles { title.has_current_history(@family) }

  // Each award went to someone qualified, everyone who should be bound is, and what each title
  // remembers of its last search is still true.
  claim every title in @titles { title.is_settled(@family) }

  // A name finds the title that has it, and no other.
  claim every key, position in @title_positions {
    position < @titles.size and key_of(@titles[position].name) == key
  }
  claim every position, title in @titles {
    key_of(title.name) is some(key) and @title_positions.get(key) == position
  }

pub fn Register.new() -> Register { Register { family: Family() } }

// Returns the title's position in `titles`.
pub fn Register.find_title(self, name: Str) -> Size fails RegisterError {
  claim every position, title in @titles {
    is_same_name(title.name, name) == (succeeds and position == result)
  }

  @title_positions.get(unicode.name_key(name)) else fail RegisterError.unknown_title(name)
}

// Nobody has changed name, sex or date of birth since `earlier`. Every title that it had keeps its
// name and terms, has stayed or passed as they say, has bound just those that it should, and has
// any change in its history under this date.
spec fn Register.follows_from(self, earlier: Register, date: Date) -> Bool {
  @family.keeps_descents_of(earlier.family)
    and earlier.titles.size <= @titles.size
    and every position, was in earlier.titles {
      @titles[position].name == was.name
        and @titles[position].terms == was.terms
        and @titles[position].has_passed_rightly(@family, was.holder)
        and @titles[position].has_bound_rightly(@family, was)
        and @titles[position].continues_history(@family, was, date)
    }
}

// Since `earlier`, no title has been created, renounced or awarded.
spec fn Register.has_no_title_event_since(self, earlier: Register) -> Bool {
  @titles.size == earlier.titles.size and @keeps_renunciations_and_awards_of(earlier)
}

// Each title that `earlier` had has the same renunciations and awards.
spec fn Register.keeps_renunciations_and_awards_of(self, earlier: Register) -> Bool {
  earlier.titles.size <= @titles.size and every position, was in earlier.titles {
    identical(@titles[position].renunciations, was.renunciations)
      and @titles[position].renounced_branches.renunciations == was.renounced_branches.renunciations
      and @titles[position].awards == was.awards
  }
}

spec fn Register.is_after_creation(self, earlier: Register, date: Date, grant: Grant) -> Bool {
  if @titles.size != earlier.titles.size + 1 { return false }

  title = @titles[earlier.titles.size]
  title.name == grant.title
    and @family.is_called(title.terms.founder, grant.founder)
    and title.terms.rule == grant.rule
    and title.terms.admits_adopted == grant.admits_adopted
    and title.holder == title.terms.founder
    and title.history == [Passing { date, status: :held(title.terms.founder) }]
    and title.renunciations.is_empty()
    and title.renounced_branches.renunciations.is_empty()
    and title.bound.is_empty()
    and title.awards.is_empty()
    and @keeps_renunciations_and_awards_of(earlier)
    and identical(@family, earlier.family)
}

// The named person has renounced the named title, and no other title has changed. A plain
// renunciation has bound nobody.
spec fn Register.is_after_renunciation(
  self,
  earlier: Register,
  date: Date,
  name: Str,
  title_name: Str,
  with_descendants: Bool,
) -> Bool {
  identical(@family, earlier.family)
    and @titles.size == earlier.titles.size
    and every position, was in earlier.titles {
      title = @titles[position]
      if not is_same_name(was.name, title_name) {
        identical(title, was)
      } else {
        title.awards == was.awards
          and every id: PersonId {
            if @family.is_called(id, name) {
              title.renunciations.get(id) == date
                and if with_descendants {
                  title.renounced_branches.renunciations
                    == was.renounced_branches.renunciations
                      + [BranchRenunciation { date, person: id }]
                }
            } else {
              title.renunciations.get(id) == was.renunciations.get(id)
            }
          }
          and if not with_descendants {
            identical(title.renounced_branches, was.renounced_branches)
              and identical(title.bound, was.bound)
          }
      }
    }
}

// The named title was suspended, and now one of its co-heirs holds it. Nothing else has changed.
spec fn Register.is_after_award(
  self,
  earlier: Register,
  date: Date,
  title_name: Str,
  name: Str,
) -> Bool {
  identical(@family, earlier.family)
    and @titles.size == earlier.titles.size
    and (any was in earlier.titles { is_same_name(was.name, title_name) })
    and every position, was in earlier.titles {
      title = @titles[position]
      if is_same_name(was.name, title_name) {
        title.holder is some(person)
          and @family.is_called(person, name)
          and was.has_co_heir(@family, person)
          and title.is_after_award(was, date, person)
      } else {
        identical(title, was)
      }
    }
}

// The facts are those that `earlier` had, with what the event says and no more.
spec fn Register.has_recorded(self, earlier: Register, event: Event) -> Bool {
  match event.occurrence {
    :birth(name, sex, parents) => @family.is_after_birth(
      earlier.family, event.date, name, sex, parents,
    ) and @has_no_title_event_since(earlier)
    :adoption(name, parents) => @family.is_after_adoption(earlier.family, name, parents)
      and @has_no_title_event_since(earlier)
    :death(name) => @family.is_after_death(earlier.family, event.date, name)
      and @has_no_title_event_since(earlier)
    :creation(grant) => @is_after_creation(earlier, event.date, grant)
    :renunciation(name, title) => @is_after_renunciation(earlier, event.date, name, title, false)
    :renunciation_with_descendants(name, title) =>
      @is_after_renunciation(earlier, event.date, name, title, true)
    :award(title, name) => @is_after_award(earlier, event.date, title, name)
  }
}

// Records an event, and fills any vacancy that it makes. An event that's refused changes nothing.
pub fn Register.apply(edit self, event: Event) fails FamilyError | RegisterError {
  claim if succeeds { @follows_from(old self, event.date) } else { identical(self, old self) }
  claim if succeeds { @has_recorded(old self, event) }

  date = event.date
  if @latest is some(latest) and date < latest { fail RegisterError.out_of_order(latest) }

  match event.occurrence {
    :birth(name, sex, parents) => @record_birth(date, name, sex, parents)
    :adoption(name, parents) => @record_adoption(date, name, parents)
    :death(name) => @record_death(date, name)
    :creation(grant) => @record_creation(date, grant)
    :renunciation(name, title) => @record_renunciation(date, name, title, with_descendants: false)
    :renunciation_with_descendants(name, title) =>
      @record_renunciation(date, name, title, with_descendants: true)
    :award(title, name) => @record_award(date, title, name)
  }

  @latest = date
}

fn Register.record_birth(edit self, date: Date, name: Str, sex: Sex, parent_names: [Text]) {
  proved require if @latest is some(latest) { latest <= date }
  claim if succeeds { @follows_from(old self, date) } else { identical(self, old self) }
  claim if succeeds {
    @family.is_after_birth(old @family, date, name, sex, parent_names)
      and @has_no_title_event_since(old self)
  }

  child = @family.people.size
  parents = @family.record_birth(date, name, sex, parent_names)
  @latest = date  // The claim on dates of birth has to hold before this returns to `apply`.
  proof titles_await_child(@titles, old @family, @family, child, parents)
  for edit title in @titles { title.note_arrival(@family, date, child, parents) }
}

fn Register.record_adoption(edit self, date: Date, name: Str, parent_names: [Text]) {
  claim if succeeds { @follows_from(old self, date) } else { identical(self, old self) }
  claim if succeeds {
    @family.is_after_adoption(old @family, name, parent_names)
      and @has_no_title_event_since(old self)
  }

  (child, parents) = @family.record_adoption(name, parent_names)
  proof titles_await_child(@titles, old @family, @family, child, parents)
  for edit title in @titles { title.note_arrival(@family, date, child, parents) }
}

fn Register.record_death(edit self, date: Date, name: Str) {
  proved require if @latest is some(latest) { latest <= date }
  claim if succeeds { @follows_from(old self, date) } else { identical(self, old self) }
  claim if succeeds {
    @family.is_after_death(old @family, date, name) and @has_no_title_event_since(old self)
  }

  person = @family.record_death(date, name)
  proof titles_await_death(@titles, old @family, @family, person)
  for edit title in @titles { title.note_departure(@family, date, person) }
}

fn Register.record_creation(edit self, date: Date, grant: Grant) {
  claim if succeeds { @follows_from(old self, date) } else { identical(self, old self) }
  claim if succeeds { @is_after_creation(old self, date, grant) }

  check_name(grant.title)

  key = unicode.name_key(grant.title)
  if @title_positions.has(key) { fail RegisterError.title_exists(grant.title) }

  founder = @family.find_living(grant.founder)
  terms = Terms { founder, rule: grant.rule, admits_adopted: grant.admits_adopted }
  proof titles_bind_nobody(@titles, @family)
  @title_positions[key] = @titles.size
  @titles.push(Title(date, grant.title, terms))
}

fn Register.record_renunciation(
  edit self,
  date: Date,
  name: Str,
  title_name: Str,
  with_descendants: Bool,
) {
  claim if succeeds { @follows_from(old self, date) } else { identical(self, old self) }
  claim if succeeds {
    @is_after_renunciation(old self, date, name, title_name, with_descendants)
  }

  person = @family.find_living(name)
  position = @find_title(title_name)
  title = @titles[position]
  if title.renunciations.has(person) { fail RegisterError.already_renounced(name, title_name) }
  if with_descendants and not title.renounced_branches.can_add(@family, title.terms, person) {
    fail RegisterError.not_qualified(name, title_name)
  }

  proof titles_bind_nobody(@titles, @family)
  if with_descendants {
    @titles[position].record_branch_renunciation(@family, date, person)
  } else {
    @titles[position].record_renunciation(@family, date, person)
  }
}

fn Register.record_award(edit self, date: Date, title_name: Str, name: Str) {
  claim if succeeds { @follows_from(old self, date) } else { identical(self, old self) }
  claim if succeeds { @is_after_award(old self, date, title_name, name) }

  position = @find_title(title_name)
  co_heirs = match @titles[position].status(@family) {
    :held(holder) => fail RegisterError.title_is_held(title_name, @family.people[holder].name)
    :extinct => fail RegisterError.title_is_extinct(title_name)
    :suspended(among) => among
  }

  person = @family.find(name)
  if not co_heirs.has(person) {
    names = co_heirs.map(heir => @family.people[heir].name)
    fail RegisterError.not_a_co_heir(name, title_name, names)
  }

  proof titles_bind_nobody(@titles, @family)
  spec was = @titles[position]
  proof is_one_of_several(was, @family, person)
  @titles[position].record_award(date, person)
  proof award_is_right(@titles[position], was, @family, date, person)
}

// What `Register.apply` failed with.
pub type Refusal = family(FamilyError) | register(RegisterError)

// `position` is the event's place in the list that `replay` was given. `reason` is `cause` in
// words.
pub data RefusedEvent { position: Size, reason: Text, cause: Refusal }

// Applies the events by date, and those of one day in the order given. Returns the register as it
// stood at the end of the day `until`, or after the last event. Later events are still checked,
// since one that's refused may be a sign of a wrong date.
pub fn replay(events: [Event], until: Date? = none) -> Register {
  var register = Register(), snapshot: Register? = none
  positions = List.filled_by(events.size, position => position)
  for position in positions.sorted_by(position => events[position].date) {
    event = events[position]
    if snapshot is none and until is some(last_day) and event.date > last_day {
      snapshot = register
    }

    register.apply(event) catch e {
      cause: Refusal = match e {
        FamilyError(error) => :family(error)
        RegisterError(error) => :register(error)
      }

      fail RefusedEvent { position, reason: "{e}", cause }
    }
  }

  snapshot else register
}
