// The library's entry point. A Register takes a family's events in order, and passes each title
// down as they happen.
import time { Date }
import unicode
import ./family { Family, FamilyError, Sex, is_printable }
import ./terms { Rule, Terms }
import ./title { Title }

pub data Grant { title: Text, founder: Text, rule: Rule, admits_adopted: Bool = false }

pub type Occurrence =
  | birth(name: Text, sex: Sex, parents: List<Text>)
  | adoption(name: Text, parents: List<Text>)
  | death(name: Text)
  | creation(Grant)
  | renunciation(name: Text, title: Text)

pub data Event { date: Date, occurrence: Occurrence }

pub type RegisterError =
  | out_of_order(latest: Date)
  | unknown_title(Text)
  | title_exists(Text)
  | already_renounced(name: Text, title: Text)

RegisterError is Shown {
  fn text(self) -> Text {
    match self {
      :out_of_order(latest) => "the register has already reached {latest}"
      :unknown_title(title) => "no title named {title} has been created by then"
      :title_exists(title) => "there's already a title named {title}"
      :already_renounced(name, title) => "{name} has already renounced {title}"
    }
  }
}

pub type Register {
  pub readonly family: Family,
  pub readonly titles: List<Title> = [],  // These are in order of creation.
  pub readonly latest: Date? = none,
  title_positions: Map<Text, Size> = Map(),  // The keys come from `unicode.name_key`.
}
  // Every holder is alive, is qualified under the title's terms, and hasn't renounced it.
  claim every title in @titles { title.is_rightly_held(@family) }

pub fn Register.new() -> Register { Register { family: Family() } }

// Returns the title's position in `titles`.
pub fn Register.find_title(self, name: Str) -> Size {
  @title_positions.get(unicode.name_key(name)) else fail RegisterError.unknown_title(name)
}

// Every title that `earlier` had keeps its terms, and has stayed or passed as they say.
spec fn Register.follows_from(self, earlier: Register) -> Bool {
  earlier.titles.size <= @titles.size and every position, was in earlier.titles {
    @titles[position].terms == was.terms
      and @titles[position].has_passed_rightly(@family, was.holder)
  }
}

// Records an event, and fills any vacancy that it makes. An event that's refused, with a
// FamilyError or a RegisterError, changes nothing.
pub fn Register.apply(edit self, event: Event) {
  claim if succeeds { @follows_from(old self) } else { identical(self, old self) }

  date = event.date
  if @latest is some(latest) and date < latest { fail RegisterError.out_of_order(latest) }

  match event.occurrence {
    :birth(name, sex, parents) => @record_birth(date, name, sex, parents)
    :adoption(name, parents) => @record_adoption(date, name, parents)
    :death(name) => @record_death(date, name)
    :creation(grant) => @record_creation(date, grant)
    :renunciation(name, title) => @record_renunciation(date, name, title)
  }

  @latest = date
}

fn Register.record_birth(edit self, date: Date, name: Str, sex: Sex, parent_names: [Text]) {
  claim if succeeds { @follows_from(old self) } else { identical(self, old self) }

  parents = @family.record_birth(date, name, sex, parent_names)
  proof holders_stay_qualified(@titles, old @family, @family)
  for edit title in @titles { title.note_arrival(@family, date, parents) }
}

fn Register.record_adoption(edit self, date: Date, name: Str, parent_names: [Text]) {
  claim if succeeds { @follows_from(old self) } else { identical(self, old self) }

  parents = @family.record_adoption(name, parent_names)
  proof holders_stay_qualified(@titles, old @family, @family)
  for edit title in @titles { title.note_arrival(@family, date, parents) }
}

fn Register.record_death(edit self, date: Date, name: Str) {
  claim if succeeds { @follows_from(old self) } else { identical(self, old self) }

  person = @family.record_death(date, name)
  proof holders_stay_qualified(@titles, old @family, @family)
  for edit title in @titles { title.note_departure(@family, date, person) }
}

proof fn holders_stay_qualified(titles: [Title], earlier: Family, later: Family) {
  require later.keeps_descents_of(earlier), every title in titles { title.is_rightly_held(earlier) }
  claim every title in titles {
    if title.holder is some(holder) { title.terms.qualifies(later, holder) }
  } by {
    if title.holder is some(holder) { terms.stays_qualified(title.terms, earlier, later, holder) }
  }
}

fn Register.record_creation(edit self, date: Date, grant: Grant) {
  claim if succeeds { @follows_from(old self) } else { identical(self, old self) }

  if not is_printable(grant.title) { fail FamilyError.unprintable_name }

  key = unicode.name_key(grant.title)
  if @title_positions.has(key) { fail RegisterError.title_exists(grant.title) }

  founder = @family.find_living(grant.founder)
  terms = Terms { founder, rule: grant.rule, admits_adopted: grant.admits_adopted }
  @title_positions[key] = @titles.size
  @titles.push(Title(date, grant.title, terms))
}

fn Register.record_renunciation(edit self, date: Date, name: Str, title_name: Str) {
  claim if succeeds { @follows_from(old self) } else { identical(self, old self) }

  person = @family.find_living(name)
  position = @find_title(title_name)
  if @titles[position].renunciations.has(person) {
    fail RegisterError.already_renounced(name, title_name)
  }

  @titles[position].record_renunciation(@family, date, person)
}

// `position` is the event's place in the list that `replay` was given.
pub data RefusedEvent { position: Size, reason: Text }

// Applies the events by date, and those of one day in the order given. Returns the register as it
// stood at the end of the day `until`, or after the last event. Later events are still checked,
// since one that's refused may be a sign of a wrong date.
pub fn replay(events: [Event], until: Date? = none) -> Register {
  var register = Register(), snapshot: Register? = none
  positions = List.filled_by(events.size, position => position)
  for position in positions.sorted_by(position => events[position].date) {
    event = events[position]
    if snapshot is none and until is some(last_day) and event.date > last_day {
      snapshot = register
    }

    register.apply(event) catch e { fail RefusedEvent { position, reason: "{e}" } }
  }

  snapshot else register
}
