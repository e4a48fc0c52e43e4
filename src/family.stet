// The people in a register, and who is whose child. This module knows nothing about titles.
import time { Date }
import unicode

// A person's position in `Family.people`. People are added as they're born, so of two people the
// one with the lower id is the elder, even if they're twins.
pub type PersonId = Size

pub type Sex = male | female

pub data Person {
  name: Text,
  sex: Sex,
  died: Date? = none,
  born_children: List<PersonId> = [],
  adopted_children: List<PersonId> = [],
}

pub fn Person.is_alive(self) -> Bool { @died is none }

// Returns the children by birth, and then those by adoption.
pub fn Person.children(self) -> List<PersonId> { @born_children + @adopted_children }

pub type FamilyError =
  | unknown_person(Text)
  | name_is_taken(Text)
  | is_dead(Text)
  | already_a_parent(parent: Text, child: Text)
  | adopter_is_not_older(parent: Text, child: Text)

FamilyError is Shown {
  fn text(self) -> Text {
    match self {
      :unknown_person(name) => "{name} hasn't been born by then"
      :name_is_taken(name) => "there's already someone named {name}"
      :is_dead(name) => "{name} is dead by then"
      :already_a_parent(parent, child) => "{parent} is already a parent of {child}"
      :adopter_is_not_older(parent, child) => "{parent} has to be older than {child} to adopt them"
    }
  }
}

// Each method that's refused leaves the family as it was.
pub type Family {
  pub readonly people: List<Person> = [],
  ids: Map<Text, PersonId> = Map(),  // The keys come from `unicode.name_key`.
}

pub fn Family.new() -> Family { Family {} }

pub fn Family.find(self, name: Str) -> PersonId {
  @ids.get(unicode.name_key(name)) else fail FamilyError.unknown_person(name)
}

pub fn Family.find_living(self, name: Str) -> PersonId {
  id = @find(name)
  if not @people[id].is_alive() { fail FamilyError.is_dead(name) }
  id
}

// Births have to be recorded in the order that they happened. Returns the parents' ids.
pub fn Family.record_birth(
  edit self,
  date: Date,
  name: Str,
  sex: Sex,
  parent_names: [Text],
) -> List<PersonId> {
  key = unicode.name_key(name)
  if @ids.has(key) { fail FamilyError.name_is_taken(name) }

  var parents = List<PersonId>()
  for parent_name in parent_names {
    parent = @find(parent_name)
    if parents.has(parent) { fail FamilyError.already_a_parent(parent_name, name) }
    if not can_have_child(@people[parent], date) { fail FamilyError.is_dead(parent_name) }
    parents.push(parent)
  }

  child = @people.size
  @people.push(Person { name, sex })
  @ids[key] = child
  for parent in parents { @people[parent].born_children.push(child) }

  parents
}

// A child may be born after the father's death, or on the day of the mother's.
fn can_have_child(parent: Person, date: Date) -> Bool {
  died = parent.died else return true
  parent.sex == :male or date <= died
}

// Returns the adopters' ids.
pub fn Family.record_adoption(edit self, name: Str, parent_names: [Text]) -> List<PersonId> {
  child = @find_living(name)

  var parents = List<PersonId>()
  for parent_name in parent_names {
    parent = @find_living(parent_name)
    if parent >= child { fail FamilyError.adopter_is_not_older(parent_name, name) }
    if parents.has(parent) or @people[parent].children().has(child) {
      fail FamilyError.already_a_parent(parent_name, name)
    }

    parents.push(parent)
  }

  for parent in parents { @people[parent].adopted_children.push(child) }

  parents
}

// Returns the id of the person who died.
pub fn Family.record_death(edit self, date: Date, name: Str) -> PersonId {
  id = @find_living(name)
  @people[id].died = date
  id
}
