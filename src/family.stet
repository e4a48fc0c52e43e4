// The people in a register, and who is whose child. This module knows nothing about titles.
import time { Date }
import unicode

// A person's position in `Family.people`. People are added as they're born, so of two people the
// one with the lower id is the elder, even if they're twins.
pub type PersonId = Size

pub type Sex = male | female

pub type Person {
  pub readonly name: Text,
  pub readonly sex: Sex,
  pub readonly died: Date? = none,
  pub readonly children: List<PersonId> = [],
  pub readonly adopted: List<PersonId> = [],  // Those of `children` that this person adopted.
}
  // The children are in order of age.
  claim every later in 0..@children.size {
    every earlier in 0..later { @children[earlier] <= @children[later] }
  }

pub fn Person.is_alive(self) -> Bool { @died is none }

fn Person.add_child(edit self, child: PersonId, is_adopted: Bool) {
  claim @sex == old @sex and @died == old @died
  claim every id: PersonId {
    @children.has(id) == (id == child or (old @children).has(id))
  }

  claim every id: PersonId {
    if id != child { @adopted.has(id) == (old @adopted).has(id) }
  }

  @children.insert(@children.partition_point(other => other < child), child)
  if is_adopted { @adopted.push(child) }
}

pub type FamilyError =
  | unknown_person(Text)
  | name_is_taken(Text)
  | unprintable_name
  | is_dead(Text)
  | already_a_parent(parent: Text, child: Text)
  | adopter_is_not_older(parent: Text, child: Text)

FamilyError is Shown {
  fn text(self) -> Text {
    match self {
      :unknown_person(name) => "{name} hasn't been born by then"
      :name_is_taken(name) => "there's already someone named {name}"
      :unprintable_name => "there's a control character in a name"
      :is_dead(name) => "{name} is dead by then"
      :already_a_parent(parent, child) => "{parent} is already a parent of {child}"
      :adopter_is_not_older(parent, child) => "{parent} has to be older than {child} to adopt them"
    }
  }
}

// Names are printed, and a control character in one could forge a line of a report.
pub fn is_printable(name: Str) -> Bool { not name.chars.any(c => c.is_unsafe_to_print()) }

// Each method that's refused leaves the family as it was.
pub type Family {
  pub readonly people: List<Person> = [],
  ids: Map<Text, PersonId> = Map(),  // The keys come from `unicode.name_key`.
}
  // Every child is younger than their parent, so nobody is their own ancestor.
  claim every parent, person in @people {
    every child in person.children { parent < child < @people.size }
  }
  claim every _, id in @ids { id < @people.size }

// Nobody has left the family or lost a child since `earlier`.
pub spec fn Family.keeps_descents_of(self, earlier: Family) -> Bool {
  earlier.people.size <= @people.size and every id, was in earlier.people {
    @people[id].sex == was.sex and every child in was.children {
      @people[id].children.has(child) and @people[id].adopted.has(child) == was.adopted.has(child)
    }
  }
}

pub spec fn Family.has_same_deaths_as(self, earlier: Family) -> Bool {
  earlier.people.size <= @people.size
    and every id, was in earlier.people { @people[id].died == was.died }
}

pub fn Family.new() -> Family { Family {} }

pub fn Family.find(self, name: Str) -> PersonId {
  @ids.get(unicode.name_key(name)) else fail FamilyError.unknown_person(name)
}

pub fn Family.find_living(self, name: Str) -> PersonId {
  id = @find(name)
  if not @people[id].is_alive() { fail FamilyError.is_dead(name) }
  id
}

// Births have to be recorded in the order that they happened. Returns the parents' ids.
pub fn Family.record_birth(
  edit self,
  date: Date,
  name: Str,
  sex: Sex,
  parent_names: [Text],
) -> List<PersonId> {
  claim @keeps_descents_of(old self) and @has_same_deaths_as(old self)
  claim if fails { identical(self, old self) }

  if not is_printable(name) { fail FamilyError.unprintable_name }

  key = unicode.name_key(name)
  if @ids.has(key) { fail FamilyError.name_is_taken(name) }

  var parents = List<PersonId>()
  for parent_name in parent_names {
    // The parents are already in the family, and so are older than the child.
    invariant every id in parents { id < @people.size }

    parent = @find(parent_name)
    if parents.has(parent) { fail FamilyError.already_a_parent(parent_name, name) }
    if not can_have_child(@people[parent], date) { fail FamilyError.is_dead(parent_name) }
    parents.push(parent)
  }

  child = @people.size
  @people.push(Person { name, sex })
  @ids[key] = child
  for parent in parents { @people[parent].add_child(child, is_adopted: false) }

  parents
}

// A child may be born after the father's death, or on the day of the mother's.
fn can_have_child(parent: Person, date: Date) -> Bool {
  died = parent.died else return true
  parent.sex == :male or date <= died
}

// Returns the adopters' ids.
pub fn Family.record_adoption(edit self, name: Str, parent_names: [Text]) -> List<PersonId> {
  claim @keeps_descents_of(old self) and @has_same_deaths_as(old self)
  claim if fails { identical(self, old self) }

  child = @find_living(name)

  var parents = List<PersonId>()
  for parent_name in parent_names {
    invariant every id in parents { id < child and not @people[id].children.has(child) }

    parent = @find_living(parent_name)
    if parent >= child { fail FamilyError.adopter_is_not_older(parent_name, name) }
    if parents.has(parent) or @people[parent].children.has(child) {
      fail FamilyError.already_a_parent(parent_name, name)
    }

    parents.push(parent)
  }

  for parent in parents { @people[parent].add_child(child, is_adopted: true) }

  parents
}

// Returns the id of the person who died.
pub fn Family.record_death(edit self, date: Date, name: Str) -> PersonId {
  claim @keeps_descents_of(old self)
  claim if succeeds {
    every id, was in (old self).people {
      @people[id].died == if id == result { date } else { was.died }
    }
  }

  claim if fails { identical(self, old self) }

  id = @find_living(name)
  @people[id].died = date
  id
}
