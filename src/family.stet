// The people in a register, and who is whose child. This module knows nothing about titles.
import time { Date, days_between }
import unicode

// A person's position in `Family.people`. People are added as they're born, so of two people the
// one with the lower id is the elder, even if they're twins.
pub type PersonId = Size

pub type Sex = male | female

const max_days_after_fathers_death = 365

pub type Person {
  pub readonly name: Text,
  pub readonly sex: Sex,
  pub readonly died: Date? = none,
  pub readonly children: List<PersonId> = [],
  pub readonly adopted: List<PersonId> = [],  // Those of `children` that this person adopted.
}
  claim is_legible(@name)

  // The children are in order of age.
  claim every later in 0..@children.size {
    every earlier in 0..later { @children[earlier] <= @children[later] }
  }
  claim every child in @adopted { @children.has(child) }

pub fn Person.is_alive(self) -> Bool { @died is none }

spec fn Person.has_child_by_birth(self, child: PersonId) -> Bool {
  @children.has(child) and not @adopted.has(child)
}

// If this is a man who has died, it was no more than 365 days before the date.
spec fn Person.allows_birth_on(self, date: Date) -> Bool {
  if @sex == :male and @died is some(died) { days_between(died, date) <= 365 }
}

fn Person.add_child(edit self, child: PersonId, is_adopted: Bool) {
  claim @name == old @name and @sex == old @sex and @died == old @died
  claim every id: PersonId {
    @children.has(id) == (id == child or (old @children).has(id))
  }

  claim every id: PersonId {
    @adopted.has(id) == (id == child and is_adopted or (old @adopted).has(id))
  }

  @children.insert(@children.partition_point(other => other < child), child)
  if is_adopted { @adopted.push(child) }
}

// Someone's parents, by birth or adoption. The first two are kept in place. A list for each person
// would be allocated among the lists of children, and spreading those out slows every search.
type Parents = unknown | one([PersonId; 1]) | two([PersonId; 2]) | more(List<PersonId>)

fn Parents.ids(self) -> [PersonId] {
  match self {
    :unknown => []
    :one(ids) => ids[..]
    :two(ids) => ids[..]
    :more(ids) => ids[..]
  }
}

fn Parents.extend(edit self, added: [PersonId]) {
  claim every id: PersonId {
    @ids().has(id) == (added.has(id) or (old self).ids().has(id))
  }

  for parent in added {
    match edit self {
      :unknown => self = :one([parent])
      :one(ids) => self = :two([ids[0], parent])
      :two(ids) => self = :more([ids[0], ids[1], parent])
      :more(ids) => ids.push(parent)
    }
  }
}

pub type FamilyError =
  | unknown_person(Text)
  | name_is_taken(Text)
  | unprintable_name
  | blank_name
  | is_dead(Text)
  | already_a_parent(parent: Text, child: Text)
  | adopter_is_not_older(parent: Text, child: Text)
  | father_died_too_early(father: Text, died: Date)
  | two_fathers(one: Text, other: Text)
  | two_mothers(one: Text, other: Text)
  | wrong_adopter_count(Size)

FamilyError is Shown {
  fn text(self) -> Text {
    match self {
      :unknown_person(name) => "{name} hasn't been born by then"
      :name_is_taken(name) => "there's already someone named {name}"
      :unprintable_name => "there's a control character in a name"
      :blank_name => "a name can't be blank"
      :is_dead(name) => "{name} is dead by then"
      :already_a_parent(parent, child) => "{parent} is already a parent of {child}"
      :adopter_is_not_older(parent, child) => "{parent} has to be older than {child} to adopt them"
      :father_died_too_early(father, died) =>
        "{father} died on {died}, more than {max_days_after_fathers_death} days before this birth"
      :two_fathers(one, other) => "{one} and {other} can't both be the father"
      :two_mothers(one, other) => "{one} and {other} can't both be the mother"
      :wrong_adopter_count(count) => "an adoption needs one or two adopters, but this has {count}"
    }
  }
}

// Names are printed, and a control character in one could forge a line of a report.
pub fn is_printable(name: Str) -> Bool { not name.chars.any(c => c.is_unsafe_to_print()) }

// The name shows up in a report, and can't disturb the rest of it.
pub spec fn is_legible(name: Str) -> Bool {
  not name.is_blank() and not name.chars.any(c => c.is_unsafe_to_print())
}

// Refuses a name that a person or a title can't be given.
pub fn check_name(name: Str) {
  claim succeeds == is_legible(name)

  if not is_printable(name) { fail FamilyError.unprintable_name }
  if name.is_blank() { fail FamilyError.blank_name }
}

// Each method that's refused leaves the family as it was.
pub type Family {
  pub readonly people: List<Person> = [],

  // These are by id, since inside a Person they'd slow every search. Only claims read the first.
  birth_dates: List<Date> = [],
  parents: List<Parents> = [],

  ids: Map<Text, PersonId> = Map(),  // The keys come from `unicode.name_key`.
}
  // Every child is younger than their parent, so nobody is their own ancestor.
  claim every parent, person in @people {
    every child in person.children { parent < child < @people.size }
  }
  claim @birth_dates.size == @people.size and has_no_late_birth(@people, @birth_dates)
  claim has_no_rival_parents(@people)
  claim @parents.size == @people.size and lists_parents(@people, @parents)
  // A name finds the person who has it, and nobody else.
  claim every key, id in @ids { id < @people.size and key_of(@people[id].name) == key }
  claim every id, person in @people { key_of(person.name) is some(key) and @ids.get(key) == id }

// Nobody was born more than 365 days after their father's death.
spec fn has_no_late_birth(people: [Person], birth_dates: [Date]) -> Bool {
  opaque

  every parent in people {
    every child, born in birth_dates {
      if parent.has_child_by_birth(child) { parent.allows_birth_on(born) }
    }
  }
}

// Nobody has more than one father or more than one mother by birth.
spec fn has_no_rival_parents(people: [Person]) -> Bool {
  opaque

  every id, one in people {
    every other_id, other in people {
      every child: PersonId {
        if one.has_child_by_birth(child) and other.has_child_by_birth(child) {
          id == other_id or one.sex != other.sex
        }
      }
    }
  }
}

spec fn lists_parents(people: [Person], parents: [Parents]) -> Bool {
  opaque

  every child, listed in parents {
    every id: PersonId {
      listed.ids().has(id) == (id < people.size and people[id].children.has(child))
    }
  }
}

// This is optional only so that a type's claim can call it.
pub fn key_of(name: Str) -> Text? { unicode.name_key(name) }

pub spec fn is_same_name(one: Str, other: Str) -> Bool { key_of(one) == key_of(other) }

pub spec fn Family.is_called(self, id: PersonId, name: Str) -> Bool {
  id < @people.size and is_same_name(@people[id].name, name)
}

pub spec fn Family.is_among(self, id: PersonId, names: [Text]) -> Bool {
  any name in names { @is_called(id, name) }
}

internal spec fn Family.is_all_born_by(self, date: Date) -> Bool {
  every born in @birth_dates { born <= date }
}

pub type Link = by_birth | by_adoption

internal spec fn Family.link(self, parent: PersonId, child: PersonId) -> Link? {
  if parent >= @people.size or not @people[parent].children.has(child) { return none }
  if @people[parent].adopted.has(child) { :by_adoption } else { :by_birth }
}

// The person is the ancestor, or descends from them by any births or adoptions. A title's branches
// are narrower, since they follow only the links that its terms allow.
pub spec fn Family.descends_from(self, person: PersonId, ancestor: PersonId) -> Bool {
  claim if result { ancestor <= person }
  decreases person

  person == ancestor or any parent in 0..person {
    @link(parent, person) is not none and @descends_from(parent, ancestor)
  }
}

// This is only here for other projects' claims, which may use the older name.
pub spec fn Family.is_in_branch(self, person: PersonId, ancestor: PersonId) -> Bool {
  @descends_from(person, ancestor)
}

// Since `earlier`, the child has gained this link to each parent named, and no other has changed.
internal spec fn Family.has_new_links(
  self,
  earlier: Family,
  parent_names: [Text],
  child: PersonId,
  link: Link,
) -> Bool {
  every parent: PersonId {
    every other: PersonId {
      if other == child and earlier.is_among(parent, parent_names) {
        earlier.link(parent, other) is none and @link(parent, other) == link
      } else {
        @link(parent, other) == earlier.link(parent, other)
      }
    }
  }
}

// Nobody has left the family or lost a child since `earlier`.
pub spec fn Family.keeps_descents_of(self, earlier: Family) -> Bool {
  earlier.people.size <= @people.size and every id, was in earlier.people {
    @people[id].name == was.name
      and @people[id].sex == was.sex
      and @birth_dates[id] == earlier.birth_dates[id]
      and every child in was.children {
        @people[id].children.has(child) and @people[id].adopted.has(child) == was.adopted.has(child)
      }
  }
}

pub spec fn Family.has_same_deaths_as(self, earlier: Family) -> Bool {
  earlier.people.size <= @people.size
    and every id, was in earlier.people { @people[id].died == was.died }
}

// Since `earlier`, only `parents` have gained a child, and only `dying` has died.
pub spec fn Family.has_changed_only(
  self,
  earlier: Family,
  parents: [PersonId],
  dying: PersonId?,
) -> Bool {
  earlier.people.size <= @people.size and every id, was in earlier.people {
    (@people[id].died is none) == (was.died is none and dying != id)
      and (parents.has(id) or every child: PersonId { @link(id, child) == earlier.link(id, child) })
  }
}

// The parents have the child, and no other link has changed since `earlier`.
pub spec fn Family.has_linked_only(
  self,
  earlier: Family,
  child: PersonId,
  parents: [PersonId],
) -> Bool {
  (every parent in parents { @link(parent, child) is not none }) and every parent: PersonId {
    every other: PersonId {
      other == child and parents.has(parent) or @link(parent, other) == earlier.link(parent, other)
    }
  }
}

internal fn Family.new() -> Family { Family {} }

pub fn Family.find(self, name: Str) -> PersonId fails FamilyError {
  claim every id: PersonId { @is_called(id, name) == (succeeds and id == result) }

  @ids.get(unicode.name_key(name)) else fail FamilyError.unknown_person(name)
}

// Returns the child's parents, by birth or adoption.
internal fn Family.parents_of(self, child: PersonId) -> [PersonId] {
  claim every parent: PersonId { result.has(parent) == (@link(parent, child) is not none) }

  @parents[child].ids()
}

internal fn Family.find_living(self, name: Str) -> PersonId {
  claim if succeeds {
    every id: PersonId { @is_called(id, name) == (id == result) }
  }

  claim if succeeds { result < @people.size and @people[result].died is none }

  id = @find(name)
  if not @people[id].is_alive() { fail FamilyError.is_dead(name) }
  id
}

pub spec fn Family.is_after_birth(
  self,
  earlier: Family,
  date: Date,
  name: Str,
  sex: Sex,
  parent_names: [Text],
) -> Bool {
  child = earlier.people.size
  @people.size == child + 1
    and @people[child].name == name
    and @people[child].sex == sex
    and @birth_dates[child] == date
    and @people[child].died is none
    and @has_same_deaths_as(earlier)
    and @has_new_links(earlier, parent_names, child, :by_birth)
}

// Births have to be recorded in the order that they happened. Returns the parents' ids.
internal fn Family.record_birth(
  edit self,
  date: Date,
  name: Str,
  sex: Sex,
  parent_names: [Text],
) -> List<PersonId> {
  claim @keeps_descents_of(old self) and @has_same_deaths_as(old self)
  claim if succeeds {
    @is_after_birth(old self, date, name, sex, parent_names)
      and @has_linked_only(old self, (old @people).size, result)
      and every id: PersonId { result.has(id) == (old self).is_among(id, parent_names) }
  }

  claim if fails { identical(self, old self) }

  check_name(name)

  key = unicode.name_key(name)
  if @ids.has(key) { fail FamilyError.name_is_taken(name) }

  var parents = List<PersonId>()
  for done, parent_name in parent_names {
    invariant every id: PersonId { parents.has(id) == @is_among(id, parent_names[..done]) }

    // The parents are already in the family, and so are older than the child.
    invariant every id in parents { id < @people.size and @people[id].allows_birth_on(date) }
    invariant parents.size == done and @differ_in_sex(parents)

    parent = @find(parent_name)
    if parents.has(parent) { fail FamilyError.already_a_parent(parent_name, name) }

    // This also refuses any third parent.
    role = @people[parent].sex
    if parents.find_where(other => @people[other].sex == role) is some(at) {
      fail match role {
        :male => FamilyError.two_fathers(parent_names[at], parent_name)
        :female => FamilyError.two_mothers(parent_names[at], parent_name)
      }
    }

    check_birth_date(date, @people[parent], parent_name)
    parents.push(parent)
  }

  child = @people.size
  @people.push(Person { name, sex })
  @birth_dates.push(date)
  @parents.push(:unknown)
  @ids[key] = child
  @add_links(parents, child, :by_birth)

  parents
}

spec fn Family.differ_in_sex(self, ids: [PersonId]) -> Bool {
  every one in ids {
    one < @people.size and every other in ids {
      one == other or other < @people.size and @people[one].sex != @people[other].sex
    }
  }
}

fn Family.add_links(edit self, parents: [PersonId], child: PersonId, link: Link) {
  proved require child < @people.size
  proved require every parent in parents { parent < child and @link(parent, child) is none }
  proved require if link == :by_birth {
    @differ_in_sex(parents)
      and (every person in @people { not person.children.has(child) })
      and every parent in parents { @people[parent].allows_birth_on(@birth_dates[child]) }
  }

  claim @people.size == (old @people).size and identical(@ids, old @ids)
  claim @keeps_descents_of(old self) and @has_same_deaths_as(old self)
  claim every parent: PersonId {
    every other: PersonId {
      @link(parent, other)
        == if other == child and parents.has(parent) {
          link
        } else {
          (old self).link(parent, other)
        }
    }
  }

  for done, parent in parents {
    invariant every id, was in old @people {
      every other: PersonId {
        is_new = other == child and parents[..done].has(id)
        @people[id].children.has(other) == (is_new or was.children.has(other))
          and @people[id].adopted.has(other)
            == (is_new and link == :by_adoption or was.adopted.has(other))
      }
    }

    @people[parent].add_child(child, is_adopted: link == :by_adoption)
  }

  @parents[child].extend(parents)
}

// A child may be born for a time after the father's death, or on the day of the mother's.
fn check_birth_date(date: Date, parent: Person, parent_name: Str) {
  died = parent.died else return
  match parent.sex {
    :male if days_between(died, date) > max_days_after_fathers_death =>
      fail FamilyError.father_died_too_early(parent_name, died)
    :female if date > died => fail FamilyError.is_dead(parent_name)
    else => {}
  }
}

pub spec fn Family.is_after_adoption(
  self,
  earlier: Family,
  name: Str,
  parent_names: [Text],
) -> Bool {
  1 <= parent_names.size <= 2
    and @people.size == earlier.people.size
    and @has_same_deaths_as(earlier)
    and any child in 0..@people.size {
      earlier.is_called(child, name) and @has_new_links(earlier, parent_names, child, :by_adoption)
    }
}

// Returns the child's id, and the adopters'.
internal fn Family.record_adoption(
  edit self,
  name: Str,
  parent_names: [Text],
) -> (PersonId, List<PersonId>) {
  claim @keeps_descents_of(old self) and @has_same_deaths_as(old self)
  claim if succeeds {
    @is_after_adoption(old self, name, parent_names)
      and @has_linked_only(old self, result.0, result.1)
      and every id: PersonId { result.1.has(id) == (old self).is_among(id, parent_names) }
  }

  claim if fails { identical(self, old self) }

  if parent_names.size is not 1 | 2 { fail FamilyError.wrong_adopter_count(parent_names.size) }

  child = @find_living(name)

  var parents = List<PersonId>()
  for done, parent_name in parent_names {
    invariant every id: PersonId { parents.has(id) == @is_among(id, parent_names[..done]) }

    // Each adopter is older than the child, and isn't yet their parent.
    invariant every id in parents { id < child and not @people[id].children.has(child) }

    parent = @find_living(parent_name)
    if parent >= child { fail FamilyError.adopter_is_not_older(parent_name, name) }
    if parents.has(parent) or @people[parent].children.has(child) {
      fail FamilyError.already_a_parent(parent_name, name)
    }

    parents.push(parent)
  }

  @add_links(parents, child, :by_adoption)

  (child, parents)
}

pub spec fn Family.is_after_death(self, earlier: Family, date: Date, name: Str) -> Bool {
  @people.size == earlier.people.size and every id, was in earlier.people {
    @people[id].died == (if earlier.is_called(id, name) { date } else { was.died })
      and @people[id].children == was.children
      and @people[id].adopted == was.adopted
  }
}

// Returns the id of the person who died.
internal fn Family.record_death(edit self, date: Date, name: Str) -> PersonId {
  proved require @is_all_born_by(date)
  claim @keeps_descents_of(old self)
  claim if succeeds { @is_after_death(old self, date, name) }
  claim if succeeds {
    every id, was in (old self).people {
      @people[id].died == if id == result { date } else { was.died }
    }
  }

  claim if fails { identical(self, old self) }

  id = @find_living(name)
  @people[id].died = date
  id
}
