// A title's terms: where it starts, who may inherit it, and which child comes first.
import ./family { Family, Person, PersonId, Sex }

pub table Rule    | word: Str         | admits_women: Bool | prefers_sons: Bool | shares: Bool {
  eldest_first    | "eldest-first"    | true               | false              | false
  sons_first      | "sons-first"      | true               | true               | false
  males_only      | "males-only"      | false              | true               | false
  daughters_share | "daughters-share" | true               | true               | true
}

// The founder is qualified whatever the rule, so a woman may found a title that passes only to men.
pub data Terms { founder: PersonId, rule: Rule, admits_adopted: Bool = false }

// The terms as if this person had founded the title, which is how it goes down an award's branch.
pub fn Terms.founded_by(self, person: PersonId) -> Terms {
  // Claims call this too, so a slip here wouldn't otherwise show.
  claim result.founder == person and result.rule == @rule
  claim result.admits_adopted == @admits_adopted

  Terms { ..self, founder: person }
}

// Says whether a child of this sex comes after every brother, whatever their ages.
pub fn Rule.defers(self, sex: Sex) -> Bool { @prefers_sons and sex == :female }

pub fn Rule.admits(self, sex: Sex) -> Bool { @admits_women or sex == :male }

// Says whether siblings of this sex inherit together, and not one after another.
pub fn Rule.is_shared_by(self, sex: Sex) -> Bool { @shares and sex == :female }

// The spec functions below give the rules for claims to use. They don't read the table's columns,
// so that a slip there can't go unnoticed.

// The terms let the title pass from this parent to this child, or through the child.
pub spec fn Terms.passes(self, family: Family, parent: PersonId, child: PersonId) -> Bool {
  parent < child < family.people.size
    and family.people[parent].children.has(child)
    and (@admits_adopted or not family.people[parent].adopted.has(child))
    and (@rule != :males_only or family.people[child].sex == :male)
}

pub spec fn Terms.qualifies(self, family: Family, person: PersonId) -> Bool {
  decreases person

  person == @founder or any parent in 0..person {
    @passes(family, parent, person) and @qualifies(family, parent)
  }
}

spec fn Terms.follows_brothers(self, family: Family, child: PersonId) -> Bool {
  @rule != :eldest_first and child < family.people.size and family.people[child].sex == :female
}

pub spec fn Terms.is_sharer(self, family: Family, child: PersonId) -> Bool {
  @rule == :daughters_share and @follows_brothers(family, child)
}

// Of two siblings, the branch of `one` has to be exhausted before that of `other` gets anything.
// Sisters who share are equal, and neither outranks the other.
pub spec fn Terms.outranks(self, family: Family, one: PersonId, other: PersonId) -> Bool {
  if @follows_brothers(family, one) {
    @follows_brothers(family, other) and @rule != :daughters_share and one < other
  } else {
    @follows_brothers(family, other) or one < other
  }
}

// The children that the title can pass to: by age, except that a rule may put daughters last.
pub spec fn Terms.ranking(self, family: Family, parent: PersonId) -> [PersonId] {
  claim every child: PersonId { result.has(child) == @passes(family, parent, child) }

  if parent >= family.people.size { return [] }
  admitted = family.people[parent].children.filter(child => @passes(family, parent, child))
  admitted.filter(child => not @follows_brothers(family, child))
    + admitted.filter(child => @follows_brothers(family, child))
}

// Says whether the title can pass to or through this one of the parent's children.
internal fn Terms.admits_child(self, family: Family, parent: Person, child: PersonId) -> Bool {
  @rule.admits(family.people[child].sex) and (@admits_adopted or not parent.adopted.has(child))
}

// Returns the children that the title can pass to or through, in the order of their claims.
internal fn Terms.ranked_children(self, family: Family, parent: PersonId) -> List<PersonId> {
  claim result == @ranking(family, parent)

  person = family.people[parent]
  admitted = person.children.filter(child => @admits_child(family, person, child))
  admitted.filter(child => not @rule.defers(family.people[child].sex))
    + admitted.filter(child => @rule.defers(family.people[child].sex))
}

// A family only grows, so whoever was qualified still is.
pub proof fn stays_qualified(terms: Terms, earlier: Family, later: Family, person: PersonId) {
  require later.keeps_descents_of(earlier), terms.qualifies(earlier, person)
  claim terms.qualifies(later, person)
  decreases person

  prove every parent in 0..person {
    if terms.passes(earlier, parent, person) and terms.qualifies(earlier, parent) {
      terms.passes(later, parent, person) and terms.qualifies(later, parent)
    }
  } by {
    stays_qualified(terms, earlier, later, parent)
  }
}

// Each child in a ranking outranks those after them, unless they're sisters who share.
pub proof fn ranking_is_ordered(terms: Terms, family: Family, parent: PersonId) {
  spec ranked = terms.ranking(family, parent)
  claim every later in 0..ranked.size {
    every earlier in 0..later {
      ranked[earlier] == ranked[later]
        or terms.outranks(family, ranked[earlier], ranked[later])
        or terms.is_sharer(family, ranked[earlier]) and terms.is_sharer(family, ranked[later])
    }
  }
}

// Whoever is in the branch of someone who is qualified is qualified too.
pub proof fn qualifies_through(terms: Terms, family: Family, head: PersonId, person: PersonId) {
  require terms.qualifies(family, head), terms.founded_by(head).qualifies(family, person)
  claim terms.qualifies(family, person)
  decreases person

  prove every parent in 0..person {
    if terms.founded_by(head).qualifies(family, parent) { terms.qualifies(family, parent) }
  } by {
    qualifies_through(terms, family, head, parent)
  }
}
