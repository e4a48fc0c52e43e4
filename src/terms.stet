// A title's terms: where it starts, who may inherit it, and which child comes first.
import ./family { Family, PersonId, Sex }

pub table Rule    | word: Str         | admits_women: Bool | prefers_sons: Bool | shares: Bool {
  eldest_first    | "eldest-first"    | true               | false              | false
  sons_first      | "sons-first"      | true               | true               | false
  males_only      | "males-only"      | false              | true               | false
  daughters_share | "daughters-share" | true               | true               | true
}

// The founder is qualified whatever the rule, so a woman may found a title that passes only to men.
pub data Terms { founder: PersonId, rule: Rule, admits_adopted: Bool = false }

// Among siblings, a lower priority comes first, and age decides between equals.
pub fn Rule.priority(self, sex: Sex) -> Int {
  if @prefers_sons and sex == :female { 1 } else { 0 }
}

pub fn Rule.admits(self, sex: Sex) -> Bool { @admits_women or sex == :male }

// Says whether siblings of this sex inherit together, and not one after another.
pub fn Rule.is_shared_by(self, sex: Sex) -> Bool { @shares and sex == :female }

// Returns the children that the title can pass to or through, in the order of their claims.
pub fn Terms.ranked_children(self, family: Family, parent: PersonId) -> List<PersonId> {
  var children = copy family.people[parent].born_children
  if @admits_adopted { children.extend(family.people[parent].adopted_children) }
  children.retain(child => @rule.admits(family.people[child].sex))
  children.sort_by(child => (@rule.priority(family.people[child].sex), child))
  children
}
