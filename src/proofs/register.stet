// Lemmas about one title, carried over to all of a register's.
part of register

proof fn titles_await_child(
  titles: [Title],
  earlier: Family,
  later: Family,
  child: PersonId,
  parents: [PersonId],
) {
  require later.keeps_descents_of(earlier), later.has_changed_only(earlier, parents, none)
  require later.has_linked_only(earlier, child, parents)
  require every title in titles { title.is_settled(earlier) }
  claim every title in titles { title.awaits_child_of(later, child, parents) } by {
    awaits_change(title, earlier, later, child, parents, leaving: none)
  }
}

proof fn titles_await_death(titles: [Title], earlier: Family, later: Family, person: PersonId) {
  require later.keeps_descents_of(earlier),
    later.has_changed_only(earlier, parents: [], dying: person)
  require later.people.size == earlier.people.size
  require every title in titles { title.is_settled(earlier) }
  claim every title in titles { title.awaits(later, person) } by {
    awaits_change(title, earlier, later, child: none, parents: [], leaving: person)
  }
}

// A title that an event leaves alone has nobody to bind.
proof fn titles_bind_nobody(titles: [Title], family: Family) {
  require every title in titles { title.is_settled(family) }
  claim every title in titles { title.has_bound_rightly(family, title) } by {
    binds_nobody(title, title, family)
  }
}
