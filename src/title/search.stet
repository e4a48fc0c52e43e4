// What a title that nobody holds remembers of its last search for heirs. That saves searching the
// family again after most events. A title that's held remembers nothing.
part of title

// While two `co_heirs` are left, the suspension goes on, unless someone `ahead` gets a child, and
// isn't in a renounced branch.
type Search {
  // These are the heirs that it found, less those who have since died, renounced or been bound.
  co_heirs: Set<PersonId> = Set(),

  // These would have come before the heirs, or shared with them, but none could take the title.
  ahead: Set<PersonId> = Set(),
}

// Remembers the heirs of a title that's suspended or extinct, and finds those ahead of them.
fn Title.remember_search(edit self, family: Family, heirs: [PersonId]) {
  proved require @holder is none and heirs.size != 1
  proved require @terms.founder < family.people.size and @has_qualified_awards(family)
  proved require @has_bound_all(family)
  proved require every person: PersonId {
    heirs.has(person) == @falls_to(family, person) and heirs.count_of(person) <= 1
  }

  claim identical(self, Title { ..old self, last_search: @last_search })
  claim @has_true_search(family, none)
  claim every person: PersonId { @last_search.co_heirs.has(person) == heirs.has(person) }

  in_force = @terms_in_force(family)
  to_heirs = @routes_to_heirs(family, in_force)
  var ahead = routes.ranked_ahead(family, in_force, to_heirs)
  spec nearer = ahead

  // An award never lapses, so a child in a later award's branch would end the suspension too.
  exhausted = @exhausted_heads(family)
  ahead.extend(descent.branches(family, @terms, exhausted))
  proof search_is_right(self, family, exhausted.size, to_heirs, nearer, ahead)
  prove every heir in heirs {
    @falls_to(family, heir) and awards.is_sure_heir(family, @terms, @awardees(), ahead, heir)
  }

  prove if heirs.is_empty() { routes.is_all_within(family, @terms, ahead) }

  co_heirs = Set.of(heirs)
  prove if heirs.size >= 2 { heirs[0] != heirs[1] }

  @last_search = Search { co_heirs, ahead }
  proof outlook_after_search(@outlook(), family)
}

// The last entry in the history agrees with the holder, or with what the last search found.
spec fn Title.has_noted_search(self) -> Bool {
  latest = @history.last() else return false
  match latest.status {
    :held(holder) => @holder == holder
    :suspended(_) => @holder is none and not @last_search.co_heirs.is_empty()
    :extinct => @holder is none and @last_search.co_heirs.is_empty()
  }
}

// The holder is right, or else the last search is, except about `leaving`.
spec fn Title.remembers_rightly(self, family: Family, leaving: PersonId?) -> Bool {
  @has_noted_search()
    and if @holder is some(holder) {
      @terms.qualifies(family, holder)
        and not @bound.has(holder)
        and @has_not_left(family, holder) == (leaving != holder)
    } else {
      @has_true_search(family, leaving)
    }
}

// The last search still holds, except about `leaving`, and co-heirs who are in a renounced branch.
spec fn Title.has_true_search(self, family: Family, leaving: PersonId?) -> Bool {
  co_heirs = @last_search.co_heirs
  (co_heirs.size >= 2 or co_heirs.is_empty() and @outlook().is_hopeless(family))
    and (every heir in co_heirs {
      @outlook().covers(family, heir)
        or @outlook().is_sure_of(family, heir) and (@is_free(family, heir) or leaving == heir)
    })
    and every id in @last_search.ahead { id < family.people.size and not @is_free(family, id) }
}

spec fn Title.awaits_search(self, parents: [PersonId]) -> Bool {
  any parent in parents {
    @last_search.ahead.has(parent) and not @renounced_branches.has(parent)
  }
}

// Says whether a child of this parent could change who a vacant title falls to. Nobody inherits
// through a renounced branch, however it grows.
fn Title.could_bring_heir(self, parent: PersonId) -> Bool {
  @last_search.ahead.has(parent) and not @renounced_branches.has(parent)
}
