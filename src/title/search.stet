// What a title that nobody holds remembers of its last search for heirs.
part of title

// The last entry in the history agrees with the holder, or with what the last search found.
spec fn Title.has_noted_search(self) -> Bool {
  latest = @history.last() else return false
  match latest.status {
    :held(holder) => @holder == holder
    :suspended(_) => @holder is none and not @known_co_heirs.is_empty()
    :extinct => @holder is none and @known_co_heirs.is_empty()
  }
}

// What the title remembers is right, except about `leaving`, and co-heirs who are in a renounced
// branch.
spec fn Title.remembers_rightly(self, family: Family, leaving: PersonId?) -> Bool {
  @has_noted_search()
    and if @holder is some(holder) {
      @terms.qualifies(family, holder)
        and not @bound.has(holder)
        and @has_not_left(family, holder) == (leaving != holder)
    } else {
      (@known_co_heirs.size >= 2 or @known_co_heirs.is_empty() and @outlook().is_hopeless(family))
        and (every heir in @known_co_heirs {
          @outlook().covers(family, heir)
            or @outlook().is_sure_of(family, heir) and (@is_free(family, heir) or leaving == heir)
        })
        and every id in @known_ahead { id < family.people.size and not @is_free(family, id) }
    }
}

spec fn Title.awaits_search(self, parents: [PersonId]) -> Bool {
  any parent in parents {
    @known_ahead.has(parent) and not @renounced_branches.has(parent)
  }
}

// Says whether a child of this parent could change who a vacant title falls to. Nobody inherits
// through a renounced branch, however it grows.
fn Title.could_bring_heir(self, parent: PersonId) -> Bool {
  @known_ahead.has(parent) and not @renounced_branches.has(parent)
}
