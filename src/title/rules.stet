// What has to hold of a title after every event. The Register claims these of all its titles.
part of title

pub spec fn Title.is_rightly_held(self, family: Family) -> Bool {
  if @holder is some(holder) { @is_open_to(family, holder) }
}

// If nobody holds the title, then there's no heir, or there are at least two equal ones.
pub spec fn Title.is_rightly_vacant(self, family: Family) -> Bool {
  opaque

  @holder is not none
    or (every person: PersonId { not @is_open_to(family, person) })
    or @terms.rule == :daughters_share and any one: PersonId {
      any other: PersonId {
        one != other and @falls_to(family, one) and @falls_to(family, other)
      }
    }
}

// If the title were filled afresh, this person would get all or part of it.
pub spec fn Title.falls_to(self, family: Family, person: PersonId) -> Bool {
  awards.falls_to(family, @terms, @awardees(), id => @is_free(family, id), person)
}

// What one event may do to a title that `previous` held, or that nobody did. A holder keeps it
// until they die or renounce it. Otherwise it goes to the first in line if they're its only heir,
// or to nobody.
pub spec fn Title.has_passed_rightly(self, family: Family, previous: PersonId?) -> Bool {
  if previous is some(holder) and @has_not_left(family, holder) { return @holder == holder }
  if @holder is none { return @is_rightly_vacant(family) }

  @holder == @order_of_descent(family).filter(person => @is_free(family, person)).first()
    and every person: PersonId { @falls_to(family, person) == (@holder == person) }
}

pub spec fn Title.is_in_renounced_branch(self, family: Family, person: PersonId) -> Bool {
  renounced.is_covered(family, @terms, @renounced_branches.renunciations, person)
}

// What one event does to `bound`. A binding never changes. Anyone else is bound by the oldest
// renunciation whose branch they're now in, unless they've died, have renounced or held the title.
pub spec fn Title.has_bound_rightly(self, family: Family, earlier: Title) -> Bool {
  opaque

  every person: PersonId {
    @bound.get(person)
      == if earlier.bound.has(person)
          or earlier.holder == person
          or not @has_not_left(family, person) {
            earlier.bound.get(person)
          } else {
            @renounced_branches.renunciations.first_where(
              each => each.covers(family, @terms, person)
            )
          }
  }
}

// The title has this holder, or is suspended among anyone, or is extinct, as the status says.
spec fn Title.is_still(self, family: Family, status: Status) -> Bool {
  is_extinct = every person: PersonId { not @is_open_to(family, person) }
  match status {
    :held(holder) => @holder == holder
    :suspended(_) => @holder is none and not is_extinct
    :extinct => @holder is none and is_extinct
  }
}

pub spec fn Title.has_current_history(self, family: Family) -> Bool {
  opaque

  @history.last() is some(latest) and @is_still(family, latest.status)
}

// What an event on this date does to a history. If the last entry no longer holds, it adds one.
pub spec fn Title.continues_history(self, family: Family, earlier: Title, date: Date) -> Bool {
  if earlier.history.last() is some(previous) and @is_still(family, previous.status) {
    return @history == earlier.history
  }

  latest = @history.last() else return false
  @history[..@history.size - 1] == earlier.history
    and latest.date == date
    and latest.is_by_award == (@awards.size > earlier.awards.size)
    and if latest.status is :suspended(co_heirs) {
      every person: PersonId { co_heirs.has(person) == @falls_to(family, person) }
    }
}

// The rules above are too weak to carry from one event to the next, so the proofs carry
// `is_settled`, which implies them (see `settled_is_right`). The family changes before its titles
// hear of it, so a title goes through these states:
// - `is_settled` holds between events.
// - `awaits` is the same, except that one person has just died or renounced. `note_departure` then
//   settles the title.
// - `awaits_child_of` is the same, except that a child has just been born or adopted.
//   `note_arrival` then settles the title.
//
// `is_sound` is what all three have in common. Part of it is `has_bound_all_known`, which only
// covers those whom `renounced_branches` has heard of. Once that has heard of every child too,
// `has_bound_all` holds, and a vacancy can be filled.

spec fn Title.is_sound(self, family: Family) -> Bool {
  @terms.founder < family.people.size
    and @has_qualified_awards(family)
    and @has_bound_all_known(family)
    and @renounced_branches.has_qualified_heads(family, @terms)
    and every heir in @last_search.co_heirs { not @renounced_branches.has(heir) }
}

// The title needs nothing done, except about `leaving`, who has just died or renounced it.
pub spec fn Title.awaits(self, family: Family, leaving: PersonId?) -> Bool {
  @is_sound(family)
    and @renounced_branches.is_current(family, @terms)
    and @remembers_rightly(family, leaving)
}

// The title has a rightful holder, or else its last search is right. Everyone that it should
// have bound is bound.
pub spec fn Title.is_settled(self, family: Family) -> Bool { @awaits(family, none) }

// The title needs nothing done, unless one of these new parents is ahead of its heirs, or is in a
// renounced branch.
pub spec fn Title.awaits_child_of(
  self,
  family: Family,
  child: PersonId,
  parents: [PersonId],
) -> Bool {
  @is_sound(family)
    and @renounced_branches.awaits_child(family, @terms, child, parents)
    and (every parent in parents { family.link(parent, child) is not none })
    and (@remembers_rightly(family, none) or @awaits_search(parents))
}

// Nobody who is known to be in a renounced branch could succeed.
spec fn Title.has_bound_all_known(self, family: Family) -> Bool {
  every person: PersonId {
    if @renounced_branches.has(person) { @holder == person or not @is_free(family, person) }
  }
}

spec fn Title.has_bound_all(self, family: Family) -> Bool {
  @renounced_branches.is_current(family, @terms)
    and @renounced_branches.has_qualified_heads(family, @terms)
    and @has_bound_all_known(family)
}
