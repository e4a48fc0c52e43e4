// How each kind of event changes a title. Only the Register calls these.
part of title

// The title has stayed or passed as it should since `earlier`, and is ready for the next event.
spec fn Title.follows_from(self, family: Family, earlier: Title, date: Date) -> Bool {
  @is_rightly_held(family)
    and @is_rightly_vacant(family)
    and @is_settled(family)
    and @has_passed_rightly(family, earlier.holder)
    and @has_current_history(family)
    and @continues_history(family, earlier, date)
}

// Nothing has changed since `earlier` but who the title has passed to. An event that changes more
// gives an `earlier` that has those changes, so every field that it doesn't name stays as it was.
spec fn Title.has_only_passed(self, earlier: Title) -> Bool {
  identical(self, Title {
    ..earlier,
    holder: @holder,
    history: @history,
    last_search: @last_search,
  })
}

spec fn Title.with_bindings_of(self, later: Title) -> Title {
  Title { ..self, renounced_branches: later.renounced_branches, bound: later.bound }
}

internal fn Title.record_renunciation(edit self, family: Family, date: Date, person: PersonId) {
  proved require @is_settled(family)
  claim @follows_from(family, old self, date) and @has_bound_rightly(family, old self)
  claim @has_only_passed(Title { ..old self, renunciations: @renunciations })
  claim every id: PersonId {
    @renunciations.get(id) == if id == person { date } else { (old @renunciations).get(id) }
  }

  @renunciations[person] = date
  @note_departure(family, date, person)
}

internal fn Title.record_branch_renunciation(
  edit self,
  family: Family,
  date: Date,
  person: PersonId,
) {
  proved require @is_settled(family) and person < family.people.size
  proved require @terms.qualifies(family, person)
  claim @follows_from(family, old self, date) and @has_bound_rightly(family, old self)
  claim @has_only_passed(Title {
    ..(old self).with_bindings_of(self),
    renunciations: @renunciations,
  })

  claim @renounced_branches.renunciations
    == old @renounced_branches.renunciations + [BranchRenunciation { date, person }]
  claim every id: PersonId {
    @renunciations.get(id) == if id == person { date } else { (old @renunciations).get(id) }
  }

  spec was = @outlook()
  proof renounced.knows_branches(@renounced_branches, family, @terms)
  prove every heir in @last_search.co_heirs {
    was.is_sure_of(family, heir) and @is_free(family, heir)
  }

  prove if @holder is none and @last_search.co_heirs.is_empty() { was.is_hopeless(family) }

  @renunciations[person] = date
  newcomers = @renounced_branches.add(family, @terms, BranchRenunciation { date, person })
  needs_search = @bind(family, newcomers)
  proof renounced.knows_branches(@renounced_branches, family, @terms)
  proof outlook_holds(was, @outlook(), family, family)
  prove @has_bound_rightly(family, old self)
  prove @renounced_branches.has(person)
  prove every heir in @last_search.co_heirs { not @outlook().covers(family, heir) }
  prove every heir in @last_search.co_heirs {
    @outlook().is_sure_of(family, heir) and @is_free(family, heir)
  }

  prove if not needs_search {
    @last_search.co_heirs.is_empty() == (old @last_search.co_heirs).is_empty()
  }

  prove needs_search or @holder == person or @is_settled(family)
  if needs_search or @holder == person { @fill_vacancy(family, date) }
  proof settled_is_right(self, family)
}

spec fn Title.is_after_binding(
  self,
  earlier: Title,
  family: Family,
  newcomers: [PersonId],
) -> Bool {
  identical(self, Title { ..earlier, bound: @bound, last_search: @last_search })
    and identical(@last_search.ahead, earlier.last_search.ahead)
    and @last_search.co_heirs.size <= earlier.last_search.co_heirs.size
    and every id: PersonId {
      is_new = newcomers.has(id) and earlier.is_free(family, id) and @holder != id
      @bound.get(id)
          == (if is_new { @renounced_branches.oldest_over(id) } else { earlier.bound.get(id) })
        and @last_search.co_heirs.has(id)
          == (earlier.last_search.co_heirs.has(id) and not newcomers.has(id))
    }
}

// Binds those who have just come into a renounced branch. A holder isn't bound, since only their
// own death or renunciation takes the title away. Says whether too few known co-heirs are left for
// a suspension to go on without a search.
fn Title.bind(edit self, family: Family, newcomers: [PersonId]) -> Bool {
  proved require every person in newcomers { @renounced_branches.has(person) }
  claim @is_after_binding(old self, family, newcomers)
  claim result == (@last_search.co_heirs.size < min((old @last_search.co_heirs).size, 2))

  var has_lost_co_heir = false
  for done, person in newcomers {
    invariant @is_after_binding(old self, family, newcomers[..done])
    invariant has_lost_co_heir == (@last_search.co_heirs.size < (old @last_search.co_heirs).size)

    if @could_succeed(family, person) {
      @bound[person] =
        @renounced_branches.oldest_over(person) else panic("a newcomer is in a branch")
    }

    if @last_search.co_heirs.swap_remove(person) { has_lost_co_heir = true }
  }

  has_lost_co_heir and @last_search.co_heirs.size < 2
}

// The title is suspended, and the person is one of those that it's suspended among.
pub spec fn Title.has_co_heir(self, family: Family, person: PersonId) -> Bool {
  @holder is none
    and @has_heir(family, person)
    and any other: PersonId { other != person and @has_heir(family, other) }
}

pub spec fn Title.is_after_award(self, earlier: Title, date: Date, person: PersonId) -> Bool {
  @holder == person
    and @awards == earlier.awards + [Award { date, person }]
    and @history == earlier.history + [Passing { date, status: :held(person), is_by_award: true }]
    and @has_only_passed(Title { ..earlier, awards: @awards })
}

internal fn Title.record_award(edit self, date: Date, person: PersonId) {
  claim @is_after_award(old self, date, person)

  @awards.push(Award { date, person })
  @history.push(Passing { date, status: :held(person), is_by_award: true })
  @holder = person
  @last_search = Search {}
}

// Call this when someone has died or renounced the title.
internal fn Title.note_departure(edit self, family: Family, date: Date, person: PersonId) {
  proved require @awaits(family, person)
  claim @follows_from(family, old self, date) and @has_bound_rightly(family, old self)
  claim @has_only_passed(old self)

  was_co_heir = @last_search.co_heirs.swap_remove(person)
  if @holder == person or was_co_heir and @last_search.co_heirs.size < 2 {
    @fill_vacancy(family, date)
  }

  proof settled_is_right(self, family)
  proof binds_nobody(self, old self, family)
}

// Call this when the child has been born to `parents`, or adopted by them.
internal inline fn Title.note_arrival(
  edit self,
  family: Family,
  date: Date,
  child: PersonId,
  parents: [PersonId],
) {
  proved require @awaits_child_of(family, child, parents)
  claim @follows_from(family, old self, date) and @has_bound_rightly(family, old self)
  claim @has_only_passed((old self).with_bindings_of(self))
  claim @renounced_branches.renunciations == old @renounced_branches.renunciations

  // This runs for every title at every birth, and few titles have a renounced branch.
  needs_search =
    not @renounced_branches.renunciations.is_empty() and @bind_child(family, child, parents)
  if needs_search or @holder is none and parents.any(parent => @could_bring_heir(parent)) {
    @fill_vacancy(family, date)
  }

  proof settled_is_right(self, family)
}

// Binds the child and their branch, if a parent is in a renounced one. The result is as for `bind`.
fn Title.bind_child(edit self, family: Family, child: PersonId, parents: [PersonId]) -> Bool {
  proved require @awaits_child_of(family, child, parents)
  claim @has_bound_all(family) and @has_bound_rightly(family, old self)
  claim identical(self, Title { ..(old self).with_bindings_of(self), last_search: @last_search })
  claim @renounced_branches.renunciations == old @renounced_branches.renunciations
  claim if result { @holder is none } else { @is_settled(family) or @awaits_search(parents) }

  newcomers = @renounced_branches.note_child(family, @terms, child, parents)
  proof renounced.knows_branches(@renounced_branches, family, @terms)
  needs_search = @bind(family, newcomers)
  prove if (old self).awaits_search(parents) { @awaits_search(parents) }
  prove identical(@outlook(), (old self).outlook())
  prove every heir in @last_search.co_heirs {
    not @renounced_branches.has(heir) and not @outlook().covers(family, heir)
  }

  prove if not needs_search {
    @last_search.co_heirs.is_empty() == (old @last_search.co_heirs).is_empty()
  }

  prove if not needs_search and (old self).remembers_rightly(family, none) {
    @remembers_rightly(family, none)
  }

  needs_search
}

// Passes the title to its heir, or else leaves it suspended or extinct.
fn Title.fill_vacancy(edit self, family: Family, date: Date) {
  proved require @terms.founder < family.people.size and @has_qualified_awards(family)
  proved require if @holder is some(holder) { not @has_not_left(family, holder) }
  proved require @has_bound_all(family)
  claim @follows_from(family, old self, date) and @has_only_passed(old self)

  heirs = @heirs(family)
  proof heirs_at_vacancy(self, family)
  prove every person: PersonId { heirs.has(person) == @falls_to(family, person) }
  status = status_among(heirs)
  if status is :held(heir) {
    @holder = heir
    @last_search = Search {}
  } else {
    @holder = none
    proof same_heirs(self, old self, family)
    @remember_search(family, heirs)
  }

  @note_in_history(date, status)
  proof same_heirs(self, old self, family)
  prove @is_settled(family)
  proof settled_is_right(self, family)

  // Taking these apart keeps the proof quick.
  prove @has_passed_rightly(family, old @holder)
  prove @continues_history(family, old self, date)
}

// Returns the status of a vacant title that falls to these heirs.
fn status_among(heirs: [PersonId]) -> Status {
  match heirs {
    [] => :extinct
    [heir] => :held(heir)
    else => :suspended(heirs)
  }
}

// Adds an entry if the status has changed. A suspension has just one, whoever its co-heirs become.
fn Title.note_in_history(edit self, date: Date, take status: Status) {
  previous = @latest_passing().status
  stays_suspended = status is :suspended(_) and previous is :suspended(_)
  if status != previous and not stays_suspended { @history.push(Passing { date, status }) }
}
