// One title: who has it, who is in line for it, and how it passes at a vacancy.
import time { Date }
import ./descent
import ./family { Family, PersonId }
import ./terms { Terms }

pub type Status = held(PersonId) | extinct

// A title's status from this date on.
pub data Passing { date: Date, status: Status }

pub type Title {
  pub readonly name: Text,
  pub readonly terms: Terms,
  pub readonly status: Status,
  pub readonly history: List<Passing>,  // The first is the creation, and the last has `status`.
  pub readonly renunciations: Map<PersonId, Date> = Map(),
}

pub fn Title.new(date: Date, name: Str, terms: Terms) -> Title {
  status = Status.held(terms.founder)
  Title { name, terms, status, history: [Passing { date, status }] }
}

pub fn Title.holder(self) -> PersonId? {
  if @status is :held(holder) { holder } else { none }
}

// Says whether the person could take the title, if their descent qualifies them.
pub fn Title.is_available(self, family: Family, person: PersonId) -> Bool {
  family.people[person].is_alive() and not @renunciations.has(person)
}

// Returns everyone but the holder who could inherit, nearest first.
pub fn Title.line(self, family: Family) -> List<PersonId> {
  descent.branches(family, @terms, [@terms.founder])
    .filter(person => @is_available(family, person) and @holder() != person)
}

pub fn Title.record_renunciation(edit self, family: Family, date: Date, person: PersonId) {
  @renunciations[person] = date
  @note_departure(family, date, person)
}

// Call this when someone has died or renounced the title.
pub fn Title.note_departure(edit self, family: Family, date: Date, person: PersonId) {
  if @holder() == person { @fill_vacancy(family, date) }
}

// Call this when a child has been born to `parents`, or adopted by them.
pub fn Title.note_arrival(edit self, family: Family, date: Date, parents: [PersonId]) {
  // A child stands behind any parent who could take the title, and so can't change who gets it.
  if @holder() is none and parents.any(parent => not @is_available(family, parent)) {
    @fill_vacancy(family, date)
  }
}

fn Title.fill_vacancy(edit self, family: Family, date: Date) {
  status: Status = if @line(family).first() is some(heir) { :held(heir) } else { :extinct }
  if status != @status { @history.push(Passing { date, status }) }
  @status = status
}
