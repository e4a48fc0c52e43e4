// Helpers that the tests of several modules share.
import time { Date }
import ./family { Family, Sex }

// Returns the roll with these events added, all on one day that's after any in it.
pub fn followed_by(start: Str, events: [Str]) -> Text {
  start + events.map(event => "\n1850-01-01 {event}").join("")
}

// Each row is a name, a sex and the parents' names, in order of birth.
pub fn family_of(births: [(Str, Sex, Str)]) -> Family {
  date = Date { year: 1800, month: 1, day: 1 }
  var family = Family()
  for (name, sex, parents) in births {
    _ = family.record_birth(date, name, sex, parents.words().map(parent => "{parent}"))
  }

  family
}
