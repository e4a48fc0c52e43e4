// Replays births, deaths, adoptions, renunciations and awards under each title's own rule, and
// names its holder, its line of succession and the nearer relatives who were passed over.
//
// This is all that another project can import. The code is in src/.

pub module

import time { Date }
import ./src/family as families
import ./src/obstacles
import ./src/passed_over as relatives
import ./src/register
import ./src/renounced
import ./src/report
import ./src/roll
import ./src/shares
import ./src/terms
import ./src/title as titles

// What goes in.
pub type Event = register.Event
pub type Occurrence = register.Occurrence
pub type Grant = register.Grant
pub type Rule = terms.Rule
pub type Sex = families.Sex

// What comes out.
pub type Register = register.Register
pub type Family = families.Family
pub type Person = families.Person
pub type PersonId = families.PersonId
pub type Title = titles.Title
pub type Terms = terms.Terms
pub type Status = titles.Status
pub type Passing = titles.Passing
pub type Award = titles.Award
pub type BranchRenunciation = renounced.BranchRenunciation
pub type RenouncedBranches = renounced.RenouncedBranches
pub type Share = shares.Share
pub type PassedOver = relatives.PassedOver
pub type Reason = relatives.Reason
pub type Bar = obstacles.Bar

// What can be refused.
pub type FamilyError = families.FamilyError
pub type RegisterError = register.RegisterError
pub type Refusal = register.Refusal
pub type RefusedEvent = register.RefusedEvent
pub type RollError = roll.RollError

// Applies the events by date, and those of one day in the order given. Returns the register as it
// stood at the end of the day `until`, or after the last event.
pub fn replay(events: [Event], until: Date? = none) -> Register fails RefusedEvent {
  register.replay(events, until)
}

// The same, for the text of a roll. README.md has the format.
pub fn replay_roll(text: Str, until: Date? = none) -> Register fails RollError {
  roll.replay(text, until)
}

// Returns each nearer relative once, with the reason that they don't hold the title. The family
// and the title have to come from the same Register, here and in a Title's methods.
pub fn passed_over(family: Family, title: Title) -> List<PassedOver> {
  relatives.explain(family, title)
}

// Writes up a title, as the command does.
pub fn describe(family: Family, title: Title) -> Text { report.describe(family, title) }
