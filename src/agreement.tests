// Compares the register with the slow model in model.tests, on the families of stories.tests.
import random
import ./model { Dignity, Model, days_after, share_text, status_of }
import ./objections { invent_blindly }
import ./passed_over
import ./register { Event, Register }
import ./roll
import ./stories { House, random_story }
import ./title { Title }

fn expect_agreement(model: Model, dignity: Dignity, state: Register, title: Title) {
  expect title.takers(state.family) == dignity.takers
  expect (title.holder is not none) == (dignity.takers.size == 1)
  expect title.status(state.family) == status_of(dignity.takers)
  expect title.history == dignity.history() and title.awards == dignity.awards
  expect title.line(state.family) == model.line(dignity)
  expect title.bound.size == dignity.bound.size
  for person, renunciation in title.bound { expect dignity.bound.get(person) == renunciation }

  heirs = model.heirs(dignity)
  winners = model.winners(model.branch_of(dignity, heirs), heirs)
  shares = title.shares(state.family)
  expect title.heirs(state.family) == heirs and shares.size == heirs.size
  for heir in heirs { expect "{shares[heir]}" == share_text(winners, heir) }

  relatives = passed_over.explain(state.family, title)
  expect relatives.map(relative => relative.person).sorted() == model.passed_over(dignity).sorted()
  for relative in relatives { expect model.is_true(dignity, relative) }
}

fn expect_all_agree(model: Model, state: Register) {
  expect state.family.people.size == model.is_male.size
  expect state.titles.size == model.dignities.size
  for position, dignity in model.dignities {
    expect_agreement(model, dignity, state, state.titles[position])
  }
}

test "every title agrees with the model after every event" (seed: u64) {
  set_time_limit(120s)
  var rng = random.new(seed), state = Register()
  for step in random_story(edit rng, each(House.all)) {
    state.apply(step.event)
    expect_all_agree(step.model, state)
  }
}

fn roll_line(event: Event) -> Text {
  words: Text = match event.occurrence {
    :birth(name, sex, []) => "birth {name} {sex}"
    :birth(name, sex, parents) => "birth {name} {sex} to {parents.join(" and ")}"
    :adoption(name, parents) => "adoption {name} by {parents.join(" and ")}"
    :death(name) => "death {name}"
    :creation(grant) => {
      option = if grant.admits_adopted { " with-adopted" } else { "" }
      "creation {grant.title} for {grant.founder} {grant.rule.name.replace("_", "-")}{option}"
    }
    :renunciation(name, title) => "renunciation {name} of {title}"
    :renunciation_with_descendants(name, title) => "renunciation {name} of {title} with-descendants"
    :award(title, name) => "award {title} to {name}"
  }

  "{event.date} {words}"
}

// Puts the events in any order that keeps those of one day in theirs.
fn jumbled(edit rng: random.Rng, events: [Event]) -> List<Event> {
  var dates = events.map(event => event.date), left = copy events
  rng.shuffle(edit dates)

  var mixed = List<Event>()
  for date in dates {
    mixed.push(left.remove(left.find_where(event => event.date == date) else panic("one is left")))
  }

  mixed
}

test "a jumbled roll agrees with the model as of the end of any day" (seed: u64) {
  set_time_limit(120s)
  var rng = random.new(seed)
  story = random_story(edit rng, each(House.all))
  text = jumbled(edit rng, story.map(step => step.event)).map(roll_line).join("\n")
  expect_all_agree(story[story.size - 1].model, roll.replay(text))

  for step in rng.sample(story, 3) {
    for offset in -1..=1 {
      day = days_after(step.event.date, offset)
      model = story.last_where(each => each.event.date <= day)?.model else Model {}
      expect_all_agree(model, roll.replay(text, day))
    }
  }
}

// The rest of what Unicode counts as the end of a line.
const odd_endings: List<Text> = ["\r", "\u{b}", "\u{c}", "\u{85}", "\u{2028}", "\u{2029}"]

test "a roll is read in full or refused, whatever its comments and line endings" (seed: u64) {
  set_time_limit(120s)
  var rng = random.new(seed)
  story = random_story(edit rng, each(House.all))
  notes: List<Text> = ["", " ", " #", "\t# \"see #2", "\n", "\n# 1700-01-01 death p0"]
  var lines = List<Text>(), endings = List<Text>()
  for step in story {
    lines.push(roll_line(step.event) + notes[rng.below(notes.size)])
    endings.push(if rng.below(2) == 0 { "\n" } else { "\r\n" })
  }

  whole = roll.replay(story.map(step => roll_line(step.event)).join("\n"))
  expect roll.replay(with_endings(lines, endings)) == whole

  at = rng.below(lines.size)
  for ending in odd_endings {
    endings[at] = ending
    state = roll.replay(with_endings(lines, endings)) catch _ { continue }
    expect state == whole
  }
}

fn with_endings(lines: [Text], endings: [Text]) -> Text {
  List.filled_by(lines.size, at => lines[at] + endings[at]).join("")
}

fn refusal(edit state: Register, event: Event) -> Text? {
  state.apply(event) catch e { return "{e}" }
  none
}

test "an event is refused just when the model objects to it, and for a true reason" (seed: u64) {
  set_time_limit(120s)
  var rng = random.new(seed), state = Register()
  for step in random_story(edit rng, each(House.all)) {
    state.apply(step.event)
    latest = step.event.date
    death = rng.choice(step.model.died.values()) else latest
    dates = [-1, 0, 0, 1, 1].map(days => days_after(latest, days))
      + [365, 366].map(days => days_after(death, days))
    for date in dates {
      (occurrence, objections) = invent_blindly(step.model, edit rng, date)
      is_late = date < latest

      var trial = copy state
      if refusal(edit trial, Event { date, occurrence }) is some(reason) {
        expect objections.has(reason)
          or is_late and reason == "the register has already reached {latest}"
        expect trial == state
      } else {
        expect objections.is_empty() and not is_late
      }
    }
  }
}
