// Writes up a title for a scribe to read.
import ./family { Family, PersonId }
import ./obstacles { Bar }
import ./passed_over { PassedOver }
import ./title { Passing, Title }

pub fn describe(family: Family, title: Title) -> Text {
  var text = "{title.name} ({terms_text(title)})\n"
  text.add("  {status_text(family, title)}\n")
  text.add(section("History", history_rows(family, title)))
  text.add(section("Line of succession", line_rows(family, title)))
  text.add(section("Passed over", passed_over_rows(family, title)))
  text
}

fn section(heading: Str, rows: [Text]) -> Text {
  if rows.is_empty() { return "  {heading}: nobody\n" }

  var text = "  {heading}:\n"
  for row in rows { text.add("    {row}\n") }
  text
}

fn terms_text(title: Title) -> Text {
  word = title.terms.rule.word
  if title.terms.admits_adopted { "{word}, with-adopted" } else { word }
}

fn status_text(family: Family, title: Title) -> Text {
  latest = title.latest_passing()
  match title.status(family) {
    :held(holder) => "Held by {family.people[holder].name} since {latest.date}"
    :suspended(co_heirs) => "Suspended since {latest.date}, now among {names(family, co_heirs)}"
    :extinct => "Extinct since {latest.date}"
  }
}

fn history_rows(family: Family, title: Title) -> List<Text> {
  title.history.map(passing => "{passing.date} {passing_text(family, passing)}")
}

fn passing_text(family: Family, passing: Passing) -> Text {
  match passing.status {
    :held(holder) if passing.is_by_award => "{family.people[holder].name} (by award)"
    :held(holder) => family.people[holder].name
    :suspended(co_heirs) => "(suspended among {names(family, co_heirs)})"
    :extinct => "(extinct)"
  }
}

fn line_rows(family: Family, title: Title) -> List<Text> {
  shares = title.shares(family)
  var rows = List<Text>()
  for index, heir in title.line(family) {
    var row = "{index + 1}. {family.people[heir].name}"
    if shares.size > 1 and shares.get(heir) is some(share) { row.add(" (co-heir to {share})") }
    rows.push(row)
  }

  rows
}

fn passed_over_rows(family: Family, title: Title) -> List<Text> {
  passed_over.explain(family, title)
    .map(relative => "{family.people[relative.person].name}: {reason_text(family, relative)}")
}

fn reason_text(family: Family, relative: PassedOver) -> Text {
  match relative.reason {
    :died(date) => "died on {date}"
    :renounced(date) => "renounced on {date}"
    :bound(by) => "bound by the renunciation of {family.people[by.person].name} on {by.date}"
    :came_later => "came nearer by a birth or an adoption after the title had passed"
    :barred(:woman(at)) => "{claiming(family, relative, at)}a woman, and only men inherit"
    :barred(:adopted(at)) =>
      "{claiming(family, relative, at)}an adopted child, and those don't inherit"
    :ranks_lower(bar) =>
      "ranks lower, since a nearer descent {barred_descent(family, bar)} doesn't count"
    :sons_come_first(at) => "{claiming(family, relative, at)}a daughter, and sons come first"
    :awarded(award) => "the title was awarded to {family.people[award.person].name} on {award.date}"
  }
}

fn barred_descent(family: Family, bar: Bar) -> Text {
  match bar {
    :woman(at) => "through {family.people[at].name}, a woman,"
    :adopted(at) => "by the adoption of {family.people[at].name}"
  }
}

// Begins a reason that's about `at`, who is either the relative or an ancestor.
fn claiming(family: Family, relative: PassedOver, at: PersonId) -> Text {
  if at == relative.person { "" } else { "claims through {family.people[at].name}, " }
}

// Names may have commas in them, so these are joined by semicolons.
fn names(family: Family, people: [PersonId]) -> Text {
  people.map(person => family.people[person].name).join("; ")
}
