// Writes up a title for a scribe to read.
import ./family { Family, PersonId }
import ./title { Status, Title }

pub fn describe(family: Family, title: Title) -> Text {
  var text = "{title.name} ({terms_text(title)})\n"
  text.add("  {status_text(family, title)}\n")
  text.add(section("History", history_rows(family, title)))
  text.add(section("Line of succession", line_rows(family, title)))
  text
}

fn section(heading: Str, rows: [Text]) -> Text {
  if rows.is_empty() { return "  {heading}: nobody\n" }

  var text = "  {heading}:\n"
  for row in rows { text.add("    {row}\n") }
  text
}

fn terms_text(title: Title) -> Text {
  word = title.terms.rule.word
  if title.terms.admits_adopted { "{word}, with-adopted" } else { word }
}

fn status_text(family: Family, title: Title) -> Text {
  latest = title.history.last() else panic("a title's history begins with its creation")
  match title.status {
    :held(holder) => "Held by {family.people[holder].name} since {latest.date}"
    :suspended(co_heirs) => "Suspended since {latest.date}, now among {names(family, co_heirs)}"
    :extinct => "Extinct since {latest.date}"
  }
}

fn history_rows(family: Family, title: Title) -> List<Text> {
  title.history.map(passing => "{passing.date} {passing_text(family, passing.status)}")
}

fn passing_text(family: Family, status: Status) -> Text {
  match status {
    :held(holder) => family.people[holder].name
    :suspended(co_heirs) => "(suspended among {names(family, co_heirs)})"
    :extinct => "(extinct)"
  }
}

fn line_rows(family: Family, title: Title) -> List<Text> {
  shares = title.shares(family)
  var rows = List<Text>()
  for index, heir in title.line(family) {
    var row = "{index + 1}. {family.people[heir].name}"
    if shares.size > 1 and shares.get(heir) is some(share) { row.add(" (co-heir to {share})") }
    rows.push(row)
  }

  rows
}

// Names may have commas in them, so these are joined by semicolons.
fn names(family: Family, people: [PersonId]) -> Text {
  people.map(person => family.people[person].name).join("; ")
}
