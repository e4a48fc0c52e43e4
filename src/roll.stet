// Reads a roll: the text in which a scribe enters events, one to a line. README.md has the format.
import time { Date }
import unicode
import ./family { Sex, is_printable }
import ./register { Event, Grant, Occurrence, Refusal, Register }
import ./terms { Rule }

// `cause` is why the line's event was refused, or none if the line couldn't be read.
pub data RollError { line: Int, reason: Text, cause: Refusal? = none }

RollError is Shown {
  fn text(self) -> Text { "line {@line}: {@reason}" }
}

type BadLine { reason: Text }

// Reads the roll and replays it, as `register.replay` does.
pub fn replay(text: Str, until: Date? = none) -> Register {
  var events = List<Event>(), line_numbers = List<Int>()
  for index, line in text.lines() {
    parsed = parse_line(line) catch e { fail RollError { line: index + 1, reason: e.reason } }
    if parsed is some(event) {
      events.push(event)
      line_numbers.push(index + 1)
    }
  }

  register.replay(events, until) catch e {
    fail RollError { line: line_numbers[e.position], reason: e.reason, cause: e.cause }
  }
}

// Returns none for a line that's blank or only a comment.
fn parse_line(line: Str) -> Event? {
  words = split_words(line)
  first = try words.first()
  date = Date.parse(first) else fail BadLine { reason: "{first} isn't a date such as 1815-06-18" }
  Event { date, occurrence: parse_occurrence(words[1..]) }
}

fn parse_occurrence(words: [Str]) -> Occurrence {
  match words {
    ["birth", name, sex] => :birth(name, parse_sex(sex), [])
    ["birth", name, sex, "to", parent] => :birth(name, parse_sex(sex), [parent])
    ["birth", name, sex, "to", one, "and", other] => :birth(name, parse_sex(sex), [one, other])
    ["birth", ..] => fail expected("birth NAME SEX [to PARENT [and PARENT]]")
    ["adoption", name, "by", parent] => :adoption(name, [parent])
    ["adoption", name, "by", one, "and", other] => :adoption(name, [one, other])
    ["adoption", ..] => fail expected("adoption NAME by PARENT [and PARENT]")
    ["death", name] => :death(name)
    ["death", ..] => fail expected("death NAME")
    ["creation", title, "for", founder, rule] =>
      :creation(Grant { title, founder, rule: parse_rule(rule) })
    ["creation", title, "for", founder, rule, "with-adopted"] =>
      :creation(Grant { title, founder, rule: parse_rule(rule), admits_adopted: true })
    ["creation", ..] => fail expected("creation TITLE for FOUNDER RULE [with-adopted]")
    ["renunciation", name, "of", title] => :renunciation(name, title)
    ["renunciation", name, "of", title, "with-descendants"] =>
      :renunciation_with_descendants(name, title)
    ["renunciation", ..] => fail expected("renunciation NAME of TITLE [with-descendants]")
    ["award", title, "to", name] => :award(title, name)
    ["award", ..] => fail expected("award TITLE to NAME")
    else => fail expected("birth, adoption, death, award, creation or renunciation after the date")
  }
}

fn expected(form: Str) -> BadLine { BadLine { reason: "expected {form}" } }

fn parse_sex(word: Str) -> Sex {
  Sex.from_name(word) else fail expected("male or female, but found {word}")
}

fn parse_rule(word: Str) -> Rule {
  Rule.all.first_where(rule => rule.word == word)
    else fail expected("one of {Rule.all.map(rule => rule.word).join(", ")}, but found {word}")
}

const blanks = ascii_set(" \t")

// Splits a line at blanks, as far as any comment. Double quotes make one word of several.
fn split_words(line: Str) -> List<Str> {
  var words = List<Str>(), rest = line.trim_start()
  while not rest.is_empty() and not rest.starts_with("#") {
    (word, after) = cut_word(rest)

    // Any word may be printed in a complaint, even if it isn't a name.
    if not is_printable(word) {
      fail BadLine { reason: "there's a control character in a word" }
    }

    words.push(word)
    rest = after.trim_start()
  }

  // What follows such a break looks like a line of its own, and would be lost with the comment.
  if unicode.trim(rest).chars.any(is_line_break) {
    fail BadLine { reason: "a line that has a comment has to end with LF or CR LF" }
  }

  // Otherwise `death Hugh #2` would record the death of Hugh.
  if not words.is_empty() and rest.get(1) is some(first) and first.is_digit() {
    fail BadLine {
      reason: "a name with # and a digit needs quotes, or a comment needs a space after its #",
    }
  }

  words
}

fn is_line_break(c: Char) -> Bool { c is '\n'..='\r' | '\u{85}' | '\u{2028}' | '\u{2029}' }

// Returns the first word, without its quotes, and the text after it.
fn cut_word(text: Str) -> (Str, Str) {
  quoted = text.strip_prefix(`"`) else {
    end = text.find_in(blanks) else text.size
    return (text[..end], text[end..])
  }

  (word, some(after)) = quoted.cut('"') else fail expected("a closing quote")
  if word.is_blank() { fail expected("a name between the quotes") }
  (word, after)
}
