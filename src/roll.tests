import ./helpers { followed_by }

fn occurrence(words: Str) -> Occurrence? { parse_line("1815-06-18 {words}")?.occurrence }

test occurrence {
  "birth Henry male"                     => :birth("Henry", :male, [])
  "birth\tAnne  female to Henry # late"  => :birth("Anne", :female, ["Henry"])
  `birth "Anne #2" female to to and and` => :birth("Anne #2", :female, ["to", "and"])
  "adoption Tom by Anne"                 => :adoption("Tom", ["Anne"])
  "adoption Tom by Anne and Zoë"         => :adoption("Tom", ["Anne", "Zoë"])
  "death O'Neill"                        => :death("O'Neill")
  `renunciation Tom of "Earl of Ash"`    => :renunciation("Tom", "Earl of Ash")
  `award "Baron Elm" to Anne`            => :award("Baron Elm", "Anne")
}

expect occurrence("renunciation Tom of Ash with-descendants")
  == :renunciation_with_descendants("Tom", "Ash")

expect occurrence("creation Ash for Henry males-only")
  == :creation(Grant { title: "Ash", founder: "Henry", rule: :males_only })

expect occurrence("creation Ash for Henry sons-first with-adopted")
  == :creation(Grant { title: "Ash", founder: "Henry", rule: :sons_first, admits_adopted: true })

fn complaint(text: Str) -> Text {
  _ = replay(text) catch e { return "{e}" }
  "accepted"
}

test complaint {
  ""                              => "accepted"
  "\u{feff}# A roll\r\n  \r\n"    => "accepted"
  "\n1815-02-30 death Tom"        => "line 2: 1815-02-30 isn't a date such as 1815-06-18"
  "1815-06-18 death Tom Grey"     => "line 1: expected death NAME"
  "1815-06-18 birth Tom boy"      => "line 1: expected male or female, but found boy"
  "1815-06-18 adoption Tom"       => "line 1: expected adoption NAME by PARENT [and PARENT]"
  "1815-06-18 award Ash Tom"      => "line 1: expected award TITLE to NAME"
  `1815-06-18 death "Tom`         => "line 1: expected a closing quote"
  `1815-06-18 death " "`          => "line 1: expected a name between the quotes"
  "1815-06-18 birth \u{a0} male"  => "line 1: a name can't be blank"
  "1815-06-18 death Tom\u{1b}[2J" => "line 1: there's a control character in a word"
}

test "a line that can't be read is told what to write" {
  expect complaint("1815-06-18").ends_with("creation or renunciation after the date")
  expect complaint("1815-06-18 birth Tom").ends_with("birth NAME SEX [to PARENT [and PARENT]]")
  expect complaint("1815-06-18 renunciation Tom")
    == "line 1: expected renunciation NAME of TITLE [with-descendants]"
  expect complaint("1815-06-18 creation Ash").ends_with("for FOUNDER RULE [with-adopted]")
  expect complaint("1815-06-18 creation Ash for Tom salic").contains("eldest-first, sons-first")
}

test "a comment doesn't swallow the events after a line break that isn't LF or CR LF" {
  reason = "a line that has a comment has to end with LF or CR LF"
  expect complaint("# A roll\r1800-01-01 birth Mary female\r") == "line 1: {reason}"
  expect complaint("\n1800-01-01 birth Mary female # heir\u{2028}1840-01-01 death Mary")
    == "line 2: {reason}"
  expect complaint("#\tA roll \u{200f}\r\r\n# The end\r") == "accepted"
}

// Each of these ends with a name, which could have a number after it.
const events_ending_in_names: List<Text> = [
  "birth Tom male to Hugh",
  "birth Tom male to Maud and Hugh",
  `adoption Tom by "Hugh"`,
  "death Hugh",
  "renunciation Hugh of Ash",
  "award Ash to Hugh",
]

test "what follows an event is dropped as a comment just if it can't be a name's number" {
  line = "1815-06-18 {each(events_ending_in_names)}"
  gap = each(" ", "\t", "  ")
  firsts = List.filled_by(95, at => "{Char(u8(32 + at))}") + ["\t", "é", "²", "٢"]
  for first in firsts {
    for rest in ["", "nd", " #3"] {
      comment = "{gap}#{first}{rest}"
      expect parse_line(comment) is none
      if "0123456789".contains(first) {
        expect parse_line(line + comment) fails BadLine { .. }
      } else {
        expect parse_line(line + comment) == parse_line(line)
      }
    }
  }
}

test "a refused event is reported at its own line, wherever its date puts it" {
  text = """
    1850-01-01 birth Anne female to Mary

    # Mary's dates
    1800-01-01 birth Mary female
    1840-01-01 death Mary
    """
  expect complaint(text) == "line 1: Mary is dead by then"
}

test "an impossible event is refused in a scribe's words" {
  start = """
    1800-01-01 birth Mary female
    1820-01-01 birth Tom male to Mary
    1820-01-01 creation Ash for Mary sons-first
    1830-01-01 renunciation Tom of Ash
    """
  (event, reason) = each(
    ("birth tom male", "there's already someone named tom"),
    ("adoption Tom by Mary", "Mary is already a parent of Tom"),
    ("adoption Mary by Tom", "Tom has to be older than Mary to adopt them"),
    ("creation Ash for Tom males-only", "there's already a title named Ash"),
    ("renunciation Tom of Ash", "Tom has already renounced Ash"),
    ("renunciation Tom of Ash with-descendants", "Tom has already renounced Ash"),
  )

  expect complaint("{start}\n1840-01-01 {event}") == "line 5: {reason}"
}

// Hugh holds Ash, and the events follow on one day.
fn complaint_after(terms: Str, events: [Str]) -> Text {
  start = """
    1800-01-01 birth Hugh male
    1820-01-01 creation Ash for Hugh {terms}
    1821-01-01 birth Ann female to Hugh
    1822-01-01 birth Ward male
    """
  complaint(followed_by(start, events))
}

test "only someone who is qualified at that moment may renounce with descendants" {
  (ann, ward) =
    ("renunciation Ann of Ash with-descendants", "renunciation Ward of Ash with-descendants")
  adoption = "adoption Ward by Ann"
  reason = "can't renounce Ash with descendants, since its terms don't qualify them"
  expect complaint_after("males-only", [ann]) == "line 5: Ann {reason}"
  expect complaint_after("sons-first", [adoption, ward]) == "line 6: Ward {reason}"
  expect complaint_after("sons-first with-adopted", [ward, adoption]) == "line 5: Ward {reason}"
  expect complaint_after("sons-first with-adopted", [ann, adoption, ward]) == "accepted"

  // Every other refusal comes first.
  expect complaint_after("males-only", ["death Ann", ann]) == "line 6: Ann is dead by then"
  expect complaint_after("males-only", ["renunciation Ann of Ash", ann])
    == "line 6: Ann has already renounced Ash"
}

test "a child is born at most 365 days after the father's death, and a leap day counts" {
  (died, last_day, too_late) = each(
    ("1855-01-01", "1856-01-01", "1856-01-02"),
    ("1856-01-01", "1856-12-31", "1857-01-01"),
    ("1900-01-01", "1901-01-01", "1901-01-02"),
    ("9998-12-30", "9999-12-30", "9999-12-31"),
  )
  parents = each("Hugh", "Hugh and Maud", "Maud and Hugh")
  start = "1800-01-01 birth Hugh male\n1825-01-01 birth Maud female\n{died} death Hugh"
  expect complaint("{start}\n{last_day} birth Piers male to {parents}") == "accepted"
  expect complaint("{start}\n{too_late} birth Piers male to {parents}")
    == "line 4: Hugh died on {died}, more than 365 days before this birth"
}

test "a child may be born after a father's death in the calendar's last year" {
  text = """
    9950-01-01 birth Hugh male
    9999-06-01 death Hugh
    9999-12-31 birth Piers male to Hugh
    """
  expect complaint(text) == "accepted"
}

const two_couples = """
  1800-01-01 birth Hugh male
  1802-01-01 birth Ralph male
  1803-01-01 birth Maud female
  1804-01-01 birth Joan female
  """

fn complaint_of_birth(parents: Str) -> Text {
  complaint("{two_couples}\n1835-05-01 birth Piers male to {parents}")
}

test complaint_of_birth {
  "Hugh"           => "accepted"
  "Maud"           => "accepted"
  "Hugh and Maud"  => "accepted"
  "Maud and Hugh"  => "accepted"
  "Ralph and Hugh" => "line 5: Ralph and Hugh can't both be the father"
  "Maud and Joan"  => "line 5: Maud and Joan can't both be the mother"
  "Hugh and Hugh"  => "line 5: Hugh is already a parent of Piers"
}
