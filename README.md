# Succession to hereditary titles

This program tells a heraldic scribe who holds a hereditary title. You write down a family's dated
events in a text file, which is called a roll. For each title, the program then names the holder,
lists the line of succession, and says why each nearer relative was passed over.

Here is a short roll, which is in examples/oak.roll:

    1800-01-01 birth Hugh male
    1820-05-01 creation "Earl of Oak" for Hugh sons-first
    1822-03-04 birth Ann female to Hugh
    1824-07-19 birth Tom male to Hugh
    1826-11-02 birth Will male to Hugh
    1848-02-10 birth Kate female to Tom
    1855-09-30 death Tom
    1860-12-12 death Hugh

Build the command, and give it the roll:

    stet build
    tmp/main examples/oak.roll

It prints this report:

    Earl of Oak (sons-first)
      Held by Kate since 1860-12-12
      History:
        1820-05-01 Hugh
        1860-12-12 Kate
      Line of succession:
        1. Will
        2. Ann
      Passed over:
        Hugh: died on 1860-12-12
        Ann: a daughter, and sons come first
        Tom: died on 1855-09-30

Add `--on 1850-01-01` to see how things stood at the end of that day, or `--title "Earl of Oak"` to
report on one title alone. With no file, the command reads standard input.

The command exits with 1 for a mistake in the roll, and gives the line. It exits with 2 for a bad
option, file or title, and with 3 if output was lost. If its reader goes away, as with `| head`, it
ends quietly with 141.

## Writing a roll
Each line is a date, as YYYY-MM-DD, and an event. Put a name in double quotes if it has spaces. A `#`
at the start of a word begins a comment. On a line that has an event, it's a mistake to follow that
`#` at once with a digit, 0 to 9. Write `death "Hugh #2"` for a name, or `death Hugh # 2` for a
comment.

    DATE birth NAME male|female [to PARENT [and PARENT]]
    DATE adoption NAME by PARENT [and PARENT]
    DATE death NAME
    DATE creation TITLE for FOUNDER RULE [with-adopted]
    DATE renunciation NAME of TITLE [with-descendants]
    DATE award TITLE to NAME

Lines may come in any order, but those of one day count in the order written, so enter the elder
twin first. Everyone needs a birth and a name of their own. Leave out parents who don't matter.

A birth names at most one father and one mother, in either order. It can be at most 365 days after
the day of the father's death, and a leap day counts. An adoption names one or two adopters, of
either sex, and a child may be adopted again later.

| Rule | Who inherits |
|-|-|
| `eldest-first` | The eldest child, of either sex |
| `sons-first` | Sons by age, and then daughters by age |
| `males-only` | Sons by age, and never a daughter or anyone through her |
| `daughters-share` | Sons by age, and then all daughters equally. The title is suspended until one heir is left, or it's awarded |

A child's whole branch comes before the next child. Adopted children count only `with-adopted`.
The founder is *qualified*, and so is anyone who descends from them in a way that these terms allow.
NOTES.md has the finer rules, and says which reason a relative is given if several apply.

## Renouncing for one's descendants
A plain renunciation binds only the person who makes it. In examples/grey.roll, which is a longer
roll, John renounces the earldom, and his son Robert later inherits it. If you change that line to

    1775-08-08 renunciation John of "Earl of Ash" with-descendants

then its report is:

    Earl of Ash (males-only)
      Extinct since 1790-03-14
      History:
        1730-06-01 Henry
        1770-10-30 Edward
        1790-03-14 (extinct)
      Line of succession: nobody
      Passed over:
        Henry: died on 1770-10-30
        Edward: died on 1790-03-14
        Jane: a woman, and only men inherit
        Thomas: claims through Jane, a woman, and only men inherit
        Mary: a woman, and only men inherit
        Anne: a woman, and only men inherit
        John: renounced on 1775-08-08
        Robert: bound by the renunciation of John on 1775-08-08

This binds everyone who descends from John under the title's terms, even if they're born or adopted
later, and whatever other descents they have. They leave the line together, and the title or a
co-heir's share passes as if the whole branch had died. A bound relative is told of the first
renunciation that bound them, and may still renounce for themselves.

Only someone whom the title's terms qualify at that moment may renounce it with descendants, even if
they're bound. For anyone else, such as a wife from outside the family, it's a mistake in the roll.

Someone who already holds the title isn't bound by another person's renunciation. They keep the
title until they die or renounce it, though their descendants are bound.

## Awarding a suspended title
In examples/grey.roll, Baron Elm is suspended between Mary and her nephew Thomas. If you add

    1801-06-01 award "Baron Elm" to Mary

then its report is:

    Baron Elm (daughters-share)
      Held by Mary since 1801-06-01
      History:
        1730-06-01 Henry
        1770-10-30 Edward
        1790-03-14 (suspended among Jane; Mary)
        1801-06-01 Mary (by award)
      Line of succession:
        1. Thomas
        2. John
        3. Robert
        4. Anne
      Passed over:
        Henry: died on 1770-10-30
        Edward: died on 1790-03-14
        Jane: died on 1799-11-23
        Thomas: the title was awarded to Mary on 1801-06-01

The title has to be suspended at that moment, and the person has to be one of its co-heirs. From
then on, their branch comes before everyone else, and the title goes down it as if they had founded
it. It may be suspended there, and awarded again. While nobody in that branch could inherit, the
previous award's branch is used, and so on back to the founder's.

## Using the library
Add it to another Stet project with `stet add DIR heralds/succession`. succession.stet lists what it
offers. `replay_roll` takes a roll's text, and `replay` a list of events. Both return a Register,
whose `apply` takes further events one at a time.

```stet
import heralds/succession

fn print_titles(text: Str) {
  state = succession.replay_roll(text)
  family = state.family
  for title in state.titles {
    if title.holder is some(id) { Console.print("{family.people[id].name} holds {title.name}") }
    for id in title.line(family) { Console.print("in line: {family.people[id].name}") }
    for relative in succession.passed_over(family, title) {
      Console.print("passed over: {family.people[relative.person].name}")
    }
  }
}
```

A Title also has `status`, `history`, `awards`, `heirs` and `shares`, and `describe` writes it up.
The event `:renunciation_with_descendants(name, title)` is listed in the title's
`renounced_branches.renunciations`, and its `bound` says who is bound, and by which.

The library refuses the same events as the command. `apply` fails with a FamilyError or a
RegisterError, which has a case for each kind of mistake. `replay` and `replay_roll` put that in
their failure's `cause`, as in `:family(:two_fathers("Ralph", "Hugh"))`. A birth with three parents
or more is refused as having two fathers or two mothers. An award is refused with
`unknown_title`, `title_is_held`, `title_is_extinct`, `unknown_person` or `not_a_co_heir`. A
renunciation with descendants by someone who isn't qualified is refused with `not_qualified`.

## What's proved
The compiler proves these rules for any events that a Register accepts. Someone *could inherit* if
they're alive, are qualified, haven't renounced the title and aren't bound.

- **Events.** An accepted event is recorded as given, and a refused one changes nothing. Nobody has
  two fathers or two mothers by birth, or was born more than 365 days after their father's death. No
  name is blank or holds a control character.
- **Holders.** A title has at most one holder, who is someone that could inherit it. They keep it
  until they die or renounce it.
- **Lines.** A line has everyone else who could inherit, once each, and nobody who couldn't. It goes
  through each branch in full before the next, in the rule's order, with the latest award's first.
- **Vacancies.** A vacant title comes down the latest award's branch that has anyone in the line, or
  else the founder's. It enters a child's branch only if every branch that outranks it is exhausted.
  It passes at once to a sole heir, is suspended among several, and is extinct if it has none. Only
  `daughters-share` gives several. The history notes each such change under the event's date.
- **Awards.** An award goes only to a co-heir of a suspended title. It takes them out of the line,
  adds nobody to it, and changes no other title. While anyone in the latest award's branch could
  inherit, a vacancy stays within that branch.
- **Renunciations.** One with descendants binds everyone who is or comes to be in that branch,
  except the holder and those who have already died or renounced. Nobody else is ever bound, and
  nobody is bound by someone who isn't qualified. Whoever is bound stays so, and never gains the
  title or a share of it. No renunciation changes another title.
- **Relatives who were passed over.** Each is the founder or a descendant, is listed once, and isn't
  the holder or a co-heir. A death, a renunciation or a binding that they're told of is their own.
  Nobody who is qualified is told that the terms bar them. Nobody is told that they rank lower, or
  that sons come first, unless they have a nearer descent and have never held the title.

The proofs don't rule out a panic. They take people's ages from the order in which their births were
recorded, and trust `unicode.name_key` to say which names are the same. To read the exact claims,
start with src/register.stet, src/theorems.stet, src/title.stet and src/passed_over.stet.

## What's only tested
These are compared with a slow, independent model, on random families that intermarry, adopt,
renounce and receive awards (src/agreement.tests):
- The right events are accepted, and the others are refused for a true reason. The proofs alone
  would allow a register that refused them all.
- The right people are marked as co-heirs in a line, and each share is the right size.
- The passed-over list has every nearer relative and no others, and each is given the reason that
  really keeps them out.
- A roll is read correctly, its events are put in order, and a report can stop at an earlier day.

Examples test the mistakes in a roll, a failure's `cause`, the order of the passed-over list, the
printed report, and the command's options and exit codes.

To run all the checks, use `stet prove --thorough` and then `stet test --thorough --scripts`.

## Limits
- A title doesn't wait for an unborn child. It passes at once among those who are alive, and whoever
  then holds it keeps it, even if a nearer heir or a twin is born or adopted afterward.
- A roll that isn't UTF-8 is refused with no line number.
- A second `--title` or `--on` replaces the first.
- Names match regardless of case, but the Turkish dotted and dotless i don't match across case. So
  `IŞIK` isn't the same name as `Işık`.
- Each vacancy searches all of the founder's descendants, so the time grows with both the people and
  the titles. With 100 titles, a roll of 10,000 people takes about a second, and one of 100,000
  takes 15 to 30 seconds.
- Heavy intermarriage is slower. One such family with 100 titles took 4 seconds for 10,000 people,
  and 43 seconds for 100,000.
