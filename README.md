# Succession to hereditary titles

A library and a small command for heraldic scribes. They replay a family's births, deaths,
adoptions, renunciations and awards, and name each title's holder, its line of succession, and why
each nearer relative was passed over.

    stet build
    tmp/main examples/grey.roll
    tmp/main examples/grey.roll --on 1780-01-01 --title "Baron Elm"

The first report begins:

    Earl of Ash (males-only)
      Held by Robert since 1790-03-14
      History:
        1730-06-01 Henry
        1770-10-30 Edward
        1790-03-14 Robert
      Line of succession: nobody
      Passed over:
        Henry: died on 1770-10-30
        Edward: died on 1790-03-14
        Jane: a woman, and only men inherit
        Thomas: claims through Jane, a woman, and only men inherit

With no file, the command reads standard input. It exits with 1 for a mistake in the roll, and gives
the line. It exits with 2 for a bad option, file or title, and with 3 if output was lost. If its
reader goes away, as with `| head`, it ends quietly with 141.

## Writing a roll
Each line is a date, as YYYY-MM-DD, and an event. Put a name in double quotes if it has spaces. A `#`
at the start of a word begins a comment. On a line that has an event, it's a mistake to follow that
`#` at once with a digit, 0 to 9. Write `death "Hugh #2"` for a name, or `death Hugh # 2` for a
comment.

    DATE birth NAME male|female [to PARENT [and PARENT]]
    DATE adoption NAME by PARENT [and PARENT]
    DATE death NAME
    DATE creation TITLE for FOUNDER RULE [with-adopted]
    DATE renunciation NAME of TITLE [with-descendants]
    DATE award TITLE to NAME

Lines may come in any order, but those of one day count in the order written, so enter the elder
twin first. Everyone needs a birth and a name of their own. Leave out parents who don't matter.

A birth names at most one father and one mother, in either order. It can be at most 365 days after
the day of the father's death, and a leap day counts. An adoption names one or two adopters, of
either sex, and a child may be adopted again later.

| Rule | Who inherits |
|-|-|
| `eldest-first` | The eldest child, of either sex |
| `sons-first` | Sons by age, and then daughters by age |
| `males-only` | Sons by age, and never a daughter or anyone through her |
| `daughters-share` | Sons by age, and then all daughters equally. The title is suspended until one heir is left, or it's awarded |

A child's whole branch comes before the next child. Adopted children count only `with-adopted`.
NOTES.md has the finer rules.

One limit is that a title doesn't wait for an unborn child. It passes at once among those who are
alive, and whoever then holds it keeps it, even if a nearer heir or a twin is born afterward.

## Renouncing for one's descendants
A plain renunciation binds only the person who makes it. In examples/grey.roll, John renounces the
earldom, and his son Robert later inherits it. If you change that line to

    1775-08-08 renunciation John of "Earl of Ash" with-descendants

then its report is:

    Earl of Ash (males-only)
      Extinct since 1790-03-14
      History:
        1730-06-01 Henry
        1770-10-30 Edward
        1790-03-14 (extinct)
      Line of succession: nobody
      Passed over:
        Henry: died on 1770-10-30
        Edward: died on 1790-03-14
        Jane: a woman, and only men inherit
        Thomas: claims through Jane, a woman, and only men inherit
        Mary: a woman, and only men inherit
        Anne: a woman, and only men inherit
        John: renounced on 1775-08-08
        Robert: bound by the renunciation of John on 1775-08-08

This binds everyone who descends from John under the title's terms, even if they're born or adopted
later, and whatever other descents they have. They leave the line together, and the title or a
co-heir's share passes as if the whole branch had died. A bound relative is told of the first
renunciation that bound them, and may still renounce for themselves.

Only someone whom the title's terms qualify at that moment may renounce it with descendants, even if
they're bound. For anyone else, such as a wife from outside the family, it's a mistake in the roll.

Someone who already holds the title isn't bound by another person's renunciation. They keep the
title until they die or renounce it, though their descendants are bound.

## Awarding a suspended title
In examples/grey.roll, Baron Elm is suspended between Mary and her nephew Thomas. If you add

    1801-06-01 award "Baron Elm" to Mary

then its report is:

    Baron Elm (daughters-share)
      Held by Mary since 1801-06-01
      History:
        1730-06-01 Henry
        1770-10-30 Edward
        1790-03-14 (suspended among Jane; Mary)
        1801-06-01 Mary (by award)
      Line of succession:
        1. Thomas
        2. John
        3. Robert
        4. Anne
      Passed over:
        Henry: died on 1770-10-30
        Edward: died on 1790-03-14
        Jane: died on 1799-11-23
        Thomas: the title was awarded to Mary on 1801-06-01

The title has to be suspended at that moment, and the person has to be one of its co-heirs. From
then on, their branch comes before everyone else, and the title goes down it as if they had founded
it. It may be suspended there, and awarded again. While nobody in that branch could inherit, the
previous award's branch is used, and so on back to the founder's.

## Using the library
Add it to another Stet project with `stet add DIR heralds/succession`. succession.stet lists what it
offers. `replay_roll` takes a roll's text, and `replay` a list of events. Both return a Register,
whose `apply` takes further events one at a time.

```stet
import heralds/succession

fn print_titles(text: Str) {
  state = succession.replay_roll(text)
  family = state.family
  for title in state.titles {
    if title.holder is some(id) { Console.print("{family.people[id].name} holds {title.name}") }
    for id in title.line(family) { Console.print("in line: {family.people[id].name}") }
    for relative in succession.passed_over(family, title) {
      Console.print("passed over: {family.people[relative.person].name}")
    }
  }
}
```

A Title also has `status`, `history`, `awards`, `heirs` and `shares`, and `describe` writes it up.
The event `:renunciation_with_descendants(name, title)` is listed in the title's
`renounced_branches.renunciations`, and its `bound` says who is bound, and by which.

The library refuses the same events as the command. `apply` fails with a FamilyError or a
RegisterError, which has a case for each kind of mistake. `replay` and `replay_roll` put that in
their failure's `cause`, as in `:family(:two_fathers("Ralph", "Hugh"))`. A birth with three parents
or more is refused as having two fathers or two mothers. An award is refused with
`unknown_title`, `title_is_held`, `title_is_extinct`, `unknown_person` or `not_a_co_heir`. A
renunciation with descendants by someone who isn't qualified is refused with `not_qualified`.

## What's proved
These hold after any events that a Register has been given by `apply`. Reading a roll, putting
events in order (`replay` and `replay_roll`) and writing the report (`describe`) are only tested.

The proofs don't rule out a panic. They take people's ages from the order in which their births were
recorded, and trust `unicode.name_key` to say which names are the same.

Below, someone *could inherit* if they're alive, are qualified under the title's terms, haven't
renounced it and aren't bound.

**Events**
- An event that's accepted is recorded as given, against the people and the title that it names, and
  nothing else is recorded. An event that's refused changes nothing. It's only tested that an event
  is refused for naming an unknown title, or someone who is unknown or dead.
- Nobody has more than one father or more than one mother by birth, and nobody was born more than
  365 days after their father's death. An adoption names one or two adopters.
- No person or title has a name that's blank or holds a control character.

**Holders and lines**
- A title has at most one holder, who is someone that could inherit it. They keep it until they die
  or renounce it.
- A line has everyone who could inherit, apart from the holder, and nobody else. Nobody is in it
  twice.
- A line goes through each branch in full before the next, with children in the rule's order, and
  has each person at the first of their places. The latest award's branch is first, then each
  earlier award's, and then the founder's.
- A title's heirs are exactly those that it would fall to if it were vacant. It comes down the
  latest award's branch that has anyone in the line, or else the founder's. It stops at anyone who
  is in the line, and enters a child's branch only if every branch that outranks it is exhausted.
  Only `daughters-share` gives more than one heir, as sisters who share don't outrank each other.
- A vacant title with just one heir passes to them at once, and they're the first of those left in
  line. It's suspended if it has several heirs, and extinct if it has none.
- A history gains an entry, under the event's date, just when a title gets a new holder, becomes
  suspended or becomes extinct. The entry names the holder or that moment's co-heirs, and says
  whether it was by an award. Earlier entries never change.

**Awards**
- An award goes only to a co-heir of a suspended title, who then holds it. It changes no other
  title. It adds nobody to the line, and takes only the new holder out.
- While anyone in the latest award's branch could inherit, a vacant title neither passes to nor is
  suspended among anyone outside it.

**Renunciations**
- A renunciation with descendants binds everyone in that branch, including those who join it later,
  and nobody else. It doesn't bind the holder, or anyone who has already died or renounced.
- Nobody is bound by someone whom the title's terms don't qualify.
- A binding names the first renunciation to reach the person, or the oldest if several reach them
  at once. It never changes.
- Nobody who is bound is in that title's line, is one of its heirs or co-heirs, or ever gains it.
- A plain renunciation binds nobody else, and no renunciation changes another title.

**Relatives who were passed over**

These rules keep certain false statements out of the list. It's only tested that the list has the
right people, and that each is given the reason that really keeps them out.
- Whoever is listed is the founder or a descendant, isn't the holder or a co-heir, and is listed
  once.
- A death, a renunciation or a binding that's given as a reason is the person's own, with its date.
- If a reason names a woman or an adopted child, the terms do bar such a person or put them later,
  and the relative is that person or descends from them.
- Someone who is told of an award could inherit, and is outside that award's branch. The holder or a
  co-heir is inside it.
- Someone who is told that they "came nearer" could inherit. It's only tested that they are nearer,
  and that they came after the title had passed.
- Nobody who is qualified is told that the terms bar them. Whoever is told that they rank lower, or
  that sons come first, is qualified and has never held the title.
- Whoever is told one of those two has a descent that's nearer than every descent of the holder or
  the co-heirs, whether or not those count. It's from the founder, or within an award's branch that
  has the title. It's only tested that the woman or the adoption that's named is on such a descent.

## What's only tested
These are compared with a slow, independent model, on random families (src/model.tests). Double
descents, births after a father's death and revived titles each occur in most of them. So do second
awards, and awards' branches that die out, in a further set of families that are mostly daughters.
Two more sets have renunciations with descendants. A few of those families bind a co-heir by an
adoption, put someone under two renunciations, or have a holder in a renounced branch.
- Which events are refused, and why. The proofs would allow a register that refused them all, so
  it's only tested that a birth on the 365th day, an award to a co-heir, or a qualified person's
  renunciation with descendants is accepted.
- Who is marked as a co-heir in a line, and the size of each share.
- That the passed-over list has every nearer relative and no others, that each reason is the one
  that keeps them out, and that it's so when someone is said to come nearer or to rank lower. An
  adoption is only blamed if counting it would put them ahead or give them a share. An award that's
  named is the earliest to put them behind. Someone whom an award would put ahead, had they not
  died, renounced or been bound, is given that as the reason. Someone who died after they were bound
  is told that they're bound.
- Reading a well-formed roll, with its comments and line endings, putting its events in order, and
  stopping at the end of an earlier day.

Examples test the mistakes in a roll, a failure's `cause`, the order of the passed-over list, the
printed report, and the command's options and exit codes. No rule is left to a check at run time.

A roll of 10,000 people and 100 titles takes about a second, and one of 100,000 15 to 30 seconds.
Each vacancy searches all of the founder's descendants, so the time grows with both.
