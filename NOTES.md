# Notes

There are no open questions.

## Rules that must always hold
1. A title has at most one holder, who is alive, is qualified under its terms, hasn't renounced it
   and isn't bound. They lose it only by dying or renouncing it.
2. An elder branch is exhausted before a younger one of equal priority is considered.
3. A line has everyone but the holder who could inherit, and nobody else. Nobody appears in it
   twice, even after an award or when descended from the founder twice.
4. A vacant title goes to the first in line, unless it falls among equal heirs. It's suspended just
   while it has several of those, and extinct just while it has no heirs.
5. An award goes only to a co-heir of a suspended title, so it never displaces a holder. It adds
   nobody to a line, and takes only the new holder out of it.
6. While anyone in the latest award's branch could inherit, a vacant title neither passes to nor is
   suspended among anyone outside it.
7. Nobody who is bound is in that title's line, or afterward gains the title or a share of it.
8. Nobody is bound by a plain renunciation, or by someone whom the title's terms don't qualify. No
   renunciation affects another title.
9. Every nearer relative who was passed over is given a true reason. Nobody who is qualified is told
   that they can't inherit, and nobody is told that they rank lower, or that sons come first,
   without a nearer descent.
10. Nobody in a register has more than one father or more than one mother by birth, or was born more
    than 365 days after their father's death. A leap day counts.
11. A refused event changes nothing.

## Other rules

### What's refused
- A mistake anywhere in a roll stops the report, even if it's dated after `--on`.
- Dates are whole Gregorian dates, in the years 0000 to 9999.
- A roll's lines end with LF or CR LF. Any other line break in the middle of a comment is a mistake.
- Names of people and titles match regardless of case. They can't be blank or hold control
  characters.
- A parent has to be born before the child, even on the same day, but has no least age, as scribes
  often have to guess at dates. A child can't be born after the day of the mother's death.
- An adopter has to be older than the child, and not already their parent. Both have to be alive.
- A founder has to be alive at the creation.
- Anyone alive may make a plain renunciation of a title that exists, even if they aren't in its line
  or are bound. It's final, and nobody may renounce a title twice, so a plain renunciation can't be
  extended to descendants later.
- An award is checked for its title first, and then for its person. Someone who has died, has
  renounced or is bound is refused like anyone else who isn't a co-heir. A renunciation with
  descendants is refused for the person's not being qualified only if nothing else is wrong with it.

### Who inherits
- The founder is qualified whatever the rule, and children born before the creation count. Someone
  with several descents is qualified if any one of them is, and has the best place that those give.
- An adopted child whom the terms admit ranks by date of birth among the adopter's children.
  Admitted or not, they keep their place in their birth family.
- Legitimacy isn't recorded. To keep a child out of a parent's line, leave that parent off the
  birth.
- A nearer heir who is born or adopted while the title is held heads the line, unless an award's
  branch is ahead of them, and succeeds at the next vacancy. So of twin girls born after their
  father's death, the first takes the whole of a title that daughters share.
- A daughter's share goes down her branch by the same rule, so it may divide again. Someone with
  several descents gets the sum of the shares that they bring.
- A line lists the branches of sisters who share by age, and marks each co-heir's share. While the
  title is held, those are the shares that a vacancy would give.
- A suspension ends when all the shares meet in one person, when a nearer heir arrives, or by an
  award to a co-heir of any age or share. The history shows it once, with its first co-heirs.
- An extinct title revives if a qualified heir who isn't bound is born or adopted later.
- A line has the latest award's branch, then each earlier award's, and then the founder's, even if a
  nearer heir arrives later. An award never lapses, so an heir who arrives in its branch ends a
  suspension outside it, or heads the line if the title is held.
- At a renunciation, the title passes as if the person, and anyone that it binds, had just died. One
  with descendants binds the person's branch as if they had founded the title.
- An adoption into a renounced branch binds the child's living descendants too, if the terms admit
  the adoption. If any of them are co-heirs, their shares pass on that day.

### Who is passed over
- A nearer relative is anyone on the way from the founder to the holder or a co-heir, or in the
  branch of a nearer sibling of one of these. A sibling is nearer if they're older, have a higher
  priority (as a son has under `males-only`) or would have shared. For an extinct title, every
  descendant is a nearer relative.
- Someone who is qualified, is kept out by their descent and has never held the title is listed only
  for a descent that's nearer than every descent of the holder or the co-heirs, whether or not those
  count. Where two descents part, the nearer one has the nearer sibling, and an ancestor on the way
  is nearer too.
- An award makes nobody a nearer relative. The award's branch that has the title is the latest with
  the holder or a co-heir in it, and someone in that branch is listed only if they're also nearer
  within it.

### Why they're passed over
Each relative is given the first of these reasons that applies on the report's date.
1. **Their descent from the founder.** It's barred, or sons come first, or they rank lower because
   a nearer descent is barred and only a later one qualifies them. Someone with several nearer
   descents is told of the eldest. Descent is never the reason for a past holder, or for someone
   whom an award puts ahead of the holder or the co-heirs, or level with them.
2. **Their own renunciation.**
3. **The first renunciation that bound them,** even if they've died since. If a birth or an adoption
   brought them under several at once, it's the oldest. Someone who had already died, even earlier
   on the same day, was never bound.
4. **Their death.**
5. **Their descent within the award's branch that has the title,** as in 1.
6. **The earliest award that puts them behind.** An award does that if its branch has the holder or
   a co-heir, and the relative is neither in that branch nor in a later award's.
7. **That they came nearer** after the title had passed.

Someone ranks lower by an adoption only if a descent by it, with adoptions counted, would be ahead
of the holder, or ahead of or sharing with every co-heir. The adoptions of the holder or the
co-heirs count then too, and so do the awards, though the title stays in the award's branch that has
it. That adoption is named even if an elder descent is by one that cost them nothing. If no adoption
cost them anything, they get the reason that they'd have with adoptions counted. So someone who
would be ahead of one co-heir or share with them, but would still be behind another who has an
adoption in their own descent, is told that sons come first.
