# Notes

## Open questions
1. Is an adoption to blame if, with adoptions counted, the descent would be ahead of one co-heir,
   but behind another who has an adoption in their own descent? The ticket's "ahead of the holder or
   a co-heir" could say so. But the first would then be no co-heir, and the relative would still get
   nothing. So the program gives the reason that `with-adopted` would: that sons come first.

## Rules that must always hold
1. A title has at most one holder, who is alive, is qualified under its terms, hasn't renounced it
   and isn't bound.
2. An elder branch is exhausted before a younger one of equal priority is considered.
3. Nobody appears twice in a line, even when descended from the founder twice.
4. Nobody who could inherit is left out of a line, and nobody who couldn't is in it.
5. A vacant title goes to the first in line, unless it falls among equal heirs. It's suspended just
   while it has several of those, and extinct just while it has no heirs.
6. Nobody loses a title except by dying or renouncing it.
7. Every nearer relative who was passed over is given a true reason. Nobody who is qualified is told
   that they can't inherit.
8. Nobody in a register was born more than 365 days after their father's death. A leap day counts.
9. Nobody in a register has more than one father or more than one mother by birth.
10. A refused event changes nothing.
11. An award goes only to a co-heir of a suspended title, so it never displaces a holder.
12. While anyone in the latest award's branch could inherit, a vacant title neither passes to nor is
    suspended among anyone outside it.
13. An award adds nobody to a line, takes only the new holder out of it, and puts nobody in it
    twice.
14. Nobody who is bound is in that title's line, or afterward gains the title or a share of it.
15. A plain renunciation binds only the person who makes it, and no renunciation affects another
    title.
16. Nobody is bound by someone whom the title's terms don't qualify.
17. Nobody is told that they rank lower, or that sons come first, without a nearer descent.

## Other rules
- A holder isn't displaced by anyone who is born or adopted later, even by a twin. A nearer heir who
  comes late heads the line, unless an award's branch is ahead of them, and succeeds at the next
  vacancy.
- A title doesn't wait for an unborn child. Of twin girls born after their father's death, the first
  takes the whole of a title that daughters share, and the second heads the line.
- A renunciation is final, and the title passes as if the person, and anyone that it binds, had died
  at that moment.
- A renunciation with descendants binds the person's branch as if they had founded the title. It's
  refused if they aren't qualified at that moment, but any other reason to refuse it comes first.
- A holder isn't bound by someone else's renunciation with descendants, even a parent's or an
  adopter's, and keeps the title. The rest of the branch is bound, even the holder's children.
  Afterward, the holder's reason is their own death or renunciation.
- An adoption into a renounced branch binds the child's living descendants too, if the terms admit
  the adoption. If any of them are co-heirs, their shares pass on that day.
- A bound relative is told of the renunciation that bound them first, which may not be the oldest.
  If a birth or an adoption brings them under several at once, it's the oldest of those.
- Someone who dies after they're bound is still told that they're bound. Someone who died before,
  even earlier on the same day, is told of their death. Their own renunciation comes before either.
- An adopted child whom the terms admit ranks by date of birth among the adopter's children.
  Admitted or not, they keep their place in their birth family.
- A suspension ends when one heir is left, when a nearer one arrives, or by an award to a co-heir of
  any age or share.
- An award's branch is the chosen person and their descendants under the title's terms. It has the
  highest priority, even over a nearer heir who arrives later, and the title goes down it as if the
  chosen person had founded it.
- While nobody in an award's branch could inherit, the previous award's is used, and so on back to
  the founder's. An award never lapses, so an heir who arrives in its branch ends a suspension
  outside it, or heads the line if the title is held.
- A line has the latest award's branch, then each earlier award's, and then the founder's.
- An award is checked for its title first, and then for its person. One to someone who has died, has
  renounced or is bound is refused as to anyone else who isn't a co-heir.
- An extinct title revives if a qualified heir who isn't bound is born or adopted later.
- The founder is qualified whatever the rule, and has to be alive at the creation. Children born
  before the creation count.
- Someone with several descents is qualified if any one of them is, and gets the sum of the shares
  that they bring. A suspension ends if all the shares meet in one person.
- A daughter's share goes down her branch by the same rule, so it may divide again.
- A line lists the branches of sisters who share by age, and marks each co-heir's share. While the
  title is held, those are the shares that a vacancy would give.
- A nearer relative is anyone on the way from the founder to the holder or a co-heir, or in the
  branch of a sibling of one of these who is older, has a higher priority or would have shared. For
  an extinct title, it's every descendant. The reasons are as of the report's date.
- Someone who is qualified, is kept out by their descent and has never held the title is listed only
  for a descent that's nearer than every descent of the holder or the co-heirs, whether or not those
  count. Where two descents part, the nearer has the child who is older, has a higher priority or
  would have shared. An ancestor on the way is nearer too. Under `males-only`, a son has a higher
  priority than a daughter.
- Someone who is nearer only by an award, and not from the founder, isn't listed as passed over.
- The award's branch that has the title is the latest with the holder or a co-heir in it. A nearer
  relative in that branch is listed only if they're also nearer within it, and is told that they
  came nearer only if that's so within it, or by a later award.
- An award puts a relative behind if its branch has the holder or a co-heir, and the relative is
  neither in that branch nor in a later award's. They're told of the earliest such award, where
  they'd otherwise be told that they came nearer.
- A listed relative whom an award puts ahead of the holder or the co-heirs, or level with them, is
  told of their own renunciation, binding or death, whatever their descent from the founder. If they
  could inherit, they're told that they came nearer.
- Any other relative whose descent keeps them out is given that reason, even if they've died, have
  renounced or are bound. A past holder is always given their death or renunciation.
- Someone whose nearer descent is barred, and who is qualified by a later one, keeps that later
  place in the line. They're also listed as passed over, as ranking lower.
- They rank lower by an adoption only if a descent by it, with adoptions counted, would be ahead of
  the holder or the co-heirs, or would share. The adoptions of the holder or the co-heirs count then
  too, and so do the awards, though the title stays in the award's branch that has it. Otherwise
  they get the reason that they'd have with adoptions counted, which may be an award or their death.
- Someone with several nearer descents is told of the eldest. If that one is by an adoption that
  cost them nothing, and another's did, they're told of the other.
- A history shows a suspension once, with the co-heirs that it began with.
- A parent has no least age, as scribes often have to guess at dates of birth. They only have to be
  born before the child, even on the same day.
- A child can't be born after the day of the mother's death.
- An adopter has to be older than the child, and not already their parent. Both have to be alive.
- Legitimacy isn't recorded. To keep a child out of a parent's line, leave that parent off the
  birth.
- Anyone alive may make a plain renunciation of a title that exists, even if they aren't in its line
  or are bound. Nobody may renounce it twice, so a plain one can't be extended to descendants later.
- Names of people and titles match regardless of case. They can't be blank or hold control
  characters.
- A roll's lines end with LF or CR LF. Any other line break in the middle of a comment is a mistake.
- Dates are whole Gregorian dates, in the years 0000 to 9999.
- A mistake anywhere in a roll stops the report, even if it's dated after `--on`.
