# Reviews

## 2027-01-07, of a528f87: no bug found

### What was tried
- 250,000 random families with three titles each, entered in jumbled order, against a new model that
  isn't committed. They had awards, both kinds of renunciation, adoptions, double descents and
  births after a father's death. Every holder, history, line and share agreed, and everyone who
  "came nearer" had a late birth or adoption in their descent. On 30,000 of them, `--on` agreed with
  the roll cut at that day, and the people passed over were those that NOTES.md gives, apart from
  item 3 below.
- Odd text: a byte order mark, CR, CR LF, UTF-16, accents, invisible characters, names such as `to`
  and `#2`, bad dates, the years 0000 and 9999, and the same roll twice.
- A link, a pipe, a folder, a full disk, a roll cut short, and a report fed back in as a roll.
- The library from another project: README.md's example, refusals in the middle of a story, and a
  kept copy of a Register. README.md's three sample reports are what the program prints.
- Size. 100,000 people in 1,000 families with 2,000 titles took 3 s. One heavily intermarried family
  with 100 titles took 4 s for 10,000 people and 43 s for 100,000, which is above README.md's times.

### For the owner to decide
The program does each of these on purpose, or could fairly be meant to, but each could hurt a
scribe. Every roll here begins with `1800-01-01 birth Hugh male`.

1. **A wife from outside the family can end a `males-only` title.**

       1802-01-01 birth Maud female
       1820-01-01 creation Oak for Hugh males-only
       1825-01-01 birth Tom male to Hugh and Maud
       1830-01-01 renunciation Maud of Oak with-descendants
       1850-01-01 death Hugh

   Oak is "Extinct since 1850-01-01", and Tom is "bound by the renunciation of Maud". NOTES.md says
   so. But the ticket binds those who descend "under the title's terms", and these terms pass
   nothing through a woman, so it can also be read as giving Oak to Tom. Should someone who never
   had a claim be able to bind those who do?

2. **A holder in a renounced branch keeps the title.** This is the open question in NOTES.md. In the
   roll above, make the rule `eldest-first`, add `1845-01-01 birth Ned male to Tom`, and date Maud's
   renunciation 1851-01-01. Tom still holds Oak, and the line is "nobody". The report never mentions
   the renunciation or Ned, so a scribe can't see why the holder's son isn't his heir.

3. **After cousins marry, a holder's younger brother is said to have been passed over.**

       1820-01-01 creation Oak for Hugh males-only
       1822-01-01 birth Ann female to Hugh
       1824-01-01 birth Will male to Hugh
       1845-01-01 birth Kate female to Ann
       1846-01-01 birth Sam male to Will
       1870-01-01 birth Joe male to Sam and Kate
       1872-01-01 birth Bob male to Sam and Kate
       1875-01-01 death Hugh
       1880-01-01 death Will
       1890-01-01 death Sam

   Joe holds Oak and Bob is first in line, which is right. But Bob is also passed over: "ranks
   lower, since a nearer descent through Kate, a woman, doesn't count". He'd be behind Joe even if
   it did. NOTES.md's rule lists him, as he's in Ann's branch, but the program doesn't always follow
   it. Give Joe two sons, Al and then Ben, and let him die. Al holds Oak and Bob is still listed,
   but Ben isn't, though he's in Ann's branch too. Should someone be listed who is behind the holder
   by every descent?

4. **A title doesn't wait for an unborn child, and a late heir doesn't displace a holder.** The
   owner has settled this, but it now meets awards. If the last of an award's branch dies and his
   son is born five months later, the title has already gone for life to someone outside that
   branch.

5. **Some slips give a wrong answer with no warning.**
   - An unquoted `#` begins a comment. So with people named Hugh and `"Hugh #2"`, the line
     `1830-01-01 death Hugh #2` records the death of Hugh, and passes his title on.
   - A parent has no greatest age. If a mother born in 1800 has no death in the roll, a birth to her
     in 1955, meant for 1855, is accepted.

## 2027-01-07, of 8e10e62: one bug, in a reason

### What was tried
This looked where the review above didn't.
- Whether each printed reason is the real cause, on 300,000 random families, against a new model
  that isn't committed and that lists every descent. Every holder agreed, and everyone who "came
  nearer" was ahead by a link made after the title had passed. On 15,000 of them, it also asked
  whether counting adoptions would lift someone who "ranks lower" by one. Often it wouldn't. See the
  bug.
- The tickets' promise of the same report, and as quickly. The programs from before awards and from
  before `with-descendants` each gave the same reports on 30,000 families that don't use the newer
  events, and took the same time on two large rolls.
- 1,000 families in one roll, against a sample of them alone, and again with every event on one day.
- Options that are empty, repeated, misspelled or not UTF-8, and closed input and output.
- Names in Greek, Persian, German and Turkish, curly quotes, and shares as small as 1 in 3^200.
- Size, with plausible lives over many centuries. 100,000 people with 100 titles took 2 to 19 s.
  With 1,000 titles it was 88 s, and about 40 s even with `--title` or an early `--on`.

### Bug: a nephew "ranks lower" for an adoption that wouldn't have helped him

    1800-01-01 birth Hugh male
    1820-01-01 creation Oak for Hugh sons-first
    1822-01-01 birth Ann female to Hugh
    1824-01-01 birth Will male to Hugh
    1826-01-01 birth Tom male to Hugh
    1850-01-01 birth Ned male to Tom
    1855-01-01 adoption Ned by Ann
    1860-01-01 death Hugh

Will holds Oak, and the line is Tom, Ned, Ann, which is right. But the program also prints:

    Ned: ranks lower, since a nearer descent by the adoption of Ned doesn't count

That isn't so, and rule 7 in NOTES.md asks for a true reason. Ann is a daughter, so a descent
through her would put Ned last, below the place that he has by birth. Add `with-adopted`, so that
the adoption does count, and the holder and the line are just the same. A scribe would wrongly tell
Ned that the bar on adoptions has cost him a place, or the title.

Ned is in an elder sibling's branch, so NOTES.md has him listed. The right reason is the one that
the program gives under `with-adopted`: "claims through Ann, a daughter, and sons come first".

It prints the same under `daughters-share`, and when Ned is Will's own son and first in line. This
is close to item 3 above, but no cousins marry, and here the barred descent is the lower of the two.

### For the owner to decide
1. **A bound heir can be told that sons come first, when it's the renunciation that cost him the
   title.**

       1800-01-01 birth Hugh male
       1820-01-01 creation Oak for Hugh daughters-share
       1822-01-01 birth Ann female to Hugh
       1824-01-01 birth Beth female to Hugh
       1850-01-01 death Hugh
       1850-03-01 award Oak to Beth
       1850-06-01 birth Piers male to Hugh
       1860-01-01 birth Ned male to Beth
       1870-01-01 renunciation Beth of Oak with-descendants

   Piers holds Oak, and Ned "claims through Beth, a daughter, and sons come first". But the award
   put Ned ahead of Piers, and without `with-descendants` Ned holds Oak. Nothing says that he's
   bound, or why he isn't in the line. NOTES.md gives this rule, but it was made before anyone could
   be bound.

2. **One byte that isn't UTF-8 stops the report, with no line number.** A roll with `Zoë` in
   Latin-1, or a Windows apostrophe in a comment, gets only "the roll isn't UTF-8 text". README.md
   says that a mistake's line is given, and in a long roll this one is hard to find.

3. **A second `--title` or `--on` replaces the first, with no warning.** So `--title Oak --title
   Elm` reports on Elm alone, and exits with 0.

4. **Two edges of the rules on names.** The Turkish `IŞIK` doesn't match `Işık`, though NOTES.md
   says that case doesn't matter. A name that's only a soft hyphen is accepted, and prints as
   nothing.
