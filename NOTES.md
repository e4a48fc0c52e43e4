# Notes

## Open questions
SPEC.md is silent on these, and each can change who holds a title. This is what was decided.
- **Does a nearer heir who is born or adopted late displace the holder?** No. They head the line,
  which is always traced from the founder, and they succeed at the next vacancy.
- **Does a renunciation bind descendants?** No. It's personal and final, it covers one title, and
  the title passes as if the person had died.
- **Where does an adopted child stand?** Nowhere, unless the terms admit adopted children. Then they
  rank by date of birth among the adopter's children. They always keep their place in their birth
  family.
- **How does a suspension end?** Only by itself, when one heir is left or a nearer one arrives.
  No event awards the title to one of the co-heirs.
- **Can an extinct title revive?** Yes, if a qualified heir is born or adopted later.

## Rules that must always hold
1. A title has at most one holder, who is alive, is qualified under its terms and hasn't renounced
   it.
2. An elder branch is exhausted before a younger one of equal priority is considered.
3. Nobody appears twice in a line, even when descended from the founder twice.
4. Nobody who could inherit is left out of a line, and nobody who couldn't is in it.
5. A vacant title goes to the first in line. It's suspended only among equal heirs, and extinct only
   when there are no heirs.
6. Nobody loses a title except by dying or renouncing it.
7. Every nearer relative who was passed over is given a true reason.
