#!/bin/sh
# Runs the built program, $PROGRAM, on pedigrees that are very wide, very deep and very inbred.
set -eu

expect_line() {
  grep -qxF -- "$1" out || { echo "expected the line '$1', in:"; head -c 500 out; exit 1; }
}

# 50,000 sisters are co-heirs, and die one by one until the youngest is left.
awk 'BEGIN {
  print "1700-01-01 birth p0 male"
  print "1700-01-01 creation Ash for p0 daughters-share"
  for (i = 1; i <= 50000; i++) print "1720-01-01 birth p" i " female to p0"
  print "1750-01-01 death p0"
  for (i = 1; i < 50000; i++) print "1760-01-01 death p" i
}' > roll
"$PROGRAM" roll --on 1750-01-01 > out
expect_line '    50000. p50000 (co-heir to 1/50000)'
"$PROGRAM" roll > out
expect_line '  Held by p50000 since 1760-01-01'

# The founder outlives 99,999 generations.
awk 'BEGIN {
  print "1700-01-01 birth p0 male"
  print "1700-01-01 creation Ash for p0 males-only"
  for (i = 1; i <= 100000; i++) print "1720-01-01 birth p" i " male to p" (i - 1)
  for (i = 99999; i >= 0; i--) print "1750-01-01 death p" i
}' > roll
"$PROGRAM" roll > out
expect_line '  Held by p100000 since 1750-01-01'
expect_line '    p99999: died on 1750-01-01'

# Everyone is a child of both of the two born before, so the chains of descent are past counting.
awk 'BEGIN {
  print "1700-01-01 birth p0 female"
  print "1700-01-01 creation Ash for p0 daughters-share with-adopted"
  print "1700-01-01 birth p1 female to p0"
  for (i = 2; i <= 1000; i++) {
    print "1720-01-01 birth p" i " female to p" (i - 1)
    print "1720-01-01 adoption p" i " by p" (i - 2)
  }
  for (i = 999; i >= 0; i--) print "1750-01-01 death p" i
}' > roll
"$PROGRAM" roll --on 1720-01-01 > out
expect_line '    1000. p1000'
"$PROGRAM" roll > out
expect_line '  Held by p1000 since 1750-01-01'

# Each of 1,000 generations has two daughters, and the younger is awarded the title. The elder ones
# then die from the youngest up, so that the title falls back through every award.
awk 'BEGIN {
  print "1700-01-01 birth p0 female"
  print "1700-01-01 creation Ash for p0 daughters-share"
  for (i = 1; i <= 1000; i++) {
    print "1720-01-01 birth q" i " female to p" (i - 1)
    print "1720-01-01 birth p" i " female to p" (i - 1)
    print "1720-01-01 death p" (i - 1)
    print "1720-01-01 award Ash to p" i
  }
  print "1750-01-01 death p1000"
  for (i = 1000; i > 1; i--) print "1750-01-01 death q" i
}' > roll
"$PROGRAM" roll --on 1720-01-01 > out
expect_line '    1. q1000'
expect_line '    q500: the title was awarded to p500 on 1720-01-01'
"$PROGRAM" roll > out
expect_line '  Held by q1 since 1750-01-01'

# An award's branch has died out, and 50,000 co-heirs die one by one, with no search for each.
awk 'BEGIN {
  print "1700-01-01 birth p0 male"
  print "1700-01-01 creation Ash for p0 daughters-share"
  for (i = 1; i <= 50001; i++) print "1720-01-01 birth p" i " female to p0"
  print "1750-01-01 death p0"
  print "1755-01-01 award Ash to p1"
  for (i = 1; i <= 50000; i++) print "1760-01-01 death p" i
}' > roll
"$PROGRAM" roll > out
expect_line '    1755-01-01 p1 (by award)'
expect_line '  Held by p50001 since 1760-01-01'

# 50,000 co-heirs renounce with descendants one by one, with no search for each.
awk 'BEGIN {
  print "1700-01-01 birth p0 male"
  print "1700-01-01 creation Ash for p0 daughters-share"
  for (i = 1; i <= 50000; i++) {
    print "1720-01-01 birth p" i " female to p0"
    print "1740-01-01 birth q" i " male to p" i
    if (i > 1) print "1760-01-01 renunciation p" i " of Ash with-descendants"
  }
  print "1750-01-01 death p0"
}' > roll
"$PROGRAM" roll > out
expect_line '  Held by p1 since 1760-01-01'
expect_line '    q50000: bound by the renunciation of p50000 on 1760-01-01'

# Every other one of 100,000 generations renounces with descendants, from the youngest up.
awk 'BEGIN {
  print "1700-01-01 birth p0 male"
  print "1700-01-01 creation Ash for p0 males-only"
  for (i = 1; i <= 100000; i++) print "1720-01-01 birth p" i " male to p" (i - 1)
  for (i = 99998; i >= 0; i -= 2) print "1750-01-01 renunciation p" i " of Ash with-descendants"
}' > roll
"$PROGRAM" roll > out
expect_line '  Extinct since 1750-01-01'
expect_line '    p501: bound by the renunciation of p500 on 1750-01-01'

# 100,000 people are born into a renounced branch, with no search for each, while one title is
# extinct and another is suspended.
awk 'BEGIN {
  print "1700-01-01 birth p0 male"
  print "1700-01-01 creation Ash for p0 males-only"
  print "1700-01-01 creation Elm for p0 daughters-share"
  print "1720-01-01 birth Anne female to p0"
  print "1720-01-01 birth Beth female to p0"
  print "1720-01-01 birth p1 male to p0"
  print "1730-01-01 death p0"
  print "1740-01-01 renunciation p1 of Ash with-descendants"
  print "1740-01-01 renunciation p1 of Elm with-descendants"
  for (i = 2; i <= 100000; i++) {
    print "1750-01-01 birth p" i (i % 3 ? " male" : " female") " to p" int(i / 2)
  }
}' > roll
"$PROGRAM" roll > out
expect_line '  Extinct since 1740-01-01'
expect_line '  Suspended since 1740-01-01, now among Anne; Beth'
expect_line '    p100000: bound by the renunciation of p1 on 1740-01-01'

# Each of 30,000 outsiders has a son and is adopted, and the son at once renounces with descendants.
# He's found to be qualified, with no search for each.
awk 'BEGIN {
  print "1700-01-01 birth p0 male"
  print "1700-01-01 creation Ash for p0 males-only with-adopted"
  for (i = 1; i <= 30000; i++) {
    print "1720-01-01 birth p" i " male"
    print "1720-01-01 birth q" i " male to p" i
    print "1720-01-01 adoption p" i " by p" (i - 1)
    print "1720-01-01 renunciation q" i " of Ash with-descendants"
  }
}' > roll
"$PROGRAM" roll > out
expect_line '    30000. p30000'

# In each of 30,000 generations, the heir's elder sister adopts his son and his younger brother. So
# the holder's descents are past counting, and each brother's adoption has to be weighed.
awk 'BEGIN {
  print "1700-01-01 birth p0 male"
  print "1700-01-01 creation Ash for p0 sons-first"
  for (i = 1; i <= 30000; i++) {
    print "1720-01-01 birth s" i " female to p" (i - 1)
    print "1720-01-01 birth p" i " male to p" (i - 1)
    print "1720-01-01 birth n" i " male to p" (i - 1)
    print "1720-01-01 adoption n" i " by s" i
    if (i > 1) print "1720-01-01 adoption p" i " by s" (i - 1)
  }
  for (i = 29999; i >= 0; i--) print "1750-01-01 death p" i
}' > roll
"$PROGRAM" roll > out
expect_line '  Held by p30000 since 1750-01-01'
expect_line '    n500: claims through s500, a daughter, and sons come first'
