#!/bin/sh
# Writes part of a chain of a million nodes over another, and salvages each of the two.
set -eu

printf 'record Node\n  next: own Node\n  number: int\ntext Junk\n' > types

# Packs a chain whose nodes all have this number. A node and its junk fill one sector.
pack_chain() {
  awk -v number="$2" 'BEGIN {
    for (i = 0; i < 1000000; i++) {
      printf "@n%d Node next=%s number=%d\n", i, (i < 999999 ? "@n" (i + 1) : "none"), number
      printf "@j%d Junk \"twenty bytes of junk\"\n", i
    }
  }' > game.txt
  "$PROGRAM" pack types game.txt -o "$1"
}

stamp_of() { od -An -tx1 -j12 -N4 "$1" | awk '{ print $4 $3 $2 $1 }'; }

pack_chain game.sav 1
pack_chain later.sav 2
earlier=$(stamp_of game.sav)
later=$(stamp_of later.sav)

# The write stops at 49%.
dd if=later.sav of=game.sav bs=64000 count=490 conv=notrunc 2> /dev/null

code=0
"$PROGRAM" repair types game.sav -o out > summary || code=$?
test $code = 1
diff - summary << END
damaged: 489,999 kept, 0 set aside, 489,999 garbage, 1 destroyed; 0 orphans reattached
other save: stamp $earlier, 510,001 sectors in bytes 31360000 to 64000063
END
test "$("$PROGRAM" show types out/salvaged.sav | grep -c ' number=2$')" = 489999

# The earlier save has lost its root, so all of its nodes go to review.
code=0
"$PROGRAM" repair types game.sav --stamp "$earlier" -o other > summary || code=$?
test $code = 1
diff - summary << END
damaged: 1 kept, 510,001 set aside, 510,001 garbage, 0 destroyed; 0 orphans reattached
other save: stamp $later, 490,000 sectors in bytes 0 to 31359999
END
test "$(grep -c ' number=1$' other/review.txt)" = 510001
