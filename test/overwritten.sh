#!/bin/sh
# Writes part of a chain of a million nodes over another, and salvages each of the two.
set -eu
. "$(dirname "$0")/helpers.sh"

stamp_of() { od -An -tx1 -j12 -N4 "$1" | awk '{ print $4 $3 $2 $1 }'; }

pack_chain game.sav 1
pack_chain later.sav 2
earlier=$(stamp_of game.sav)
later=$(stamp_of later.sav)

# The write stops at 49%.
dd if=later.sav of=game.sav bs=64000 count=490 conv=notrunc 2> /dev/null

expect_exit 1 "$PROGRAM" repair types game.sav -o out
diff - stdout << END
damaged: 489,999 kept, 0 set aside, 489,999 garbage, 1 destroyed; 0 orphans reattached
other save: stamp $earlier, 510,001 sectors in bytes 31360000 to 64000063
END
test "$("$PROGRAM" show types out/salvaged.sav | grep -c ' number=2$')" = 489999

# The earlier save has lost its root, so all of its nodes go to review.
expect_exit 1 "$PROGRAM" repair types game.sav --stamp "$earlier" -o other
diff - stdout << END
damaged: 1 kept, 510,001 set aside, 510,001 garbage, 0 destroyed; 0 orphans reattached
other save: stamp $later, 490,000 sectors in bytes 0 to 31359999
END
test "$(grep -c ' number=1$' other/review.txt)" = 510001
