#!/bin/sh
# Support puts half a million gems in a new bag with one line, and nests as many boxes with a line
# for each. Then they drop every other gem, with a line for each.
set -eu
. "$(dirname "$0")/helpers.sh"

cat > types << END
record Hero
  bag: own Bag
  box: own Box
record Box
  inner: own Box
record Gem
  worth: int
list Bag of own Gem
text Junk
END

# Sector 2 has the hero's box, the spare's inner box and the bag's header.
awk 'BEGIN {
  print "@hero Hero bag=@bag box=@box"
  print "@spare Box inner=@inner"
  print "@junk Junk \"\""
  print "@box Box inner=@spare"
  print "@inner Box"
  printf "@bag Bag"
  for (i = 0; i < 500000; i++) printf " @g%d", i
  print ""
  for (i = 0; i < 500000; i++) printf "@g%d Gem worth=%d\n", i, i
  print "@rival Box of @box"
}' > game.txt
"$PROGRAM" pack types game.txt -o game.sav
dd if=/dev/zero of=game.sav bs=64 seek=2 count=1 conv=notrunc 2> /dev/null

awk 'BEGIN {
  print "new @bag Bag in @0.bag"
  print "put all of @old40 in @bag"
  print "new @b1 Box in @old21.inner"
  for (i = 2; i <= 500000; i++) printf "new @b%d Box in @b%d.inner\n", i, i - 1
}' > start

{ cat start; echo 'put @old21 in @b500000.inner'; } > circle
expect_exit 2 "$PROGRAM" repair types game.sav --decide circle -o out
expect_error 'circle: line 500003: @old21 would own itself'
test ! -e out

{ cat start; echo 'put @old21 in @0.box'; } > choices
expect_exit 1 "$PROGRAM" repair types game.sav --decide choices -o out
diff - stdout << END
damaged: 1,000,003 kept, 1 set aside, 1 garbage, 3 destroyed; 0 orphans reattached; 1,000,002 placed by support
END
cmp choices out/decisions.txt
test "$(grep -c '^decided: ' out/report.txt)" = 1000002
grep -qxF 'decided: Gem @500001 put in Bag @500002[499999]' out/report.txt
test "$("$PROGRAM" show types out/salvaged.sav | grep -c ' Gem of @500002 ')" = 500000

expect_exit 1 "$PROGRAM" repair types game.sav -o plain
awk '/^@old[0-9]+ Gem worth=[0-9]*[13579]$/ { print "drop", $1 }' plain/review.txt > drops
head -n 2 start | cat drops - > choices
expect_exit 1 "$PROGRAM" repair types game.sav --decide choices -o even
diff - stdout << END
damaged: 250,002 kept, 2 set aside, 1 garbage, 3 destroyed; 0 orphans reattached; 250,001 placed by support; 250,000 dropped by support
END
sed -n 's/^dropped: Gem \(.*\) (1 object)$/drop \1/p' even/report.txt | cmp - drops
test "$("$PROGRAM" show types even/salvaged.sav | grep -c ' Gem of .*[02468]$')" = 250000
