#!/bin/sh
# Records with very many fields. Each command takes about a second, and would take minutes if it
# searched through the names for each one that it reads.
set -eu
. "$(dirname "$0")/helpers.sh"

# Each run is stopped after this long, and then exits with 124.
limit=30

# A thousand records each give all of their 4,096 ints.
awk 'BEGIN { print "record Chunk"; for (i = 0; i < 4096; i++) print "t" i ": int" }' > chunks.layouts
awk 'BEGIN {
  for (c = 0; c < 1000; c++) {
    printf "@%d Chunk", c
    for (i = 0; i < 4096; i++) printf " t%d=%d", i, c + i
    print ""
  }
}' > chunks.txt
expect_exit 0 timeout $limit "$PROGRAM" pack chunks.layouts chunks.txt -o chunks.sav
expect_exit 0 timeout $limit "$PROGRAM" show chunks.layouts chunks.sav
cmp stdout chunks.txt

# One record has 262,144 ints, and the listing names none.
awk 'BEGIN { print "record Map"; for (i = 0; i < 262144; i++) print "t" i ": int" }' > map.layouts
echo '@m Map' > map.txt
expect_exit 0 timeout $limit "$PROGRAM" pack map.layouts map.txt -o map.sav
expect_exit 0 timeout $limit "$PROGRAM" show map.layouts map.sav
test "$(wc -w < stdout)" -eq 262146
expect_exit 0 timeout $limit "$PROGRAM" repair map.layouts map.sav -o map
cmp map.sav map/salvaged.sav

# Every kind of name, in every kind of file: the root has an int and a reference for each of 200,000
# types, and they're named in a scattered order.
scattered() {
  awk -v format="$1" 'BEGIN {
    for (i = 0; i < 200000; i++) { n = i * 7919 % 200000; printf format, n, n, n, n }
  }'
}

{ echo 'record Hall'; scattered 'f%d: own T%d\nn%d: int = %d\n'; scattered 'text T%d\n'; } > hall.layouts
{
  printf '@hall Hall'
  scattered ' n%d=%d\n f%d=@t%d\n' | sort -r | tr -d '\n'
  scattered '\n@t%d T%d ""'
} > hall.txt
expect_exit 0 timeout $limit "$PROGRAM" pack hall.layouts hall.txt -o hall.sav
expect_exit 0 timeout $limit "$PROGRAM" show hall.layouts hall.sav
mv stdout hall.shown

# Once all is ruined, support makes each object again, and gets the same save.
dd if=/dev/zero of=hall.sav bs=64 seek=1 count=80001 conv=notrunc 2> /dev/null
scattered 'new @t%d T%d in @0.f%d\n' > choices
expect_exit 1 timeout $limit "$PROGRAM" repair hall.layouts hall.sav --decide choices -o hall
expect_exit 0 timeout $limit "$PROGRAM" show hall.layouts hall/salvaged.sav
cmp stdout hall.shown
