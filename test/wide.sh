#!/bin/sh
# Records with very many fields. Each command takes about a second, and would take minutes if it
# searched through the names for each one that it reads.
set -eu

# Runs the program, and checks its exit code.
quickly() {
  expected_code=$1
  shift
  code=0
  timeout 30 "$PROGRAM" "$@" > out || code=$?
  test $code = "$expected_code" || { echo "$*: exit code $code (124 means too slow)"; exit 1; }
}

# A thousand records each give all of their 4,096 ints.
awk 'BEGIN { print "record Chunk"; for (i = 0; i < 4096; i++) print "t" i ": int" }' > chunks.layouts
awk 'BEGIN {
  for (c = 0; c < 1000; c++) {
    printf "@%d Chunk", c
    for (i = 0; i < 4096; i++) printf " t%d=%d", i, c + i
    print ""
  }
}' > chunks.txt
quickly 0 pack chunks.layouts chunks.txt -o chunks.sav
quickly 0 show chunks.layouts chunks.sav
cmp out chunks.txt

# One record has 262,144 ints, and the listing names none.
awk 'BEGIN { print "record Map"; for (i = 0; i < 262144; i++) print "t" i ": int" }' > map.layouts
echo '@m Map' > map.txt
quickly 0 pack map.layouts map.txt -o map.sav
quickly 0 show map.layouts map.sav
test "$(wc -w < out)" -eq 262146
quickly 0 repair map.layouts map.sav -o map
cmp map.sav map/salvaged.sav

# Every kind of name, in every kind of file: the root has an int and a reference for each of 200,000
# types, and they're named in a scattered order.
scattered() {
  awk -v format="$1" 'BEGIN {
    for (i = 0; i < 200000; i++) { n = i * 7919 % 200000; printf format, n, n, n, n }
  }'
}

{ echo 'record Hall'; scattered 'f%d: own T%d\nn%d: int = %d\n'; scattered 'text T%d\n'; } > hall.layouts
{
  printf '@hall Hall'
  scattered ' n%d=%d\n f%d=@t%d\n' | sort -r | tr -d '\n'
  scattered '\n@t%d T%d ""'
} > hall.txt
quickly 0 pack hall.layouts hall.txt -o hall.sav
quickly 0 show hall.layouts hall.sav
mv out hall.shown

# Once all is ruined, support makes each object again, and gets the same save.
dd if=/dev/zero of=hall.sav bs=64 seek=1 count=80001 conv=notrunc 2> /dev/null
scattered 'new @t%d T%d in @0.f%d\n' > choices
quickly 1 repair hall.layouts hall.sav --decide choices -o hall
quickly 0 show hall.layouts hall/salvaged.sav
cmp out hall.shown
