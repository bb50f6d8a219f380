#!/bin/sh
# Salvages a chain of a million nodes, with garbage between them, in which any one broken link would
# cost all the rest.
set -eu

printf 'record Node\n  next: own Node\n  number: int\ntext Junk\n' > types
awk 'BEGIN {
  for (i = 0; i < 1000000; i++) {
    printf "@n%d Node next=%s number=%d\n", i, (i < 999999 ? "@n" (i + 1) : "none"), i
    printf "@j%d Junk \"twenty bytes of junk\"\n", i
  }
}' > game.txt
"$PROGRAM" pack types game.txt -o game.sav

# A node and its junk fill one sector, so this destroys the file's header and four nodes.
for sector in 0 1 1000 500000 999998; do
  dd if=/dev/zero of=game.sav bs=64 seek=$sector count=1 conv=notrunc 2> /dev/null
done

code=0
"$PROGRAM" repair types game.sav -o out > summary || code=$?
test $code = 1
echo 'damaged: 1,000,000 kept, 0 set aside, 999,996 garbage, 0 destroyed; 4 orphans reattached' | diff - summary

# The chain is whole again, and every node but those four has its number.
"$PROGRAM" show types out/salvaged.sav | awk '
  { after[$1] = substr($(NF - 1), 6); number[$1] = substr($NF, 8) + 0 }
  END {
    for (node = "@0"; node != "none" && count <= NR; node = after[node]) {
      is_rebuilt = count == 999 || count == 499999 || count == 999997
      if (number[node] != (is_rebuilt ? 0 : count)) exit 1
      count++
    }
    exit count != 1000000
  }'
