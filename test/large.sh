#!/bin/sh
# Salvages a chain of a million nodes, with garbage between them, in which any one broken link would
# cost all the rest.
set -eu
. "$(dirname "$0")/helpers.sh"

pack_chain game.sav i

# A node and its junk fill one sector, so this destroys the file's header and four nodes.
for sector in 0 1 1000 500000 999998; do
  dd if=/dev/zero of=game.sav bs=64 seek=$sector count=1 conv=notrunc 2> /dev/null
done

expect_exit 1 "$PROGRAM" repair types game.sav -o out
echo 'damaged: 1,000,000 kept, 0 set aside, 999,996 garbage, 0 destroyed; 4 orphans reattached' | diff - stdout

# The chain is whole again, and every node but those four has its number.
"$PROGRAM" show types out/salvaged.sav | awk '
  { after[$1] = substr($(NF - 1), 6); number[$1] = substr($NF, 8) + 0 }
  END {
    for (node = "@0"; node != "none" && count <= NR; node = after[node]) {
      is_rebuilt = count == 999 || count == 499999 || count == 999997
      if (number[node] != (is_rebuilt ? 0 : count)) exit 1
      count++
    }
    exit count != 1000000
  }'
