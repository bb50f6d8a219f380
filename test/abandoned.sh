#!/bin/sh
# An abandoned chain of half a million nodes is the sole match for a ruined field. Only its last node
# shows that it was abandoned, by owning a gem that has moved to the root.
set -eu
. "$(dirname "$0")/helpers.sh"

printf 'record Node\n  next: own Node\n  gem: own Gem\ntext Gem\n' > types
awk 'BEGIN {
  print "@root Node gem=@gem"
  print "@junk Gem \"twenty bytes of junk\""
  print "@gem Gem \"ruby\""
  print "@n0 Node of @root next=@n1"
  for (i = 1; i < 499999; i++) printf "@n%d Node next=@n%d\n", i, i + 1
  print "@n499999 Node gem=@gem"
}' > game.txt
"$PROGRAM" pack types game.txt -o game.sav
dd if=/dev/zero of=game.sav bs=64 seek=1 count=1 conv=notrunc 2> /dev/null

expect_exit 1 "$PROGRAM" repair types game.sav -o out
echo 'damaged: 2 kept, 500,000 set aside, 0 garbage, 0 destroyed; 1 orphan reattached' | diff - stdout
"$PROGRAM" show types out/salvaged.sav > shown
printf '@0 Node next=none gem=@1\n@1 Gem of @0 "ruby"\n' | diff - shown
