#!/bin/sh
# Tests the output and exit codes of the built program.
set -eu
. "$(dirname "$0")/helpers.sh"

# The README's example.
demo=$(dirname "$0")/../demo
types=$demo/game.layouts
expect_exit 0 "$PROGRAM" pack "$types" "$demo/game.txt" -o game.sav
dd if=/dev/zero of=game.sav bs=1 seek=270 count=20 conv=notrunc 2> /dev/null
cp game.sav before.sav
expect_exit 2 "$PROGRAM" show "$types" game.sav
expect_error "game.sav: it's damaged, so repair it first"

expect_exit 1 "$PROGRAM" repair "$types" game.sav -o salvaged
expect_text stdout 'damaged: 10 kept, 3 set aside, 2 garbage, 2 destroyed; 2 orphans reattached'
expect_text salvaged/report.txt 'reattached: Stable @6 to Village @9.stable'
expect_text salvaged/review.txt '@old79 Gem worth=120'
cmp game.sav before.sav

expect_exit 0 "$PROGRAM" show "$types" salvaged/salvaged.sav
expect_text stdout '"Millbrook-under-Hill"'
expect_exit 0 "$PROGRAM" repair "$types" salvaged/salvaged.sav -o again
cmp salvaged/salvaged.sav again/salvaged.sav

printf '# The bag was destroyed.\nnew @bag Bag in @2.bag\nput all of @old73 in @bag\n' > choices.txt
expect_exit 1 "$PROGRAM" repair "$types" game.sav --decide choices.txt -o decided
expect_text stdout '14 kept, 0 set aside, 2 garbage, 2 destroyed; 2 orphans reattached; 4 placed by support'
expect_text decided/report.txt 'decided: new Bag @13 put in Hero @2.bag'
expect_text decided/report.txt 'decided: Gem @10 put in Bag @13[0]'
cmp choices.txt decided/decisions.txt

printf '# This gem was sold.\ndrop @old119\n' | cat - choices.txt > sold.txt
expect_exit 1 "$PROGRAM" repair "$types" game.sav --decide sold.txt -o sold
expect_text stdout '13 kept, 0 set aside, 2 garbage, 2 destroyed; 2 orphans reattached; 3 placed by support; 1 dropped by support'
expect_text salvaged/review.txt '@old119 Gem worth=10'
grep -E '^(decided|dropped): ' sold/report.txt > lines
diff - lines << END
decided: new Bag @12 put in Hero @2.bag
decided: Gem @10 put in Bag @12[0]
decided: Gem @11 put in Bag @12[1]
dropped: Gem @old119 (1 object)
END

# This hero's gold and health look like part of a Name's header, once his own is ruined.
cat > rich.txt << END
@w World hero=@ann village=@v
@vn Name "Millbrook-under-Hill"
@an Name "Ann the Bold"
@ann Hero name=@an companion=@pet gold=788289 health=811
@v Village name=@vn stable=@s
@s Stable @pet
@pet Pet name=@pn age=3
@pn Name "Biscuit"
END
expect_exit 0 "$PROGRAM" pack "$types" rich.txt -o rich.sav
dd if=/dev/zero of=rich.sav bs=64 seek=2 count=1 conv=notrunc 2> /dev/null
expect_exit 1 "$PROGRAM" repair "$types" rich.sav -o rich
expect_text stdout 'damaged: 7 kept, 0 set aside, 0 garbage, 0 destroyed; 0 orphans reattached'
expect_exit 0 "$PROGRAM" show "$types" rich/salvaged.sav
expect_text stdout 'gold=788289 health=811'

expect_exit 3 "$PROGRAM" repair "$types" game.sav -o salvaged
expect_error '"salvaged": it already exists'
expect_exit 2 "$PROGRAM" repair "$types" missing -o other
expect_error '"missing": no such file or folder'

expect_exit 0 "$PROGRAM" --help
expect_text stdout usage
