# salvage
A cautious garbage collector for saved games whose heaps have ruined stretches. It finds the objects again after each damaged span, traces what it can, and reattaches the orphans that it can identify by their types and owner links. Orphans that it isn't sure of are set aside for review, and only true garbage is dropped.

## Running it
Build it with `stet build -o salvage`. This makes a save, ruins 20 bytes of it, and salvages it:

    ./salvage pack demo/game.layouts demo/game.txt -o game.sav
    dd if=/dev/zero of=game.sav bs=1 seek=270 count=20 conv=notrunc
    ./salvage repair demo/game.layouts game.sav -o salvaged
    ./salvage show demo/game.layouts salvaged/salvaged.sav

`repair` makes a new folder, with three files:
- **salvaged.sav** is the compact, loadable save.
- **review.txt** lists the doubtful orphans in groups, with their values. To put one back, add the file to what `show` prints, refer to the group from a field, and `pack` the result.
- **report.txt** lists the repairs and losses. `@9` is an object in the new save, and `@old73` was at address 73 in the old one. Here's part of it:

      damaged: 10 kept, 3 set aside, 2 garbage, 2 destroyed; 2 orphans reattached
      damage: bytes 256 to 319 are ruined
      rebuilt: Village @9, whose header was ruined
      reattached: Stable @6 to Village @9.stable
      lost: Bag @old73 was destroyed
      lost: Hero @2.bag pointed to @old73, and is now none
      set aside: Gem @old79 (1 object): it fits more than one broken field (owner link: @old73)
      garbage: 1 of type Sword

The exit code is 0 for success, 1 if `repair` found damage and salvaged the save, 2 if the arguments or an input can't be used, and 3 if the output can't be written or already exists.

FORMAT.md describes saves, layouts and listings, and NOTES.md has the finer rules. A 270 MB save with 9 million objects takes about 2.5 seconds and 2 GB of memory.

## What's proved
- Given the broken fields and the orphans, an orphan is chosen for a field exactly when it's that field's sole match and fits no other. Gathering the fields and orphans, and making the repair, are only tested.
- Tracing marks its starting points, and everything that a marked object refers to. That it marks no more is only tested.
- Compacting gives each kept object its own copy, with the same type, length and values, whose references lead to the copies of the same kept objects.
- No bytes can make the reading of sectors or the search for object boundaries crash, and that search always ends.
- The program only reads files and makes new ones. It never asks to replace one.

## What's checked on every run
Before anything is written, the new save is loaded again. It has to have no dangling reference, and to equal the compacted objects.

## What's only tested
Random games with random damage are compared with a plain model, and with what each game was before. That covers finding the objects, reading their values, and what's repaired and kept. It also checks that nothing that was reachable is called garbage, that repairs are right if the owner links were true, and that the review file has every doubtful object and no dangling reference.

Examples cover the report and the two text formats. Simulated kills, power cuts and disk failures check that the output folder is whole or absent.
