# salvage
A cautious garbage collector for saved games whose heaps have ruined stretches. It finds the objects again after each damaged span, traces what it can, and reattaches the orphans that it can identify by their types and owner links. Orphans that it isn't sure of are set aside for review, and only true garbage is discarded without support's say.

## Running it
Build it with `stet build -o salvage`. This makes a save, ruins 20 bytes of it, and salvages it:

    ./salvage pack demo/game.layouts demo/game.txt -o game.sav
    dd if=/dev/zero of=game.sav bs=1 seek=270 count=20 conv=notrunc
    ./salvage repair demo/game.layouts game.sav -o salvaged
    ./salvage show demo/game.layouts salvaged/salvaged.sav

`repair` makes a new folder, with three files:
- **salvaged.sav** is the compact, loadable save.
- **review.txt** lists the doubtful orphans in groups, with their values. To put one back or drop it, use `--decide`, as below. You can also add the file to what `show` prints, refer to the group from a field, and `pack` the result, but nothing records that.
- **report.txt** lists the repairs and losses. `@9` is an object in the new save, and `@old73` was at address 73 in the old one. Here's part of it:

      damaged: 10 kept, 3 set aside, 2 garbage, 2 destroyed; 2 orphans reattached
      damage: bytes 256 to 319 are ruined
      rebuilt: Village @9, whose header was ruined
      reattached: Stable @6 to Village @9.stable
      lost: Bag @old73 was destroyed
      lost: Hero @2.bag pointed to @old73, and is now none
      set aside: Gem @old79 (1 object): it fits more than one broken field (owner link: @old73)
      garbage: 1 of type Sword

An `unplaced` line may follow the `set aside` lines:

    unplaced: Gem @1 (owner link: @old28)

That's a doubtful orphan too: it fits a broken field, but wasn't reattached. A link still reaches it, so it's in the new save and not in review.txt, and nothing in the save holds it. The line names the owner that the damaged save gave it. Use `--decide` to `put` it, or all of that owner's, and the line goes once it has an owner.

The exit code is 0 for success, 1 if `repair` found damage and salvaged the save, 2 if the arguments or an input can't be used, and 3 if the output can't be written or already exists.

FORMAT.md describes saves, layouts, listings and decisions, and NOTES.md has the finer rules. A 270 MB save with 9 million objects takes 3 to 5 seconds and up to 2.5 GB of memory, or about 7 seconds if they all go to review.

## Placing and dropping doubtful objects
In the example above, the hero's bag was destroyed, and three gems were set aside. One of them had been sold. To drop that one and give the others a new bag, write this in choices.txt, with the labels from that report:

    # This gem was sold.
    drop @old119
    # The bag was destroyed.
    new @bag Bag in @2.bag
    put all of @old73 in @bag

Then salvage the damaged save again, with the same `--stamp` if you gave one:

    ./salvage repair demo/game.layouts game.sav --decide choices.txt -o decided

All the decisions go in one file. If `--decide` is given twice, `repair` exits with 2 and writes nothing.

The folder also gets **decisions.txt**, a copy of your file, and the report says what you placed, with the new save's labels, and what you dropped:

    damaged: 13 kept, 0 set aside, 2 garbage, 2 destroyed; 2 orphans reattached; 3 placed by support; 1 dropped by support
    decided: new Bag @12 put in Hero @2.bag
    decided: Gem @10 put in Bag @12[0]
    decided: Gem @11 put in Bag @12[1]
    dropped: Gem @old119 (1 object)

`put all of` goes by owner links, which may be stale. Without the `drop` before it, it would bring back the sold gem too. You can also put them one at a time, as in `put @old79 in @bag`.

`drop` takes a label from a `set aside` line, and throws that whole group away, so it's in neither the new save nor review.txt. It's refused if anything that stays in either would still refer to the group. The message says what does, and if that's another group, you can drop both.

You can fill a place that the report says is "now none", or one in a new record, and add to a list that's new or was cut short. FORMAT.md has the rules. `repair` exits with 2 and writes nothing if a line breaks them or makes an object own itself, or if in the end the root can't reach a filled place or the save would own an object twice. Otherwise the exit code is the same as without `--decide`. Putting back 9 million objects takes about 12 seconds, or 14 with a line for each, and under 3 GB.

## If a file has parts of several saves
A save that's written over another can leave some of the old one behind. Nothing tells which is newer, so `repair` follows one rule. It takes a sound header's save if that has the most sectors in its own heap, or else the save that has the root, or else the one with the most sectors. FORMAT.md has the details. The other saves' sectors count as ruined, and none of their objects goes to review.

If the chosen save is damaged, each other save gets a line after the summary, both on standard output and in the report:

    other save: stamp 264e4c1b, 4 sectors in bytes 192 to 447

If `repair` refuses the chosen save, as for other layouts, those lines follow its message on standard error.

**The rule can choose the older or the poorer save.** So if you see such a line, try the other save too, and compare the two:

    ./salvage repair game.layouts game.sav --stamp 264e4c1b -o other

`--stamp` takes eight hex digits. If no save in the file has that stamp, `repair` exits with 2 and writes nothing.

A save is known by its stamp alone, so **saves that share a stamp are read as one,** and their words can mix.

## Limits
- A live object can be taken for garbage if the game gave it a wrong owner link and its holder's field is ruined, or if only a wild link led to it. A wild link is one that now points somewhere else, though its sector is sound.
- An object that the player had dropped can be reattached, if it's the sole match for a broken field.
- A repair can close a circle of owners, since a stale owner link can't be told from a true one. Two boxes may then each be inside the other, and no decision undoes that.
- After a ruined header, ints or text can look like another object's header, seal and all. That's about one in 4 billion by chance, but it can be planted. Such a look-alike is ignored if it overlaps the root, an object with a readable header that the root reaches by sound references, or a rebuilt record that's needed to reach one. Otherwise, or if a wild reference leads to it, the save can't tell it from an object, so it's taken for one. Whatever it overlaps is then lost, and isn't counted.
- If a byte is inserted into the file or removed from it, all that follows is lost.
- Heavy damage is slow to salvage if the layouts have thousands of types.

## What's proved
**Salvaging.** `repair` starts with a *survey*, which finds the objects, reads their fields and notes what's damaged. It resets ruined values, clears broken references and mends wrong owner links. The survey is only tested, and these rules start from what it finds. They hold for any file that's salvaged, before any decisions, and are the claims on `salvage.run`.
- **Reachable objects keep their values.** The root is kept, and so is all that a kept object refers to. No int or text changes. A reference changes only if it's repaired, or is cleared because its target was destroyed. Compacting gives each kept object its own copy, whose references lead to the copies of the same objects.
- **An orphan is reattached only if it's the sole match.** Its type and owner link fit a broken field, no other orphan's fit that field, and they fit no other field. The repair puts it in that field. An object whose header is ruined has no owner link, so it isn't a rival, and the sole match may be the wrong object.
- **No other orphan that fits a broken field is overlooked.** Each is on the list that the `unplaced` lines come from. That those which are kept then get their lines is only tested.
- **Nothing doubtful is discarded.** It's proved that an object isn't called garbage if it's damaged, its owner link leads to no object, it fits a broken field, or a lost link could have pointed to its type. An orphan is also set aside if its owner's header is ruined, or its owner's field may have been pointed elsewhere, but that isn't proved. An object is called destroyed only if the survey says so.
- **Nothing dangles.** No field of an object that's kept or set aside refers to one that's discarded.

**Decisions.** These hold of any placements and drops that are accepted, and are the claims on `amending.apply`. Working those out from support's lines is only tested, and that includes which objects are in a group.
- **Decisions only add to the save.** Each object that was kept stays, with its label, and has its own copy in the new save. No int or text changes. Each filled place has its object, and no other reference changes. Owner links may.
- **Only a drop discards what was set aside.** The rest is kept, or is still set aside. The objects that count as dropped are just those in the dropped groups. Leaving them out of the new save is only tested.
- **Nothing dangles.** No field of an object that's kept or set aside refers to one that's dropped or otherwise discarded, and all that the root now reaches is kept.

**Choosing a save.** These are the claims in src/sectors.stet. They tell saves apart by their stamps alone. Working out a sector's stamp is only tested, and so is telling whether the header is sound.
- **The save that has the root is chosen,** if it has the next sector too. The exceptions are `--stamp`, and a sound header whose save has the most sectors in its own heap. Counting those is only tested.
- **Saves with different stamps are never mixed.** A word is used only if its sector has the chosen stamp, and a header only if it names that stamp.
- **Every other save with two sectors in a row is found,** and `--stamp` opens the one that's asked for, and no other. That all of its sectors are then read is only tested.

**The rest of the program.**
- No bytes can crash the choice of a save or the search for object boundaries, and that search always ends.
- The program only reads files and makes new ones. It never asks to replace one.

Nothing is proved about the text that's printed. So it's only tested that the review file lists all that's set aside, and that the report names every repair, loss, unplaced orphan, placement, drop and other save.

## What's checked on every run
Before anything is written, the new save is loaded again. It has to have no dangling reference, to equal the compacted objects, and to keep the rule for owners: no object is owned twice, and each that's owned has an owner link to its holder. A place that support fills has to have been empty, and an object that they drop has to have been set aside. Otherwise, `repair` crashes and writes nothing. That this never happens is only tested.

## What's only tested
Random games with random damage are compared with a plain model, and with what each game was before. Their layouts are random too, and what they've dropped may have stale owner links and stale `own` references. That covers where the proofs stop:
- The survey. So it's tested, and not proved, that its values are those that were saved, and that nothing that was reachable before the damage is called garbage.
- That a save is salvaged at all.
- That what the root reaches by sound references comes back when ints and texts look like headers, and that a look-alike which overlaps it makes no difference.
- That a save's objects come back whatever it was written over, and that what's left of the earlier one does too, if it's asked for.
- That an object is set aside if its field was pointed elsewhere, and the survey believed that field.
- That a sole match does get reattached, unless it shows signs of having been dropped or its slot is past the end of the file, and that the new save has no garbage.
- That repairs are right if the owner links were true, and which owner links the new save keeps.
- That the report names each value that was reset or repaired, and each orphan that's unplaced, and no other.
- That the review file has every doubtful object, with its values, references that lead to the right objects, and a true reason for each group.

Random decisions about those games are compared with a plain model that reads the report and the review file, as support would. That covers which lines and files are refused and why, the new objects, the order of the new save, what stays in review, that no owner link there names a dropped object, that each placement and drop is reported, and which orphans are still unplaced. Others, with any mix of line ends and comments, check that the command passes over none.

Files that mix three saves check the whole rule for choosing one, and that the report names the others, with their counts and bytes, in order.

Other random games break the rule for owners. They check that the new save keeps it, and that `pack` makes the same save from what `show` prints.

Examples cover the rest of the report, the messages, the two text formats, and that a damaged save's true garbage isn't set aside. Scripts check that layouts with 200,000 types or fields don't stall a command. Simulated kills, power cuts and disk failures check that the output folder is whole or absent.
