# salvage
`salvage` is for player support, when a saved game has a few ruined stretches. A save is a heap of objects that refer to each other, so an ordinary garbage collector would erase everything behind a ruined reference. This one finds the objects again after each stretch, puts back those that it can identify, and sets aside those that it isn't sure of for you to review. It discards only true garbage without your say. You get a compact save that loads, and a list of repairs and losses.

These are the terms that it uses:
- The game's **layouts** file declares its types of object. The **root** is the first object, from which the game reaches all the rest.
- A reference either **owns** its target, as a hero owns a bag, or is a **link**, which only shares it. An object has one owner at most.
- Each object also records who owns it. That's its **owner link**. It may be stale if the game has **abandoned** the object, as when a gem is sold.
- A **broken field** is a reference that's ruined, or that leads to no object of its type.
- An **orphan** is an object that its owner no longer holds. It **fits** a broken field of that owner if the field owns objects of its type. It's **reattached** only if it's the **sole match**: it fits no other field, and no other orphan fits that one.
- A record whose header is ruined is **rebuilt** from what's left of it, if that's possible. The code calls it a stand-in.

FORMAT.md describes saves, layouts, listings and decisions, and NOTES.md has the finer rules.

## Salvaging a save
Run these from the project's folder. They build the program, make a save from a listing, ruin 20 bytes of it, salvage it, and print the new save:

    stet build -o salvage
    ./salvage pack demo/game.layouts demo/game.txt -o game.sav
    dd if=/dev/zero of=game.sav bs=1 seek=270 count=20 conv=notrunc
    ./salvage repair demo/game.layouts game.sav -o salvaged
    ./salvage show demo/game.layouts salvaged/salvaged.sav

`repair` leaves the damaged save alone, and makes a new folder with three files:
- **salvaged.sav** is the new save.
- **review.txt** lists the objects that were set aside, with their values. Each **group** there is an orphan and all that it owns.
- **report.txt** lists the repairs and losses. A label such as `@9` names an object in the new save, and `@old73` names the one that was at address 73 in the old save.

Here's part of this report:

    damaged: 10 kept, 3 set aside, 2 garbage, 2 destroyed; 2 orphans reattached
    damage: bytes 256 to 319 are ruined
    rebuilt: Village @9, whose header was ruined
    reattached: Stable @6 to Village @9.stable
    lost: Bag @old73 was destroyed
    lost: Hero @2.bag pointed to @old73, and is now none
    set aside: Gem @old79 (1 object): it fits more than one broken field (owner link: @old73)
    set aside: Gem @old84 (1 object): it fits more than one broken field (owner link: @old73)
    set aside: Gem @old119 (1 object): it fits more than one broken field (owner link: @old73)
    garbage: 1 of type Sword

So the hero's bag was destroyed, and three gems that name it as their owner were set aside. Suppose that the player tells you that the last one had been sold. To drop that one and give the others a new bag, write this in choices.txt, with the labels from the report:

    # This gem was sold.
    drop @old119
    # The bag was destroyed.
    new @bag Bag in @2.bag
    put all of @old73 in @bag

Then salvage the damaged save again:

    ./salvage repair demo/game.layouts game.sav --decide choices.txt -o decided

This folder also gets **decisions.txt**, which is a copy of your file. Its report says what you placed, with the new save's labels, and what you dropped:

    damaged: 13 kept, 0 set aside, 2 garbage, 2 destroyed; 2 orphans reattached; 3 placed by support; 1 dropped by support
    decided: new Bag @12 put in Hero @2.bag
    decided: Gem @10 put in Bag @12[0]
    decided: Gem @11 put in Bag @12[1]
    dropped: Gem @old119 (1 object)

The save to give the player is decided/salvaged.sav.

The exit code is 0 for success, 1 if `repair` found damage and salvaged the save, 2 if the arguments or an input can't be used, and 3 if the output can't be written or already exists.

## More about decisions
- You can fill a place that the report says is "now none", or one in a new record. You can also add to a list that's new or was cut short. FORMAT.md has the rules.
- `put all of` goes by owner links, which may be stale. Without the `drop` before it, the example would bring back the sold gem too. You can put objects one at a time instead, as in `put @old79 in @bag`.
- `drop` takes a label from a `set aside` line, and throws that whole group away, so it's in neither the new save nor review.txt. It's refused if anything that stays in either would still refer to the group. The message says what does, and if that's another group, you can drop both.
- A report may have `unplaced` lines after its `set aside` lines. Each names an orphan that fits a broken field and wasn't reattached, and the owner that the damaged save gave it. A link still reaches that orphan, so it's in the new save and not in review.txt, but nothing in the save owns it. You can `put` it like any other, and the line goes once it has an owner.
- Put all the decisions in one file, and give the same `--stamp` as in the first run, if you gave one.
- `repair` exits with 2 and writes nothing if `--decide` is given twice, or if a line breaks the rules or makes an object own itself. It does the same if in the end the root can't reach a filled place, or the save would own an object twice. Otherwise the exit code is the same as without `--decide`.
- You can also put a group back by hand: add review.txt to what `show` prints, refer to the group from a field, and `pack` the result. But nothing records that.

## If a file has parts of several saves
A save is made of 64-byte sectors, which all carry its **stamp**. One that's written over another can leave some of the old one's sectors behind. Nothing tells which is newer, so `repair` follows one rule. It takes a sound header's save if that has the most sectors in its own heap, or else the save that has the root, or else the one with the most sectors. FORMAT.md has the details. The other saves' sectors count as ruined, and none of their objects goes to review.

If the chosen save is damaged, each other save gets a line after the summary, both on standard output and in the report. It looks like this:

    other save: stamp 264e4c1b, 4 sectors in bytes 192 to 447

If `repair` refuses the chosen save, as for other layouts, those lines follow its message on standard error.

**The rule can choose the older or the poorer save.** So if you see such a line, try the other save too, and compare the two:

    ./salvage repair game.layouts game.sav --stamp 264e4c1b -o other

`--stamp` takes eight hex digits. If no save in the file has that stamp, `repair` exits with 2 and writes nothing.

A save is known by its stamp alone, so **saves that share a stamp are read as one,** and their words can mix.

## Limits
- A live object can be taken for garbage if the game gave it a wrong owner link and its holder's field is ruined, or if only a wild link led to it. A wild link is one that now points somewhere else, though its sector is sound.
- An object that the game had abandoned can be reattached, if it's the sole match for a broken field. An object whose header is ruined has no owner link, so it isn't a rival, and the sole match may be the wrong object.
- A repair can close a circle of owners, since a stale owner link can't be told from a true one. Two boxes may then each be inside the other, and no decision undoes that.
- After a ruined header, ints or text can look like another object's header, seal and all. That's about one in 4 billion by chance, but it can be planted. Such a look-alike is ignored if it overlaps the root, an object with a readable header that the root reaches by sound references, or a rebuilt record that's needed to reach one. Otherwise, or if a wild reference leads to it, the save can't tell it from an object, so it's taken for one. Whatever it overlaps is then lost, and isn't counted.
- If a byte is inserted into the file or removed from it, all that follows is lost.
- A 270 MB save with 9 million objects takes 3 to 5 seconds and up to 2.5 GB of memory, or about 7 seconds if they all go to review. Putting them all back takes about 12 seconds, or 14 with a line for each, and under 3 GB.
- Heavy damage is slow to salvage if the layouts have thousands of types.

## What's proved
What the proofs leave out is listed under "What's only tested". Above all, they start from the **survey**, which finds the objects, reads their fields, resets ruined values, clears broken references and mends owner links.

**Salvaging,** from what the survey finds, and before any decisions (the claims on `salvage.run`):
- The root is kept, and so is all that a kept object refers to. Each has its own copy in the new save, which refers to the copies of the same objects.
- No int or text changes. A reference changes only if it's repaired, or if its target was destroyed.
- An orphan is reattached only if it's the sole match among the objects that have owner links, and then it's put in that field. Every other orphan that fits a broken field is on the list that the `unplaced` lines come from.
- An object isn't called garbage if it's damaged, its owner link leads to no object, it fits a broken field, or a lost link could have pointed to its type. It's called destroyed only if the survey says so.
- No field of an object that's kept or set aside refers to one that's discarded.

**Decisions,** for any placements and drops that are accepted (the claims on `amending.apply`):
- Each kept object stays, with its label and its own copy, and all that the root now reaches is kept.
- Each filled place has its object. No other reference changes, and no int or text does, though owner links may.
- What was set aside is kept or is still set aside, unless it's dropped. Just the dropped groups count as dropped.
- No field of an object that's kept or set aside refers to one that's dropped or otherwise discarded.

**Choosing a save,** as far as stamps tell saves apart (the claims in src/sectors.stet):
- The save that has the root's sector and the next is chosen, unless `--stamp` is given, or a sound header's save has the most sectors in its own heap.
- A word or a header is used only if it has the chosen stamp.
- Every other save with two sectors in a row is found, and `--stamp` opens the one that's asked for, and no other.

**The rest:**
- No bytes can crash the choice of a save or the search for objects, and that search always ends.
- The program only reads files and makes new ones. It never asks to replace one.

## What's checked on every run
Before anything is written, the new save is loaded again. It has to equal the kept objects, with nothing dangling or owned twice, and with each owned object's owner link naming its holder. A place that you fill has to have been empty, and an object that you drop has to have been set aside. Otherwise, `repair` crashes and writes nothing.

## What's only tested
Random games, with random layouts, damage and decisions, are compared with plain models and with what each game was before. Examples, scripts and simulated failures cover the rest. These things are tested, and not proved:
- **The survey** finds the values that were saved, and all that the root reaches by sound references, even among look-alikes or over another save. A save is salvaged at all, and the checks above never fail.
- **Nothing that was reachable is called garbage,** within the limits above. That includes an orphan whose owner's header is ruined, or whose owner's field was pointed elsewhere. True garbage isn't set aside, or kept.
- **A sole match does get reattached,** unless it shows signs of having been abandoned, or its slot is past the end of the file. It's the right object if the owner links were true, and the new save keeps the right owner links.
- **Your lines are turned into the right placements and drops,** or are refused, and none is passed over. That includes which objects are in a group, the order of the new save, and leaving what's dropped out of it.
- **A sector's stamp is worked out rightly,** and so are whether a header is sound and which save has the most sectors. All of the chosen save's sectors are read.
- **All that's printed is right.** The review file lists all that's set aside, and the report names every repair, loss, unplaced orphan, placement, drop and other save. `pack` makes the same save from what `show` prints.
- **The output folder is whole or absent** after a kill, a power cut or a disk failure.
- **Large inputs don't stall a command,** with a million objects, or 200,000 types or fields.
