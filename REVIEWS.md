# Reviews

## 2027-01-08, after `drop` was added
One bug, which is slowness in `pack`. None was found in `repair`, `--decide` or `show`.

### What was tried
- 28,000 random games, written and read by a separate encoder made from FORMAT.md, with stale references, ruined sectors and cut files. Half also had wild references or wrong owner links. Each new save loaded, with nothing dangling or owned twice. In the other half, each value was the saved one or was reported, and no live object with a readable header was discarded.
- 157,000 decisions files for those games. The 46,000 that were accepted only added or dropped, their counts added up, and their reports named each drop. The rest wrote nothing.
- 6,000 files that mix three saves, with each `--stamp`. A save twice in one file, and a save inside another's text.
- Links, pipes, existing output, a full standard output, CR LF and a byte-order mark. Two runs into one folder, and a kill while writing.
- 9 million objects, with up to 99% of the sectors ruined, which took at most 11 seconds, or 13 to put them all back. A 2.2 GB save.

### Bug: `pack` takes minutes on records with many fields
A game might keep a map as records of 64 by 64 tiles, since there are no lists of ints:

    awk 'BEGIN { print "record Chunk"; for (i = 0; i < 4096; i++) print "t" i ": int" }' > wide.layouts
    awk 'BEGIN { for (c = 0; c < 4000; c++) { printf "@c%d Chunk", c
      for (i = 0; i < 4096; i++) printf " t%d=1", i; print "" } }' > wide.txt
    ./salvage pack wide.layouts wide.txt -o wide.sav

- **Right answer:** a few seconds. `show` prints this 70 MB save in 0.3 seconds, and as many ints in records of 16 fields are packed in 1.8. README.md tells support that they can `pack` what `show` prints, and sets no limit on fields.
- **What it did:** it took 153 seconds. For 4 million ints, it takes 0.5 seconds in records of 16 fields, 3.4 with 256, 13 with 1,024 and 37 with 4,096.

### For the owner to decide
Each was seen, and could hurt a player. README.md, FORMAT.md or NOTES.md allows the first seven, and the owner has settled most of those before.

1. **A discarded sword can take the real one's place, and support can't undo it.** A hero's `weapon` field and his sword's header are ruined, but a link still reaches the sword, so it's rebuilt with damage 42 and no owner. His old sword, with damage 3 and a stale owner link, is reattached as the sole match, and the report has no `lost` line. `drop` refuses the old sword, and `put` refuses the field. NOTES.md says that an object that a link still reaches "counts as a rival", but a rebuilt one doesn't. Should it?
2. **Dropping a group can leave a kept object that nothing may own.** A link keeps a pet, whose stable is in review. After `drop` of the stable and `new` for another, putting the pet in it is refused: "@2 isn't loose". This is the second open question in NOTES.md.
3. **A reason in review can be false after a drop.** A gem that only a dropped box linked to still says "another group refers to it", though none does.
4. **A live object can be counted as garbage, and is then in no file.** That happened to a sword with a wrong owner link whose holder's field was ruined. It also happened to one whose only link was pointed at another sword, and that save was called undamaged.
5. **A wild link into a ruined stretch makes up a record.** It gave a kept sword with damage 2021161080, read from a text's bytes. The report only says `rebuilt`.
6. **Two saves that share a stamp are mixed, and called undamaged.** The result had one's gold and the other's pet.
7. **One inserted byte loses all that follows.** In the demo, a byte at 200 left 6 of the 14 live objects, and none in review.
8. **Decisions can be passed over without a warning.** If `--decide` is given twice, only the last file is used. A file whose lines end in CR alone, and that starts with a comment, is all one comment.

## 2027-01-08, a second look at the same code
Two more bugs. The first loses intact objects, but is very rare by accident. The second is slowness.

### What was tried
- 31,000 damaged games that were made by playing: making, moving, linking and dropping objects. Half also had absurd types, lengths, owners or heap ends under valid seals and checks. None crashed `repair`.
- For each that was salvaged: packing what `show` prints with review.txt added, repairing the new save again, a decisions file with no decisions, dropping every group, and other bytes in the ruined sectors. All gave what they should.
- Ints and texts that resemble an object's header. The demo with each set of sectors ruined, and cut at each byte.
- 30,000 garbled layouts, listings and decisions files, numbers past 32 and 64 bits, and every byte in a text.
- A chain of 2 million owners, a list of 20 million slots, a 100 MB text, 10,000 types, and 20,000 saves in one file.
- A save that's cut or replaced while it's read, 255-byte names, and the output's permissions.

### Bug 1: data that resembles a header makes `repair` lose the intact objects after it
Put this in rich.txt:

    @w World hero=@ann village=@v
    @vn Name "Millbrook-under-Hill"
    @an Name "Ann the Bold"
    @ann Hero name=@an companion=@pet gold=788289 health=811
    @v Village name=@vn stable=@s
    @s Stable @pet
    @pet Pet name=@pn age=3
    @pn Name "Biscuit"

Then ruin the one sector that has the hero's header:

    ./salvage pack demo/game.layouts rich.txt -o rich.sav
    dd if=/dev/zero of=rich.sav bs=64 seek=2 count=1 conv=notrunc
    ./salvage repair demo/game.layouts rich.sav -o rich

- **Right answer:** 7 kept, with the hero rebuilt, which is what `gold=788290` gives. The village, the stable and the pet are wholly in sound sectors, and the root reaches them by sound references. SPEC.md says that such objects keep their values, as do rules 1 and 4 in NOTES.md. No stated limit covers this.
- **What it did:** `1 kept, 3 set aside, 0 garbage, 0 destroyed`. The new save is `@0 World hero=none village=none day=1`. The hero, the village, the stable and the pet are in neither the save nor review, and aren't counted, so no decision can bring them back. The report says that `@0.village` "pointed to nothing that fits". review.txt has a Name, `@old44`, that the game never made, whose text is their raw bytes.
- **How likely it is:** the gold and health were found by a search. By chance it should be at most about one in 4 billion, for each ruined stretch and each list or text type. But anyone who knows FORMAT.md can plant it. Sixteen chosen bytes in a text lost the intact gem after it in the same way, once that text's header was ruined.

### Bug 2: every command takes over a minute if one record has very many fields
This is a map of 512 by 512 tiles. Unlike the last review's bug, the listing names no field, and `show` and `repair` are slow too.

    awk 'BEGIN { print "record Map"; for (i = 0; i < 262144; i++) print "t" i ": int" }' > map.layouts
    echo '@m Map' > map.txt
    ./salvage pack map.layouts map.txt -o map.sav
    ./salvage repair map.layouts map.sav -o map

- **Right answer:** under a second. The layouts are 3 MB, the save is 1 MB, and README.md sets no limit on fields.
- **What it did:** `pack`, `show` and `repair` each took about 75 seconds. With a quarter of the fields, `pack` took 5.

### For the owner to decide
Each was seen, and none breaks a written rule.

1. **A repair can make an object own itself.** Box A was once in box B, and its owner link still says so. Now a link keeps A, and B is in A. When B's empty field is ruined, A is reattached to it as the sole match, so the new save has each box inside the other. Support's own `put` may not close such a circle, and no decision can undo this one.
2. **A doubtful orphan that a link keeps is named nowhere.** A bag's two slots are ruined, and a list of links still reaches both gems. They stay in the save with nothing holding them, and neither the report nor review.txt mentions them. `put all of` puts them back, if support thinks to try it.
3. **What a circle of owners holds can be split from its group.** A gem that a ring of nodes owns is a group of its own if it comes before the ring in the save, and part of the ring's group if it comes after. In the first case `drop` of the ring leaves it in review, and `put` can take it from its intact owner.
4. **A sound header can be called ruined.** If all after the header is zeros, a 1 KB save is salvaged as an empty root. A 21 MB one is refused with "its header is ruined, and no object fits these layouts", which could send support looking for other layouts.
5. **Many types make heavy damage slow.** With 10,000 types, a 30 MB save took 2 seconds with 1% of its sectors ruined, and 25 with half.
