# Reviews

## 2027-01-08, after `drop` was added
One bug, which is slowness in `pack`. None was found in `repair`, `--decide` or `show`.

### What was tried
- 28,000 random games, written and read by a separate encoder made from FORMAT.md, with stale references, ruined sectors and cut files. Half also had wild references or wrong owner links. Each new save loaded, with nothing dangling or owned twice. In the other half, each value was the saved one or was reported, and no live object with a readable header was discarded.
- 157,000 decisions files for those games. The 46,000 that were accepted only added or dropped, their counts added up, and their reports named each drop. The rest wrote nothing.
- 6,000 files that mix three saves, with each `--stamp`. A save twice in one file, and a save inside another's text.
- Links, pipes, existing output, a full standard output, CR LF and a byte-order mark. Two runs into one folder, and a kill while writing.
- 9 million objects, with up to 99% of the sectors ruined, which took at most 11 seconds, or 13 to put them all back. A 2.2 GB save.

### Bug: `pack` takes minutes on records with many fields
A game might keep a map as records of 64 by 64 tiles, since there are no lists of ints:

    awk 'BEGIN { print "record Chunk"; for (i = 0; i < 4096; i++) print "t" i ": int" }' > wide.layouts
    awk 'BEGIN { for (c = 0; c < 4000; c++) { printf "@c%d Chunk", c
      for (i = 0; i < 4096; i++) printf " t%d=1", i; print "" } }' > wide.txt
    ./salvage pack wide.layouts wide.txt -o wide.sav

- **Right answer:** a few seconds. `show` prints this 70 MB save in 0.3 seconds, and as many ints in records of 16 fields are packed in 1.8. README.md tells support that they can `pack` what `show` prints, and sets no limit on fields.
- **What it did:** it took 153 seconds. For 4 million ints, it takes 0.5 seconds in records of 16 fields, 3.4 with 256, 13 with 1,024 and 37 with 4,096.

### For the owner to decide
Each was seen, and could hurt a player. README.md, FORMAT.md or NOTES.md allows the first seven, and the owner has settled most of those before.

1. **A discarded sword can take the real one's place, and support can't undo it.** A hero's `weapon` field and his sword's header are ruined, but a link still reaches the sword, so it's rebuilt with damage 42 and no owner. His old sword, with damage 3 and a stale owner link, is reattached as the sole match, and the report has no `lost` line. `drop` refuses the old sword, and `put` refuses the field. NOTES.md says that an object that a link still reaches "counts as a rival", but a rebuilt one doesn't. Should it?
2. **Dropping a group can leave a kept object that nothing may own.** A link keeps a pet, whose stable is in review. After `drop` of the stable and `new` for another, putting the pet in it is refused: "@2 isn't loose". This is the second open question in NOTES.md.
3. **A reason in review can be false after a drop.** A gem that only a dropped box linked to still says "another group refers to it", though none does.
4. **A live object can be counted as garbage, and is then in no file.** That happened to a sword with a wrong owner link whose holder's field was ruined. It also happened to one whose only link was pointed at another sword, and that save was called undamaged.
5. **A wild link into a ruined stretch makes up a record.** It gave a kept sword with damage 2021161080, read from a text's bytes. The report only says `rebuilt`.
6. **Two saves that share a stamp are mixed, and called undamaged.** The result had one's gold and the other's pet.
7. **One inserted byte loses all that follows.** In the demo, a byte at 200 left 6 of the 14 live objects, and none in review.
8. **Decisions can be passed over without a warning.** If `--decide` is given twice, only the last file is used. A file whose lines end in CR alone, and that starts with a comment, is all one comment.
