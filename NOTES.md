# Notes
README.md explains the terms that are used here, and FORMAT.md has the file formats.

## Rules that must always hold
1. An intact object that the player could still reach keeps its values. If the root reaches it by sound references, it comes back, whatever the game's ints and texts hold. It comes back whatever its save was written over too, if the root's sector and the next are intact, and no sound header claims the file for another save.
2. Whatever the damage is, and whatever a decisions file says, any save that `repair` writes loads, and keeps FORMAT.md's rule for owners, so nothing is owned twice. No reference dangles, in it or in the review file.
3. An orphan is reattached only when it's the sole match for a broken field, and fits no other. Every other orphan that fits one is set aside or reported as unplaced, until support places or drops it. Only support can place it.
4. An object that the player could reach before the damage, and whose header survived, is in the new save or is set aside. README.md's limits give the exceptions. Whatever is set aside is discarded only by a `drop` of its group.
5. A ruined value is never passed off as real. It's reset, and the report says so.
6. The damaged save is never changed, and a salvaged save never appears without its report and review file.
7. A salvaged save never mixes words from saves with different stamps, so rules 1 and 4 are about the save that's salvaged. When a damaged save is salvaged, or `repair` refuses the save that it chose, every other save in the file is named, and can be asked for by its stamp.
8. Decisions only add to the save. All that the plain run keeps stays, with its label and values, apart from the places filled.
9. No decision is silently passed over. The report names every drop, and every placement as support's.

## Other rules

### The command line
- If `--stamp` or `-o` is given more than once, the last is used.

### Choosing a save
- Damage is taken to overwrite bytes, or cut the file short. Sectors that have been shifted aren't looked for.
- Bytes after the heap that a sound header describes are no part of its save, and don't count as damage.
- A sound header counts as ruined if FORMAT.md's rule chooses another stamp, as it may in a long file of zeros.
- A save with no two sectors in a row isn't named, and `--stamp` refuses it, even if its header is sound or FORMAT.md's rule would choose it.
- A save that `--stamp` asked for counts as chosen, so its refusal names the other saves too. A stamp that no save has, or a refused decision, names none.

### Finding objects
- An object's header that's wrong in a sound sector is skipped, and if it's the root's, the save is refused. The report gives each stretch that has no readable header.
- An object's header doesn't count as ruined if it lost only its type, or a record's lost only its type and length. The seal says what they were, so the object is read like any other, and the report doesn't name it.
- An object that directly follows a real one is real too, so a wild reference to a look-alike inside it is just a broken field.

### Objects whose headers are ruined
- Such a record is only known if a sound reference leads to it, and is only rebuilt if one of its fields survived or can be repaired. The root always is. Otherwise it's destroyed, and the references to it are cleared, even in an intact object.
- Such a list or text is destroyed, even if most of it is sound, and what the list owned is set aside. One ruined sector can send a bag's 1,000 gems to review.
- A sound reference into a ruined stretch is believed. If it was wild, the record is made from other objects' words, and is reported as `rebuilt`. An `own` field's real target is then set aside, but what only that target linked to looks like garbage if the target's header is ruined too.
- Sound references lead on through a rebuilt record. That record itself overrules a look-alike only if it's the root, or if it's needed to reach an object and holds together: each of its sound references fits, what it owns names it as the owner, and it ends where another object could start. No other reference can then give it another type.

### Ruined fields
- A ruined int gets its fallback, a ruined byte of text becomes `?`, and a broken slot of a list stays in place as null.
- A list or a text is shortened only where the file ends inside it.

### Owner links
- It's damage if a reachable object breaks FORMAT.md's rule for owners, so `show` refuses the save. A wrong owner link is set to the holder, and reported as `relinked`. That's mended only where the objects can still be reached. Behind a ruined field it can't be seen, so rule 4 relies on the game there.
- Of several references that own one object, the one that its owner link names stays, or else the first, and the rest are broken fields. That goes for a circle of owners that the root also owns, which may send the whole circle to review.
- A stale owner link to an object that the game has freed is damage too. An object loses its "the owner of … can't be found" line once it's relinked, or support gives it an owner.
- An owner link in the new save is cleared if that owner isn't in it. In review, one to a dropped object is cleared, and the group's reason names it, as for any owner that's gone.

### Reattaching orphans
- Only a field that owns its target can fit an orphan. A broken link is cleared and never repaired, since nothing says who linked to an object.
- Each broken slot of a list is a field, so an orphan fits them all, and the list's order isn't guessed. The slots that were cut off count as several, even if there was one, so no orphan is put back there.
- An orphan that a link still reaches is matched like any other, and counts as a rival. A rebuilt record never does, even then. If an abandoned object is reattached in its place, no decision undoes that.
- The game needn't clear an owner link when it abandons an object, so the only sign of that is a stale `own` reference. A sole match is set aside, with all that it holds, if it or anything that it leads to has an `own` reference that its target's owner link doesn't vouch for. If that link is ruined, the reference is believed, unless the root or a sole match also leads to another that owns the same object.

### Review, garbage and the new save
- An unreachable object is set aside if it's damaged, fits a broken field, has an owner that can't be found, or is of a type that a lost link may have pointed to. In a damaged save, so is an orphan that fits an `own` field whose target has a ruined or a wrong owner link, and one whose owner, other than the root, has a ruined header. So is whatever those reach. The rest is garbage, which the report only counts.
- What a circle of owners holds is a group of its own in review if it comes before the circle in the save, and part of the circle's group if it comes after.
- `unplaced` lines are in label order. A kept object keeps its line if support only puts it in a link.
- An orphan from review that fits a broken field is unplaced if it comes back only because something that support placed links to it. It isn't if support put it in a link themselves, since its `decided` line names it.
- Objects keep their order, except that rebuilt ones go last. The root is always first. After those come the objects that decisions bring back, by old address, and then the new ones, as made.

### Decisions
- A decisions file has to be UTF-8, and a comment has to have its own line.
- A refusal uses the file's labels. If the root can't reach a place and an object is also owned twice, it names the place.
- `@old40` never names a kept object that was at address 40, even in `put all of`, since that isn't its label in the plain run.
- Any `own` reference of an object that's kept or set aside owns its target, whatever the owner link says. So a stale one keeps a kept object from being loose, and can close a circle.
- A new object is never loose, even if it was made for a link. Putting a loose object in a link leaves it loose.
- A slot past the end of a list isn't open, even if the list can grow. A list that was cut short can grow past its old length, and keeps the plain run's "was cut" line.
- `put all of` takes a single field or slot too, if just one object is to be put. It can name an owner that was dropped.
- A link can bring back part of a group. Its owner stays in review, so its owner link is cleared. An object that nothing owns gets its old owner link back if that owner is brought back.

### Drops
- Decisions never clear a reference, so even a link that support filled gets a `drop` of its target's group refused. If the reference is another group's, that group's `drop` can be on any line.
- A dropped group takes nothing else with it. A group that only it referred to stays in review, with the same reason. A kept object that only it owned stays in the save with no owner, and doesn't become loose, since the plain run says what's loose.
- If a place is filled and a later line drops its group, the file is refused in the end, as for any place that the root can't reach.
