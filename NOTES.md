# Notes

## Open questions
Each has the answer that the program goes by today.

- **Is an orphan unplaced if it leaves review without an owner?** It is if it only comes back because something that support placed links to it, as rule 13 needs. It isn't if support put it in a link themselves, since its `decided` line names it.
- **Should a repeated `--stamp` or `-o` be refused, as `--decide` is?** They aren't, and the last is used.

## Rules that must always hold
1. An intact object that the player could still reach keeps its values. If the root reaches it by sound references, it comes back, whatever the game's ints and texts hold.
2. The salvaged save loads, and keeps FORMAT.md's rule for owners. No reference dangles, in it or in the review file.
3. An orphan is reattached only when it's the sole match for a broken field, and fits no other. Only support can place any other.
4. An object that the player could reach before the damage, and whose header survived, is never discarded, unless support drops it. It's in the save, or set aside for review. README.md's limits give the exceptions.
5. A ruined value is never passed off as real. It's reset, and the report says so.
6. The damaged save is never changed, and a salvaged save never appears without its report and review file.
7. If a save's root and the sector after it are intact, and no sound header claims the file for another save, its intact reachable objects come back with their values, whatever it was written over.
8. A salvaged save never mixes words from two saves. So rules 1 and 4 are about the save that's salvaged, and another's objects don't go to review.
9. When a damaged save is salvaged, or `repair` refuses the save that it chose, no other save in the file goes unmentioned, and each can be asked for by its stamp.
10. Decisions only add to the save. All that the plain run keeps stays, with its label and values, apart from the places filled.
11. Something that was set aside is discarded only by a `drop` of its group. The report names every drop, and every placement as support's.
12. Whatever a decisions file says, `repair` refuses it or writes a save that loads, with nothing dangling or owned twice.
13. Every orphan that fits a broken field is reattached, set aside or reported as unplaced, unless support places or drops it.
14. No decision that support gives is silently passed over.

## Settled questions
SPEC.md left these open, and the owner has settled them. That goes for the limits in README.md too.

- Saves that share a stamp are read as one, and count as one in rule 8.
- A shared link is never repaired, since nothing says who linked to an object. Only a field that owns its target can fit an orphan, and a broken link is cleared.
- The game needn't clear an owner link when it drops an object. The only sign that tells a dropped sole match from the real one is a stale `own` reference.
- A sole match that owns something with another owner is set aside with all that it holds, however much that is.
- If the game broke FORMAT.md's rule for owners, that's mended only where the objects can still be reached. Behind a ruined field it can't be seen, so rule 4 relies on the game there.
- Each broken slot of a list is a field, so an orphan fits them all, and is set aside. The list's order isn't guessed.
- A destroyed object is made up again only if it's a record, and one of its fields survived or can be repaired. The root always is. Otherwise the references to it are cleared, even in an intact object.
- A list or a text whose header is ruined isn't rebuilt, even if most of it is sound. One ruined sector can send a bag's 1,000 gems to review.
- A sound reference into a ruined stretch is believed. If it was wild, the record is made from other objects' words, and is reported as `rebuilt`. An `own` field's real target is then set aside, but what only that target linked to looks like garbage if the target's header is ruined too.
- If objects own each other in a circle that the root also owns, the usual rule picks which reference stays. That may send the whole circle to review.
- A stale owner link to an object that the game has freed counts as damage, so `show` refuses the save, and the object is set aside if it's unreachable.
- A save is refused if its root's header is wrong in a sound sector, and sectors that have been shifted aren't looked for.
- A save that `--stamp` asked for counts as chosen, so its refusal names the other saves too. A stamp that no save has, or a refused decision, names none.
- An object loses its "the owner of … can't be found" line once support gives it an owner, just as one that's relinked does.
- `@old40` never names a kept object that was at address 40, even in `put all of`, since that isn't its label in the plain run.
- A group can't be dropped while something that stays refers to it. That reference would dangle, against rule 2, and decisions never clear one. So the `drop` line is refused, unless the file drops the other group too, on any line. That includes a link that support filled.
- A kept object doesn't become loose when the only group that owns it is dropped, since the plain run says what's loose. It stays in the save with no owner.
- A rebuilt record is never a rival, even if a link still reaches it, since it has no owner link. So a dropped object can be reattached in its place, and no decision undoes that.
- What a circle of owners holds is a group of its own in review if it comes before the circle in the save, and part of the circle's group if it comes after.
- A sound header counts as ruined if FORMAT.md's rule chooses another stamp, as it may in a long file of zeros.

## Other rules
- A save with no two sectors in a row isn't named, and `--stamp` refuses it, even if its header is sound or FORMAT.md's rule would choose it.
- Damage is taken to overwrite bytes, or cut the file short.
- Bytes after the heap that a sound header describes are no part of its save, and don't count as damage.
- A reference whose sector is sound, but that leads to no object of its type, is a broken field too. An object's header that's wrong in a sound sector is skipped, and if it's the root's, the save is refused.
- It's damage too if a reachable object breaks FORMAT.md's rule for owners, so `show` refuses the save. A wrong owner link is set to the holder, and reported as `relinked`. Of several references that own one object, the one that its owner link names stays, or else the first, and the rest are broken fields.
- A sole match is set aside if it, or anything that it leads to, has an `own` reference that its target's owner link doesn't vouch for. If that link is ruined, the reference is believed, unless the root or a sole match also leads to another that owns the same object.
- An object that a link still reaches, but whose owner's field is broken, is matched like any orphan, and counts as a rival, unless it's rebuilt.
- An object's header doesn't count as ruined if it lost only its type, or a record's lost only its type and length. The seal says what they were, so the object is read like any other, and the report doesn't name it.
- Sound references lead on through a rebuilt record. That record itself overrules a look-alike only if it's the root, or if it's needed to reach an object and holds together: each of its sound references fits, what it owns names it as the owner, and it ends where another object could start. No other reference can then give it another type.
- An object that directly follows a real one is real too, so a wild reference to a look-alike inside it is just a broken field.
- A record whose header is ruined is only known if a sound reference leads to it. A list or a text whose header is ruined is destroyed, and what the list owned is set aside. The report gives each stretch that has no readable header.
- A ruined int gets its fallback, a ruined byte of text becomes `?`, and a broken slot of a list stays in place as null. A list or a text is shortened only where the file ends inside it. The slots that are gone count as several, even if there was one, so no orphan is put back there.
- An unreachable object is set aside if it's damaged, fits a broken field, has an owner that can't be found, or is of a type that a lost link may have pointed to. In a damaged save, so is an orphan that fits an `own` field whose target has a ruined or a wrong owner link, and one whose owner, other than the root, has a ruined header. So is whatever those reach. The rest is garbage, which the report only counts.
- An owner link in the new save is cleared if that owner isn't in it.
- Objects keep their order, except that rebuilt ones go last. The root is always first. After those come the objects that decisions bring back, by old address, and then the new ones, as made.
- For decisions, any `own` reference of an object that's kept or set aside owns its target, whatever the owner link says. So a stale one keeps a kept object from being loose, and can close a circle.
- A new object is never loose, even if it was made for a link. Putting a loose object in a link leaves it loose.
- A slot past the end of a list isn't open, even if the list can grow. A list that was cut short can grow past its old length, and keeps the plain run's "was cut" line.
- `put all of` takes a single field or slot too, if just one object is to be put.
- A link can bring back part of a group. Its owner stays in review, so its owner link is cleared. An object that nothing owns gets its old owner link back if that owner is brought back.
- `unplaced` lines are in label order. A kept object keeps its line if support only puts it in a link.
- A dropped group takes nothing else with it. A group that only it referred to stays in review, with the same reason.
- An owner link to a dropped object is cleared, and the group's reason names it, as for any owner that's gone. `put all of` can still name that owner.
- If a place is filled and a later line drops its group, the file is refused in the end, as for any place that the root can't reach.
- A CR alone ends a line only in a decisions file, and not in layouts or a listing.
- A decisions file has to be UTF-8, and a comment has to have its own line. A refusal uses the file's labels. If the root can't reach a place and an object is also owned twice, it names the place.
