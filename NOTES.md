# Notes

## Open questions
SPEC.md leaves these open. Each has the answer that the program goes by today.

- **Can a shared link be repaired?** No. An owner link says who held an object, but nothing says who linked to it, and a type alone is a guess. So only a field that owns its target can "fit" an orphan, and a broken link is cleared.
- **Does the game clear an owner link when it drops an object?** It isn't required to. If it doesn't, a dropped object can be the sole match for a broken field of its former owner, and is reattached. The only sign that tells it from the real one is a stale `own` reference, and then it's set aside.
- **What if a sole match owns something that has another owner?** It's set aside with all that it holds, however much that is. Reattaching it without that one reference would save more, but could give the player back something that they'd dropped.
- **What if the game itself broke FORMAT.md's rule for owners?** Where the objects can still be reached, that counts as damage, and is mended. Behind a ruined field it can't be seen, so an object with the wrong owner link looks like garbage there. Rule 4 relies on the game for that.
- **What about several broken slots in one list?** Each slot is a field, so an orphan fits them all, and is set aside. The list's order isn't guessed.
- **Should a destroyed object be made up again?** Only a record, and only if one of its fields survived or can be repaired. The root always is. Otherwise the references to it are cleared, even in an intact object, since they would dangle.
- **Should a list or a text whose header is ruined be rebuilt?** No, even if most of it is sound. One ruined sector can send a bag's 1,000 gems to review. Its length could be guessed from where the next object starts, and sometimes it survives without its seal.
- **Should a sound reference into a ruined stretch be believed?** Yes, since that's what brings such a record back. If the reference was wild, the record is made from other objects' words, and is reported as `rebuilt`. An `own` field's real target is then set aside. But what only a wild link reached looks like garbage, and so does what only the real target linked to, if its header is ruined too.
- **What if objects own each other in a circle that the root also owns?** The usual rule picks which reference stays. That may cut the one that leads in, and send the whole circle to review. The other choice is to cut the circle.
- **Can a stale owner link name an owner that the game has freed?** No. That counts as damage, so `show` refuses the save, and the object is set aside if it's unreachable.
- **Should more kinds of damage be mended?** A save is refused if its root's header is wrong in a sound sector, though the root could be rebuilt. One inserted or removed byte loses all that follows, though the sectors could be found again by their checks.

## Rules that must always hold
1. An intact object that the player could still reach keeps its values.
2. The salvaged save loads, and keeps FORMAT.md's rule for owners. No reference dangles, in it or in the review file.
3. An orphan is reattached only when it's the sole match for a broken field, and fits no other.
4. An object that the player could reach before the damage, and whose header survived, is never discarded. It's in the save, or set aside for review.
5. A ruined value is never passed off as real. It's reset, and the report says so.
6. The damaged save is never changed, and a salvaged save never appears without its report and review file.
7. If a save's root and the sector after it are intact, and no sound header claims the file for another save, its intact reachable objects come back with their values, whatever it was written over.
8. A salvaged save never mixes words from two saves. So rules 1 and 4 are about the save that's salvaged, and another's objects don't go to review.
9. When a damaged save is salvaged, no other save in the file goes unmentioned, and each can be asked for by its stamp.

## Other rules
- Damage is taken to overwrite bytes, or cut the file short. If bytes are inserted or removed, all that follows counts as ruined.
- Bytes after the heap that a sound header describes are no part of its save, and don't count as damage.
- A reference whose sector is sound, but that leads to no object of its type, is a broken field too. An object's header that's wrong in a sound sector is skipped, and if it's the root's, the save is refused.
- It's damage too if a reachable object breaks FORMAT.md's rule for owners, so `show` refuses the save. A wrong owner link is set to the holder, and reported as `relinked`. Of several references that own one object, the one that its owner link names stays, or else the first, and the rest are broken fields.
- A sole match is set aside if it, or anything that it leads to, has an `own` reference that its target's owner link doesn't vouch for. If that link is ruined, the reference is believed, unless the root or a sole match also leads to another that owns the same object.
- An object that a link still reaches, but whose owner's field is broken, is matched like any orphan, and counts as a rival.
- An object's header doesn't count as ruined if it lost only its type, or a record's lost only its type and length. The seal says what they were, so the object is read like any other, and the report doesn't name it.
- A record whose header is ruined is only known if a sound reference leads to it. A list or a text whose header is ruined is destroyed, and what the list owned is set aside. The report gives each stretch that has no readable header.
- A ruined int gets its fallback, a ruined byte of text becomes `?`, and a broken slot of a list stays in place as null. A list or a text is shortened only where the file ends inside it. The slots that are gone count as several, even if there was one, so no orphan is put back there.
- An unreachable object is set aside if it's damaged, fits a broken field, has an owner that can't be found, or is of a type that a lost link may have pointed to. In a damaged save, so is an orphan that fits an `own` field whose target has a ruined or a wrong owner link, and one whose owner, other than the root, has a ruined header. So is whatever those reach. The rest is garbage, which the report only counts.
- An owner link in the new save is cleared if that owner isn't in it.
- Objects keep their order, except that rebuilt ones go last. The root is always first.
