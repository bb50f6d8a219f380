# Notes

## Open questions
SPEC.md leaves these open. Each has the answer that the program goes by today.

- **Can a shared link be repaired?** No. An owner link says who held an object, but nothing says who linked to it, and a type alone is a guess. So only a field that owns its target can "fit" an orphan, and a broken link is cleared.
- **Does the game clear an owner link when it drops an object?** It isn't required to. If it doesn't, a dropped object can be the sole match for a broken field of its former owner, and is reattached. The save holds nothing that tells it from the real one.
- **What about several broken slots in one list?** Each slot is a field, so an orphan fits them all, and is set aside. The list's order isn't guessed.
- **Should a destroyed object be made up again?** Only a record, and only if one of its fields survived or can be repaired. The root always is. Otherwise the references to it are cleared, even in an intact object, since they would dangle.

## Rules that must always hold
1. An intact object that the player could still reach keeps its values.
2. The salvaged save loads, and no reference dangles, in it or in the review file.
3. An orphan is reattached only when it's the sole match for a broken field, and fits no other.
4. Nothing that survived, and that the player could reach before the damage, is discarded. It's in the save, or set aside for review.
5. A ruined value is never passed off as real. It's reset, and the report says so.
6. The damaged save is never changed, and a salvaged save never appears without its report and review file.
