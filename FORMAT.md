# The formats

## Layouts
A layouts file declares the types of a game's objects. A line ends with LF or CR LF, and a `#` starts a comment.

    record Player
      name: own Name
      bag: own Bag
      rival: link Player
      health: int = 100

    list Bag of own Name
    text Name

- A **record** has named fields, a **list** has any number of references, and a **text** has any number of bytes. The first type is the root's, and has to be a record.
- An **int** is a signed 32-bit number. The number after `=` is its fallback, which replaces it if it's ruined. That's 0 unless it's given.
- A reference is null, or points to an object of the type that it names. An **own** reference makes its holder the object's owner. A **link** shares an object without owning it. Both keep it alive.

The layouts' *fingerprint* is the XXH32, with seed 0, of an outline that has a line for each type. It names types by their positions, lists a record's references before its ints, and leaves out the fallbacks:

    record Player name:own:2 bag:own:1 rival:link:0 health:int
    list Bag own:2
    text Name

## A save's sectors
A save is a series of 64-byte *sectors*. Each has 15 little-endian 32-bit *words*, and then a check. An *address* counts words from the start of the file, and leaves out the checks, so address `a` is at byte `a / 15 * 64 + a % 15 * 4`.

Sector 0 is the header. The *heap* starts at address 15, and its last sector is padded with zeros.

| Word | The header holds |
|-|-|
| 0 | the bytes `HSV1` |
| 1 | the layouts' fingerprint |
| 2 | the address at which the heap ends |
| 3 | the save's *stamp* |
| 4 to 14 | zeros |

A sector's check is the XXH32 of its 60 bytes, seeded with the sector's number, XOR the stamp, and then scrambled: `x ^= x >> 16` three times, with `x *= 0x045d9f3b` in between each two. The stamp only has to differ from one save to the next. This program uses the XXH32 of the heap's sectors while their checks are still zero, seeded with the fingerprint.

A sector whose check is wrong is *ruined*, and none of its words is used. That includes a sector that's in the wrong place, or is left from another save.

Each sector implies a stamp. A save is *in the file* if two sectors in a row imply its stamp. Its sectors are all those that imply that stamp, anywhere in the file, the header's included. Unless `--stamp` names one, the save that's read is the first of these that applies:
1. A sound header's, if more of the sectors that it describes imply its stamp than any other.
2. The one that has the root's sector, sector 1, if that save is in the file.
3. The one with the most sectors, or the first of them in a tie. It needs two, unless it has a sound header.

A sound header is used if it has that save's stamp, and otherwise counts as ruined.

## Listings
A listing is a heap as text, with a line for each object, and the root first. A line ends with LF or CR LF, and one that starts with `#` is a comment.

    @ann Player name=@n bag=@b rival=none health=80
    @n Name of @ann "Ann"
    @b Bag of @ann none @rope
    @rope Name of @b "50%25 of a rope"

- Each line has a label, a type, `of` and the owner if there is one, and then the fields, the items or the text.
- In a text, `%` and two hex digits stand for a byte.
- A field that's left out is `none`, or has its fallback.
- `of` can be left out, since it follows from the `own` references. A holder that can be reached from the root overrules it, and two such references can't own one object.

## Decisions
A decisions file has a decision on each line. A line ends with LF, CR LF or a CR alone. Blank lines, and those that start with `#`, are skipped.

    drop @old119
    new @bag Bag in @2.bag
    put all of @old73 in @bag
    put @old91 in @7[3]

Labels are those of the *plain run*, which is the same `repair` without `--decide`, or come from an earlier `new`. A new label is any unused listing label, except a number with or without `old`. A *place* is a reference field, a list's slot, counted from 0, or a list's label alone.

A place has to be in an object that's kept, set aside or new, have the right type, and be *open*: the plain run reports that it's "now none", or it's in a new record, and no earlier decision filled it. A list's label alone means its first open slot. If it has none, a list that's new or was cut short grows by one, and any other is full.

- **`put`** fills a place. A link takes any object that's kept, set aside or new. An `own` place takes only a *loose* object: a review group's head, or a kept object besides the root that nothing kept or set aside owns. It's then no longer loose.
- **`put all of X`** puts each loose object of the place's type whose owner link in the damaged save named X, in order of their old addresses. There has to be at least one. X may be an owner that's gone.
- **`new`** makes an object, and fills a place of either kind with it. A record has its fallbacks and no references, and a list or a text is empty.
- **`drop`** takes a review group's head that's still loose, and throws away the whole group, as the plain run lists it. No later line can put or drop any of it, or fill a place in it, and `put all of` passes over it. In the end, no field or slot of an object that's kept or still set aside may refer to any of it.

All that the root then reaches is kept, and each owned object's owner link names its holder. The plain run's kept objects come first, then those brought back, by old address, and then the new ones, as they were made.

## A save's objects
The heap is a series of objects with no gaps, and the first is the root. An object can cross sectors.

| Word | An object holds |
|-|-|
| 0 | its type's position in the layouts |
| 1 | its length: a list's items, a text's bytes, or 0 for a record |
| 2 | its *owner link*: the address of its owner, or 0 |
| 3 | its *seal*: the XXH32 of its address and the three words above, seeded with the fingerprint |
| 4 on | its references, each an address or 0 for null, and then its ints, or its text padded with zeros |

If a reachable object owns another, the game has to keep that one's owner link pointing to it. The owner link of an object that the game has abandoned may be stale. An owner link keeps nothing alive.
