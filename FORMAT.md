# The formats

## Layouts
A layouts file declares the types of a game's objects. A `#` starts a comment.

    record Player
      name: own Name
      bag: own Bag
      rival: link Player
      health: int = 100

    list Bag of own Name
    text Name

- A **record** has named fields, a **list** has any number of references, and a **text** has any number of bytes. The first type is the root's, and has to be a record.
- An **int** is a signed 32-bit number. The number after `=` is its fallback, which replaces it if it's ruined. That's 0 unless it's given.
- A reference is null, or points to an object of the type that it names. An **own** reference makes its holder the object's owner. A **link** shares an object without owning it. Both keep it alive.

The layouts' *fingerprint* is the XXH32, with seed 0, of an outline that has a line for each type. It names types by their positions, lists a record's references before its ints, and leaves out the fallbacks:

    record Player name:own:2 bag:own:1 rival:link:0 health:int
    list Bag own:2
    text Name
