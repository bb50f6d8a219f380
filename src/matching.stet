// The rule for reattaching an orphan, on nothing but keys.
import ./heap { Id }
import ./layouts { Kind }

// For a broken field, its holder and the type that it takes. For an orphan, its owner link and its
// own type. An orphan fits a field if their keys are equal.
pub data Key { owner: Id, kind: Kind }

pub type Verdict = reattach(field: Size) | fits_nothing | fits_several_fields | has_rivals

// Returns a verdict for each orphan.
pub fn judge(fields: [Key], orphans: [Key]) -> List<Verdict> {
  claim result.size == orphans.size

  // An orphan is reattached only to a field that it fits, if it fits no other, and has no rival.
  claim every at, verdict in result {
    if verdict is :reattach(field) {
      field < fields.size
        and is_only(fields, field, orphans[at])
        and is_only(orphans, at, fields[field])
    }
  }

  // Every such orphan is reattached.
  claim every at, key in orphans {
    every field in 0..fields.size {
      if is_only(fields, field, key) and is_only(orphans, at, key) {
        result[at] is :reattach(chosen) and chosen == field
      }
    }
  }

  // An orphan that fits a field is never said to fit nothing, which could let it be discarded.
  claim every at, key in orphans { (result[at] is :fits_nothing) == not fields.has(key) }

  field_places = places(fields)
  orphan_places = places(orphans)
  orphans.map(key => match field_places.get(key) {
    none => Verdict.fits_nothing
    some(place) if place.first != place.last => Verdict.fits_several_fields
    some(_) if orphan_places[key].first != orphan_places[key].last => Verdict.has_rivals
    some(place) => Verdict.reattach(place.first)
  })
}

// Whether `key` is at this position, and nowhere else.
pub spec fn is_only(keys: [Key], at: Int, key: Key) -> Bool {
  every other in 0..keys.size { (keys[other] == key) == (other == at) }
}

type Place { first: Size, last: Size }

fn places(keys: [Key]) -> Map<Key, Place> {
  claim every key, place in result {
    place.first <= place.last < keys.size and keys[place.first] == key and keys[place.last] == key
  }

  claim every at, key in keys {
    result.get(key) is some(place) and place.first <= at <= place.last
  }

  var found = Map<Key, Place>()
  for at, key in keys {
    found.get_or_insert(key, Place { first: at, last: at }).last = at
  }

  found
}
