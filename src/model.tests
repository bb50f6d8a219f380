// A slow, plain salvager, written from the spec and FORMAT.md. It calls none of the program's code,
// and doesn't search for objects, since it's told where they were.
import ./random_games { Accident, Thing, reachable }
import ./plans { Plan }

// `refs` and `words` are by the objects' original positions, and `repairs` are (holder, position).
pub data Expected {
  known: Set<Int>,
  destroyed: Set<Int>,
  kept: Set<Int>,
  refs: List<List<Int?>>,
  words: List<List<u32>>,
  repairs: Set<(Int, Int)>,
}

// Returns none if the save should be refused.
pub fn salvage(accident: Accident) -> Expected? {
  all = List.filled_by(accident.things.size, index => index)
  if not accident.is_sound(0) {
    sound = List.filled_by(accident.original.size / 64, sector => accident.is_sound(sector * 15))
    if sound.count(each => each) < 2 or not all.any(index => accident.has_header(index)) {
      return none
    }
  }

  var refs = all.map(index => readable_refs(accident, index))
  var known = Set.of(all.filter(index => index == 0 or accident.has_header(index)))
  for _ in all {
    for index in known.keys() { known.extend(refs[index].filter_map(ref => ref)) }
  }

  var matches = Map<(Int, Int), Int>()
  for holder in known {
    for position in 0..refs[holder].size {
      matches[(holder, position)] = sole_match(accident, holder, position) else continue
    }
  }

  stale = stale_holders(accident, refs, matches.values())
  matches.retain((_, orphan) => not reachable(refs, [orphan]).has_any(stale))
  for (holder, position), orphan in matches { refs[holder][position] = orphan }
  repairs = Set.of(matches.keys())

  is_real = all.map(index => {
    index == 0 or has_something_left(accident, index) or repairs.any(repair => repair.0 == index)
  })

  refs = refs.map(each => each.map(ref => if ref is some(target) and is_real[target] {
    ref
  } else {
    none
  }))

  Expected {
    known,
    destroyed: Set.of(known.keys().filter(index => not is_real[index])),
    kept: reachable(refs),
    refs,
    words: all.map(index => readable_words(accident, index)),
    repairs,
  }
}

fn is_field_sound(accident: Accident, thing: Thing, position: Int) -> Bool {
  accident.is_sound(thing.address + 4 + position)
}

pub fn readable_refs(accident: Accident, index: Int) -> List<Int?> {
  thing = accident.things[index]
  var refs = List<Int?>()
  for position, ref in thing.refs {
    is_gone =
      not accident.has_header(index) or not accident.is_present(thing.address + 4 + position)
    if thing.plan.form is :list and is_gone { break }
    refs.push(if is_field_sound(accident, thing, position) { ref } else { none })
  }

  refs
}

fn readable_words(accident: Accident, index: Int) -> List<u32> {
  thing = accident.things[index]
  var words = List<u32>()
  for position, word in thing.words {
    if is_field_sound(accident, thing, thing.refs.size + position) {
      words.push(word)
    } else if thing.plan.form is :record {
      words.push(u32.wrap(thing.plan.numbers[position].fallback))
    } else if accident.is_present(thing.address + 4 + position) {
      words.push(u32("????".first_bytes(thing.length - 4 * position).bytes.load_le64_padded()))
    }
  }

  words
}

fn has_something_left(accident: Accident, index: Int) -> Bool {
  thing = accident.things[index]
  if accident.has_header(index) { return true }
  if thing.plan.form is not :record { return false }
  List
    .filled_by(thing.refs.size + thing.words.size, at => is_field_sound(accident, thing, at))
    .has(true)
}

fn is_held(accident: Accident, orphan: Int, holder: Int) -> Bool {
  thing = accident.things[holder]
  List.filled_by(thing.refs.size, at => at).any(at => {
    thing.refs[at] == orphan
      and not thing.pointer(at).is_link
      and is_field_sound(accident, thing, at)
  })
}

fn fits(accident: Accident, orphan: Int, holder: Int, position: Int) -> Bool {
  thing = accident.things[holder]
  accident.things[orphan].owner == holder
    and accident.things[orphan].kind == thing.pointer(position).target
    and not thing.pointer(position).is_link
    and not is_field_sound(accident, thing, position)
    and accident.has_header(orphan)
    and not is_held(accident, orphan, holder)
}

// Returns the owner that an orphan names, if it fits one of that owner's broken fields. All of a
// list's slots are gone with its header, and it may have had any number.
pub fn fitted_owner(accident: Accident, known: Set<Int>, orphan: Int) -> Int? {
  holder = try accident.things[orphan].owner
  if not known.has(holder) or not accident.has_header(orphan) { return none }
  thing = accident.things[holder]
  is_fit = if thing.plan.form is :list and not accident.has_header(holder) {
    not thing.pointer(0).is_link and thing.pointer(0).target == accident.things[orphan].kind
  } else {
    List.filled_by(thing.refs.size, at => fits(accident, orphan, holder, at)).has(true)
  }

  if is_fit { holder } else { none }
}

fn sole_match(accident: Accident, holder: Int, position: Int) -> Int? {
  all = List.filled_by(accident.things.size, index => index)
  [orphan] = all.filter(index => fits(accident, index, holder, position)) else return none
  for other, thing in accident.things {
    for at in 0..thing.refs.size {
      if (other, at) != (holder, position) and fits(accident, orphan, other, at) { return none }
    }
  }

  orphan
}

// The holders that would break the rule for owners, if all these orphans were taken back.
fn stale_holders(accident: Accident, refs: [List<Int?>], orphans: List<Int>) -> Set<Int> {
  var holds = List<(Int, Int)>(), stale = Set<Int>()
  for holder in reachable(refs, orphans + [0]) {
    for position, ref in refs[holder] {
      if ref is some(target) and not accident.things[holder].pointer(position).is_link {
        holds.push((holder, target))
      }
    }
  }

  for (holder, target) in holds {
    is_rightful = if accident.has_header(target) {
      accident.things[target].owner == holder and holds.count(hold => hold == (holder, target)) == 1
    } else {
      holds.count(hold => hold.1 == target) == 1
    }

    if not is_rightful { stale.add(holder) }
  }

  stale.difference(reachable(refs))
}

// Reads an undamaged save's objects. Their references are addresses, and not positions.
pub fn load(file: [u8], plans: [Frozen<Plan>]) -> List<Thing> {
  var words = List<u32>(), things = List<Thing>(), address = 15
  for sector in file.chunks(64) { words.extend(sector[..60].load_le32s(word => word)) }
  while address < words[2] {
    (kind, length) = (Int(words[address]), Int(words[address + 1]))
    plan = plans[kind]
    ref_count = if plan.form is :list { length } else { plan.pointers.size }
    word_count = if plan.form is :text { (length + 3) / 4 } else { plan.numbers.size }
    body = words[address + 4..][..ref_count + word_count]
    refs = body[..ref_count].map(word => nullable(word))
    owner = nullable(words[address + 2])
    things.push(Thing { kind, plan, address, length, owner, refs, words: copy body[ref_count..] })
    address += 4 + body.size
  }

  // It's compact: there's nothing after the last object but padding.
  expect address == words[2] and words.size < address + 15
  things
}

fn nullable(word: u32) -> Int? {
  if word == 0 { none } else { Int(word) }
}
