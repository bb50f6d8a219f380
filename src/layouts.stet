// The type layouts, which say what each object in a save holds. FORMAT.md gives their syntax.
import xxh

// The position of a type in the layouts.
pub type Kind = u32

pub const root_kind: Kind = 0

// An object is owned through at most one `own` field, and names that field's holder in its owner
// link. Any number of `link` fields can share it.
pub type Mode = own | link

// What a reference may point to.
pub data Slot { mode: Mode, target: Kind }

pub data RefField { name: Text, slot: Slot }
pub data IntField { name: Text, fallback: i32 }
pub type Shape = record(refs: List<RefField>, ints: List<IntField>) | list(Slot) | text
pub data Layout { name: Text, shape: Shape }

// Where a field is, among its record's references or its ints.
pub type Field = ref(position: Size) | int(position: Size)

// There may be any number of types and fields, so names are looked up, and never searched for.
pub type Layouts {
  pub readonly types: List<Layout>,
  pub readonly fingerprint: u32,
  kinds: Map<Text, Kind>,
  fields: List<Map<Text, Field>>,  // For each type.
}

pub fn Layouts.kind_named(self, name: Str) -> Kind? { @kinds.get(name) }

pub fn Layouts.field_named(self, kind: Kind, name: Str) -> Field? { @fields[kind].get(name) }

// A mistake in a file that a person wrote.
pub data LineError { line: Int, message: Text }

LineError is Shown {
  fn text(self) -> Text { "line {@line}: {@message}" }
}

// How many references an object has. Only a list or a text has a length.
pub fn Layout.ref_count(self, length: u32) -> Size {
  match @shape {
    :record(refs, _) => refs.size
    :list(_) => length
    :text => 0
  }
}

// How many words of plain data follow its references.
pub fn Layout.value_count(self, length: u32) -> Size {
  match @shape {
    :record(_, ints) => ints.size
    :list(_) => 0
    :text => Int(length).ceil_div(4)
  }
}

pub fn Layout.slot(self, position: Size) -> Slot {
  match @shape {
    :record(refs, _) => refs[position].slot
    :list(slot) => slot
    :text => panic("a text has no references")
  }
}

// What follows an object's label to name one of its references, as in @2.bag or @7[3].
pub fn Layout.suffix(self, position: Size) -> Text {
  match @shape {
    :record(refs, _) => ".{refs[position].name}"
    :list(_) | :text => "[{position}]"
  }
}

// Returns none if no object of this type has such a reference.
pub spec fn Layout.slot_at(self, position: Int) -> Slot? {
  match @shape {
    :record(refs, _) => refs.get(position)?.slot
    :list(slot) => slot
    :text => none
  }
}

pub fn parse(source: Str) -> Layouts fails LineError {
  lines = significant_lines(source)

  // The names come first, since a field may refer to a type that's declared below it.
  var kinds = Map<Text, Kind>()
  for line in lines {
    ["record" | "list" | "text", name, ..] = line.words else continue
    if kinds.has(name) { fail line.error("the type {name} is declared twice") }
    kinds[name] = u32(kinds.size)
  }

  var types = List<Layout>(), fields = List.filled(kinds.size, Map<Text, Field>())
  for line in lines {
    match line.words {
      ["record", name] => types.push(Layout { name: line.name(name), shape: :record([], []) })
      ["text", name] => types.push(Layout { name: line.name(name), shape: :text })
      ["list", name, "of", mode, target] => {
        types.push(Layout { name: line.name(name), shape: :list(line.slot(mode, target, kinds)) })
      }
      else => add_field(edit types, edit fields, line, kinds)
    }
  }

  if types.first()?.shape is not some(:record(_, _)) {
    line = lines.first()?.number else 1
    fail LineError { line, message: "the first type is the root's, and has to be a record" }
  }

  Layouts { fingerprint: fingerprint_of(types), types, kinds, fields }
}

type Line { number: Int, words: List<Str> }

fn significant_lines(source: Str) -> List<Line> {
  var lines = List<Line>()
  for index, line in source.lines() {
    words = line.cut('#').0.words().list()
    if not words.is_empty() { lines.push(Line { number: index + 1, words }) }
  }

  lines
}

fn Line.error(self, message: Str) -> LineError { LineError { line: @number, message } }

pub fn is_name(word: Str) -> Bool {
  not word.is_empty() and word.bytes.all(byte => byte.is_letter() or byte.is_digit() or byte == '_')
}

fn Line.name(self, word: Str) -> Text {
  if not is_name(word) {
    fail @error("a name can only have letters, digits and underscores")
  }

  word
}

fn Line.slot(self, mode: Str, target: Str, kinds: Map<Text, Kind>) -> Slot {
  Slot {
    mode: Mode.from_name(mode) else fail @error("expected own or link, but found {mode}"),
    target: kinds.get(target) else fail @error("there's no type named {target}"),
  }
}

fn add_field(
  edit types: List<Layout>,
  edit fields: [Map<Text, Field>],
  line: Line,
  kinds: Map<Text, Kind>,
) {
  word = line.words[0].strip_suffix(":") else fail line.error("expected a type or a field")
  name = line.name(word)
  kind = Kind.of(types.size - 1) else fail line.error("a field has to be in a record")
  :record(refs, ints) = edit types[kind].shape else fail line.error("a field has to be in a record")
  if fields[kind].has(name) { fail line.error("the field {name} is declared twice") }
  fields[kind][name] = if line.words.get(1) == "int" { :int(ints.size) } else { :ref(refs.size) }
  match line.words[1..] {
    ["int"] => ints.push(IntField { name, fallback: 0 })
    ["int", "=", number] => {
      fallback = parse_int(number) else fail line.error("{number} isn't a 32-bit integer")
      ints.push(IntField { name, fallback })
    }
    [mode, target] => refs.push(RefField { name, slot: line.slot(mode, target, kinds) })
    else => fail line.error("expected int, int = NUMBER, own TYPE or link TYPE")
  }
}

pub fn parse_int(word: Str) -> i32? { i32.of(try word.to_int()) }

// Fallbacks are left out, so that support can change them without disowning existing saves.
fn fingerprint_of(types: [Layout]) -> u32 {
  var outline = ""
  for layout in types {
    outline.add("{layout.shape.keyword()} {layout.name}")
    match layout.shape {
      :record(refs, ints) => {
        for field in refs {
          outline.add(" {field.name}:{field.slot.mode.name}:{field.slot.target}")
        }

        for field in ints { outline.add(" {field.name}:int") }
      }
      :list(slot) => outline.add(" {slot.mode.name}:{slot.target}")
      :text => {}
    }

    outline.add("\n")
  }

  xxh.xxh32(outline)
}

fn Shape.keyword(self) -> Str {
  match self {
    :record(_, _) => "record"
    :list(_) => "list"
    :text => "text"
  }
}
