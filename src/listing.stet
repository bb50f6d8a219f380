// A heap as text, with a line for each object. FORMAT.md gives the syntax.
import ./heap { Heap, Id }
import ./labels { objection_to }
import ./layouts { IntField, Kind, Layouts, LineError, RefField, Slot }

const unescaped = ascii_set_where(byte => byte is ' '..='~' and byte != '%' and byte != '"')

pub fn print(objects: Heap, types: Layouts) -> Text {
  var out = ""
  for id in 0..objects.objects.size {
    add_line(edit out, objects, types, Id(id), each => "@{each}")
  }

  out
}

pub fn add_line(edit out: Text, objects: Heap, types: Layouts, id: Id, label: fn(Id) -> Text) {
  object = objects.objects[id]
  layout = types.types[object.kind]
  out.add("{label(id)} {layout.name}")
  if object.owner is some(owner) { out.add(" of {label(owner)}") }
  refs = objects.refs_of(id)
  values = objects.values_of(id)
  match layout.shape {
    :record(ref_fields, int_fields) => {
      for at, field in ref_fields { out.add(" {field.name}={refs[at].map(label) else "none"}") }
      for at, field in int_fields { out.add(" {field.name}={i32.wrap(values[at])}") }
    }
    :list(_) => for ref in refs { out.add(" {ref.map(label) else "none"}") }
    :text => {
      var bytes = List<u8>()
      bytes.put_le32s(values, word => word)
      out.add(" \"{bytes[..object.length].percent_encode(unescaped)}\"")
    }
  }

  out.add("\n")
}

// One object's line, taken apart. `quoted` is all that follows its first quotation mark.
type Line { number: Int, label: Str, type_name: Str, owner: Str?, items: List<Str>, quoted: Str? }

fn Line.error(self, message: Str) -> LineError { LineError { line: @number, message } }

fn split_line(number: Int, text: Str) -> Line {
  (head, quoted) = text.cut('"')
  words = head.words().list()
  [label, type_name, ..] = words
    else fail LineError { line: number, message: "expected a label and a type" }

  owner = if words.get(2) == "of" { words.get(3) } else { none }
  first_item = if owner is none { 2 } else { 4 }
  Line { number, label, type_name, owner, items: copy words[first_item..], quoted }
}

// The objects so far, and the id and type of every label in the file.
type Parser {
  types: read Layouts,
  labels: Map<Str, (Id, Kind)>,
  objects: Heap,
  is_given: List<Bool> = [],  // For each field of the latest record. It's here to be reused.
}

pub fn parse(source: Str, types: Layouts) -> Heap fails LineError {
  var lines = List<Line>()
  for index, text in source.lines() {
    if not text.is_blank() and not text.trim().starts_with("#") {
      lines.push(split_line(index + 1, text))
    }
  }

  root_name = types.types[layouts.root_kind].name
  if lines.first()?.type_name != root_name[..] {
    line = lines.first()?.number else 1
    fail LineError { line, message: "the first object is the root, and its type is {root_name}" }
  }

  var parser = Parser { types, labels: read_labels(lines, types), objects: Heap {} }
  for line in lines { parser.add(line) }
  var objects = take parser.objects
  infer_owners(edit objects, types, lines)
  objects
}

fn read_labels(lines: [Line], types: Layouts) -> Map<Str, (Id, Kind)> {
  var labels = Map<Str, (Id, Kind)>()
  for id, line in lines {
    if objection_to(line.label) is some(message) { fail line.error(message) }
    if labels.has(line.label) { fail line.error("the label {line.label} is used twice") }
    kind = types.kind_named(line.type_name)
      else fail line.error("there's no type named {line.type_name}")

    labels[line.label] = (Id(id), kind)
  }

  labels
}

fn Parser.add(edit self, line: Line) {
  (id, kind) = @look_up(line, line.label)
  layout = @types.types[kind]
  if line.quoted is not none and layout.shape is not :text {
    fail line.error("only a text is quoted")
  }

  match layout.shape {
    :record(ref_fields, int_fields) => {
      _ = @objects.add(kind, layout, 0)
      @set_fields(id, line, ref_fields, int_fields)
    }
    :list(slot) => {
      _ = @objects.add(kind, layout, line.length(line.items.size))
      for at, item in line.items { @objects.refs_of(id)[at] = @reference(line, item, slot) }
    }
    :text => {
      bytes = line.unquoted()
      _ = @objects.add(kind, layout, line.length(bytes.size))
      for at, edit word in @objects.values_of(id) {
        word = u32(bytes[at * 4..].first_items(4).load_le64_padded())
      }
    }
  }

  if line.owner is some(owner) { @objects.objects[id].owner = @look_up(line, owner).0 }
}

fn Line.length(self, size: Size) -> u32 { u32.of(size) else fail @error("it's too long") }

fn Line.unquoted(self) -> List<u8> {
  if @items.is_empty() and @quoted?.trim_end().strip_suffix("\"") is some(inside) {
    return inside.bytes.percent_decode()
      else fail @error("a % has to be followed by two hex digits")
  }

  fail @error("expected a text in quotation marks")
}

fn Parser.set_fields(
  edit self,
  id: Id,
  line: Line,
  ref_fields: [RefField],
  int_fields: [IntField],
) {
  for at, field in int_fields { @objects.values_of(id)[at] = u32.wrap(field.fallback) }
  kind = @objects.objects[id].kind
  @is_given.clear()
  @is_given.grow_by(ref_fields.size + int_fields.size, false)
  for item in line.items {
    (name, some(value)) =
      item.cut('=') else fail line.error("expected FIELD=VALUE, but found {item}")
    field = @types.field_named(kind, name)
      else fail line.error("{line.type_name} has no field named {name}")

    word = match field {
      :ref(at) => at
      :int(at) => ref_fields.size + at
    }

    if replace(edit @is_given[word], true) { fail line.error("the field {name} is given twice") }
    match field {
      :ref(at) => @objects.refs_of(id)[at] = @reference(line, value, ref_fields[at].slot)
      :int(at) => {
        number = layouts.parse_int(value) else fail line.error("{value} isn't a 32-bit integer")
        @objects.values_of(id)[at] = u32.wrap(number)
      }
    }
  }
}

fn Parser.look_up(self, line: Line, label: Str) -> (Id, Kind) {
  @labels.get(label) else fail line.error("no object has the label {label}")
}

fn Parser.reference(self, line: Line, word: Str, slot: Slot) -> Id? {
  if word == "none" { return none }
  (id, kind) = @look_up(line, word)
  if kind != slot.target {
    fail line.error("{word} isn't of type {@types.types[slot.target].name}")
  }

  id
}

// Works out the owner links from the `own` references. A reachable holder overrules an `of`, so
// that moving an object takes only one edit.
fn infer_owners(edit objects: Heap, types: Layouts, lines: [Line]) {
  is_live = objects.trace([heap.root])
  var has_live_owner = List.filled(lines.size, false)
  for holder, line in lines {
    layout = types.types[objects.objects[holder].kind]
    for at, ref in copy objects.refs_of(Id(holder)) {
      target = ref else continue
      if layout.slot(at).mode is :link { continue }
      if is_live[holder] {
        if has_live_owner[target] { fail line.error("{lines[target].label} is already owned") }
        has_live_owner[target] = true
      }

      edit owner = objects.objects[target].owner
      if is_live[holder] or owner is none { owner = Id(holder) }
    }
  }
}
