// A decisions file's lines, each taken apart. FORMAT.md gives the syntax.
import ./labels

pub type Decision = put(Subject, Place) | drop(label: Str)

// What's to be put.
pub type Subject = one(label: Str) | all_of(owner: Str) | new(label: Str, type_name: Str)

pub data Place { label: Str, within: Within }
pub type Within = field(name: Str) | slot(position: Size) | next_slot

// Why a line is refused.
pub data Mistake { message: Text }

pub fn Mistake.new(message: Str) -> Mistake { Mistake { message } }

// A line ends with LF, CR LF or a CR alone.
pub fn lines(source: Str) -> List<Str> {
  var found = List<Str>()
  for stretch in source.lines() {
    for line in stretch.split('\r') { found.push(line) }
  }

  found
}

// Returns none for a blank line or a comment.
pub fn parse(line: Str) -> Decision? fails Mistake {
  if line.is_blank() or line.trim().starts_with("#") { return none }
  match line.words().list() {
    ["put", label, "in", place] => :put(:one(label), parse_place(place))
    ["put", "all", "of", owner, "in", place] => :put(:all_of(owner), parse_place(place))
    ["new", label, type_name, "in", place] => {
      check_new_label(label)
      :put(:new(label, type_name), parse_place(place))
    }
    ["drop", label] => :drop(label)
    else => fail Mistake(usage)
  }
}

const usage =
  "expected put LABEL in PLACE, put all of LABEL in PLACE, new LABEL TYPE in PLACE or drop LABEL"

fn parse_place(word: Str) -> Place {
  if word.cut('.') is (label, some(name)) { return Place { label, within: :field(name) } }
  (label, some(rest)) = word.cut('[') else return Place { label: word, within: :next_slot }
  if rest.strip_suffix("]")?.parse_digits(10) is some(number)
      and Size.of(number) is some(position) {
    return Place { label, within: :slot(position) }
  }

  fail Mistake("expected a slot such as @7[3], but found {word}")
}

fn check_new_label(label: Str) {
  if labels.objection_to(label) is some(message) { fail Mistake(message) }
  digits = label.trim_prefix("@").trim_prefix("old")
  if not digits.is_empty() and digits.bytes.all(byte => byte.is_digit()) {
    fail Mistake("a new object's label can't be a number, with or without old")
  }
}
