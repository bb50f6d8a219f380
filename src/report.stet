// The list of repairs and losses. Each line starts with a word that says what it's about.
import ./boundaries { Gap }
import ./heap { Id }
import ./layouts { Layout, Layouts }
import ./review { Group }
import ./salvage { Fate, Salvage }
import ./sectors { OtherSave, byte_offset }
import ./survey { Damage, Fault }

// What's printed, and starts the report: the counts, and then any saves that support could try.
pub fn summary(result: Salvage) -> Text {
  counts = Fate.all.filter(fate => fate is not :dropped).map(fate => tally(result, fate))
  var totals =
    "{counts.join(", ")}; {result.repairs.size.with_noun("orphan", "orphans")} reattached"
  if result.placements is some(placed) {
    totals.add("; {placed.size.with_commas()} placed by support")
  }

  if not result.drops.is_empty() { totals.add("; {tally(result, :dropped)}") }
  if result.found.is_clean() { return "undamaged: {totals}\n" }
  var out = "damaged: {totals}\n"
  for other in result.found.other_saves { out.add("{other_save_line(other)}\n") }
  out
}

fn tally(result: Salvage, fate: Fate) -> Text {
  "{result.fates.count(each => each == fate).with_commas()} {fate.words}"
}

pub fn other_save_line(other: OtherSave) -> Text {
  place =
    "{other.sectors.with_commas()} sectors in bytes {other.bytes.start} to {other.bytes.end - 1}"
  "other save: stamp {Int(other.stamp).hex(8)}, {place}"
}

pub fn text(result: Salvage, types: Layouts, groups: [Group]) -> Text {
  var report = Report { result, types, out: summary(result) }
  report.add_damage(result.found.damage)
  report.add_repairs()
  report.add_placements()
  report.add_drops()
  report.add_losses()
  report.add_groups(groups)
  report.add_unplaced()
  report.add_garbage()
  take report.out
}

type Report { result: read Salvage, types: read Layouts, out: Text }

fn Report.layout(self, id: Id) -> read Layout {
  @types.types[@result.found.objects.objects[id].kind]
}

fn Report.name(self, id: Id) -> Text { "{@layout(id).name} {@result.labels().of(id)}" }

fn Report.field(self, id: Id, position: Size) -> Text {
  "{@name(id)}{@layout(id).suffix(position)}"
}

fn Report.heading(self, group: Group) -> Text {
  "{@name(group.members[0])} ({group.members.size.with_noun("object", "objects")})"
}

// Whether its repairs and losses are listed. Dropping an object doesn't take those lines away.
fn Report.covers(self, id: Id) -> Bool { @result.fates[id] is :kept | :set_aside | :dropped }

fn Report.add_damage(edit self, damage: Damage) {
  if not damage.has_header {
    @out.add("damage: the header is ruined, so the file may also have been cut short\n")
  }

  for span in damage.ruined {
    @out.add("damage: bytes {span.start} to {span.end - 1} are ruined\n")
  }

  if damage.missing is some(span) {
    @out.add("damage: bytes {span.start} to {span.end - 1} are missing\n")
  }

  for gap in damage.gaps {
    @out.add("damage: no object header can be read {extent(gap)}\n")
  }
}

fn extent(gap: Gap) -> Text {
  start = "from byte {byte_offset(gap.start)}"
  if gap.end == sectors.max_address {
    "{start} on"
  } else {
    "{start} to {byte_offset(gap.end - 1) + 3}"
  }
}

fn Report.add_repairs(edit self) {
  for fault in @result.found.faults {
    if not @covers(fault.id) { continue }
    if fault.flaw is :lost_header | :destroyed {
      @out.add("rebuilt: {@name(fault.id)}, whose header was ruined\n")
    } else if fault.flaw is :wrong_owner {
      @out.add("relinked: {@name(fault.id)}, whose owner link didn't name its owner\n")
    }
  }

  for repair in @result.repairs {
    @out.add("reattached: {@name(repair.orphan)} to {@field(repair.holder, repair.position)}\n")
  }
}

fn Report.add_placements(edit self) {
  placements = @result.placements else return
  for each in placements {
    subject = if each.is_new { "new {@name(each.target)}" } else { @name(each.target) }
    @out.add("decided: {subject} put in {@field(each.holder, each.position)}\n")
  }
}

fn Report.add_drops(edit self) {
  for drop in @result.drops { @out.add("dropped: {@heading(drop.group)}\n") }
}

fn Report.add_losses(edit self) {
  for fault in @result.found.faults {
    if @covers(fault.id) {
      if @loss(fault) is some(loss) { @out.add("lost: {loss}\n") }
    } else if fault.flaw is :destroyed {
      @out.add("lost: {@name(fault.id)} was destroyed\n")
    }
  }

  for cut in @result.cuts {
    if @covers(cut.holder) {
      problem = "pointed to {@result.labels().of(cut.target)}"
      if @lost_ref(cut.holder, cut.position, problem) is some(loss) { @out.add("lost: {loss}\n") }
    }
  }
}

// Returns none for a fault that was repaired.
fn Report.loss(self, fault: Fault) -> Text? {
  id = fault.id
  match fault.flaw {
    :ruined_ref(position) => @lost_ref(id, position, "was ruined")
    :wild_ref(position) => @lost_ref(id, position, "pointed to nothing that fits")
    :taken_ref(position) => @lost_ref(id, position, "pointed to something that's already owned")
    :ruined_int(position) => {
      :record(_, ints) = @layout(id).shape else panic("only a record has ints")
      "{@name(id)}.{ints[position].name} was ruined, and is now {ints[position].fallback}"
    }
    :ruined_text(bytes) =>
      "{@name(id)} has ? in place of {bytes.with_noun("ruined byte", "ruined bytes")}"
    :cut_short(full_length, length) =>
      "{@name(id)} was cut from a length of {full_length} to {length}"
    :lost_owner if @result.found.objects.objects[id].owner is not none => none
    :lost_owner => "the owner of {@name(id)} can't be found"
    :wrong_owner | :owned_twice | :lost_header | :destroyed => none
  }
}

fn Report.lost_ref(self, id: Id, position: Size, problem: Str) -> Text? {
  if @result.found.objects.refs_of(id)[position] is not none { return none }
  "{@field(id, position)} {problem}, and is now none"
}

fn Report.add_groups(edit self, groups: [Group]) {
  for group in groups {
    @out.add("set aside: {@heading(group)}: {group.reason(@result)}\n")
  }
}

// Those that aren't kept were set aside or dropped, and have lines for that.
fn Report.add_unplaced(edit self) {
  kept = @result.unplaced
    .filter(id => @result.fates[id] is :kept)
    .sorted_by(id => @result.new_ids[id] else panic("what's kept has a new id"))

  owners = @result.labels().of_old_owners(kept)
  for id in kept {
    @out.add("unplaced: {@name(id)} (owner link: {owners[@result.found.sites[id].header.owner]})\n")
  }
}

fn Report.add_garbage(edit self) {
  var garbage = List.filled(@types.types.size, 0)
  for id, object in @result.found.objects.objects {
    if @result.fates[id] is :garbage { garbage[object.kind] += 1 }
  }

  for kind, count in garbage {
    if count > 0 {
      @out.add("garbage: {count.with_commas()} of type {@types.types[kind].name}\n")
    }
  }
}
