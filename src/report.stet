// The list of repairs and losses. Each line starts with a word that says what it's about.
import ./amending { Decided }
import ./boundaries { Gap }
import ./heap { Id }
import ./labels { Labels }
import ./layouts { Layout, Layouts }
import ./placing { Plan }
import ./review { Group }
import ./salvage { Fate, Findings, Outcome, Salvage }
import ./sectors { OtherSave, byte_offset }
import ./survey { Damage, Fault }

// What there is to tell of a run of either kind. `plan` is what support decided, if they did.
pub data Account { findings: read Findings, outcome: read Outcome, plan: read Plan? }

pub fn Account.of_plain(run: Salvage) -> Account {
  Account { findings: run.findings, outcome: run.outcome, plan: none }
}

pub fn Account.of_decided(run: Decided) -> Account {
  Account { findings: run.findings, outcome: run.outcome, plan: run.plan }
}

// What's printed, and starts the report: the counts, and then any saves that support could try.
pub fn summary(account: Account) -> Text {
  Account { findings, outcome, plan } = account
  counts = Fate.all.filter(fate => fate is not :dropped).map(fate => tally(outcome, fate))
  var totals =
    "{counts.join(", ")}; {findings.repairs.size.with_noun("orphan", "orphans")} reattached"
  if plan is some(decided) {
    totals.add("; {decided.placements.size.with_commas()} placed by support")
    if not decided.drops.is_empty() { totals.add("; {tally(outcome, :dropped)}") }
  }

  if findings.is_clean { return "undamaged: {totals}\n" }
  var out = "damaged: {totals}\n"
  for other in findings.other_saves { out.add("{other_save_line(other)}\n") }
  out
}

fn tally(outcome: Outcome, fate: Fate) -> Text {
  "{outcome.fates.count(each => each == fate).with_commas()} {fate.words}"
}

pub fn other_save_line(other: OtherSave) -> Text {
  place =
    "{other.sectors.with_commas()} sectors in bytes {other.bytes.start} to {other.bytes.end - 1}"
  "other save: stamp {Int(other.stamp).hex(8)}, {place}"
}

pub fn text(account: Account, types: Layouts, groups: [Group]) -> Text {
  Account { findings, outcome, plan } = account
  labels = outcome.labels(findings)
  var report = Report { findings, outcome, labels, types, out: summary(account) }
  report.add_damage(findings.damage)
  report.add_repairs()
  if plan is some(decided) { report.add_decisions(decided) }
  report.add_losses()
  report.add_groups(groups)
  report.add_unplaced()
  report.add_garbage()
  take report.out
}

type Report {
  findings: read Findings,
  outcome: read Outcome,
  labels: Labels,
  types: read Layouts,
  out: Text,
}

fn Report.layout(self, id: Id) -> read Layout { @types.types[@outcome.objects.objects[id].kind] }

fn Report.name(self, id: Id) -> Text { "{@layout(id).name} {@labels.of(id)}" }

fn Report.field(self, id: Id, position: Size) -> Text {
  "{@name(id)}{@layout(id).suffix(position)}"
}

fn Report.heading(self, group: Group) -> Text {
  "{@name(group.head())} ({group.members.size.with_noun("object", "objects")})"
}

// Whether its repairs and losses are listed. Dropping an object doesn't take those lines away.
fn Report.covers(self, id: Id) -> Bool { @outcome.fates[id] is :kept | :set_aside | :dropped }

fn Report.add_damage(edit self, damage: Damage) {
  if not damage.has_header {
    @out.add("damage: the header is ruined, so the file may also have been cut short\n")
  }

  for span in damage.ruined {
    @out.add("damage: bytes {span.start} to {span.end - 1} are ruined\n")
  }

  if damage.missing is some(span) {
    @out.add("damage: bytes {span.start} to {span.end - 1} are missing\n")
  }

  for gap in damage.gaps {
    @out.add("damage: no object header can be read {extent(gap)}\n")
  }
}

fn extent(gap: Gap) -> Text {
  start = "from byte {byte_offset(gap.start)}"
  if gap.end == sectors.max_address {
    "{start} on"
  } else {
    "{start} to {byte_offset(gap.end - 1) + 3}"
  }
}

fn Report.add_repairs(edit self) {
  for fault in @findings.faults {
    if not @covers(fault.id) { continue }
    if fault.flaw is :lost_header | :destroyed {
      @out.add("rebuilt: {@name(fault.id)}, whose header was ruined\n")
    } else if fault.flaw is :wrong_owner {
      @out.add("relinked: {@name(fault.id)}, whose owner link didn't name its owner\n")
    }
  }

  for repair in @findings.repairs {
    @out.add("reattached: {@name(repair.orphan)} to {@field(repair.holder, repair.position)}\n")
  }
}

fn Report.add_decisions(edit self, plan: Plan) {
  for each in plan.placements {
    subject = if each.is_new { "new {@name(each.target)}" } else { @name(each.target) }
    @out.add("decided: {subject} put in {@field(each.holder, each.position)}\n")
  }

  for drop in plan.drops { @out.add("dropped: {@heading(drop.group)}\n") }
}

fn Report.add_losses(edit self) {
  for fault in @findings.faults {
    if @covers(fault.id) {
      if @loss(fault) is some(loss) { @out.add("lost: {loss}\n") }
    } else if fault.flaw is :destroyed {
      @out.add("lost: {@name(fault.id)} was destroyed\n")
    }
  }

  for cut in @findings.cuts {
    if @covers(cut.holder) {
      problem = "pointed to {@labels.of(cut.target)}"
      if @lost_ref(cut.holder, cut.position, problem) is some(loss) { @out.add("lost: {loss}\n") }
    }
  }
}

// Returns none for a fault that was repaired.
fn Report.loss(self, fault: Fault) -> Text? {
  id = fault.id
  match fault.flaw {
    :ruined_ref(position) => @lost_ref(id, position, "was ruined")
    :wild_ref(position) => @lost_ref(id, position, "pointed to nothing that fits")
    :taken_ref(position) => @lost_ref(id, position, "pointed to something that's already owned")
    :ruined_int(position) => {
      :record(_, ints) = @layout(id).shape else panic("only a record has ints")
      "{@name(id)}.{ints[position].name} was ruined, and is now {ints[position].fallback}"
    }
    :ruined_text(bytes) =>
      "{@name(id)} has ? in place of {bytes.with_noun("ruined byte", "ruined bytes")}"
    :cut_short(full_length, length) =>
      "{@name(id)} was cut from a length of {full_length} to {length}"
    :lost_owner if @outcome.objects.objects[id].owner is not none => none
    :lost_owner => "the owner of {@name(id)} can't be found"
    :wrong_owner | :owned_twice | :lost_header | :destroyed => none
  }
}

fn Report.lost_ref(self, id: Id, position: Size, problem: Str) -> Text? {
  if @outcome.objects.refs_of(id)[position] is not none { return none }
  "{@field(id, position)} {problem}, and is now none"
}

fn Report.add_groups(edit self, groups: [Group]) {
  for group in groups {
    @out.add("set aside: {@heading(group)}: {group.reason(@findings, @outcome)}\n")
  }
}

// Those that aren't kept were set aside or dropped, and have lines for that.
fn Report.add_unplaced(edit self) {
  kept = @outcome.unplaced
    .filter(id => @outcome.fates[id] is :kept)
    .sorted_by(id => @outcome.new_ids[id] else panic("what's kept has a new id"))

  owners = @labels.of_old_owners(kept)
  for id in kept {
    @out.add("unplaced: {@name(id)} (owner link: {owners[@findings.sites[id].header.owner]})\n")
  }
}

fn Report.add_garbage(edit self) {
  var garbage = List.filled(@types.types.size, 0)
  for id, object in @outcome.objects.objects {
    if @outcome.fates[id] is :garbage { garbage[object.kind] += 1 }
  }

  for kind, count in garbage {
    if count > 0 {
      @out.add("garbage: {count.with_commas()} of type {@types.types[kind].name}\n")
    }
  }
}
