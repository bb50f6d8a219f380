// The review file: a listing of the objects that were set aside, in groups.
import ./doubts { Doubt }
import ./heap { Id }
import ./labels { Labels }
import ./layouts { Layouts }
import ./listing
import ./ownership { each_held }
import ./salvage { Findings, Outcome }

// An orphan, and then all that it owns, directly or not.
pub data Group { members: List<Id> }

pub fn Group.head(self) -> Id { @members[0] }

// Why it was set aside. An owner that's gone is named here, since the listing can't refer to it.
pub fn Group.reason(self, findings: Findings, outcome: Outcome) -> Text {
  doubt = @first_doubt(findings.doubts, outcome.labels(findings)) else "another group refers to it"
  head = @head()
  owner = findings.sites[head].header.owner
  is_owner_gone = owner != 0 and outcome.objects.objects[head].owner is none
  if is_owner_gone { "{doubt} (owner link: @old{owner})" } else { doubt }
}

fn Group.first_doubt(self, doubts: [Doubt?], labels: Labels) -> Text? {
  for at, id in @members {
    doubt = doubts[id] else continue
    return if at == 0 { doubt.message } else { "it holds {labels.of(id)}: {doubt.message}" }
  }

  none
}

// Each object that was set aside is in exactly one group.
pub fn groups(outcome: Outcome, types: Layouts) -> List<Group> {
  var aside = List<Id>(), is_held = List.filled(outcome.fates.size, false)
  for id, fate in outcome.fates {
    if fate is not :set_aside { continue }
    aside.push(Id(id))
    each_held(outcome.objects, types, Id(id), target => is_held[target] = true)
  }

  // Objects that own each other in a circle have no head, so they're left for a second pass.
  var is_waiting = outcome.fates.map(fate => fate is :set_aside), found = List<Group>()
  for head in aside.filter(id => not is_held[id]) + aside {
    if not replace(edit is_waiting[head], false) { continue }
    var members: List<Id> = [head], next = 0
    while next < members.size {
      each_held(outcome.objects, types, members[next], target => {
        if replace(edit is_waiting[target], false) { members.push(target) }
      })

      next += 1
    }

    found.push(Group { members })
  }

  found
}

const preface = """
  # The objects that were set aside. A label such as @7 names an object in the salvaged save.
  # To put a group back, run repair again with --decide FILE, and a line such as: put @old91 in @7[3]

  """

pub fn text(findings: Findings, outcome: Outcome, types: Layouts, all_groups: [Group]) -> Text {
  labels = outcome.labels(findings)
  var out: Text = preface
  for group in all_groups {
    out.add("\n# {labels.of(group.head())}: {group.reason(findings, outcome)}\n")
    for id in group.members {
      listing.add_line(edit out, outcome.objects, types, id, each => labels.of(each))
    }
  }

  out
}
