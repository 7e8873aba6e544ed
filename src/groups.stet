// Groups the benchmarks that shifted together on one machine.
import ./ranges { Range }
import ./steps { Step }
import ./values { Name }

pub data Member { benchmark: Name, step: Step }

// Steps that one revision could explain, largest first.
//
// `range` covers all of their ranges, and not just the part that they share. They may yet turn out
// to have different causes.
pub data Group { range: Range, members: List<Member> } where members.size > 0

// Takes steps that go the same way. Returns as few groups as it can, in revision order.
pub fn group(members: [Member]) -> List<Group> {
  var groups = List<Group>()
  for member in members.sorted_by(member => member.step.range.first_bad) {
    // In this order a group's first range is the first to end, so the others all have its end.
    range = member.step.range
    if groups.last() is some(latest) and range.has(latest.members[0].step.range.first_bad) {
      groups[groups.size - 1].add(member)
    } else {
      groups.push(Group { range, members: [member] })
    }
  }

  for edit found in groups { found.members.sort_by(member => -member.step.size()) }
  groups
}

fn Group.add(edit self, member: Member) {
  @range = Range {
    last_good: min(@range.last_good, member.step.range.last_good),
    first_bad: max(@range.first_bad, member.step.range.first_bad),
  }

  @members.push(member)
}
