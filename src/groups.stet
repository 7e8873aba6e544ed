// Groups the benchmarks that shifted together on one machine.
import ./ranges { Range }
import ./steps { Step }
import ./suggestions { Suggestion }
import ./values { Name, Revision }

pub data Member { benchmark: Name, step: Step }

// Steps that one revision could explain, largest first.
//
// `range` covers all of their ranges, and not just the part that they share. They may yet turn out
// to have different causes.
pub type Group { pub readonly range: Range, pub readonly members: List<Member> }
  where members.size > 0
  // Grouping never narrows a range.
  claim every member in @members {
    @range.last_good <= member.step.range.last_good
      and member.step.range.first_bad <= @range.first_bad
  }

// Takes steps that go the same way. Returns as few groups as it can, in revision order.
pub fn group(members: [Member]) -> List<Group> {
  claim result.sum(found => found.members.size) == members.size

  var groups = List<Group>()
  for member in members.sorted_by(member => member.step.range.first_bad) {
    // In this order a group's first range is the first to end, so the others all have its end.
    range = member.step.range
    if groups.last() is some(latest) and range.has(latest.members[0].step.range.first_bad) {
      groups[groups.size - 1].add(member)
    } else {
      groups.push(Group { range, members: [member] })
    }
  }

  for edit found in groups { found.members.sort_by(member => -member.step.size()) }
  groups
}

fn Group.add(edit self, member: Member) {
  @range = Range {
    last_good: min(@range.last_good, member.step.range.last_good),
    first_bad: max(@range.first_bad, member.step.range.first_bad),
  }

  @members.push(member)
}

// The largest step leads, since its runs are the easiest to call good or bad. But an untested
// revision goes before any rerun.
pub fn Group.next(self) -> Suggestion? {
  wanted = @members.filter_map(member => member.step.next)
  wanted.first_where(suggestion => suggestion is :untested(_)) else wanted.first()
}

// The benchmarks whose ranges could be narrowed by following this suggestion.
pub fn Group.benchmarks_to_run(self, suggestion: Suggestion) -> List<Name> {
  var benchmarks = Set<Name>()
  for member in @members {
    if member.step.can_follow(suggestion) { benchmarks.add(member.benchmark) }
  }

  benchmarks.keys()
}

// The group with the largest step, among those that more runs could narrow.
pub fn most_urgent(groups: [Group]) -> Group? {
  groups.filter(found => found.next() is not none).max_by(found => found.members[0].step.size())
}
