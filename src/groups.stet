// Groups the benchmarks that shifted together on one machine.
import ./ranges { Range }
import ./steps { Step }
import ./suggestions { Suggestion }
import ./values { Name, Revision }

pub data Member { benchmark: Name, step: Step }

// Steps that one revision could explain, largest first.
//
// `range` covers all of their ranges, and not just the part that they share. They may yet turn out
// to have different causes.
pub type Group { pub readonly range: Range, pub readonly members: List<Member> }
  where members.size > 0
  // Grouping never narrows a range.
  claim every member in @members {
    @range.last_good <= member.step.range.last_good
      and member.step.range.first_bad <= @range.first_bad
  }
  // Nor does it add a revision that's in none of theirs.
  claim every revision in @range.last_good + 1..=@range.first_bad {
    any member in @members { member.step.range.has(revision) }
  }

// Takes steps that go the same way. Returns as few groups as it can, in revision order.
pub fn group(members: [Member]) -> List<Group> {
  claim result.sum(found => found.members.size) == members.size
  claim every found in result {
    every member in found.members { members.has(member) }
  }

  claim every member in members {
    any found in result { found.members.has(member) }
  }

  var groups = List<Group>()
  in_order = members.sorted_by(member => member.step.range.first_bad)
  for at, member in in_order {
    // These make the proof quick and steady.
    invariant groups.sum(found => found.members.size) == at
    invariant every placed in in_order[..at] {
      any found in groups { found.members.has(placed) }
    }

    // In this order a group's first range is the first to end, so the others all have its end.
    range = member.step.range
    if groups.last() is some(latest) and range.has(latest.members[0].step.range.first_bad) {
      groups[groups.size - 1].add(member)
    } else {
      groups.push(Group { range, members: [member] })
    }
  }

  for edit found in groups { found.members.sort_by(member => -member.step.size()) }
  groups
}

fn Group.add(edit self, member: Member) {
  proved require member.step.range.last_good <= @range.first_bad
    and @range.last_good <= member.step.range.first_bad
  claim @members == old @members + [member]

  @range = Range {
    last_good: min(@range.last_good, member.step.range.last_good),
    first_bad: max(@range.first_bad, member.step.range.first_bad),
  }

  @members.push(member)
}

// The largest step leads, since its runs are the easiest to call good or bad. But an untested
// revision goes before any rerun.
pub fn Group.next(self) -> Suggestion? {
  claim if result is none {
    every member in @members { member.step.next is none }
  } else {
    any member in @members { member.step.next == result }
  }

  claim every member in @members {
    if member.step.next is some(:untested(_)) { result is some(:untested(_)) }
  }

  wanted = @members.filter_map(member => member.step.next)
  wanted.first_where(suggestion => suggestion is :untested(_)) else wanted.first()
}

pub fn Group.has_blocked_step(self) -> Bool { @members.any(member => member.step.is_blocked) }

// The benchmarks whose ranges could be narrowed by following this suggestion.
pub fn Group.benchmarks_to_run(self, suggestion: Suggestion) -> List<Name> {
  claim every benchmark in result {
    any member in @members {
      member.benchmark == benchmark and member.step.can_follow(suggestion)
    }
  }

  claim every member in @members {
    if member.step.can_follow(suggestion) { result.has(member.benchmark) }
  }

  var benchmarks = Set<Name>()
  for member in @members {
    if member.step.can_follow(suggestion) { benchmarks.add(member.benchmark) }
  }

  benchmarks.keys()
}

// The group with the largest of the steps that more runs could narrow.
pub fn most_urgent(groups: [Group]) -> Group? {
  claim if result is some(found) {
    groups.has(found) and any member in found.members { member.step.next is not none }
  } else {
    every found in groups {
      every member in found.members { member.step.next is none }
    }
  }

  groups.filter(found => found.next() is not none).max_by(found => found.urgency())
}

fn Group.urgency(self) -> F64 {
  largest = @members.first_where(member => member.step.next is not none)
    else panic("a group with a suggestion has a step that made it")
  largest.step.size()
}
