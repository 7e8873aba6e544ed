// Answers the queries. README.md shows each reply.
import ./groups { Group, Member }
import ./marks { Mark }
import ./protocol { Query }
import ./state { State }
import ./steps { Direction, Step }
import ./values { Name, Revision, Span, all_revisions }

// A misspelled name gets this, so that it isn't mistaken for good news.
const missing = "ERR missing\n"

pub fn answer(state: State, query: Query) -> Text {
  // These carry the claims below to the reply.
  claim if query is :steps(direction, some(machine), span) and state.has_machine(machine) {
    result == listing(step_lines(state, machine, direction, span))
  }

  claim if query is :steps(direction, none, span) {
    result
      == listing(state.machines().flat_map(machine => step_lines(state, machine, direction, span)))
  }

  claim if query is :next(machine) and state.has_machine(machine) {
    result == listing(work_lines(state, machine))
  }

  match query {
    :medians(machine, benchmark) => {
      points = state.series(machine, benchmark)
      if points.is_empty() { return missing }
      listing(points.map(point => "{point.revision} {point.median()} {point.timings.size}"))
    }
    :steps(direction, none, span) =>
      listing(state.machines().flat_map(machine => step_lines(state, machine, direction, span)))
    :steps(direction, some(machine), span) => {
      if not state.has_machine(machine) { return missing }
      listing(step_lines(state, machine, direction, span))
    }
    :next(machine) => {
      if not state.has_machine(machine) { return missing }
      listing(work_lines(state, machine))
    }
    :skips(machine) => {
      marked = state.marks.list(machine)
      if marked.is_empty() and not state.has_machine(machine) { return missing }
      listing(marked.map(mark_line))
    }
  }
}

// Steps are found in the whole series, so the span only decides which of them are grouped.
fn groups_on(state: State, machine: Name, direction: Direction, span: Span) -> List<Group> {
  spec benchmarks = state.benchmarks(machine)
  claim lists_just_asked_for(state, machine, benchmarks, direction, span, member => {
    any group in result { group.members.has(member) }
  })

  var members = List<Member>()
  for at, benchmark in state.benchmarks(machine) {
    invariant lists_just_asked_for(
      state,
      machine,
      benchmarks[..at],
      direction,
      span,
      member => members.has(member),
    )

    members.append(members_of(state, machine, benchmark, direction, span))
  }

  groups.group(members)
}

fn members_of(
  state: State,
  machine: Name,
  benchmark: Name,
  direction: Direction,
  span: Span,
) -> List<Member> {
  claim lists_just_asked_for(
    state,
    machine,
    [benchmark],
    direction,
    span,
    member => result.has(member),
  )

  steps_of(state, machine, benchmark)
    .filter(step => step.direction() == direction and step.range.overlaps(span))
    .map(step => Member { benchmark, step })
}

// Searches one machine's series of a benchmark. The claims here use this too, so its own claim
// keeps a slip in it from changing what they say.
fn steps_of(state: State, machine: Name, benchmark: Name) -> List<Step> {
  claim result
    == steps.find(state.series(machine, benchmark), state.marks.skips(machine, benchmark))

  steps.find(state.series(machine, benchmark), state.marks.skips(machine, benchmark))
}

fn step_lines(state: State, machine: Name, direction: Direction, span: Span) -> List<Text> {
  claim result
    == groups_on(state, machine, direction, span).flat_map(group => lines_of(machine, group))

  groups_on(state, machine, direction, span).flat_map(group => lines_of(machine, group))
}

fn lines_of(machine: Name, group: Group) -> List<Text> {
  // **Ranges.** Each is printed whole, from just after its last good revision to its first bad one.
  claim result.size == 1 + group.members.size
  claim result[0].starts_with(
    "GROUP {machine} {group.range.last_good + 1}..{group.range.first_bad} "
  )
  claim every at, member in group.members {
    spec step = member.step
    spec range = "{step.range.last_good + 1}..{step.range.first_bad}"
    result[at + 1].starts_with("STEP {member.benchmark} {range} {step.before} {step.after} ")
  }

  [group_line(machine, group)] + group.members.map(member_line)
}

fn work_lines(state: State, machine: Name) -> List<Text> {
  spec slowdowns = groups_on(state, machine, :slower, all_revisions)

  // **Suggestions.** Each line names a benchmark that slowed down, and a revision in that step's
  // range that isn't skipped for it. The benchmark has no run there, unless it has one at every
  // such revision.
  claim every line in result {
    any group in slowdowns {
      any member in group.members {
        any revision: Revision {
          line == "{member.benchmark} {revision}"
            and is_worth_running(state, machine, member, revision)
        }
      }
    }
  }

  // There's work for as long as any slowdown's range has an untested revision that isn't skipped.
  claim if result.is_empty() and state.marks.are_apart() {
    every group in slowdowns {
      every member in group.members { is_tested_or_skipped(state, machine, member) }
    }
  }

  group = groups.most_urgent(groups_on(state, machine, :slower, all_revisions)) else return []
  next = group.next() else panic("an urgent group has a suggestion")
  prove every member in group.members {
    if member.step.can_follow(next)
        and state.marks.skips(machine, member.benchmark).allows(next.revision()) {
      is_worth_running(state, machine, member, next.revision())
    }
  }

  group.benchmarks_to_run(next)
    .filter(benchmark => not state.marks.skips(machine, benchmark).has(next.revision()))
    .map(benchmark => "{benchmark} {next.revision()}")
}

fn group_line(machine: Name, group: Group) -> Text {
  spec start = "GROUP {machine} {group.range.last_good + 1}..{group.range.first_bad}"
  claim match group.next() {
    some(:untested(revision)) => result == "{start} untested {revision}"
    some(:rerun(revision)) => result == "{start} rerun {revision}"
    none => if group.members.any(member => member.step.is_blocked) {
      result == "{start} blocked"
    } else {
      result == "{start} settled"
    }
  }

  advice = match group.next() {
    some(:untested(revision)) => "untested {revision}"
    some(:rerun(revision)) => "rerun {revision}"
    none => if group.has_blocked_step() { "blocked" } else { "settled" }
  }

  "GROUP {machine} {group.range} {advice}"
}

fn member_line(member: Member) -> Text {
  step = member.step
  percent = 100.0 * F64(step.after - step.before) / F64(step.before)
  sign = if step.direction() is :slower { "+" } else { "" }
  "STEP {member.benchmark} {step.range} {step.before} {step.after} {sign}{percent.to_fixed(1)}%"
}

fn mark_line(mark: Mark) -> Text {
  if mark.scope.benchmark is some(benchmark) { "{mark.span} {benchmark}" } else { "{mark.span}" }
}

fn listing(lines: [Text]) -> Text {
  claim result.bytes == "OK {lines.size}\n".bytes + lines.flat_map(line => line.bytes + "\n".bytes)

  var reply = "OK {lines.size}\n"
  for line in lines { reply.add("{line}\n") }
  reply
}

// ## Terms for claims

// **Machines and spans.** Each step that's listed was found in this machine's own series of its
// benchmark, and could have come from the span. No such step of these benchmarks is left out.
spec fn lists_just_asked_for(
  state: State,
  machine: Name,
  benchmarks: [Name],
  direction: Direction,
  span: Span,
  is_listed: fn(Member) -> Bool,
) -> Bool {
  (every member: Member {
    if is_listed(member) {
      is_found_on(state, machine, direction, member) and member.step.range.overlaps(span)
    }
  })
    and (every benchmark in benchmarks {
      every step in steps_of(state, machine, benchmark) {
        if is_asked_for(step, direction, span) { is_listed(Member { benchmark, step }) }
      }
    })
}

spec fn is_asked_for(step: Step, direction: Direction, span: Span) -> Bool {
  step.direction() == direction and step.range.overlaps(span)
}

spec fn is_found_on(state: State, machine: Name, direction: Direction, member: Member) -> Bool {
  steps_of(state, machine, member.benchmark) returns _
    and steps_of(state, machine, member.benchmark).has(member.step)
    and (member.step.after > member.step.before) == (direction is :slower)
    and member.step.is_advised_by(
      revision => state.has_tested(machine, member.benchmark, revision),
      state.marks.skips(machine, member.benchmark),
    )
}

spec fn is_worth_running(state: State, machine: Name, member: Member, revision: Int) -> Bool {
  member.step.range.has(revision)
    and (if state.marks.are_apart() {
      not state.marks.is_skipped(machine, member.benchmark, revision)
    })
    and (not state.has_tested(machine, member.benchmark, revision)
      or is_tested_or_skipped(state, machine, member))
}

spec fn is_tested_or_skipped(state: State, machine: Name, member: Member) -> Bool {
  every revision in member.step.range.last_good + 1..=member.step.range.first_bad {
    state.has_tested(machine, member.benchmark, revision)
      or state.marks.is_skipped(machine, member.benchmark, revision)
  }
}
