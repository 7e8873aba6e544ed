// Answers the queries. README.md shows each reply.
import ./groups { Group, Member }
import ./protocol { Query }
import ./state { State }
import ./steps { Direction }
import ./values { Name }

// A misspelled name gets this, so that it isn't mistaken for good news.
const missing = "ERR missing\n"

pub fn answer(state: State, query: Query) -> Text {
  match query {
    :medians(machine, benchmark) => {
      points = state.series(machine, benchmark)
      if points.is_empty() { return missing }
      listing(points.map(point => "{point.revision} {point.median()} {point.timings.size}"))
    }
    :steps(direction, none) =>
      listing(state.machines().flat_map(machine => step_lines(state, machine, direction)))
    :steps(direction, some(machine)) => {
      if not state.has_machine(machine) { return missing }
      listing(step_lines(state, machine, direction))
    }
    :next(machine) => {
      if not state.has_machine(machine) { return missing }
      listing(work_lines(state, machine))
    }
  }
}

fn groups_on(state: State, machine: Name, direction: Direction) -> List<Group> {
  var members = List<Member>()
  for benchmark in state.benchmarks(machine) {
    for step in steps.find(state.series(machine, benchmark)) {
      if step.direction() == direction { members.push(Member { benchmark, step }) }
    }
  }

  groups.group(members)
}

fn step_lines(state: State, machine: Name, direction: Direction) -> List<Text> {
  var lines = List<Text>()
  for group in groups_on(state, machine, direction) {
    lines.push(group_line(machine, group))
    lines.append(group.members.map(member_line))
  }

  lines
}

fn work_lines(state: State, machine: Name) -> List<Text> {
  group = groups.most_urgent(groups_on(state, machine, :slower)) else return []
  next = group.next() else panic("an urgent group has a suggestion")
  group.benchmarks_to_run(next).map(benchmark => "{benchmark} {next.revision()}")
}

fn group_line(machine: Name, group: Group) -> Text {
  advice = match group.next() {
    some(:untested(revision)) => "untested {revision}"
    some(:rerun(revision)) => "rerun {revision}"
    none => "settled"
  }

  "GROUP {machine} {group.range} {advice}"
}

fn member_line(member: Member) -> Text {
  step = member.step
  percent = 100.0 * F64(step.after - step.before) / F64(step.before)
  sign = if step.direction() is :slower { "+" } else { "" }
  "STEP {member.benchmark} {step.range} {step.before} {step.after} {sign}{percent.to_fixed(1)}%"
}

fn listing(lines: [Text]) -> Text {
  var reply = "OK {lines.size}\n"
  for line in lines { reply.add("{line}\n") }
  reply
}
