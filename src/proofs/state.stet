// Lemmas about the saved runs.
part of state

proof fn adding_a_row(before: [Point], after: [Point], rows: [Row], row: Row) {
  spec last = after.size - 1

  require are_points_of(before, rows), series.is_in_order(before)
  require every point in before { point.revision <= row.0.2 }
  require last >= 0 and after[last].revision == row.0.2
  require every at in 0..last { at < before.size and after[at] == before[at] }
  require if before.last()?.revision == row.0.2 {
    after.size == before.size and after[last].timings == before[last].timings + [row.1.nanos]
  } else {
    after.size == before.size + 1 and after[last].timings == [row.1.nanos]
  }

  claim are_points_of(after, rows + [row]) and series.is_in_order(after)
}

proof fn points_have_the_runs(state: State, machine: Name, benchmark: Name, points: [Point]) {
  require are_points_of(points, state.rows_of(machine, benchmark))
  claim every point in points {
    every nanos in point.timings { state.has_run(machine, benchmark, point.revision, nanos) }
  }

  claim every revision: Revision, id: Name {
    if state.runs.row((machine, benchmark, revision, id)) is some(saved) {
      any point in points {
        point.revision == revision and point.timings.has(saved.nanos)
      }
    }
  }

  claim every revision: Int {
    series.is_measured(points, revision) == state.has_tested(machine, benchmark, revision)
  }
}

// **Machines.** A series depends only on its own saved runs: not on another machine's, and not on
// the order in which they were saved.
pub proof fn series_depends_only_on_its_runs(a: State, b: State, machine: Name, benchmark: Name) {
  require every key: RunKey {
    if key.0 == machine and key.1 == benchmark { a.runs.row(key) == b.runs.row(key) }
  }

  claim a.series(machine, benchmark) == b.series(machine, benchmark)

  spec rows = a.rows_of(machine, benchmark)
  spec other_rows = b.rows_of(machine, benchmark)
  same_members_sorted(rows, other_rows, (x, y) => x.0 < y.0)
  if a.series(machine, benchmark) returns points and b.series(machine, benchmark) returns others {
    rows_decide_points(points, others, rows)
  }
}

proof fn rows_decide_points(a: [Point], b: [Point], rows: [Row]) {
  require are_points_of(a, rows),
    are_points_of(b, rows),
    series.is_in_order(a),
    series.is_in_order(b)
  claim a == b

  prove every point in a { b.has(point) }
  prove every point in b { a.has(point) }
}

// **Order.** Two runs that arrive the other way around leave the same saved runs, unless they give
// one ID two timings.
pub fn order_of_arrival_is_ignored(
  edit forward: State,
  edit backward: State,
  x: Run,
  y: Run,
  key: RunKey,
) -> ProofOnly<Bool> {
  proved require every other: RunKey { forward.runs.row(other) == backward.runs.row(other) }
  claim result

  _ = forward.record(x)
  if forward.record(y) is :conflict { return proof_only(true) }
  _ = backward.record(y)
  _ = backward.record(x)
  proof_only(forward.runs.row(key) == backward.runs.row(key))
}
