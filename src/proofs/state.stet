// Lemmas about the saved runs.
part of state

proof fn adding_a_row(before: [Point], after: [Point], rows: [Row], row: Row) {
  spec last = after.size - 1

  require are_points_of(before, rows), series.is_in_order(before)
  require every point in before { point.revision <= row.0.2 }
  require last >= 0 and after[last].revision == row.0.2
  require every at in 0..last { at < before.size and after[at] == before[at] }
  require if before.last()?.revision == row.0.2 {
    after.size == before.size and after[last].timings == before[last].timings + [row.1.nanos]
  } else {
    after.size == before.size + 1 and after[last].timings == [row.1.nanos]
  }

  claim are_points_of(after, rows + [row]) and series.is_in_order(after)
}
