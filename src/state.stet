// The saved runs and marks. Nothing else is stored: every report is worked out from these.
part proofs/state

import server/saved_state
import server/store
import ./marks { Marks }
import ./series { Point }
import ./values { Name, Nanos, Revision, Run }

// The machine, the benchmark, the revision and the run's ID. So one machine's runs of a benchmark
// are next to each other and in revision order, whatever order they arrived in.
type RunKey = (Name, Name, Revision, Name)

data Timing { nanos: Nanos }

pub type State { runs: store.Table<RunKey, Timing> = store.Table(), pub marks: Marks = Marks() }

pub State is store.Tables

pub const database = saved_state.Database<State>.new()

pub State is saved_state.Stored {
  fn rules(before: State, after: State, edit tx: saved_state.Tx) {
    runs_are_fixed = after.runs.all_old_rows(before.runs, _ => false)
    kept_runs_are_fixed = tx.keeps_rule("a saved run is never changed or removed", runs_are_fixed)
    proved require kept_runs_are_fixed

    if not tx.skips_proof {
      proved require if before.marks.are_apart() { after.marks.are_apart() }
    }
  }
}

pub proof fn new_marks_are_apart() { claim State {}.marks.are_apart() }

pub fn State.new() -> State { State {} }

pub type Receipt =
  | recorded
  | duplicate  // The same run was recorded before.
  | conflict   // Its ID was used before, with a different timing.

// A run that's sent again is counted once, or a retry could make one outlier look like several.
pub fn State.record(edit self, run: Run) -> Receipt {
  spec run_key = (run.machine, run.benchmark, run.revision, run.id)
  claim @runs.differs_only_at(old @runs, run_key)
  claim (result is :recorded) == ((old @runs).row(run_key) is none)
  claim @runs.row(run_key)?.nanos == ((old @runs).row(run_key)?.nanos else run.nanos)

  // A run is confirmed exactly if it's now saved with its own timing.
  claim (result is not :conflict) == @holds(run)

  key = (run.machine, run.benchmark, run.revision, run.id)
  if @runs.get(key) is some(saved) {
    return if saved.nanos == run.nanos { :duplicate } else { :conflict }
  }

  @runs.insert(key, Timing { nanos: run.nanos })
  :recorded
}

// Records a batch in order, and returns each run's receipt.
pub fn State.record_all(edit self, runs: [Run]) -> List<Receipt> {
  claim result.size == runs.size
  claim every at, run in runs { (result[at] is not :conflict) == @holds(run) }
  claim every key, timing in (old @runs).contents() { @runs.row(key) == timing }

  var receipts = List<Receipt>()
  for at, run in runs {
    invariant receipts.size == at
    invariant every done, earlier in runs[..at] {
      @runs.row((earlier.machine, earlier.benchmark, earlier.revision, earlier.id)) is not none
        and (receipts[done] is not :conflict) == @holds(earlier)
    }

    receipts.push(@record(run))
  }

  receipts
}

// This is the only way to read timings, so no baseline mixes one machine's with another's.
pub fn State.series(self, machine: Name, benchmark: Name) -> List<Point> {
  // **Machines.** Every timing in a series was sent by this machine, for this benchmark.
  claim every point in result {
    every nanos in point.timings { @has_run(machine, benchmark, point.revision, nanos) }
  }

  // None of its timings is left out.
  claim every revision: Revision, id: Name {
    if @runs.row((machine, benchmark, revision, id)) is some(saved) {
      any point in result {
        point.revision == revision and point.timings.has(saved.nanos)
      }
    }
  }

  // Each run counts just once, so one outlier can't pass for several.
  spec rows = @rows_of(machine, benchmark)
  claim are_points_of(result, rows)

  claim series.is_in_order(result)
  claim every revision: Int {
    series.is_measured(result, revision) == @has_tested(machine, benchmark, revision)
  }

  var points = List<Point>()
  spec var done = 0
  for row in @runs.all().under((machine, benchmark)) {
    invariant every at, (key, _) in rows { _rest.rows_left().has(key) == (at >= done) }
    invariant are_points_of(points, rows[..done]) and series.is_in_order(points)
    invariant if done == 0 {
      points.is_empty()
    } else {
      points.last()?.revision == rows[done - 1].0.2
    }

    prove any (key, _) in rows { key == row.key() }
    prove done < rows.size and rows[done].0 == row.key()
    prove rows[done].1.nanos == row.value().nanos
    spec before = points

    (_, _, revision, _) = row.key()
    nanos = row.value().nanos
    if points.last()?.revision == revision {
      points[points.size - 1].timings.push(nanos)
    } else {
      points.push(Point { revision, timings: [nanos] })
    }

    proof adding_a_row(before, points, rows[..done], rows[done])
    spec done += 1
  }

  prove done == rows.size
  proof points_have_the_runs(self, machine, benchmark, points)
  points
}

// Both of these are sorted. They skip from one name to the next, without visiting its runs.
pub fn State.machines(self) -> List<Name> {
  var names = List<Name>()
  var found = @runs.all().limit(1).keys()
  while found is [(machine, _, _, _)] {
    names.push(machine)
    found = @runs.all().after(machine).limit(1).keys()
  }

  names
}

pub fn State.benchmarks(self, machine: Name) -> List<Name> {
  var names = List<Name>()
  var found = @runs.all().under(machine).limit(1).keys()
  while found is [(_, benchmark, _, _)] {
    names.push(benchmark)
    found = @runs.all().under(machine).after((machine, benchmark)).limit(1).keys()
  }

  names
}

pub fn State.has_machine(self, machine: Name) -> Bool { @runs.count_under(machine) > 0 }

// ## Terms for claims

type Row = (RunKey, Timing)

spec fn State.holds(self, run: Run) -> Bool {
  @runs.row((run.machine, run.benchmark, run.revision, run.id))?.nanos == run.nanos
}

pub spec fn State.has_tested(self, machine: Name, benchmark: Name, revision: Int) -> Bool {
  any key, _ in @runs.contents() {
    key.0 == machine and key.1 == benchmark and key.2 == revision
  }
}

spec fn State.has_run(
  self,
  machine: Name,
  benchmark: Name,
  revision: Revision,
  nanos: Int,
) -> Bool {
  any id: Name {
    @runs.row((machine, benchmark, revision, id))?.nanos == nanos
  }
}

// One machine's runs of a benchmark, in the order of their keys.
spec fn State.rows_of(self, machine: Name, benchmark: Name) -> [Row] {
  opaque

  claim every j in 0..result.size {
    every i in 0..j { result[i].0 < result[j].0 }
  }

  claim every (key, timing) in result {
    key.0 == machine and key.1 == benchmark and @runs.row(key) == timing
  }

  claim every key: RunKey {
    if key.0 == machine and key.1 == benchmark and @runs.row(key) is not none {
      any row in result { row.0 == key }
    }
  }

  @runs.entries().filter(row => row.0.0 == machine and row.0.1 == benchmark)
}

// Each point has just the timings of its revision's rows, and each row's revision has a point.
spec fn are_points_of(points: [Point], rows: [Row]) -> Bool {
  (every point in points {
    point.timings == rows.filter(row => row.0.2 == point.revision).map(row => row.1.nanos)
  })
    and (every row in rows {
      any point in points { point.revision == row.0.2 }
    })
}
