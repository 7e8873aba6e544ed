// The saved runs. Nothing else is stored: every report is worked out from these.
import server/saved_state
import server/store
import ./series { Point }
import ./values { Name, Nanos, Revision, Run }

// The machine, the benchmark, the revision and the run's ID. So one machine's runs of a benchmark
// are next to each other and in revision order, whatever order they arrived in.
type RunKey = (Name, Name, Revision, Name)

data Timing { nanos: Nanos }

pub type State { runs: store.Table<RunKey, Timing> = store.Table() }

pub State is store.Tables

pub const database = saved_state.Database<State>.new()

pub State is saved_state.Stored {
  fn rules(before: State, after: State, edit tx: saved_state.Tx) {
    runs_are_fixed = after.runs.all_old_rows(before.runs, _ => false)
    tx.guard_rule("a saved run is never changed or removed", runs_are_fixed)
  }
}

pub fn State.new() -> State { State {} }

pub type Receipt =
  | recorded
  | duplicate  // The same run was recorded before.
  | conflict   // Its ID was used before, with a different timing.

// A run that's sent again is counted once, or a retry could make one outlier look like several.
pub fn State.record(edit self, run: Run) -> Receipt {
  spec run_key = (run.machine, run.benchmark, run.revision, run.id)
  claim @runs.differs_only_at(old @runs, run_key)
  claim (result is :recorded) == ((old @runs).row(run_key) is none)
  claim @runs.row(run_key)?.nanos == ((old @runs).row(run_key)?.nanos else run.nanos)

  key = (run.machine, run.benchmark, run.revision, run.id)
  if @runs.get(key) is some(saved) {
    return if saved.nanos == run.nanos { :duplicate } else { :conflict }
  }

  @runs.insert(key, Timing { nanos: run.nanos })
  :recorded
}

// This is the only way to read timings, so no baseline mixes one machine's with another's.
pub fn State.series(self, machine: Name, benchmark: Name) -> List<Point> {
  // **Machines.** Every timing in a series was sent by this machine, for this benchmark.
  claim every point in result {
    every nanos in point.timings { @has_run(machine, benchmark, point.revision, nanos) }
  }

  // None of its timings is left out.
  claim every revision: Revision, id: Name {
    if @runs.row((machine, benchmark, revision, id)) is some(saved) {
      any point in result {
        point.revision == revision and point.timings.has(saved.nanos)
      }
    }
  }

  tested claim series.is_in_order(result)

  var points = List<Point>()
  for row in @runs.all().under((machine, benchmark)) {
    invariant every point in points {
      every nanos in point.timings { @has_run(machine, benchmark, point.revision, nanos) }
    }

    invariant every key, saved in @runs.contents() {
      if key.0 == machine and key.1 == benchmark and not _rest.rows_left().has(key) {
        any point in points { point.revision == key.2 and point.timings.has(saved.nanos) }
      }
    }

    (_, _, revision, _) = row.key()
    nanos = row.value().nanos
    if points.last()?.revision == revision {
      points[points.size - 1].timings.push(nanos)
    } else {
      points.push(Point { revision, timings: [nanos] })
    }
  }

  points
}

spec fn State.has_run(
  self,
  machine: Name,
  benchmark: Name,
  revision: Revision,
  nanos: Int,
) -> Bool {
  any id: Name {
    @runs.row((machine, benchmark, revision, id))?.nanos == nanos
  }
}

// Both of these are sorted. They skip from one name to the next, without visiting its runs.
pub fn State.machines(self) -> List<Name> {
  var names = List<Name>()
  var found = @runs.all().limit(1).keys()
  while found is [(machine, _, _, _)] {
    names.push(machine)
    found = @runs.all().after(machine).limit(1).keys()
  }

  names
}

pub fn State.benchmarks(self, machine: Name) -> List<Name> {
  var names = List<Name>()
  var found = @runs.all().under(machine).limit(1).keys()
  while found is [(_, benchmark, _, _)] {
    names.push(benchmark)
    found = @runs.all().under(machine).after((machine, benchmark)).limit(1).keys()
  }

  names
}

pub fn State.has_machine(self, machine: Name) -> Bool { @runs.count_under(machine) > 0 }
