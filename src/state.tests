// Few enough to collide, and such that one name begins another.
type Letters = Int where 0 <= it <= 3
type Small = Int where 1 <= it <= 3

const names: List<Name> = ["a", "a!", "aa", "~"]

test "the saved runs agree with a plain list" (
  sent: List<(Letters, Letters, Small, Small, Small)>,
) {
  var state = State(), kept = List<Run>()
  for (machine, benchmark, revision, id, nanos) in sent {
    // These revisions would be in another order as text.
    run = Run {
      machine: names[machine],
      benchmark: names[benchmark],
      revision: 5 * revision,
      id: "{id}",
      nanos,
    }

    expected: Receipt = match kept.first_where(other => Run { ..other, nanos } == run) {
      none => :recorded
      some(earlier) => if earlier == run { :duplicate } else { :conflict }
    }

    expect state.record(run) == expected
    if expected is :recorded { kept.push(run) }
  }

  expect state.machines() == names.filter(name => kept.any(run => run.machine == name))
  for machine in names {
    own = kept.filter(run => run.machine == machine)
    expect state.has_machine(machine) == not own.is_empty()
    expect state.benchmarks(machine) == names.filter(name => own.any(run => run.benchmark == name))
    for benchmark in names {
      runs =
        own.filter(run => run.benchmark == benchmark).sorted_by(run => (run.revision, run.id[..]))
      expect state.series(machine, benchmark) == runs.chunks_by(run => run.revision).map(chunk => {
        Point { revision: chunk[0].revision, timings: chunk.map(run => run.nanos) }
      })
    }
  }
}

fn rules_allow(change: fn(edit State)) -> Bool {
  var before = State()
  before.runs.insert(("ada", "parse", 7, "a"), Timing { nanos: 1000 })
  var after = copy before, tx = saved_state.fake_tx("", Moment.epoch())
  change(edit after)
  saved_state.run_rules(before, after, edit tx)
  tx.broken_rule is none
}

test "the store lets a run be added, but not changed or removed" {
  expect rules_allow(state => state.runs.put(("ada", "parse", 7, "b"), Timing { nanos: 5 }))
  expect not rules_allow(state => state.runs.put(("ada", "parse", 7, "a"), Timing { nanos: 5 }))
  expect not rules_allow(state => state.runs.remove(("ada", "parse", 7, "a")))
}
