// Helpers for the tests that search one series by `steps.find`.
import ./series { Point }
import ./steps { Step, find }
import ./values { Nanos }

pub fn ranges_of(points: [Point]) -> List<Text> { find(points).map(step => "{step.range}") }

// Each step's range and its two levels.
pub fn outlines_of(points: [Point]) -> List<Text> {
  find(points).map(step => "{step.range} {step.before} {step.after}")
}

pub fn is_in_a_range(steps: [Step], revision: Int) -> Bool {
  steps.any(step => step.range.has(revision))
}

// Whether the step's range has every revision from `first` to `last`.
pub fn includes(step: Step, first: Int, last: Int) -> Bool {
  step.range.has(first) and step.range.has(last)
}

// The steps once nothing more is suggested, and how they came to be.
pub data Settled { steps: List<Step>, round_count: Int, was_always_one_step: Bool }

// Follows the suggestions for all of a series' steps. Each round adds the timings that `runs_at`
// gives for the suggested revision.
pub fn settle(take points: List<Point>, runs_at: fn(Int) -> List<Nanos>) -> Settled {
  var was_always_one_step = true
  for round_count in 0..1_000 {
    steps = find(points)
    if steps.size != 1 { was_always_one_step = false }
    step = steps.first_where(it => it.next is not none)
      else return Settled { steps, round_count, was_always_one_step }

    next = step.next else panic("this step has a suggestion")
    revision = next.revision()
    at = points.partition_point(point => point.revision < revision)
    expect step.range.has(revision)
    expect (points[at].revision == revision) == (next is :rerun(_))
    match next {
      :untested(_) => points.insert(at, Point { revision, timings: runs_at(revision) })
      :rerun(_) => points[at].timings.extend(runs_at(revision))
    }
  }

  panic("the suggestions never end")
}

pub fn Settled.ranges(self) -> List<Text> { @steps.map(step => "{step.range}") }
