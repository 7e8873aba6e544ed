// README.md's rule for strays, written out slowly for the other tests. It shares no code with the
// program.
import ./series { Point }
import ./values { Nanos, Revision }

pub type Timing = (Revision, Nanos)

pub fn runs_of(points: [Point]) -> List<Timing> {
  points.flat_map(point => point.timings.map(nanos => (point.revision, nanos)))
}

pub fn points_of(runs: [Timing]) -> List<Point> {
  Set.of(runs.map(run => run.0)).keys().sorted().map(revision => {
    Point { revision, timings: runs.filter(run => run.0 == revision).map(run => run.1) }
  })
}

pub fn strays_in(runs: [Timing]) -> List<Timing> {
  measured = Set.of(runs.map(run => run.0)).keys().sorted()
  var found = List<Timing>()
  for index, (revision, nanos) in runs {
    compared = measured.filter(other => other < revision).last_items(3)
      + [revision]
      + measured.filter(other => other > revision).first_items(3)

    var others = copy runs
    _ = others.remove(index)
    others.retain(other => compared.has(other.0))
    if others.is_empty() { continue }
    if others.all(other => 4 * nanos > 5 * other.1)
        or others.all(other => 5 * nanos < 4 * other.1) {
      found.push((revision, nanos))
    }
  }

  found
}

pub fn without_strays(runs: [Timing]) -> List<Timing> {
  found = strays_in(runs)
  runs.filter(run => not found.has(run))
}
