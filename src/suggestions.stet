// Chooses the revision whose measurement would do the most to narrow a step's range.
import ./marks { Skips }
import ./ranges { Location, Range }
import ./series { Point }
import ./values { Revision, Span }

// A revision that's still neither good nor bad after this many runs is left alone.
const max_runs = 20

pub type Suggestion = untested(Revision) | rerun(Revision)

pub fn Suggestion.revision(self) -> Revision {
  match self {
    :untested(revision) | :rerun(revision) => revision
  }
}

// Takes the points in revision order, including both ends of the range. Returns none if the range
// is as narrow as it will get without running a skipped revision.
pub fn suggest(points: [Point], location: Location, skips: Skips) -> Suggestion? {
  claim if result is some(next) {
    location.range.has(next.revision()) and skips.allows(next.revision())
  }

  // A revision that's called untested really is.
  claim if result is some(:untested(revision)) and series.is_in_order(points) {
    every point in points { point.revision != revision }
  }

  // Nothing is run again, and nothing is called settled, while the range has a gap that can be run.
  claim every at in 1..points.size {
    every revision in points[at - 1].revision + 1..points[at].revision {
      if location.range.has(revision) and not skips.covers(revision) {
        result is some(:untested(_))
      }
    }
  }

  midpoint = (location.likeliest.last_good + location.likeliest.first_bad) / 2
  if nearest_untested(points, location.range, midpoint, skips) is some(revision) {
    return :untested(revision)
  }

  // Every revision before `first_bad` is in doubt, or the range wouldn't include the one after it.
  doubtful = points.filter(point => {
    location.range.last_good < point.revision < location.range.first_bad
      and point.timings.size < max_runs
      and not skips.has(point.revision)
  })

  weakest = try doubtful.min_by(point => (point.timings.size, (point.revision - midpoint).abs()))
  :rerun(weakest.revision)
}

fn nearest_untested(points: [Point], range: Range, target: Revision, skips: Skips) -> Revision? {
  var nearest: Revision? = none
  for at in 1..points.size {
    first = max(points[at - 1].revision, range.last_good) + 1
    last = min(points[at].revision - 1, range.first_bad)
    if first > last { continue }

    candidate = skips.nearest_unskipped(Span { first, last }, target) else continue
    if nearest is some(best) and (best - target).abs() <= (candidate - target).abs() { continue }
    nearest = candidate
  }

  nearest
}
