// Chooses the revision whose measurement would do the most to narrow a step's range.
import ./ranges { Location, Range }
import ./series { Point }
import ./values { Revision }

// A revision that's still neither good nor bad after this many runs is left alone.
const max_runs = 20

pub type Suggestion = untested(Revision) | rerun(Revision)

pub fn Suggestion.revision(self) -> Revision {
  match self {
    :untested(revision) | :rerun(revision) => revision
  }
}

// Takes the points in revision order, including both ends of the range. Returns none if the range
// is as narrow as it will get.
pub fn suggest(points: [Point], location: Location) -> Suggestion? {
  middle = (location.likeliest.last_good + location.likeliest.first_bad) / 2
  if nearest_untested(points, location.range, middle) is some(revision) {
    return :untested(revision)
  }

  // Every revision before `first_bad` is in doubt, or the range wouldn't include the one after it.
  doubtful = points.filter(point => {
    location.range.last_good < point.revision < location.range.first_bad
      and point.timings.size < max_runs
  })

  weakest = try doubtful.min_by(point => (point.timings.size, (point.revision - middle).abs()))
  :rerun(weakest.revision)
}

fn nearest_untested(points: [Point], range: Range, target: Revision) -> Revision? {
  var nearest: Revision? = none
  for at in 1..points.size {
    first = points[at - 1].revision + 1
    last = points[at].revision - 1
    if first > last or not range.has(first) { continue }

    candidate = target.clamp(first, last)
    if nearest is some(best) and (best - target).abs() <= (candidate - target).abs() { continue }
    nearest = candidate
  }

  nearest
}
