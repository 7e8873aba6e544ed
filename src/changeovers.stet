// Decides when the changeover between two plateaus is taken whole, as one shift, and when it's left
// to smaller shifts, one for each of its stages.
//
// Whether those stages hold up isn't known until they've been judged, so this is asked twice. A
// changeover is taken whole:
// - at first, if it has no middle level.
// - after all, if it has an end that no firm shift is near, and no point of a lasting level. It
//   then goes ahead of every other proposal.
//
// Either way, it still has to be judged a shift.
import ./proposals { Proposal, min_points }
import ./shifts { Shift }
import ./values { Nanos }

// These two are tuned. A level between two shifts can't be a few odd points once this many support
// it. Fewer would let a few odd revisions hide a slowdown.
const min_supporting_points = 5

// A point supports a level if its median is under this many standard deviations from it. That's
// simpler than being "at a level" in levels.stet, which also goes by each of a revision's runs.
const support_deviations = 3.0

pub fn whole_at_first(changeovers: [Proposal]) -> List<Proposal> {
  changeovers.filter(changeover => not changeover.has_middle_level)
}

// Takes the shifts that were found at first, in order. Returns the longest changeovers first.
pub fn whole_after_all(changeovers: [Proposal], found: [Shift], logs: [F64]) -> List<Proposal> {
  if changeovers.is_empty() { return [] }
  firm = found.filter(shift => is_firm(shift, logs))
  lasting = lasting_levels(firm, logs)
  changeovers
    .filter(changeover => {
      has_loose_end(changeover, firm) and not has_point_of(changeover, lasting, logs)
    })
    .sorted_by(changeover => changeover.cut - changeover.resume)
}

// ## Firm shifts

// Whether the shift can be counted on to get a range: on each side, three more points are nearer
// that side's level than the other. It needn't be large, since it's already clear of the noise.
fn is_firm(shift: Shift, logs: [F64]) -> Bool {
  lead(logs[shift.start..shift.cut], shift.before, shift.after) >= min_points
    and lead(logs[shift.resume..shift.end], shift.after, shift.before) >= min_points
}

fn lead(logs: [F64], level: Nanos, other_level: Nanos) -> Int {
  halfway = (F64(level).ln() + F64(other_level).ln()) / 2.0
  logs.sum(log => if (log < halfway) == (level < other_level) { 1 } else { -1 })
}

// Whether these shifts fail to lead from one of the changeover's plateaus to the other.
fn has_loose_end(changeover: Proposal, firm: [Shift]) -> Bool {
  not is_near_any(changeover.cut, firm) or not is_near_any(changeover.resume, firm)
}

// Near means that there's no room for a level between them.
fn is_near_any(position: Size, in_order: [Shift]) -> Bool {
  next = in_order.partition_point(shift => shift.resume + min_points <= position)
  in_order.get(next) is some(shift) and shift.cut < position + min_points
}

// ## Lasting levels

// A level that has the points in `start..end`, from one firm shift to the next. If a changeover
// took some of those, the smaller of the two shifts could be lost.
data LastingLevel { start: Size, end: Size, log: F64, noise: F64 }

// Both the shifts and the result are in order.
fn lasting_levels(firm: [Shift], logs: [F64]) -> List<LastingLevel> {
  var levels = List<LastingLevel>()
  for index, shift in firm {
    if firm.get(index + 1)?.cut != shift.end { continue }
    level = LastingLevel {
      start: shift.resume,
      end: shift.end,
      log: F64(shift.after).ln(),
      noise: shift.typical_noise,
    }

    if level.support(logs[level.start..level.end]) >= min_supporting_points { levels.push(level) }
  }

  levels
}

// How many of these points support the level.
fn LastingLevel.support(self, logs: [F64]) -> Int {
  logs.count(log => (log - @log).abs() < support_deviations * @noise)
}

// Whether one of the changeover's points is within one of these levels, and supports it.
fn has_point_of(changeover: Proposal, levels: [LastingLevel], logs: [F64]) -> Bool {
  first = levels.partition_point(level => level.end <= changeover.cut)
  last = levels.partition_point(level => level.start < changeover.resume)
  levels[first..last].any(level => {
    level.support(logs[max(level.start, changeover.cut)..min(level.end, changeover.resume)]) > 0
  })
}
