// Why a revision that's judged to be at a level really is.
part of levels

pub proof fn judging_is_sound(level: Level, side: [Point], point: Point) {
  require level.fits(side)
  claim if level.has(point) { is_at_level(point, level.nanos, level.is_slower, side) }

  spec runs = side.flat_map(other => other.timings)
  prove every nanos in point.timings {
    if level.is_near(nanos, level.run_noise) { is_near_level(nanos, level.nanos, runs) }
  } by {
    nearness_is_sound(level, level.run_noise, runs, nanos)
  }
}

// The level has no more noise than the points on its side show.
pub spec fn Level.fits(self, side: [Point]) -> Bool {
  shows_noise(side.flat_map(point => point.timings), @nanos, @run_noise)
    and shows_noise(side.map(point => point.middle()), @nanos, @median_noise)
}

spec fn shows_noise(sample: [Nanos], level: Nanos, deviation: Int) -> Bool {
  2 * sample.count(nanos => 10_000 * distance(nanos, level) >= 6_745 * deviation) > sample.size
}

proof fn nearness_is_sound(level: Level, deviation: Size, sample: [Nanos], nanos: Nanos) {
  require shows_noise(sample, level.nanos, deviation)
  claim if level.is_near(nanos, deviation) { is_near_level(nanos, level.nanos, sample) }
}

proof fn less_noise_is_shown(sample: [Nanos], level: Nanos, deviation: Int, less: Int) {
  require shows_noise(sample, level, deviation), less <= deviation
  claim shows_noise(sample, level, less)
}
