// Finds a steady weight in the readings of one weighing.

must only panic explicitly

import ./tuning { Grams, Tuning }

// Two readings can agree by chance, even while an animal is jumping.
const min_steady_readings = 3

// The readings from some moment up to the latest.
pub data Stretch {
  since: Duration,
  low: Grams,
  high: Grams,
  readings_needed: Size = min_steady_readings,
}

fn Stretch.add(edit self, weight: Grams) {
  (@low, @high) = (min(@low, weight), max(@high, weight))
  @readings_needed = max(@readings_needed - 1, 0)
}

pub type Weighing {
  // The stretches that lie within the steady band, longest first. A shorter one is kept only if
  // it's narrower, since it may then outlast the others. So however many readings come, there's at
  // most one for each width from 0 to the band.
  pub readonly stretches: List<Stretch> = [],
  pub readonly last_heard: Duration = 0s,
}

pub fn Weighing.new() -> Weighing { Weighing {} }

// Leaves the readings so far out of the next steady weight.
pub fn Weighing.start(edit self) { @stretches.clear() }

pub fn Weighing.add(edit self, now: Duration, weight: Grams, tuning: Tuning) {
  @last_heard = now
  @stretches.push(Stretch { since: now, low: weight, high: weight })
  for edit stretch in @stretches { stretch.add(weight) }
  @stretches.retain(stretch => Int(stretch.high) - stretch.low <= tuning.steady_band)
  @stretches.dedup_by(stretch => (stretch.low, stretch.high))
}

// Returns the middle of the longest stretch within the band, if that has lasted for long enough.
pub fn Weighing.steady_weight(self, tuning: Tuning) -> Grams? {
  longest = try @stretches.first()
  if longest.readings_needed > 0 or @last_heard - longest.since < tuning.settle_time { return none }

  i32((Int(longest.low) + longest.high) / 2)
}
