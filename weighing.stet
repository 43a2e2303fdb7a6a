// Finds a steady weight in the readings of one weighing.

must only panic explicitly

import ./tuning { Grams, Tuning }

// Two readings can agree by chance, even while an animal is jumping.
const min_steady_readings = 3

// The readings from some moment up to the latest.
data Stretch {
  start: ProofOnly<Start>,
  since: Duration,
  low: Grams,
  high: Grams,
  readings_needed: Size = min_steady_readings,
}

fn Stretch.add(edit self, weight: Grams) {
  (@low, @high) = (min(@low, weight), max(@high, weight))
  @readings_needed = max(@readings_needed - 1, 0)
}

pub type Weighing {
  // The stretches that lie within the steady band, longest first. A shorter one is kept only if
  // it's narrower, since it may then outlast the others. So however many readings come, there's at
  // most one for each width from 0 to the band.
  stretches: List<Stretch> = [],
  last_heard: Duration = 0s,
  // Every reading since this weighing started.
  pub readonly samples: ProofOnly<List<Sample>> = proof_only([]),
}

pub fn Weighing.new() -> Weighing { Weighing {} }

// Leaves the readings so far out of the next steady weight.
pub fn Weighing.start(edit self) {
  claim @samples.is_empty() and every tuning: Tuning { @matches_samples(tuning) }

  @stretches.clear()
  @samples = proof_only([])
}

pub fn Weighing.add(edit self, now: Duration, weight: Grams, tuning: Tuning) {
  proved require @matches_samples(tuning)
  claim @matches_samples(tuning) and @samples == old @samples + [Sample { at: now, weight }]

  spec start = Start { index: @samples.size }
  @samples = proof_only(@samples + [Sample { at: now, weight }])
  @last_heard = now
  @stretches.push(Stretch { start: proof_only(start), since: now, low: weight, high: weight })
  for edit stretch in @stretches { stretch.add(weight) }
  prove are_longest_first(@stretches)
  prove every stretch in @stretches { describes(stretch, @samples) }
  prove cover(@stretches, @samples, tuning)
  @stretches.retain(stretch => Int(stretch.high) - stretch.low <= tuning.steady_band)
  prove are_longest_first(@stretches)
  prove cover(@stretches, @samples, tuning)
  proof repeats_can_go(@stretches)
  @stretches.dedup_by(stretch => (stretch.low, stretch.high))
  prove cover(@stretches, @samples, tuning)
}

// Returns the middle of the longest stretch within the band, if that has lasted for long enough.
pub fn Weighing.steady_weight(self, tuning: Tuning) -> Grams? {
  proved require @matches_samples(tuning)

  // An animal that has stood still for long enough has a weight, whatever it did before.
  claim if has_stood_still(@samples, tuning) { result is not none }
  claim if result is some(weight) { is_midway(weight, @samples, tuning) }

  // There's no weight without such a stretch.
  claim if result is some(weight) {
    any first in 0..@samples.size - 2 {
      @samples[@samples.size - 1].at - @samples[first].at >= tuning.settle_time
        and every at in first..@samples.size {
          2 * (Int(@samples[at].weight) - weight).abs() <= tuning.steady_band + 1
        }
    }
  }

  longest = try @stretches.first()
  if longest.readings_needed > 0 or @last_heard - longest.since < tuning.settle_time { return none }

  i32((Int(longest.low) + longest.high) / 2)
}

// The rest is for the proofs, and isn't built.

pub data Sample { at: Duration, weight: Grams }

// Where a stretch begins among its weighing's samples.
spec data Start { index: Int }

// Whether every sample from `first` on is from `low` to `high`.
spec fn lie_between(samples: [Sample], first: Int, low: Int, high: Int) -> Bool {
  every at in 0..samples.size { at < first or low <= samples[at].weight <= high }
}

// Whether the latest samples, three or more, span the settling time and lie within the band.
pub spec fn has_stood_still(samples: [Sample], tuning: Tuning) -> Bool {
  opaque
  any first in 0..samples.size - 2 {
    samples[samples.size - 1].at - samples[first].at >= tuning.settle_time
      and samples[..first].all(earlier => earlier.at <= samples[first].at)
      and any low: Grams {
        any high: Grams {
          Int(high) - low <= tuning.steady_band and lie_between(samples, first, low, high)
        }
      }
  }
}

// Whether this is midway between the lowest and the highest of the longest stretch within the band.
pub spec fn is_midway(weight: Grams, samples: [Sample], tuning: Tuning) -> Bool {
  opaque
  every first in 0..samples.size {
    every low: Grams {
      every high: Grams {
        if is_longest(samples, first, low, high, tuning) { weight == (Int(low) + high) / 2 }
      }
    }
  }
}

// Whether these are the lowest and the highest of the samples from `first` on, and those lie within
// the band, but wouldn't with the one before.
spec fn is_longest(samples: [Sample], first: Int, low: Int, high: Int, tuning: Tuning) -> Bool {
  lie_between(samples, first, low, high)
    and high - low <= tuning.steady_band
    and (any at in 0..samples.size { at >= first and samples[at].weight == low })
    and (any at in 0..samples.size { at >= first and samples[at].weight == high })
    and (samples.get(first - 1) is not some(before)
      or max(high, before.weight) - min(low, before.weight) > tuning.steady_band)
}

// Whether the stretches are true to the samples, and leave out none that could matter.
pub spec fn Weighing.matches_samples(self, tuning: Tuning) -> Bool {
  opaque
  (@samples.last() is not some(last) or last.at == @last_heard)
    and are_longest_first(@stretches)
    and (every stretch in @stretches {
      describes(stretch, @samples) and Int(stretch.high) - stretch.low <= tuning.steady_band
    })
    and cover(@stretches, @samples, tuning)
}

spec fn describes(stretch: Stretch, samples: [Sample]) -> Bool {
  first = stretch.start.index
  0 <= first < samples.size
    and stretch.since == samples[first].at
    and stretch.readings_needed == max(3 - (samples.size - first), 0)
    and lie_between(samples, first, stretch.low, stretch.high)
}

spec fn are_longest_first(stretches: [Stretch]) -> Bool {
  every later in 0..stretches.size {
    every at in 0..later { stretches[at].start.index < stretches[later].start.index }
  }
}

// Whether one of the stretches begins no later than this, and is no wider.
spec fn has_as_good(stretches: [Stretch], first: Int, low: Int, high: Int) -> Bool {
  any stretch in stretches {
    stretch.start.index <= first and low <= stretch.low and stretch.high <= high
  }
}

spec fn cover(stretches: [Stretch], samples: [Sample], tuning: Tuning) -> Bool {
  every first in 0..samples.size {
    every low: Grams {
      every high: Grams {
        if Int(high) - low <= tuning.steady_band and lie_between(samples, first, low, high) {
          has_as_good(stretches, first, low, high)
        }
      }
    }
  }
}

// Dropping a stretch that's just as wide as the one before it loses nothing.
proof fn repeats_can_go(stretches: [Stretch]) {
  require are_longest_first(stretches)

  spec kept = stretches.deduped_by(stretch => (stretch.low, stretch.high))
  claim are_longest_first(kept)
  claim every stretch in kept { stretches.has(stretch) }
  claim every stretch in stretches {
    has_as_good(kept, stretch.start.index, stretch.low, stretch.high)
  }

  if stretches.size > 0 { repeats_can_go(stretches[..stretches.size - 1]) }
}
