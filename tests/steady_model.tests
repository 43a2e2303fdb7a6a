// A slow, plain model of the steady weight, which shares nothing with weighing.stet.

import /tuning { Grams, Tuning }

pub data Reading { at: Duration, weight: Grams }

// These are the readings of one weighing.
pub fn plain_steady_weight(readings: [Reading], tuning: Tuning) -> Grams? {
  for first in 0..readings.size - 2 {
    weights = readings[first..].map(reading => Int(reading.weight))
    (low, high) = (try weights.min(), try weights.max())
    span = readings[readings.size - 1].at - readings[first].at
    if span >= tuning.settle_time and high - low <= tuning.steady_band {
      return Grams((low + high) / 2)
    }
  }

  none
}
