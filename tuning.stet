// The thresholds and times that suit one crate, its scale and its tag reader.

must only panic explicitly

// A scale that's jolted or badly zeroed can read below zero.
pub type Grams = i32

// Start from `default_tuning`, and change what differs in your yard.
pub data Tuning {
  // The crate is empty while the scale reads within this of zero.
  empty_weight: Grams = 3_000,
  // An animal is on the scale while it reads at least this.
  close_weight: Grams = 10_000,
  // Anything heavier is taken to be two animals, once it has lasted for `settle_time` in all.
  max_single_weight: Grams = 65_000,
  // Readings are steady while the highest and the lowest are no further apart than this.
  steady_band: Grams = 1_000,
  // How far an animal can be from its last weight, and still be believed to be that animal.
  max_weight_change: Grams = 8_000,
  // A read that's weaker than this came from outside the crate.
  faint_below: u8 = 40,
  // A read that's at least this strong came from inside the crate.
  clear_from: u8 = 60,
  // How many times to weigh an animal before giving up on it.
  max_weighings: u8 = 3,
  // How long an animal is on the scale before the entry closes.
  close_time: Duration = 200ms,
  // How long readings have to be steady to give a weight.
  settle_time: Duration = 600ms,
  // How long one weighing may take.
  weigh_time: Duration = 3s,
  // How long the scale has to be empty before the crate is believed to be.
  clear_time: Duration = 800ms,
  // The longest gap that a working scale leaves between readings.
  max_silence: Duration = 1s,
  // How long to wait for a gate or an animal before calling the shepherd.
  patience: Duration = 10s,
  // What percentage of the lambs for sale may not turn up, from 0 to 100. It only moves the cutoff.
  missing_percent: Int = 2,
}

// Returns a tuning for lambs, on a scale that reads about ten times a second and a reader whose
// strengths run from 0 to 100.
export fn default_tuning() -> Tuning { Tuning {} }

pub fn Tuning.is_valid(self) -> Bool {
  weights_agree = 0 <= @empty_weight < @close_weight <= @max_single_weight
    and @steady_band >= 0
    and @max_weight_change >= 0
  times_agree = 0s <= @close_time < @patience
    and 0s <= @clear_time < @patience
    and 0s < @settle_time < @weigh_time
    and @max_silence > 0s
  weights_agree
    and times_agree
    and @faint_below <= @clear_from
    and @max_weighings >= 1
    and 0 <= @missing_percent <= 100
}

expect default_tuning().is_valid()
expect not Tuning { empty_weight: 10_000 }.is_valid()
expect not Tuning { faint_below: 61 }.is_valid()
expect not Tuning { settle_time: 3s }.is_valid()
expect not Tuning { max_weighings: 0 }.is_valid()

test "a tuning can be at each of its limits, but not past one" {
  edge = Tuning {
    empty_weight: 0,
    close_weight: 1,
    max_single_weight: 1,
    steady_band: 0,
    max_weight_change: 0,
    faint_below: 60,
    clear_from: 60,
    max_weighings: 1,
    close_time: 0s,
    settle_time: 1us,
    weigh_time: 2us,
    clear_time: 0s,
    max_silence: 1us,
    patience: 1us,
    missing_percent: each(0, 100),
  }

  expect edge.is_valid()
  expect not each(
    Tuning { ..edge, empty_weight: -1 },
    Tuning { ..edge, max_single_weight: 0 },
    Tuning { ..edge, steady_band: -1 },
    Tuning { ..edge, max_weight_change: -1 },
    Tuning { ..edge, close_time: -1us },
    Tuning { ..edge, close_time: 1us },
    Tuning { ..edge, clear_time: -1us },
    Tuning { ..edge, clear_time: 1us },
    Tuning { ..edge, settle_time: 0s },
    Tuning { ..edge, max_silence: 0s },
    Tuning { ..edge, missing_percent: -1 },
    Tuning { ..edge, missing_percent: 101 },
  ).is_valid()
}
