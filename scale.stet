// Turns the scale's stream of readings into a load, and notices the weight of two animals. Some
// functions are `inline` for the sake of `Director.handle`'s proof, as `Crate.handle` is.

must only panic explicitly

import ./tuning { Grams, Tuning }

// A load is unclear if it's too heavy for an empty crate and too light for an animal, or if it's
// well below zero.
pub type Load = empty | unclear | animal

pub fn load_of(weight: Grams, tuning: Tuning) -> Load {
  claim (result is :empty) == (Int(weight).abs() <= tuning.empty_weight)

  if Int(weight).abs() <= tuning.empty_weight {
    :empty
  } else if weight >= tuning.close_weight {
    :animal
  } else {
    :unclear
  }
}

// Whether something was true of the latest reading, and how long it has been so in all. Only the
// time between two such readings in a row counts.
pub data Stopwatch { is_running: Bool = false, total: Duration = 0s }

inline fn Stopwatch.add(edit self, is_true: Bool, gap: Duration) {
  if is_true and @is_running and gap > 0s { @total += gap }
  @is_running = is_true
}

// Times are measured between readings, so a scale that stops sending never seems to hold a load.
pub type Scale {
  pub readonly last_heard: Duration,
  pub readonly load: Load = :unclear,
  pub readonly load_since: Duration,
  // How long it has been too heavy for one animal, and how long it has held any.
  pub readonly overloaded: Stopwatch = Stopwatch {},
  pub readonly occupied: Stopwatch = Stopwatch {},
}

pub fn Scale.new(now: Duration) -> Scale { Scale { last_heard: now, load_since: now } }

pub inline fn Scale.add(edit self, now: Duration, weight: Grams, tuning: Tuning) {
  claim @load == load_of(weight, tuning)

  @overloaded.add(weight > tuning.max_single_weight, now - @last_heard)
  @occupied.add(weight >= tuning.close_weight, now - @last_heard)

  load = load_of(weight, tuning)
  if load != @load { (@load, @load_since) = (load, now) }
  @last_heard = now
}

// Forgets the animals that were on the scale before this one.
pub inline fn Scale.start_animal(edit self) { @overloaded = Stopwatch {} }

// One lamb that jumps can read as two for a moment. A pair needn't be steady, or stay on the scale.
pub inline fn Scale.has_held_two(self, tuning: Tuning) -> Bool {
  @overloaded.total >= tuning.settle_time
}

// Notes that an animal has left, so the scale should now empty.
pub inline fn Scale.start_emptying(edit self) { @occupied = Stopwatch {} }

// A scale takes a moment to fall after an animal has stepped off.
pub inline fn Scale.has_failed_to_empty(self, tuning: Tuning) -> Bool {
  @occupied.total >= tuning.settle_time
}

pub fn Scale.is_empty(self, tuning: Tuning) -> Bool {
  @load is :empty and @last_heard - @load_since >= tuning.clear_time
}

pub fn Scale.has_animal(self, tuning: Tuning) -> Bool {
  @load is :animal and @last_heard - @load_since >= tuning.close_time
}

pub fn Scale.is_stuck(self, tuning: Tuning) -> Bool {
  @load is :unclear and @last_heard - @load_since >= tuning.patience
}

pub fn Scale.is_silent(self, now: Duration, tuning: Tuning) -> Bool {
  now - @last_heard > tuning.max_silence
}
