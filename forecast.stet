// Learns the mob's weights, and sets the cutoff that should just fill the truck.

must only panic explicitly

import ./roll { Mark, Roll }
import ./truck { Truck }
import ./tuning { Grams }
import ./verdict { Verdict }

// An empty place costs a whole lamb, while a low cutoff costs a kilogram or two. So the forecast
// allows for this many standard deviations of bad luck before it turns a suitable lamb away.
const caution = 3.0

pub type Forecast {
  // How many animals the roll has for sale. One that an exit has named counts by its mark then.
  pub readonly for_sale: Size,
  // How many of those are expected to turn up.
  pub readonly expected: Size,
  // How many of those have left. It includes every animal that wasn't known to be marked, so that
  // no place is held for a lamb that has already gone by without being recognized.
  pub readonly seen: Size = 0,
  // The weights of those that left alone and that the buyer would have taken, lightest first.
  pub readonly suitable: List<Grams> = [],
}

// Nobody can know how many lambs the muster missed, so the tuning says what share to allow for.
fn expected_lambs(for_sale: Size, missing_percent: Int) -> Size {
  proved require 0 <= missing_percent <= 100

  for_sale - for_sale * missing_percent / 100
}

pub fn Forecast.new(for_sale: Size, missing_percent: Int) -> Forecast {
  proved require 0 <= missing_percent <= 100

  Forecast { for_sale, expected: expected_lambs(for_sale, missing_percent) }
}

// Takes account of a new mark on an animal that no exit has named yet.
pub fn Forecast.change_mark(edit self, from: Mark, to: Mark, missing_percent: Int) {
  proved require 0 <= missing_percent <= 100

  @for_sale = Size.of(@for_sale + Int(to is :for_sale) - Int(from is :for_sale))
    else panic("an animal that's still to come is counted by its present mark")
  @expected = expected_lambs(@for_sale, missing_percent)
}

// Takes account of `head` animals that left the crate with this verdict.
pub fn Forecast.learn(edit self, verdict: Verdict, head: u32, roll: Roll) {
  // A marked animal can leave by the check pen too, as a heavy ewe does.
  is_marked = verdict.tag is some(tag) and roll.find(tag)?.mark is some(:keep | :withhold)
  others = if is_marked { Int(head) - 1 } else { Int(head) }
  @seen = Size.of(@seen + others) else panic("fewer than 2^56 animals pass through a crate")

  // Several small lambs can pass as one until the beam counts them.
  if is_marked or head > 1 { return }

  if verdict.reason is :selected | :below_cutoff | :truck_full and verdict.weight is some(weight) {
    @suitable.insert(@suitable.partition_point(other => other <= weight), weight)
  }
}

// Returns the lightest weight to sell next, or none if the truck is full.
pub fn Forecast.cutoff(self, truck: Truck, places_left: u32) -> Grams? {
  claim (result is none) == (places_left == 0)

  // No suitable lamb is turned away while there's room for all that are still to come.
  claim if places_left > 0 and @expected - @seen <= places_left { result == truck.min_weight }

  if places_left == 0 { return none }

  // This includes the next animal, which is the one that the cutoff is for.
  to_come = @expected - @seen
  if to_come <= places_left { return truck.min_weight }
  if @fewest_suitable(to_come - 1) < F64(places_left) { return truck.min_weight }

  // There's room for some share of the animals to come. Find the weight that the same share of the
  // animals so far would have reached, with the rank rounded to the nearest.
  rank = (i128(@seen + 1) * places_left + to_come / 2) / to_come

  // Too few have been seen to say what such a small share weighs, and there's time to wait.
  if rank == 0 { return truck.max_weight }
  if rank > @suitable.size { truck.min_weight } else { @suitable[@suitable.size - Int(rank)] }
}

// Returns how many of the next `head` animals can be counted on to suit the buyer.
fn Forecast.fewest_suitable(self, head: Size) -> F64 {
  share = F64(@suitable.size + 1) / F64(@seen + 1)
  mean = F64(head) * share
  mean - caution * (mean * (1.0 - share)).sqrt()
}
