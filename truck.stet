// What the buyer will take.

must only panic explicitly

import ./tuning { Grams }

pub data Truck {
  places: u32,
  // The lightest and the heaviest lamb that the buyer accepts.
  min_weight: Grams,
  max_weight: Grams,
}

pub fn Truck.is_valid(self) -> Bool { 0 < @min_weight <= @max_weight }

expect Truck { places: 0, min_weight: 1, max_weight: 1 }.is_valid()
expect not Truck { places: 1, min_weight: 0, max_weight: 1 }.is_valid()
expect not Truck { places: 1, min_weight: 2, max_weight: 1 }.is_valid()
