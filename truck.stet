// What the buyer will take.

must only panic explicitly

import ./tuning { Grams }

pub data Truck {
  places: u32,
  // The lightest and the heaviest lamb that the buyer accepts.
  min_weight: Grams,
  max_weight: Grams,
}

pub fn Truck.is_valid(self) -> Bool { 0 < @min_weight <= @max_weight }
