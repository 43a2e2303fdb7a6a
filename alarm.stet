// Why the shepherd is needed.

must only panic explicitly

// Each of these shuts the gates, until the shepherd answers it.
pub table Alarm      | advice: Str {
  stopped            | "the stop button was pressed"
  gate_forced        | "a gate opened by itself"
  scale_silent       | "the scale has stopped sending"
  clock_went_back    | "the clock went back"
  animal_came_back   | "an animal is back in the crate after its exit"
  stray_in_other_pen | "an animal went into a pen that it wasn't sent to"
  stray_in_sale_pen  | "an animal went into the sale pen that wasn't sent there: take it out"
  second_tag         | "another tag was read as a lamb left for the sale pen: check who went"
  sold_tag_in_crate  | "this lamb's tag has been sold already: check the sale pen for a stranger"
}

// A halt keeps its first alarm, but nothing may hide an animal that shouldn't be on the truck.
pub fn Alarm.or_worse(self, later: Alarm) -> Alarm {
  if later is :stray_in_sale_pen { later } else { self }
}
