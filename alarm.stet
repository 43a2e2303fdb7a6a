// Why the shepherd is needed.

must only panic explicitly

// The first four and `gate_not_opening` say that something is overdue. They leave the gates alone,
// and end by themselves if it happens after all. The rest halt the crate with its gates shut, until
// the shepherd answers. C sees these as numbers, so a new one goes last.
pub table Alarm      | advice: Str {
  gate_jammed        | "a gate won't shut"
  animal_not_leaving | "the animal won't leave the crate"
  exit_not_seen      | "the crate is empty, but no animal was seen to reach its pen"
  scale_not_clear    | "the scale reads neither empty nor an animal: clean it, or zero it"
  stopped            | "the stop button was pressed"
  gate_forced        | "a gate opened by itself"
  scale_silent       | "the scale has stopped sending"
  clock_went_back    | "the clock went back"
  animal_came_back   | "an animal is back in the crate after its exit"
  stray_in_other_pen | "an animal went into a pen that it wasn't sent to"
  stray_in_sale_pen  | "one or more strays are in the sale pen: take every one of them out"
  second_tag         | "another tag was read as a lamb left for the sale pen: check who went"
  sold_tag_in_crate  | "this lamb's tag has been sold already: check the sale pen for a stranger"
  second_weight      | "the scale showed two animals as a lamb left for the sale pen: check who went"
  animal_left_behind | "an animal is in the crate after a lamb went to the sale pen: check who went"
  gate_not_opening   | "a gate hasn't been seen to open: check the gate and its switch"
}

// An animal that's known to be wrongly in the sale pen comes first, and then one that may be.
table urgency(alarm: Alarm) -> Int {
  :stray_in_sale_pen => 2
  :second_tag or :second_weight or :sold_tag_in_crate or :animal_left_behind => 1
  else               => 0
}

// A halt keeps its first alarm, but nothing may hide an animal that shouldn't be on the truck.
pub fn Alarm.or_worse(self, later: Alarm) -> Alarm {
  if urgency(later) > urgency(self) { later } else { self }
}

// Returns a line to show the shepherd.
export fn Alarm.message(self) -> Str { @advice }
