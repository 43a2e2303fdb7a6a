// Works out where a gate is, from its orders and its limit switch. These functions are `inline` for
// the sake of `Director.handle`'s proof, as `Crate.handle` is.

must only panic explicitly

import ./tuning { Tuning }

pub type Gate =
  // It was ordered open at this time, and its switch hasn't said open since. That switch may be
  // stuck, so it isn't believed.
  | due_to_open(Duration)
  | maybe_open
  | shut

// A gate that's ordered open may leave its switch at any moment.
pub inline fn Gate.after_report(self, says_shut: Bool, is_ordered_open: Bool) -> Gate {
  if says_shut and self is :due_to_open(_) { return self }
  if says_shut and not is_ordered_open { :shut } else { :maybe_open }
}

// The shepherd has looked at the crate, so the switch's next report is believed.
pub inline fn Gate.after_reply(self) -> Gate {
  if self is :due_to_open(_) { :maybe_open } else { self }
}

pub inline fn Gate.is_overdue(self, now: Duration, tuning: Tuning) -> Bool {
  self is :due_to_open(ordered) and now - ordered >= tuning.patience
}
