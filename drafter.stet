// Directs the gates of a weighing crate that sorts sheep into three pens. The program that owns the
// hardware passes each sensor event to `Director.handle`, and sets the gates as the answer says.

must only panic explicitly

import ./alarm { Alarm }
import ./crate { Counts, Crate, Event, Exit, Gates, Plan }
import ./roll { Animal, Roll }
import ./tags { Tag }
import ./truck { Truck }
import ./tuning { Grams, Tuning }
import ./verdict { Verdict }

// Why a director couldn't be made.
pub type BadPlan = bad_truck | bad_tuning | duplicate_tag(Tag)

// What to do after an event.
pub data Answer {
  gates: Gates,
  // Why the shepherd is needed, for as long as that lasts.
  alarm: Alarm?,
  // The exit that this event confirmed. Each is reported once.
  exit: Exit?,
}

// Sorts one mob for one truck.
pub type Director { plan: Plan, crate: Crate }

// `roll` lists the animals in the mob, and is copied. `now` is the time on a clock that never goes
// back. The gates should be shut until an answer says otherwise.
export fn Director.new(roll: [Animal], truck: Truck, tuning: Tuning, now: Duration) -> Director
    fails BadPlan {
  if not truck.is_valid() { fail :bad_truck }
  if not tuning.is_valid() { fail :bad_tuning }
  by_tag = Roll.new(roll) catch duplicate { fail BadPlan.duplicate_tag(duplicate.tag) }

  Director {
    plan: Plan { roll: by_tag, truck, tuning },
    crate: Crate.new(now, roll.count(animal => animal.mark is :for_sale)),
  }
}

// Call this with each event, in the order that they happened.
export fn Director.handle(edit self, now: Duration, event: Event) -> Answer {
  exit = @crate.handle(now, event, @plan)
  Answer { gates: @crate.gates(), alarm: @crate.alarm(@plan.tuning), exit }
}

// Returns the exit that has been ordered and not yet confirmed. If there's one during an alarm, ask
// the shepherd whether the animal is in its pen, and send `confirm_exit` or `cancel_exit`.
export fn Director.pending(self) -> Verdict? { @crate.release()?.verdict }

export fn Director.counts(self) -> Counts { @crate.counts }

// Returns the lightest weight that would be sold now, or none if the truck is full.
export fn Director.cutoff(self) -> Grams? { @crate.cutoff(@plan.truck) }
