// Holds the truck's places for the heaviest of the lambs that are waiting.

must only panic explicitly

import sorted { SortedMap }
import ./tags { Tag }
import ./tuning { Grams }

// A lamb's recorded weight, and its tag to tell apart two that weigh the same.
pub type Lamb = (Grams, Tag)

// Only a map, and not a SortedSet, has claims that a proof can use.
type Lambs = SortedMap<Lamb, ()>

// Lambs leave in any order. They're split at the cutoff, so that it can be found again without
// shifting or searching a list of the whole mob.
pub type Waitlist {
  pub readonly places: u32 = 0,
  // The heaviest, one for each place if there are enough.
  held: Lambs = SortedMap.new(),
  spare: Lambs = SortedMap.new(),
}

pub fn Waitlist.new() -> Waitlist { Waitlist {} }

pub fn Waitlist.add(edit self, lamb: Lamb) {
  if @held.first() is some(lightest) and lamb >= lightest.key {
    _ = @held.put(lamb, ())
  } else {
    _ = @spare.put(lamb, ())
  }

  balance(edit @held, edit @spare, @places)
}

pub fn Waitlist.remove(edit self, lamb: Lamb) {
  if @held.remove(lamb) is none { _ = @spare.remove(lamb) }
  balance(edit @held, edit @spare, @places)
}

pub fn Waitlist.set_places(edit self, places: u32) {
  @places = places
  balance(edit @held, edit @spare, places)
}

// Returns the weight of the lamb that would take the last place, or none if no lamb would.
pub fn Waitlist.cutoff(self) -> Grams? {
  if @held.size < @places { none } else { @held.first()?.key.0 }
}

fn balance(edit held: Lambs, edit spare: Lambs, places: u32) {
  while held.size > places and held.pop_first() is some(lightest) {
    _ = spare.put(lightest.key, ())
  }

  while held.size < places and spare.pop_last() is some(heaviest) { _ = held.put(heaviest.key, ()) }
}
