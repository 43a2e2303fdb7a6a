// Holds the truck's places for the heaviest of the lambs that are waiting.

must only panic explicitly

import sorted { SortedMap }
import ./tags { Tag }
import ./tuning { Grams }

// A lamb's recorded weight, and its tag to tell apart two that weigh the same.
pub type Lamb = (Grams, Tag)

// Only a map, and not a SortedSet, has claims that a proof can use.
type Lambs = SortedMap<Lamb, ()>

// Lambs leave in any order. They're split at the cutoff, so that it can be found again without
// shifting or searching a list of the whole mob.
pub type Waitlist {
  pub readonly places: u32 = 0,
  // The heaviest, one for each place if there are enough.
  held: Lambs = SortedMap.new(),
  spare: Lambs = SortedMap.new(),
}
  claim are_split(@held, @spare)
  claim @held.size == @places or (@held.size < @places and @spare.size == 0)

spec fn are_split(held: Lambs, spare: Lambs) -> Bool {
  opaque
  held.is_valid() and spare.is_valid() and every heavy in held.entries() {
    every light in spare.entries() { light.key < heavy.key }
  }
}

spec fn count_from(lambs: Lambs, weight: Int) -> Int {
  lambs.entries().count(entry => entry.key.0 >= weight)
}

pub spec fn Waitlist.has(self, lamb: Lamb) -> Bool { @held.has(lamb) or @spare.has(lamb) }

// Returns how many of the lambs weigh at least this.
pub spec fn Waitlist.count_from(self, weight: Int) -> Int {
  opaque
  count_from(@held, weight) + count_from(@spare, weight)
}

pub fn Waitlist.new() -> Waitlist {
  claim every lamb: Lamb { not result.has(lamb) }
  claim every weight: Int { result.count_from(weight) == 0 }

  Waitlist {}
}

pub fn Waitlist.add(edit self, lamb: Lamb) {
  claim @places == old @places
  claim every other: Lamb { @has(other) == ((old self).has(other) or other == lamb) }
  claim if not (old self).has(lamb) {
    every weight: Int {
      @count_from(weight) == (old self).count_from(weight) + Int(lamb.0 >= weight)
    }
  }

  if @held.first() is some(lightest) and lamb >= lightest.key {
    _ = @held.put(lamb, ())
  } else {
    _ = @spare.put(lamb, ())
  }

  balance(edit @held, edit @spare, @places)
}

pub fn Waitlist.remove(edit self, lamb: Lamb) {
  claim @places == old @places
  claim every other: Lamb { @has(other) == ((old self).has(other) and other != lamb) }
  claim if (old self).has(lamb) {
    every weight: Int {
      @count_from(weight) == (old self).count_from(weight) - Int(lamb.0 >= weight)
    }
  }

  if @held.remove(lamb) is none { _ = @spare.remove(lamb) }
  balance(edit @held, edit @spare, @places)
}

pub fn Waitlist.set_places(edit self, places: u32) {
  claim @places == places
  claim if places == old @places { identical(self, old self) }
  claim every lamb: Lamb { @has(lamb) == (old self).has(lamb) }
  claim every weight: Int { @count_from(weight) == (old self).count_from(weight) }

  if places == @places { return }
  @places = places
  balance(edit @held, edit @spare, places)
}

// Returns the weight of the lamb that would take the last place, or none if no lamb would.
pub fn Waitlist.cutoff(self) -> Grams? {
  claim if result is some(weight) { @count_from(weight + 1) < @places <= @count_from(weight) }
  claim if result is none and @places > 0 {
    every weight: Int { @count_from(weight) < @places }
  }

  if @held.size < @places { none } else { @held.first()?.key.0 }
}

fn balance(edit held: Lambs, edit spare: Lambs, places: u32) {
  proved require are_split(held, spare)
  claim are_split(held, spare)
  claim held.size == places or (held.size < places and spare.size == 0)
  claim every lamb: Lamb {
    (held.has(lamb) or spare.has(lamb)) == ((old held).has(lamb) or (old spare).has(lamb))
  }

  claim every weight: Int {
    count_from(held, weight) + count_from(spare, weight)
      == count_from(old held, weight) + count_from(old spare, weight)
  }

  loop {
    invariant are_split(held, spare)
    invariant every weight: Int {
      count_from(held, weight) + count_from(spare, weight)
        == count_from(old held, weight) + count_from(old spare, weight)
    }

    if held.size > places and held.pop_first() is some(lightest) {
      _ = spare.put(lightest.key, ())
    } else if held.size < places and spare.pop_last() is some(heaviest) {
      _ = held.put(heaviest.key, ())
    } else {
      return
    }
  }
}
