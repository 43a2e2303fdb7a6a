// What became of each animal on the roll, and which lambs are waiting for a place in this run.

must only panic explicitly

import ./roll { Animal }
import ./tags { Tag }
import ./tuning { Grams }
import ./verdict { Verdict }
import ./waitlist { Waitlist }

// The verdict of a counted exit, and the number of the run that it was in, from 1.
pub data Outcome { verdict: Verdict, run: Size }

pub data Entry {
  tag: Tag,
  // The latest counted exit that named this tag, or none if there's been none.
  latest: Outcome? = none,
  // Whether an earlier run turned it away for want of a place, and this run still expects it.
  is_waiting: Bool = false,
}

pub fn Entry.is_sold(self) -> Bool { @latest is some(latest) and latest.verdict.pen is :sale }

// Returns the lamb's recorded weight, if all that it lacked was a place on the truck.
fn Entry.turned_away_at(self) -> Grams? {
  verdict = (try @latest).verdict
  if verdict.reason is :below_cutoff | :truck_full { verdict.weight } else { none }
}

pub fn Entry.waiting_weight(self) -> Grams? {
  if @is_waiting { @turned_away_at() } else { none }
}

pub type Record {
  // These are in the roll's order.
  pub readonly entries: Map<Tag, Entry>,
  pub readonly run: Size = 1,
  // The lambs that no run is to wait for, until another exit names them.
  pub readonly given_up: Set<Tag> = Set(),
  pub readonly waitlist: Waitlist = Waitlist.new(),
}

pub fn Record.new(roll: [Animal]) -> Record {
  Record { entries: Map.of(roll, animal => (animal.tag, Entry { tag: animal.tag })) }
}

pub fn Record.is_sold(self, tag: Tag) -> Bool {
  @entries.get(tag) is some(entry) and entry.is_sold()
}

// Returns the lamb's recorded weight, or none if it isn't waiting.
pub fn Record.waiting_weight(self, tag: Tag?) -> Grams? { @entries.get(try tag)?.waiting_weight() }

// Takes account of a counted exit, after which the truck has this many places left.
pub fn Record.note(edit self, verdict: Verdict, places_left: u32) {
  @waitlist.set_places(places_left)
  tag = verdict.tag else return
  edit entry = @entries.get(tag) else return
  if entry.waiting_weight() is some(weight) { @waitlist.remove((weight, tag)) }
  entry = Entry { tag, latest: Outcome { verdict, run: @run } }
  @given_up.swap_remove(tag)
}

// Returns false if this lamb isn't waiting.
pub fn Record.give_up(edit self, tag: Tag) -> Bool {
  edit entry = @entries.get(tag) else return false
  weight = entry.waiting_weight() else return false
  entry.is_waiting = false
  @given_up.add(tag)
  @waitlist.remove((weight, tag))
  true
}

pub fn Record.begin_run(edit self, places_left: u32) {
  @run = Size.of(@run + 1) else panic("fewer than 2^56 runs are begun")
  for tag, edit entry in @entries {
    if not entry.is_waiting and not @given_up.has(tag) and entry.turned_away_at() is some(weight) {
      entry.is_waiting = true
      @waitlist.add((weight, tag))
    }
  }

  @waitlist.set_places(places_left)
}
