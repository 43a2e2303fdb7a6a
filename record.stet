// What became of each animal on the roll.

must only panic explicitly

import ./roll { Animal }
import ./tags { Tag }
import ./verdict { Verdict }

// The verdict of a counted exit, and the number of the run that it was in, from 1.
pub data Outcome { verdict: Verdict, run: Size }

pub data Entry {
  tag: Tag,
  // The latest counted exit that named this tag, or none if there's been none.
  latest: Outcome? = none,
}

pub fn Entry.is_sold(self) -> Bool { @latest is some(latest) and latest.verdict.pen is :sale }

pub type Record {
  // These are in the roll's order.
  pub readonly entries: Map<Tag, Entry>,
  pub readonly run: Size = 1,
}

pub fn Record.new(roll: [Animal]) -> Record {
  Record { entries: Map.of(roll, animal => (animal.tag, Entry { tag: animal.tag })) }
}

pub fn Record.is_sold(self, tag: Tag) -> Bool {
  @entries.get(tag) is some(entry) and entry.is_sold()
}

// Takes account of a counted exit.
pub fn Record.note(edit self, verdict: Verdict) {
  if verdict.tag is some(tag) and @entries.has(tag) {
    @entries[tag] = Entry { tag, latest: Outcome { verdict, run: @run } }
  }
}
