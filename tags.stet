// Works out which animal is in the crate, from a reader that also hears the animals around it.

must only panic explicitly

import ./tuning { Tuning }

// The number on an ear tag.
pub type Tag = u64

pub data TagRead { tag: Tag, strength: u8 }

// What the reads have shown since the entry was last ordered shut. Reads only ever add to this, so
// a second tag isn't forgotten because it stopped answering.
pub type Heard = nothing | only_faint | one(Candidate) | several

// The only tag so far that may be in the crate.
pub data Candidate { tag: Tag, clear_reads_needed: Size }

// A single read may be garbled, or come from an ear that was flicked over the gate.
const min_clear_reads = 2

// Until the entry is shut, the animal behind can have its head in the crate. So a read from that
// time can cast doubt, but can't identify anybody.
pub fn Heard.after(self, read: TagRead, is_entry_shut: Bool, tuning: Tuning) -> Heard {
  if read.strength < tuning.faint_below {
    return if self is :nothing { :only_faint } else { self }
  }

  needed = match self {
    :nothing | :only_faint => min_clear_reads
    :one(candidate) if candidate.tag == read.tag => candidate.clear_reads_needed
    :one(_) | :several => return :several
  }

  is_clear = is_entry_shut and read.strength >= tuning.clear_from
  :one(Candidate {
    tag: read.tag,
    clear_reads_needed: if is_clear and needed > 0 { needed - 1 } else { needed },
  })
}

// Returns the tag of the animal in the crate, if that's certain.
pub fn Heard.identity(self) -> Tag? {
  if self is :one(candidate) and candidate.clear_reads_needed == 0 { candidate.tag } else { none }
}
