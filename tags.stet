// Works out which animal is in the crate, from a reader that also hears the animals around it.

must only panic explicitly

import ./tuning { Tuning }

// The number on an ear tag.
pub type Tag = u64

pub data TagRead { tag: Tag, strength: u8 }

// What the reads have shown since the crate last stood open and empty. Reads only ever add to this,
// so a second tag isn't forgotten because it stopped answering. `only_faint` has the tags that were
// outside once the entry was shut.
pub type Heard = nothing | only_faint(Set<Tag>) | one(Candidate) | several

// The only tag so far that may be in the crate.
pub data Candidate {
  tag: Tag,
  clear_reads_needed: Size = min_clear_reads,
  was_outside: Bool = false,
}

// A single read may be garbled, or come from an ear that was flicked over the gate.
const min_clear_reads = 2

// Until the entry is shut, the animal behind can have its head in the crate. So a read from that
// time can cast doubt, but can't identify anybody.
pub fn Heard.after(take self, read: TagRead, is_entry_shut: Bool, tuning: Tuning) -> Heard {
  if read.strength < tuning.faint_below { return @after_faint(read.tag, is_entry_shut) }

  var candidate = match self {
    :nothing => Candidate { tag: read.tag }
    :only_faint(outside) => Candidate { tag: read.tag, was_outside: outside.has(read.tag) }
    :one(earlier) if earlier.tag == read.tag => earlier
    :one(_) | :several => return :several
  }

  is_clear = is_entry_shut and read.strength >= tuning.clear_from
  if is_clear and candidate.clear_reads_needed > 0 { candidate.clear_reads_needed -= 1 }
  :one(candidate)
}

// An animal that's outside a shut crate stays outside, however clearly its tag reads at other
// times.
fn Heard.after_faint(take self, tag: Tag, is_entry_shut: Bool) -> Heard {
  if self is :nothing { self = :only_faint(Set()) }

  if is_entry_shut {
    if edit self is :only_faint(outside) { outside.add(tag) }
    if edit self is :one(candidate) and candidate.tag == tag { candidate.was_outside = true }
  }

  self
}

// Returns the tag of the animal in the crate, if that's certain.
pub fn Heard.identity(self) -> Tag? {
  :one(candidate) = self else return none
  if candidate.clear_reads_needed == 0 and not candidate.was_outside { candidate.tag } else { none }
}
