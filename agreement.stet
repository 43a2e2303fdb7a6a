// How the crate's own bookkeeping matches the witness. The proofs carry these facts from one event
// to the next, and no rule is stated in their terms. None of this is built.

import ./crate { Crate }
import ./gate { Gate }
import ./scale { Scale, Stopwatch, load_of }
import ./tags { Heard, Tag }
import ./tuning { Tuning }
import ./weighing { Weighing }
import ./witness { Hearing, Reading, SeenGate, Witness, micros_above }

// The crate never believes more than the events have shown. These are apart because one proof of
// them all is too long.
pub spec fn answer_agrees(crate: Crate, witness: Witness, tuning: Tuning) -> Bool {
  crate.gates() == witness.gates
    and crate.alarm(tuning) == witness.alarm
    and crate.strays == witness.strays
    and (crate.release() is not none) == witness.is_exit_pending
}

pub spec fn gates_agree(crate: Crate, witness: Witness) -> Bool {
  gate_agrees(crate.entry_gate, witness.entry_gate)
    and gate_agrees(crate.exit_gate, witness.exit_gate)
}

spec fn gate_agrees(gate: Gate, seen: SeenGate) -> Bool {
  (gate is :shut) == seen.is_shut
    and seen.due_since == if gate is :due_to_open(ordered) { ordered } else { none }
}

// A scale that was started afresh has no load until its next reading.
pub spec fn load_agrees(crate: Crate, witness: Witness, tuning: Tuning) -> Bool {
  is_afresh = crate.phase is :securing | :halted(_, _) and crate.scale.load is :unclear
  witness.micros_empty >= 0 and (is_afresh or latest_agrees(crate.scale, witness, tuning))
}

pub spec fn passes_agree(crate: Crate, witness: Witness) -> Bool {
  crate.release() is not some(release)
    or (release.passes == witness.head_into(release.verdict.pen)
      and (crate.phase is :halted(_, _) or release.passes == witness.passes.size))
}

pub spec fn tags_agree(crate: Crate, witness: Witness, tuning: Tuning) -> Bool {
  match crate.heard {
    :nothing | :only_faint(_) => witness.heard_only(none, tuning)
    :one(candidate) => witness.heard_only(candidate.tag, tuning)
      and (witness.gates is not :entry_open or candidate.clear_reads_needed >= 2)
      and witness.clear_reads(candidate.tag, tuning) + candidate.clear_reads_needed >= 2
    :several => true
  }
}

// The scale's load is that of the latest reading, and it has been empty for no less than it thinks.
spec fn latest_agrees(scale: Scale, witness: Witness, tuning: Tuning) -> Bool {
  last = witness.last_reading else return false
  scale.last_heard == last.at
    and scale.load == load_of(last.weight, tuning)
    and (scale.load is not :empty
      or witness.micros_empty >= scale.last_heard.micros() - scale.load_since.micros())
}

// The crate has forgotten no tag that was outside, if that could still matter.
pub spec fn outside_agrees(heard: Heard, hearings: [Hearing], tuning: Tuning) -> Bool {
  every hearing in hearings {
    if hearing.was_entry_shut and hearing.read.strength < tuning.faint_below {
      rules_out(heard, hearing.read.tag)
    }
  }
}

// Whether no further reads could identify the animal as this tag.
spec fn rules_out(heard: Heard, tag: Tag) -> Bool {
  match heard {
    :nothing => false
    :only_faint(outside) => outside.has(tag)
    :one(candidate) => candidate.tag != tag or candidate.was_outside
    :several => true
  }
}

// Whether the animal that was last shut in may yet be counted as sold.
pub spec fn could_sell(crate: Crate) -> Bool {
  crate.phase is :closing_entry | :weighing(_) or crate.pending_sale() is not none
}

// The scale has missed none of the time that it was too heavy for one animal.
pub spec fn overload_agrees(scale: Scale, readings: [Reading], tuning: Tuning) -> Bool {
  stopwatch_agrees(scale.overloaded, scale.last_heard, readings, tuning.max_single_weight, tuning)
}

// Nor any of the time that it held an animal after the sale pen's beam.
pub spec fn emptying_agrees(crate: Crate, readings: [Reading], tuning: Tuning) -> Bool {
  sale = crate.pending_sale() else return true
  if sale.passes == 0 { return readings.is_empty() }
  scale = crate.scale
  stopwatch_agrees(scale.occupied, scale.last_heard, readings, tuning.close_weight - 1, tuning)
}

spec fn stopwatch_agrees(
  watch: Stopwatch,
  last_heard: Duration,
  readings: [Reading],
  limit: Int,
  tuning: Tuning,
) -> Bool {
  watch.total >= 0s
    and watch.total.micros() >= min(micros_above(readings, limit), tuning.settle_time.micros())
    and if readings.last() is some(last) {
      last_heard == last.at and watch.is_running == (last.weight > limit)
    } else {
      true
    }
}

// The weighing's samples are the latest readings, and were taken in the shut crate.
pub spec fn weighing_agrees(weighing: Weighing, readings: [Reading]) -> Bool {
  skipped = readings.size - weighing.samples.size
  skipped >= 0 and every at in skipped..readings.size {
    sample = weighing.samples[at - skipped]
    readings[at] == Reading { at: sample.at, weight: sample.weight, were_gates_shut: true }
  }
}
