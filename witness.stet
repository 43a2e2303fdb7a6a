// What somebody who watched the events and the answers would know. The director's claims are
// stated in these terms, so they don't rest on its own bookkeeping. None of this is built.

import ./alarm { Alarm }
import ./crate { Event, Gates }
import ./drafter { Answer }
import ./record { Entry }
import ./roll { Animal, Mark, with_mark }
import ./tags { Tag, TagRead }
import ./truck { Truck }
import ./tuning { Grams, Tuning }
import ./verdict { Pen }

pub data Hearing { read: TagRead, was_entry_shut: Bool }

pub data Reading { at: Duration, weight: Grams, were_gates_shut: Bool }

// Which of the crate's two gates.
pub type Side = entry | exit

// What the orders and the switch have shown of one gate.
pub data SeenGate {
  // When it was ordered open, until its switch says open or the shepherd replies.
  due_since: Duration? = none,
  // Whether its latest switch report said shut when it wasn't due to open, with no order to open
  // then or since.
  is_shut: Bool = false,
}

pub spec data Witness {
  // What the director was made with, but for the latest marks and places. No event changes these.
  roll: List<Animal>,
  truck: Truck,
  tuning: Tuning,
  // How many lambs the roll has for sale, leaving out new marks on animals that an exit had named.
  lambs_for_sale: Int,
  // The latest answer.
  gates: Gates = :shut,
  alarm: Alarm? = none,
  strays: Size = 0,
  // Whether the exit has been ordered open, with no count or cancellation since.
  is_exit_pending: Bool = false,
  entry_gate: SeenGate = SeenGate {},
  exit_gate: SeenGate = SeenGate {},
  last_reading: Reading? = none,
  // How long the scale has read empty without a break, up to that reading.
  micros_empty: Int = 0,
  // Every reading of the scale since the entry was last ordered shut.
  readings: List<Reading> = [],
  // Every read of a tag since the crate last stood open and empty.
  hearings: List<Hearing> = [],
  // Every beam that was broken since the exit was last ordered open.
  passes: List<Pen> = [],
  // Every reading of the scale since the first of those at the sale pen.
  readings_since_sale: List<Reading> = [],
  // How many animals the sale beam has seen that no answer has since counted as sold, or added to
  // the strays. A sale that the beam missed doesn't make up for an animal that it sees later.
  unaccounted: Int = 0,
  // How many animals the answers have counted into any pen, apart from those identified as marked.
  lambs_counted: Int = 0,
}

pub spec fn Witness.new(roll: [Animal], truck: Truck, tuning: Tuning) -> Witness {
  Witness { roll, truck, tuning, lambs_for_sale: roll.count(animal => animal.mark is :for_sale) }
}

// Returns what's known after this animal, whose entry was this, was given this mark.
pub spec fn Witness.after_marking(self, entry: Entry, mark: Mark) -> Witness {
  change = Int(mark is :for_sale) - Int(entry.mark is :for_sale)
  Witness {
    ..self,
    roll: with_mark(@roll, entry.tag, mark),
    lambs_for_sale: @lambs_for_sale + if entry.latest is none { change } else { 0 },
  }
}

// Returns what's known after this event was given this answer.
pub spec fn Witness.after(self, now: Duration, event: Event, answer: Answer) -> Witness {
  Witness {
    ..self,
    gates: answer.gates,
    alarm: answer.alarm,
    strays: answer.strays,
    is_exit_pending: @is_exit_pending_after(event, answer),
    entry_gate: @gate_after(:entry, now, event, answer),
    exit_gate: @gate_after(:exit, now, event, answer),
    last_reading: @last_reading_after(now, event),
    micros_empty: @micros_empty_after(now, event),
    readings: @readings_after(now, event, answer),
    hearings: @hearings_after(now, event, answer),
    passes: @passes_after(event, answer),
    readings_since_sale: @readings_since_sale_after(now, event, answer),
    unaccounted: @unaccounted_after(event, answer),
    lambs_counted: @lambs_counted_after(answer),
  }
}

// The gates.

spec fn opens(gates: Gates, side: Side) -> Bool {
  match side {
    :entry => gates is :entry_open
    :exit => gates is :exit_open(_)
  }
}

// Returns whether this gate's switch says shut, if the event is a report from the switches.
spec fn says_shut(event: Event, side: Side) -> Bool? {
  :switches(report) = event else return none
  match side {
    :entry => report.is_entry_shut
    :exit => report.is_exit_shut
  }
}

spec fn Witness.gate(self, side: Side) -> SeenGate {
  match side {
    :entry => @entry_gate
    :exit => @exit_gate
  }
}

spec fn Witness.newly_opens(self, side: Side, answer: Answer) -> Bool {
  opens(answer.gates, side) and not opens(@gates, side)
}

// Whether the gate is known to be shut once this event is in, and before it's answered.
pub spec fn Witness.is_shut_after(self, side: Side, event: Event) -> Bool {
  not opens(@gates, side)
    and @gate(side).due_since is none
    and (says_shut(event, side) else @gate(side).is_shut)
}

spec fn Witness.gate_after(
  self,
  side: Side,
  now: Duration,
  event: Event,
  answer: Answer,
) -> SeenGate {
  SeenGate {
    due_since: if @newly_opens(side, answer) {
      now
    } else if @is_reply(event) or says_shut(event, side) == false {
      none
    } else {
      @gate(side).due_since
    },
    is_shut: not opens(answer.gates, side) and @is_shut_after(side, event),
  }
}

pub spec fn Witness.are_gates_shut(self) -> Bool { @entry_gate.is_shut and @exit_gate.is_shut }

// Whether either gate's switch has had all its time to say open, and hasn't.
pub spec fn Witness.is_opening_overdue(self, now: Duration) -> Bool {
  @entry_gate.is_overdue(now, @tuning) or @exit_gate.is_overdue(now, @tuning)
}

spec fn SeenGate.is_overdue(self, now: Duration, tuning: Tuning) -> Bool {
  @due_since is some(ordered) and now - ordered >= tuning.patience
}

// The scale.

// Returns the reading that this event brings, if it brings one.
spec fn Witness.new_readings(self, now: Duration, event: Event) -> List<Reading> {
  :weight(weight) = event else return []
  [Reading { at: now, weight, were_gates_shut: @are_gates_shut() }]
}

spec fn Witness.last_reading_after(self, now: Duration, event: Event) -> Reading? {
  @new_readings(now, event).last() else @last_reading
}

spec fn Witness.micros_empty_after(self, now: Duration, event: Event) -> Int {
  if event is not :weight(_) { return @micros_empty }
  before = @last_reading else return 0
  if reads_empty(before, @tuning) and reads_empty(@last_reading_after(now, event), @tuning) {
    @micros_empty + max(now.micros() - before.at.micros(), 0)
  } else {
    0
  }
}

spec fn Witness.readings_after(self, now: Duration, event: Event, answer: Answer) -> List<Reading> {
  if @gates is :entry_open or answer.gates is :entry_open { return [] }
  @readings + @new_readings(now, event)
}

spec fn Witness.readings_since_sale_after(
  self,
  now: Duration,
  event: Event,
  answer: Answer,
) -> List<Reading> {
  if @newly_opens(:exit, answer) or @passes_into(:sale) == 0 { return [] }
  @readings_since_sale + @new_readings(now, event)
}

pub spec fn reads_empty(reading: Reading?, tuning: Tuning) -> Bool {
  reading is some(last) and -tuning.empty_weight <= last.weight <= tuning.empty_weight
}

// Whether the scale has been empty for the clearing time.
pub spec fn Witness.saw_empty_scale(self, tuning: Tuning) -> Bool {
  reads_empty(@last_reading, tuning) and @micros_empty >= tuning.clear_time.micros()
}

// Whether the latest readings, three or more over the settling time, were all taken in the shut
// crate and are within half the steady band of this weight, rounded up.
pub spec fn Witness.saw_steady(self, weight: Grams, tuning: Tuning) -> Bool {
  any first in 0..@readings.size - 2 {
    @readings[@readings.size - 1].at - @readings[first].at >= tuning.settle_time
      and every at in first..@readings.size {
        @readings[at].were_gates_shut
          and 2 * (Int(@readings[at].weight) - weight).abs() <= tuning.steady_band + 1
      }
  }
}

// Whether the scale has shown a second animal for the settling time, in all. Either it was too
// heavy for one, or it still held one after another had gone into the sale pen.
pub spec fn Witness.saw_two(self, tuning: Tuning) -> Bool {
  micros_above(@readings, tuning.max_single_weight) >= tuning.settle_time.micros()
    or micros_above(@readings_since_sale, tuning.close_weight - 1) >= tuning.settle_time.micros()
}

// Adds up the time from each reading to the next, where both were above the limit.
pub spec fn micros_above(readings: [Reading], limit: Int) -> Int {
  if readings.size < 2 { return 0 }
  (before, last) = (readings[readings.size - 2], readings[readings.size - 1])
  gap = max(last.at.micros() - before.at.micros(), 0)
  micros_above(readings[..readings.size - 1], limit)
    + if before.weight > limit and last.weight > limit { gap } else { 0 }
}

// The tag reader.

spec fn Witness.hearings_after(self, now: Duration, event: Event, answer: Answer) -> List<Hearing> {
  is_open_and_empty = if @gates is :entry_open {
    reads_empty(@last_reading_after(now, event), @tuning)
  } else {
    answer.gates is :entry_open
  }

  if is_open_and_empty { return [] }
  :tag_read(read) = event else return @hearings
  @hearings + [Hearing { read, was_entry_shut: @entry_gate.is_shut }]
}

// Whether every other tag was too faint to be in the crate.
pub spec fn Witness.heard_only(self, tag: Tag?, tuning: Tuning) -> Bool {
  every hearing in @hearings {
    hearing.read.strength < tuning.faint_below or hearing.read.tag == tag
  }
}

// Whether this tag was too faint to be in the crate, at a time when nothing could get in.
pub spec fn Witness.heard_outside(self, tag: Tag, tuning: Tuning) -> Bool {
  any hearing in @hearings {
    hearing.was_entry_shut
      and hearing.read.tag == tag
      and hearing.read.strength < tuning.faint_below
  }
}

pub spec fn Witness.clear_reads(self, tag: Tag, tuning: Tuning) -> Int {
  @hearings.count(
    hearing => hearing.was_entry_shut
      and hearing.read.tag == tag
      and hearing.read.strength >= tuning.clear_from
  )
}

// The exits and the beams.

spec fn Witness.is_exit_pending_after(self, event: Event, answer: Answer) -> Bool {
  answer.gates is :exit_open(_)
    or (@is_exit_pending and answer.exit is none and not @is_reply(event))
}

spec fn Witness.passes_after(self, event: Event, answer: Answer) -> List<Pen> {
  if @newly_opens(:exit, answer) { return [] }
  if event is :passed(pen) { @passes + [pen] } else { @passes }
}

spec fn Witness.unaccounted_after(self, event: Event, answer: Answer) -> Int {
  entered = if event is :passed(:sale) { 1 } else { 0 }
  sold = if answer.exit is some(exit) and exit.verdict.pen is :sale { Int(exit.head) } else { 0 }
  reported = max(answer.strays - @strays, 0)
  max(@unaccounted + entered - sold - reported, 0)
}

spec fn Witness.lambs_counted_after(self, answer: Answer) -> Int {
  exit = answer.exit else return @lambs_counted
  @lambs_counted + exit.head - if @is_marked(exit.verdict.tag) { 1 } else { 0 }
}

pub spec fn Witness.passes_into(self, pen: Pen) -> Int { @passes.count(each => each == pen) }

// Returns how many of those one release can account for.
pub spec fn Witness.head_into(self, pen: Pen) -> Int {
  min(@passes_into(pen), if pen is :sale { 1 } else { 4 })
}

// The alarms.

// Whether this is the shepherd's reply to the alarm that's showing, and not one that's ignored.
pub spec fn Witness.is_reply(self, event: Event) -> Bool {
  @alarm is not none
    and if @is_exit_pending { event is :confirm_exit | :cancel_exit } else { event is :resume }
}

// Whether the gates are ordered shut, with an alarm that doesn't end by itself.
pub spec fn Witness.is_halted(self) -> Bool {
  @gates is :shut
    and @alarm is some(alarm)
    and alarm is not :gate_jammed | :animal_not_leaving | :exit_not_seen | :scale_not_clear
      | :gate_not_opening
}

// Whether the gates are ordered shut, with an alarm that sends the shepherd to the sale pen.
pub spec fn Witness.warns_of_sale_pen(self) -> Bool {
  @gates is :shut
    and @alarm is some(alarm)
    and alarm is :second_tag | :second_weight | :sold_tag_in_crate | :stray_in_sale_pen
      | :animal_left_behind
}

// The roll.

// Whether the roll lists this tag, and nowhere marks it to keep or withhold.
pub spec fn Witness.is_for_sale(self, tag: Tag) -> Bool {
  @roll.any(animal => animal.tag == tag)
    and every animal in @roll { animal.tag != tag or animal.mark is :for_sale }
}

// Whether the roll marks this tag to keep or withhold.
pub spec fn Witness.is_marked(self, tag: Tag?) -> Bool {
  @roll.any(animal => animal.tag == tag and animal.mark is :keep | :withhold)
}

// Returns how many lambs are for sale, less the tuning's share of them, rounded down.
pub spec fn Witness.lambs_expected(self) -> Int {
  @lambs_for_sale - (@lambs_for_sale * @tuning.missing_percent).floor_div(100)
}
