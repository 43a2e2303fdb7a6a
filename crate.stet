// Takes one animal at a time through the crate: admit it, shut it in, weigh it, let it out, and
// confirm where it went.

must only panic explicitly

import ./alarm { Alarm }
import ./consistency {
  can_be_noted, follows_roll, holds_places, is_one_marked, passes_fit_release, record_is_consistent,
  weighing_matches_samples, weighs_no_sold_tag,
}
import ./forecast { Forecast }
import ./gate { Gate }
import ./record { Record }
import ./roll { Roll }
import ./scale { Scale }
import ./tags { Heard, TagRead }
import ./truck { Truck }
import ./tuning { Grams, Tuning }
import ./verdict { Evidence, Pen, Verdict, judge }
import ./weighing { Weighing }

// Where the gates should be. There's no way to ask for two open gates.
pub type Gates = shut | entry_open | exit_open(Pen)

// The gates' limit switches. The exit is shut only if the ways to all three pens are.
pub data Switches { is_entry_shut: Bool, is_exit_shut: Bool }

// Something that happened in the yard.
pub type Event =
  // Time has passed, with nothing to report.
  | tick
  // One reading of the scale.
  | weight(Grams)
  | tag_read(TagRead)
  // Send these at every poll, and not only when they change.
  | switches(Switches)
  // One animal went through the beam at this pen's mouth.
  | passed(Pen)
  // The shepherd wants the gates shut.
  | stop
  // The shepherd has dealt with the alarm. This is ignored while an exit is pending.
  | resume
  // The shepherd has dealt with the alarm, and the pending exit's animal is in its pen.
  | confirm_exit
  // The shepherd has dealt with the alarm, and the pending exit's animal isn't in its pen. If the
  // sale beam saw that animal, it becomes a stray, and the crate is halted until `resume`.
  | cancel_exit

// How many animals have been confirmed into each pen.
pub data Counts { check: Size = 0, paddock: Size = 0, sale: Size = 0 }

fn Counts.add(edit self, pen: Pen, head: u8) {
  edit count = match pen {
    :check => @check
    :paddock => @paddock
    :sale => @sale
  }

  count = Size.of(count + head) else panic("fewer than 2^56 animals pass through a crate")
}

// A confirmed exit, which added `head` animals to the count of the verdict's pen.
pub data Exit { verdict: Verdict, weighings: u8, head: u8 }

// An exit that has been ordered and isn't confirmed yet.
pub data Release { verdict: Verdict, weighings: u8, passes: u8 = 0 }

pub type Phase =
  // Waiting to see both gates shut, and whether the crate is empty.
  | securing
  | admitting
  | closing_entry
  // The number counts this animal's weighings, from 1.
  | weighing(u8)
  | releasing(Release)
  | closing_exit(Release)
  // The release is one that the alarm interrupted.
  | halted(Alarm, Release?)

// The fields that no event changes.
pub data Plan { roll: Roll, truck: Truck, tuning: Tuning }

pub data Crate {
  phase: Phase = :securing,
  phase_began: Duration,
  now: Duration,
  entry_gate: Gate = :maybe_open,
  exit_gate: Gate = :maybe_open,
  scale: Scale,
  weighing: Weighing = Weighing.new(),
  heard: Heard = :nothing,
  forecast: Forecast,
  counts: Counts = Counts {},
  record: Record,
  // How many animals in the sale pen have no place on the truck.
  strays: Size = 0,
}

pub fn Crate.new(now: Duration, take forecast: Forecast, take record: Record) -> Crate {
  Crate { phase_began: now, now, scale: Scale.new(now), forecast, record }
}

pub fn Crate.gates(self) -> Gates {
  match @phase {
    :admitting => :entry_open
    :releasing(release) => :exit_open(release.verdict.pen)
    :securing | :closing_entry | :weighing(_) | :closing_exit(_) | :halted(_, _) => :shut
  }
}

pub fn Crate.release(self) -> Release? {
  match @phase {
    :releasing(release) | :closing_exit(release) => release
    :halted(_, release) => release
    :securing | :admitting | :closing_entry | :weighing(_) => none
  }
}

// The wrong animal can get out until the exit has really shut, so a sale lasts until it's counted.
fn Crate.is_selling(self) -> Bool { @release() is some(release) and release.verdict.pen is :sale }

// The claims have their own term for that, so that a slip in `is_selling` can't change them too.
pub spec fn Crate.pending_sale(self) -> Release? {
  if @release() is some(release) and release.verdict.pen is :sale { release } else { none }
}

pub fn Crate.alarm(self, tuning: Tuning) -> Alarm? {
  match @phase {
    :halted(alarm, _) => alarm
    _ if @entry_gate.is_overdue(@now, tuning) or @exit_gate.is_overdue(@now, tuning) =>
      :gate_not_opening
    :admitting if @scale.is_stuck(tuning) => :scale_not_clear
    _ if @now - @phase_began < tuning.patience => none
    // The race may be empty for any length of time, and weighings have their own limit.
    :admitting | :weighing(_) => none
    :releasing(release) => match @scale.load {
      :animal => :animal_not_leaving
      :unclear => :scale_not_clear
      :empty => if release.passes == 0 { :exit_not_seen } else { none }
    }
    :securing | :closing_entry | :closing_exit(_) => if @is_enclosed() {
      :scale_not_clear
    } else {
      :gate_jammed
    }
  }
}

fn Crate.is_enclosed(self) -> Bool { @entry_gate is :shut and @exit_gate is :shut }

pub fn Crate.places_left(self, truck: Truck) -> u32 {
  u32.of(truck.places - @counts.sale) else panic("the truck isn't oversold")
}

// Run 1 has to guess the weights to come, and later runs know them.
pub fn Crate.cutoff(self, truck: Truck) -> Grams? {
  places_left = @places_left(truck)
  if @record.run == 1 { return @forecast.cutoff(truck, places_left) }
  if places_left == 0 { none } else { @record.cutoff() else truck.min_weight }
}

// Returns the exit that this event confirmed, if it did. This and its steps are `inline` for the
// sake of `Director.handle`'s proof, whose search runs out before it opens them all. `weigh` and
// `count` are left out, since that proof is shorter with their claims.
pub inline fn Crate.handle(edit self, now: Duration, event: Event, plan: Plan) -> Exit? {
  proved require plan.tuning.is_valid()
    and record_is_consistent(self, plan)
    and passes_fit_release(self)
  proved require weighs_no_sold_tag(self) and weighing_matches_samples(self, plan.tuning)
  claim record_is_consistent(self, plan)
  claim @record.run == old @record.run and @record.tags() == (old @record).tags()
  claim if result is some(exit) {
    @record.adds_exit(old @record, exit.verdict, exit.head) and @record.keeps_sales_of(old @record)
  } else {
    identical(@record, old @record)
  }

  claim @cutoff(plan.truck) == old @cutoff(plan.truck)
    or (result is some(exit) and not is_one_marked(exit.verdict, exit.head, plan.roll))

  is_reply = @is_reply(event, plan.tuning)
  fault = @timing_fault(now, plan.tuning)
  @now = now

  match event {
    :tick => {}
    :weight(weight) => @note_weight(weight, plan.tuning)
    :tag_read(read) => @hear(read, plan.tuning)
    :switches(switches) => @note_switches(switches)
    :passed(pen) => @note_pass(pen)
    :stop => @halt(:stopped)
    :resume | :confirm_exit | :cancel_exit => if is_reply { return @take_reply(event, plan) }
  }

  // This comes after the event, which happened while the gates still had their earlier order.
  if fault is some(alarm) { @halt(alarm) }
  @advance(plan)
}

// A reply counts only if an alarm has been shown, so a bumped button can't lose track of a lamb.
inline fn Crate.is_reply(self, event: Event, tuning: Tuning) -> Bool {
  fits = if @release() is none { event is :resume } else { event is :confirm_exit | :cancel_exit }
  fits and @alarm(tuning) is not none
}

fn Crate.timing_fault(self, now: Duration, tuning: Tuning) -> Alarm? {
  if now < @now { return :clock_went_back }
  if @scale.is_silent(now, tuning) { :scale_silent } else { none }
}

// Animals put their heads in and back out again, so their tags count only while the scale is
// loaded.
fn Crate.is_open_and_empty(self) -> Bool { @phase is :admitting and @scale.load is :empty }

inline fn Crate.note_weight(edit self, weight: Grams, tuning: Tuning) {
  proved require weighing_matches_samples(self, tuning)

  @scale.add(@now, weight, tuning)
  if @phase is :weighing(_) { @weighing.add(@now, weight, tuning) }
  if @is_open_and_empty() { @heard = :nothing }
  if not @is_selling() { return }
  if @scale.has_held_two(tuning) { @halt(:second_weight) }

  // Two small lambs can weigh the same as one, until the first has gone.
  if @release() is some(release) and release.passes > 0 and @scale.has_failed_to_empty(tuning) {
    @halt(:animal_left_behind)
  }
}

inline fn Crate.hear(edit self, read: TagRead, tuning: Tuning) {
  if @is_open_and_empty() { return }

  // A released animal's own tag fades as it walks away.
  if @release() is not none and read.strength < tuning.faint_below { return }
  was_identified = @heard.identity() is not none
  @heard = @heard.after(read, @entry_gate is :shut, tuning)
  if @is_selling() and @heard is :several { @halt(:second_tag) }

  // If this animal is the tag's owner, then another was sold under its name.
  if not was_identified and @heard.identity() is some(tag) and @record.is_sold(tag) {
    @halt(:sold_tag_in_crate)
  }
}

inline fn Crate.note_switches(edit self, switches: Switches) {
  is_entry_forced = @entry_gate is :shut and not switches.is_entry_shut
  is_exit_forced = @exit_gate is :shut and not switches.is_exit_shut
  @entry_gate = @entry_gate.after_report(switches.is_entry_shut, @gates() is :entry_open)
  @exit_gate = @exit_gate.after_report(switches.is_exit_shut, @gates() is :exit_open(_))
  if is_entry_forced or is_exit_forced { @halt(:gate_forced) }
}

// No crate holds more than this, so a beam that reports more is faulty or is seeing other animals.
const max_head = 4

pub fn Release.expects(self, pen: Pen) -> Bool {
  pen == @verdict.pen and @passes < if pen is :sale { 1 } else { max_head }
}

inline fn Crate.note_pass(edit self, pen: Pen) {
  if edit @phase is :releasing(release) | :closing_exit(release) | :halted(_, some(release))
      and release.expects(pen) {
    release.passes += 1
    @scale.start_emptying()
  } else if pen is :sale {
    @report_stray()
  } else {
    @halt(:stray_in_other_pen)
  }
}

inline fn Crate.report_stray(edit self) {
  @strays = Size.of(@strays + 1) else panic("fewer than 2^56 animals pass through a crate")
  @halt(:stray_in_sale_pen)
}

// Moves on to the next phase, if this one is over.
inline fn Crate.advance(edit self, plan: Plan) -> Exit? {
  proved require plan.tuning.is_valid()
    and record_is_consistent(self, plan)
    and passes_fit_release(self)
  proved require weighs_no_sold_tag(self) and weighing_matches_samples(self, plan.tuning)

  is_enclosed = @is_enclosed()
  is_empty = @scale.is_empty(plan.tuning)
  has_animal = @scale.has_animal(plan.tuning)

  match @phase {
    :securing if is_enclosed and is_empty => @open_entry()
    // Nobody saw how this animal got in, or how many there are.
    :securing if is_enclosed and has_animal =>
      @open_exit(Verdict { pen: :check, reason: :found_in_crate, tag: none, weight: none }, 0)
    :admitting if has_animal => @close_entry()
    :closing_entry if is_enclosed => @start_weighing(1)
    // The animal backed out before the entry shut.
    :weighing(_) if is_empty => @open_entry()
    :weighing(number) if @scale.load is not :empty => @weigh(number, plan)
    :releasing(release) if release.passes > 0 and is_empty => @begin(:closing_exit(release))
    // An animal can still turn back until the exit is shut, so it isn't counted before then.
    :closing_exit(release) if is_enclosed and is_empty =>
      return @count(release, release.passes, plan)
    :closing_exit(_) if has_animal => @halt(:animal_came_back)
    else => {}
  }

  none
}

fn Crate.weigh(edit self, number: u8, plan: Plan) {
  proved require plan.tuning.is_valid() and record_is_consistent(self, plan)
  proved require @phase is :weighing(_)
  proved require weighs_no_sold_tag(self) and weighing_matches_samples(self, plan.tuning)
  claim record_is_consistent(self, plan)
  claim if @phase is :releasing(Release { verdict, .. })
      and verdict.pen is not :check
      and @record.waiting_weight(verdict.tag) is some(recorded) {
    verdict.weight is some(weight)
      and (Int(weight) - recorded).abs() <= plan.tuning.max_weight_change
  }

  weight = @weighing.steady_weight(plan.tuning)
  is_out_of_time = @now - @phase_began >= plan.tuning.weigh_time
  if weight is none and not is_out_of_time { return }

  evidence = Evidence {
    heard: @heard,
    weight,
    has_held_two: @scale.has_held_two(plan.tuning),
    recorded_weight: @record.waiting_weight(@heard.identity()),
  }

  verdict = judge(evidence, plan.roll, plan.truck, @cutoff(plan.truck), plan.tuning)
  if verdict.reason.is_worth_reweighing {
    // A tag often reads once the animal moves its head, so the reader gets the whole time.
    if verdict.tag is none and not is_out_of_time { return }
    if number < plan.tuning.max_weighings { return @start_weighing(number + 1) }
  }

  @open_exit(verdict, number)
}

inline fn Crate.begin(edit self, phase: Phase) { (@phase, @phase_began) = (phase, @now) }

inline fn Crate.halt(edit self, alarm: Alarm) {
  shown = if @phase is :halted(earlier, _) { earlier.or_worse(alarm) } else { alarm }
  @begin(:halted(shown, @release()))
}

// Starts again on the shepherd's word, and returns the exit that they confirmed, if they did.
inline fn Crate.take_reply(edit self, reply: Event, plan: Plan) -> Exit? {
  proved require record_is_consistent(self, plan)

  pending = @release()
  (@entry_gate, @exit_gate) = (@entry_gate.after_reply(), @exit_gate.after_reply())
  @begin(:securing)

  // The sale beam saw this lamb go in, and now it has no place on the truck.
  if reply is :cancel_exit
      and pending is some(release)
      and release.verdict.pen is :sale
      and release.passes > 0 {
    @report_stray()
    return none
  }

  // The shepherd may have moved animals about, so the scale has to show its load afresh.
  @scale = Scale.new(@now)
  @strays = 0

  if reply is :confirm_exit and pending is some(release) {
    @count(release, max(release.passes, 1), plan)
  } else {
    none
  }
}

inline fn Crate.open_entry(edit self) {
  @entry_gate = :due_to_open(@now)
  @heard = :nothing
  @begin(:admitting)
}

inline fn Crate.close_entry(edit self) {
  @scale.start_animal()
  @begin(:closing_entry)
}

inline fn Crate.start_weighing(edit self, number: u8) {
  @weighing.start()
  @begin(:weighing(number))
}

inline fn Crate.open_exit(edit self, verdict: Verdict, weighings: u8) {
  @exit_gate = :due_to_open(@now)
  @begin(:releasing(Release { verdict, weighings }))
}

fn Crate.count(edit self, release: Release, head: u8, plan: Plan) -> Exit {
  proved require follows_roll(@record, plan.roll)
    and can_be_noted(release.verdict, @record, plan.roll)
  proved require holds_places(self, plan.truck)
  claim if is_one_marked(release.verdict, head, plan.roll) {
    @cutoff(plan.truck) == old @cutoff(plan.truck)
  }

  claim result == Exit { verdict: release.verdict, weighings: release.weighings, head }
  claim identical(self, Crate {
    ..old self,
    phase: :securing,
    phase_began: @now,
    counts: @counts,
    record: @record,
    forecast: @forecast,
  })

  claim follows_roll(@record, plan.roll) and @record.keeps_sales_of(old @record)
  claim @record.sales() == (old @record).sales() + Int(release.verdict.pen is :sale)
  claim if release.verdict is Verdict { pen: :sale, tag: some(tag), .. } { @record.is_sold(tag) }

  @counts.add(release.verdict.pen, head)
  @record.note(release.verdict, head, @places_left(plan.truck))
  if @record.run == 1 { @forecast.learn(release.verdict, head, plan.roll) }
  @begin(:securing)
  Exit { verdict: release.verdict, weighings: release.weighings, head }
}
