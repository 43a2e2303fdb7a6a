// Directs the gates of a weighing crate that sorts sheep into three pens. The program that owns the
// hardware passes each sensor event to `Director.handle`, and sets the gates as the answer says.
//
// The claims on `Director` say what's true between calls, and those on `Director.handle` say what
// one event may do. In each list a rule has one heading, and the headings are in the same order.

must only panic explicitly

import ./agreement {
  answer_agrees, could_sell, emptying_agrees, gates_agree, load_agrees, outside_agrees,
  overload_agrees, passes_agree, tags_agree, weighing_agrees,
}
import ./alarm { Alarm }
import ./consistency {
  follows_roll, passes_fit_release, record_is_consistent, weighing_matches_samples,
  weighs_no_sold_tag,
}
import ./crate { Counts, Crate, Event, Exit, Gates, Plan }
import ./forecast { Forecast }
import ./record { Entry, Record, fresh_records_go_by_roll }
import ./roll { Animal, Mark, Roll, has_duplicate, rolls_go_by_animals, with_mark }
import ./tags { Tag }
import ./truck { Truck }
import ./tuning { Grams, Tuning }
import ./verdict { Pen, Verdict }
import ./witness { Witness, reads_empty }

// Why a director couldn't be made.
pub type BadPlan = bad_truck | bad_tuning | duplicate_tag(Tag)

// Why a call was refused. It then changed nothing.
pub type Refusal = exit_pending | too_few_places | not_waiting | not_on_roll | already_sold

// What to do after an event.
pub data Answer {
  gates: Gates,
  // Why the shepherd is needed, for as long as that lasts.
  alarm: Alarm?,
  // The exit that this event confirmed. Each is reported once.
  exit: Exit?,
  // How many animals the sale beam has seen in this halt, or at its start, that have no place on
  // the truck. It's 0 unless the alarm is `stray_in_sale_pen`.
  strays: Size,
}

// Sorts one mob for one truck, in one or more runs.
pub type Director { plan: Plan, crate: Crate, witness: ProofOnly<Witness> }
  // The proofs carry these facts from one call to the next, and the rules below rest on them.
  // `Director.handle`'s proof is near the prover's limit, so each is a claim of its own, and one
  // about a part of the crate is given just that part. If an edit loses that proof, try making the
  // crate's small helpers `inline`.
  claim @plan.tuning.is_valid()
  claim answer_agrees(@crate, @witness, @plan.tuning)
  claim gates_agree(@crate, @witness)
  claim load_agrees(@crate, @witness, @plan.tuning)
  claim passes_agree(@crate, @witness)
  claim tags_agree(@crate, @witness, @plan.tuning)
  claim record_is_consistent(@crate, @plan)
  claim if could_sell(@crate) {
    overload_agrees(@crate.scale, @witness.readings, @plan.tuning)
  }
  claim emptying_agrees(@crate, @witness.readings_since_sale, @plan.tuning)
  claim if @crate.phase is :admitting | :closing_entry | :weighing(_) {
    outside_agrees(@crate.heard, @witness.hearings, @plan.tuning)
  }
  claim weighing_matches_samples(@crate, @plan.tuning)
  claim if @crate.phase is :weighing(_) { weighing_agrees(@crate.weighing, @witness.readings) }

  // **Plan.** The roll, the truck and the tuning are still the ones that it was made with, but for
  // the marks that have been set, and the places that the latest run was given.
  claim @plan.truck == @witness.truck and @plan.tuning == @witness.tuning
  claim every animal in @witness.roll { @plan.roll.find(animal.tag) == animal }
  claim every tag: Tag {
    if @plan.roll.find(tag) is some(found) { found.tag == tag and @witness.roll.has(found) }
  }

  // **Marks.** Only an animal that the roll has for sale is sent to the sale pen, and only once.
  claim if @crate.pending_sale() is some(sale) {
    sale.verdict.tag is some(tag) and not @crate.record.is_sold(tag) and @witness.is_for_sale(tag)
  }

  // An animal whose tag has been sold already doesn't get as far as a verdict.
  claim weighs_no_sold_tag(@crate)

  // **Identity.** For as long as the sale gate is open, that animal's tag has been read clearly
  // twice in the shut crate, and no other tag has been read that could be in there.
  claim if @witness.gates is :exit_open(:sale) {
    @crate.release() is some(release)
      and release.verdict.tag is some(tag)
      and @crate.heard.identity() == tag
      and @witness.clear_reads(tag, @plan.tuning) >= 2
      and @witness.heard_only(tag, @plan.tuning)
  }

  // That goes on until the lamb is counted, and so does this: the scale has never shown two
  // animals. Or else the gates are shut, and the shepherd is being warned.
  claim if @crate.pending_sale() is some(sale) {
    @witness.warns_of_sale_pen()
      or (sale.verdict.tag is some(tag)
        and @crate.heard.identity() == tag
        and @witness.heard_only(tag, @plan.tuning)
        and not @witness.saw_two(@plan.tuning))
  }

  // **Interlock.** A gate is ordered open only while the other is known to be shut.
  claim if @witness.gates is :entry_open {
    @witness.exit_gate.is_shut and not @witness.entry_gate.is_shut
  }
  claim if @witness.gates is :exit_open(_) {
    @witness.entry_gate.is_shut and not @witness.exit_gate.is_shut
  }
  claim if @crate.phase is :weighing(_) { @witness.are_gates_shut() }

  // **Counts.** An exit waits for its beam, and a sale counts one animal at most.
  claim passes_fit_release(@crate)

  // **Places.** A lamb that's on its way to the sale pen has a place of its own.
  claim @crate.counts.sale <= @plan.truck.places
  claim if @crate.pending_sale() is not none { @crate.counts.sale < @plan.truck.places }

  // **Weights.** A lamb that's being sold was weighed, is within the buyer's limits, and is near
  // any last weight.
  claim if @crate.pending_sale() is some(sale) {
    sale.verdict.weight is some(weight)
      and @plan.truck.min_weight <= weight <= @plan.truck.max_weight
      and @plan.tuning.close_weight <= weight <= @plan.tuning.max_single_weight
      and sale.verdict.tag is some(tag)
      and @plan.roll.find(tag) is some(animal)
      and (Int(weight) - (animal.last_weight else weight)).abs() <= @plan.tuning.max_weight_change
  }

  // **Missing lambs.** Run 1's forecast counts down from the lambs that the tuning says to expect.
  claim @crate.forecast.for_sale == @witness.lambs_for_sale
  claim if @crate.record.run == 1 {
    @crate.forecast.expected == @witness.lambs_expected()
      and @crate.forecast.seen == @witness.lambs_counted
  }

  // **Record.** It has the roll's tags, in order, and their present marks.
  claim @crate.record.tags() == @witness.roll.map(animal => animal.tag)
  claim every animal in @witness.roll { @crate.record.entries.get(animal.tag)?.mark == animal.mark }

  // **Strays.** Their alarm shows exactly while there are any.
  claim (@witness.alarm == :stray_in_sale_pen) == (@witness.strays > 0)

  // The only animal in the sale pen that may be neither counted nor reported is a pending sale's.
  claim @witness.unaccounted == (@crate.pending_sale()?.passes else 0)

  // **Halts.** A halt never shows an alarm that says it will end by itself.
  claim if @crate.phase is :halted(_, _) { @witness.is_halted() }

  // **Overdue alarms.** What the shepherd is told is what the sensors say.
  claim if @witness.alarm == :gate_jammed { not @witness.are_gates_shut() }
  claim if @witness.alarm == :animal_not_leaving {
    @witness.last_reading is some(last) and last.weight >= @plan.tuning.close_weight
  }
  claim if @witness.alarm == :exit_not_seen {
    @witness.passes.is_empty() and reads_empty(@witness.last_reading, @plan.tuning)
  }

// Returns the verdict of the animal that has just been released, if none was pending before.
spec fn Director.released_since(self, before: Director) -> Verdict? {
  if before.pending() is none { @pending() } else { none }
}

spec fn count_in(counts: Counts, pen: Pen) -> Int {
  match pen {
    :check => counts.check
    :paddock => counts.paddock
    :sale => counts.sale
  }
}

// `roll` lists the animals in the mob, and is copied. `now` is the time on a clock that never goes
// back. The gates should be shut until an answer says otherwise.
export fn Director.new(roll: [Animal], truck: Truck, tuning: Tuning, now: Duration) -> Director
    fails BadPlan {
  // A sound plan is always accepted.
  claim succeeds == (truck.is_valid() and tuning.is_valid() and not has_duplicate(roll))

  claim if succeeds {
    result.plan.truck == truck
      and result.plan.tuning == tuning
      and result.counts() == Counts {}
      and result.pending() is none
      and identical(result.witness, Witness.new(roll, truck, tuning))
  }

  // **Marks.** The director's roll is the one that it was given.
  claim if succeeds {
    every animal in roll { result.plan.roll.find(animal.tag) == animal }
  }

  claim if succeeds {
    every tag: Tag {
      if result.plan.roll.find(tag) is some(found) { found.tag == tag and roll.has(found) }
    }
  }

  // **Record.** Sorting starts in run 1, with no exits and nobody waiting.
  claim if succeeds {
    result.crate.record.run == 1
      and result.crate.record.given_up.is_empty()
      and every animal in roll {
        result.entry(animal.tag) == Entry { tag: animal.tag, mark: animal.mark }
      }
  }

  if not truck.is_valid() { fail :bad_truck }
  if not tuning.is_valid() { fail :bad_tuning }
  by_tag = Roll.new(roll) catch duplicate { fail BadPlan.duplicate_tag(duplicate.tag) }
  for_sale = roll.count(animal => animal.mark is :for_sale)

  Director {
    plan: Plan { roll: by_tag, truck, tuning },
    crate: Crate.new(now, Forecast.new(for_sale, tuning.missing_percent), Record.new(roll)),
    witness: proof_only(Witness.new(roll, truck, tuning)),
  }
}

// Call this with each event, in the order that they happened.
export fn Director.handle(edit self, now: Duration, event: Event) -> Answer {
  // The event is the shepherd's reply, and not one that's ignored.
  spec is_reply = (old @witness).is_reply(event)

  claim identical(@witness, (old @witness).after(now, event, result))

  // **Plan.** No event changes it.
  claim identical(@plan, old @plan)

  // **Identity.** An animal is released under a tag only if all the reads agree that it's that one.
  claim if @released_since(old self) is some(verdict) and verdict.tag is some(tag) {
    @witness.clear_reads(tag, @plan.tuning) >= 2
      and @witness.heard_only(tag, @plan.tuning)
      and not @witness.heard_outside(tag, @plan.tuning)
  }

  // A lamb that's in doubt is counted as sold only by a shepherd who was warned.
  claim if result.exit is some(exit) and exit.verdict.pen is :sale {
    (@witness.heard_only(exit.verdict.tag, @plan.tuning) and not @witness.saw_two(@plan.tuning))
      or (event is :confirm_exit and (old @witness).warns_of_sale_pen())
  }

  // **Interlock.** No gate is newly ordered open until each that was has said open and then shut,
  // or the shepherd has replied and it has then said shut.
  claim if result.gates is not :shut and result.gates != old @witness.gates {
    (old @witness).is_shut_after(:entry, event) and (old @witness).is_shut_after(:exit, event)
  }

  // **Counts.** They change only by the exit that the answer reports.
  claim every pen: Pen {
    count_in(@counts(), pen)
      == count_in(old @counts(), pen)
        + if result.exit is some(exit) and exit.verdict.pen == pen { Int(exit.head) } else { 0 }
  }

  // That exit is the pending one, and counts the animals that the beam saw, or else one. Either the
  // shepherd confirmed it, or the sensors did and no other beam was broken.
  claim if result.exit is some(exit) {
    old @pending() == exit.verdict
      and @pending() is none
      and exit.head == max(@witness.head_into(exit.verdict.pen), 1)
      and ((is_reply and event is :confirm_exit)
        or (exit.head == @witness.passes_into(exit.verdict.pen)
          and exit.head == @witness.passes.size
          and @witness.are_gates_shut()
          and @witness.saw_empty_scale(@plan.tuning)))
  }

  // **Places.** The exit is open only to the pending animal's pen. That animal is pending until
  // it's counted, or the shepherd cancels its exit, and until then no gate opens again.
  claim if result.gates is :exit_open(pen) { @pending()?.pen == pen }
  claim if old @pending() is some(verdict) {
    (result.gates is :shut or result.gates == old @witness.gates)
      and (@pending() == verdict or result.exit is not none or (is_reply and event is :cancel_exit))
  }

  // **Empty crate.** The entry opens only on an empty crate, and the exit never does.
  claim if result.gates is :entry_open and old @witness.gates is not :entry_open {
    @witness.saw_empty_scale(@plan.tuning)
  }

  claim if @released_since(old self) is not none {
    not reads_empty(@witness.last_reading, @plan.tuning)
  }

  // **Weights.** An animal is released with a weight that the scale has just shown, or with none.
  claim if @released_since(old self) is some(verdict) and verdict.weight is some(weight) {
    @witness.saw_steady(weight, @plan.tuning)
  }

  // A waiting lamb goes to the sale pen or the paddock only near its recorded weight.
  claim if @released_since(old self) is some(verdict)
      and verdict.pen is not :check
      and @crate.record.waiting_weight(verdict.tag) is some(recorded) {
    verdict.weight is some(weight)
      and (Int(weight) - recorded).abs() <= @plan.tuning.max_weight_change
  }

  // **Cutoff.** A lamb is sold only at the cutoff that the caller could see, or above it. And only
  // an animal that's marked, or that the truck doesn't want, goes back to the paddock. A waiting
  // lamb is held to the cutoff by its recorded weight.
  claim if @released_since(old self) is some(verdict) and verdict.pen is not :check {
    verdict.tag is some(tag)
      and @plan.roll.find(tag) is some(animal)
      and verdict.weight is some(weight)
      and (verdict.pen is :sale)
        == (animal.mark is :for_sale
          and @plan.truck.min_weight <= weight <= @plan.truck.max_weight
          and old @cutoff() is some(lightest)
          and (@crate.record.waiting_weight(tag) else weight) >= lightest)
  }

  // The cutoff moves only when an animal that could have been for sale is counted.
  claim @cutoff() == old @cutoff()
    or (result.exit is some(exit) and (exit.head > 1 or not @witness.is_marked(exit.verdict.tag)))

  // Run 1 learns a weight only from an exit that counts one animal.
  claim @crate.forecast.suitable == old @crate.forecast.suitable or result.exit?.head == 1

  // **Later runs.** After each sale, there's still a place for every waiting lamb that's heavier.
  claim if @crate.record.run > 1 and result.exit is some(exit) and exit.verdict.pen is :sale {
    (old @crate.record).heavier_than(exit.verdict) <= @plan.truck.places - @counts().sale
  }

  // **Record.** A counted exit replaces the entry of the tag that it names, and changes no other.
  claim @crate.record.run == old @crate.record.run
  claim if result.exit is some(exit) {
    @crate.record.adds_exit(old @crate.record, exit.verdict, exit.head)
      and @crate.record.keeps_sales_of(old @crate.record)
  } else {
    identical(@crate.record, old @crate.record)
  }

  // Each sale is of one animal, whose tag is remembered.
  claim if result.exit is some(exit) and exit.verdict.pen is :sale {
    exit.head == 1 and exit.verdict.tag is some(tag) and @crate.record.is_sold(tag)
  }

  // **Strays.** Only the first animal that the sale beam sees during a sale has a place, and that
  // one loses it if the sale is then canceled.
  spec was_selling = (old @crate).pending_sale() is not none
  spec was_seen = (old @witness).passes_into(:sale) > 0
  spec has_place = was_selling and not was_seen
  spec cancels_seen_sale = is_reply and event is :cancel_exit and was_selling and was_seen
  claim if cancels_seen_sale {
    @pending() is none and result.exit is none and @witness.is_halted()
  }

  // Each stray adds one to the number at once, and only the reply that ends the halt clears it.
  claim result.strays
    == if (event is :passed(:sale) and not has_place) or cancels_seen_sale {
      old @witness.strays + 1
    } else if is_reply {
      0
    } else {
      old @witness.strays
    }

  // Every animal that the sale beam sees is sold or reported before a gate is next ordered open.
  claim if result.gates is not :shut and result.gates != old @witness.gates {
    @witness.unaccounted == 0
  }

  // **Halts.** The stop button halts the crate. Only the shepherd ends a halt, by the reply that
  // fits it, and until then no alarm about the sale pen gives way to a lesser one.
  claim if event is :stop { @witness.is_halted() }
  claim if not is_reply and (old @witness).is_halted() {
    @witness.is_halted()
      and result.exit is none
      and (@witness.warns_of_sale_pen() or not (old @witness).warns_of_sale_pen())
      and (result.alarm == :stray_in_sale_pen or old @witness.alarm != :stray_in_sale_pen)
  }

  // **Overdue alarms.** A gate that isn't seen to open always calls the shepherd, unless a halt
  // already has.
  claim (result.alarm == :gate_not_opening)
    == (@witness.is_opening_overdue(now) and not @witness.is_halted())

  exit = @crate.handle(now, event, @plan)
  answer = Answer {
    gates: @crate.gates(),
    alarm: @crate.alarm(@plan.tuning),
    exit,
    strays: @crate.strays,
  }

  @witness = proof_only(@witness.after(now, event, answer))
  answer
}

// Begins the next run, and returns its number. `places` is the truck's places in all, including
// those that are filled. The gates and any alarm stay as they are.
export fn Director.begin_run(edit self, places: u32) -> Size fails Refusal {
  claim fails == (old @pending() is not none or places < old @counts().sale)
  claim if fails { identical(self, old self) }

  // Only the places, the run's number and who is waiting change.
  claim if succeeds {
    result == old @crate.record.run + 1
      and result == @crate.record.run
      and identical(@plan, Plan { ..old @plan, truck: Truck { ..old @plan.truck, places } })
      and identical(@witness, Witness { ..old @witness, truck: @plan.truck })
      and identical(@crate, Crate { ..old @crate, record: @crate.record })
      and identical(@crate.record.given_up, old @crate.record.given_up)
  }

  // **Later runs.** Every lamb for sale that was turned away alone waits, unless it was given up
  // on.
  claim if succeeds {
    every tag: Tag {
      @entry(tag) == (old self).entry(tag).map(entry => Entry {
        ..entry,
        is_waiting: entry.mark is :for_sale
          and entry.was_turned_away_alone()
          and not @crate.record.given_up.has(tag),
      })
    }
  }

  claim @crate.record.keeps_sales_of(old @crate.record)

  if @pending() is not none { fail :exit_pending }
  if places < @counts().sale { fail :too_few_places }

  @plan.truck.places = places
  @crate.record.begin_run(@crate.places_left(@plan.truck))
  @witness = proof_only(Witness { ..@witness, truck: @plan.truck })
  @crate.record.run
}

// Stops waiting for this lamb, in this run and later ones, until it's turned away again.
export fn Director.give_up(edit self, tag: Tag) fails Refusal {
  claim succeeds == (old @pending() is none and (old self).entry(tag)?.is_waiting == true)
  claim if fails { identical(self, old self) }

  // **Later runs.** That lamb stops waiting, and nothing else changes.
  claim identical(@plan, old @plan) and identical(@witness, old @witness)
  claim identical(@crate, Crate { ..old @crate, record: @crate.record })
  claim @crate.record.run == old @crate.record.run
  claim if succeeds {
    every other: Tag {
      @crate.record.given_up.has(other)
          == ((old self).crate.record.given_up.has(other) or other == tag)
        and @entry(other) == (old self).entry(other)
          .map(entry => Entry { ..entry, is_waiting: entry.is_waiting and other != tag })
    }
  }

  claim @crate.record.keeps_sales_of(old @crate.record)

  if @pending() is not none { fail :exit_pending }
  if not @crate.record.give_up(tag) { fail :not_waiting }
}

// Changes this animal's mark from now on, even if it's being weighed. It's too late to keep or
// withhold a lamb that's sold, or whose exit to the sale pen is pending.
export fn Director.set_mark(edit self, tag: Tag, mark: Mark) fails Refusal {
  spec before = (old self).entry(tag)
  spec is_going = (old @crate).pending_sale()?.verdict.tag == tag
  claim fails
    == (before is none
      or (mark is not :for_sale and (is_going or (old self).crate.record.is_sold(tag))))
  claim if fails or before?.mark == mark { identical(self, old self) }

  // **New marks.** That animal has the mark, and stops waiting unless it's for sale. No other entry
  // changes, and nor do the counts, the gates, an alarm or a pending exit.
  claim if succeeds {
    before is some(entry)
      and identical(@witness, (old @witness).after_marking(entry, mark))
      and @crate.record.changes_mark(old @crate.record, tag, mark)
  }

  claim identical(@crate, Crate { ..old @crate, record: @crate.record, forecast: @crate.forecast })
  claim @crate.record.run == old @crate.record.run
  claim identical(@crate.record.given_up, old @crate.record.given_up)
  claim @crate.record.keeps_sales_of(old @crate.record)

  // In run 1, the cutoff takes no notice of an animal that an exit has named.
  claim if @crate.record.run == 1 and before?.latest is not none { @cutoff() == old @cutoff() }

  entry = @entry(tag) else fail :not_on_roll
  if entry.mark == mark { return }
  if entry.is_sold() { fail :already_sold }
  if @pending() is some(verdict) and verdict.pen is :sale and verdict.tag == tag {
    fail :exit_pending
  }

  if entry.latest is none {
    @crate.forecast.change_mark(entry.mark, mark, @plan.tuning.missing_percent)
  }

  @plan.roll.set_mark(tag, mark)
  @crate.record.set_mark(tag, mark)
  prove follows_roll(@crate.record, @plan.roll)
  @witness = proof_only(@witness.after_marking(entry, mark))
}

// Returns the exit that has been ordered and not yet confirmed. If there's one during an alarm, ask
// the shepherd whether the animal is in its pen, and send `confirm_exit` or `cancel_exit`.
export fn Director.pending(self) -> Verdict? { @crate.release()?.verdict }

export fn Director.counts(self) -> Counts { @crate.counts }

// Returns what became of this animal, or none if it isn't on the roll.
export fn Director.entry(self, tag: Tag) -> Entry? {
  claim (result is not none) == @witness.roll.any(animal => animal.tag == tag)

  @crate.record.entries.get(tag)
}

// Returns every animal's entry, in the roll's order.
export fn Director.entries(self) -> List<Entry> {
  claim result.map(entry => entry.tag) == @witness.roll.map(animal => animal.tag)
  claim every entry in result { @entry(entry.tag) == entry }

  // **Marks.** No animal that's marked to keep or withhold is on the truck, or has a place held.
  claim every entry in result {
    if entry.is_sold() or entry.is_waiting { @witness.is_for_sale(entry.tag) }
  }

  // **Later runs.** An exit that counted several animals never holds a place.
  claim every entry in result {
    if entry.is_waiting { entry.latest?.head == 1 }
  }

  // **Record.** It shows as many lambs sold as were counted.
  claim result.count(entry => entry.is_sold()) == @counts().sale

  @crate.record.entries.values()
}

// Returns the lightest weight that would be sold now, or none if the truck is full. For a waiting
// lamb, that's its recorded weight.
export fn Director.cutoff(self) -> Grams? {
  claim (result is none) == (@counts().sale == @plan.truck.places)

  // **Missing lambs.** Run 1 holds no place for a lamb that isn't expected.
  spec places_left = @plan.truck.places - @counts().sale
  claim if @crate.record.run == 1
      and places_left > 0
      and @witness.lambs_expected() - @witness.lambs_counted <= places_left {
    result == @plan.truck.min_weight
  }

  // **Later runs.** It's the nth heaviest waiting weight, or the bottom one if fewer are waiting.
  claim if @crate.record.run > 1 and result is some(cutoff) {
    if @crate.record.waiting() < places_left {
      cutoff == @plan.truck.min_weight
    } else {
      @crate.record.is_nth_heaviest(cutoff, places_left)
    }
  }

  @crate.cutoff(@plan.truck)
}

// **New marks.** A new director whose mark is changed is the very one that a roll with that mark
// would have made. So that goes for any number of changes, and the rest of the day is the same.
// This is only here to be proved.
fn marking_first_is_like_a_marked_roll(
  roll: [Animal],
  truck: Truck,
  tuning: Tuning,
  now: Duration,
  at: Size,
  mark: Mark,
) -> ProofOnly<Bool> {
  require at < roll.size
  claim if succeeds { result }

  proof maps_go_by_entries()
  var changed = Director.new(roll, truck, tuning, now)
  changed.set_mark(roll[at].tag, mark)
  var marked_roll = copy roll
  marked_roll[at].mark = mark
  prove identical(with_mark(roll, roll[at].tag, mark), marked_roll)
  prove changed.crate.record.is_fresh(marked_roll)
  marked = Director.new(marked_roll, truck, tuning, now)
  prove identical(changed.witness, marked.witness)
  prove identical(changed.crate.forecast, marked.crate.forecast)
  proof rolls_go_by_animals(changed.plan.roll, marked.plan.roll, marked_roll)
  proof fresh_records_go_by_roll(changed.crate.record, marked.crate.record, marked_roll)
  proof_only(identical(changed, marked))
}
