# drafter
A library for C that works the gates of a weighing crate. It sorts sheep into three pens, and shifts
the sale cutoff as it goes, to fill a truck with the heaviest suitable lambs. It keeps a record of each
animal, so it can also weigh the mob first, and pick exactly the heaviest on another run.

| Pen | Who goes there |
|-|-|
| sale | A lamb that's for sale, certainly identified, within the buyer's weights and up to the cutoff |
| paddock | One that's marked to keep or withhold, or that the truck doesn't want |
| check | Two in the crate, a missing or doubtful tag, or no believable weight |

## Build it, and watch it sort a mob
```sh
stet release drafter.stet --lib c -o out
cc -O2 -iquote out hosts/c/yard.c hosts/c/simulated_hardware.c out/libdrafter.a -pthread -o out/yard
out/yard 24 6
```
That sorts 24 simulated lambs for a truck with 6 places, and prints lines like these:
```text
   1009  46.1 kg  1 to sale     selected         cutoff 44.1 kg
   1010  37.2 kg  1 to paddock  below_cutoff     cutoff 42.5 kg
   1012  44.5 kg  1 to paddock  marked_withhold  cutoff 42.5 kg
   1024  77.6 kg  2 to check    weight_of_two    no places left
sale 6, paddock 16, check 2
```
`out/yard --weigh-first 24 6` weighs them all and then drafts. It ends by listing the lambs sold,
their total weight, and the roll's tags that no exit named.

## Call it from your yard
Start from [hosts/c/yard.c](hosts/c/yard.c), and put your own hardware behind
[hardware.h](hosts/c/hardware.h). out/drafter.h describes each type and function. Weights are in
grams, and times in microseconds.

1. Call `drafter_Director_new` with the mob's roll, the truck and a tuning. Begin with
   `drafter_default_tuning()`, and set `faint_below` and `clear_from` for your tag reader, and
   `missing_percent` for your muster (see below).
2. Pass each event to `drafter_Director_handle`, and set the gates as its answer says. Send every
   scale reading and tag read, both limit switches at every poll, and one `passed` for each animal
   that has gone through a pen's beam. Debounce the switches and the beams. A gate's switch has to
   say open each time that the gate is ordered open, or the work stops with `gate_not_opening`. If
   the sensors go quiet, send `tick`, since the library has no clock of its own.
3. When an answer has an alarm, show `drafter_Alarm_message`. Once the shepherd has dealt with it,
   send `resume`. But if `drafter_Director_pending` has an animal, ask whether it's in its pen, and
   send `confirm_exit` or `cancel_exit`. Canceling a sale that the beam saw makes that lamb a stray,
   and the crate then waits for `resume`. An alarm that something is overdue also ends by itself. A
   worse alarm can replace the one that's showing, and the answer's `strays` says how many animals
   have to come out of the sale pen. So show each change in either before you take a reply.
4. Free the director with `drafter_drop_Director`. Use it from one thread at a time.

No reading can stop the program. A value that's no case of its enum, or a time beyond ±2^60, aborts
it. [NOTES.md](NOTES.md) has the finer rules.

## Read the record
`drafter_Director_entry` gives one animal's entry, or none if its tag isn't on the roll.
`drafter_Director_entries` gives them all in the roll's order, in a list that you free with
`drafter_drop_EntryList`. An entry's `latest` has the verdict and the run of the latest counted exit
that named that tag, and in `head` the number of animals that it counted. With none, the animal either
never came or was never identified. Look for it in the check pen, but it may also have gone to the
paddock with another. `is_waiting` says whether this run still expects a lamb that an earlier one
turned away. `mark` is the animal's present mark, which may not be the one that its verdict went by.

If `head` is more than 1, the verdict's weight may be that of them all. So it goes toward no cutoff,
and that lamb doesn't wait until it has been turned away alone. It can still be sold when it comes.
Two that the beam counts as one are still recorded as one, and their weight can hold a place.

## Change a mark
`drafter_Director_set_mark` marks a roll animal to keep, withhold or for sale. The new mark counts
from then on, even if that animal is being weighed. Always check the result:
```c
drafter_NothingOrRefusal marked = drafter_Director_set_mark(&director, 1012, drafter_Mark_withhold);
if (marked.kind != drafter_NothingOrRefusal_ok) {
  // Nothing has changed. Show the shepherd why, from marked.failed.
}
```
| Refusal | Why | What to do |
|-|-|-|
| `not_on_roll` | The roll doesn't have that tag | Check the tag |
| `exit_pending` | That lamb has been released for sale | Send `stop` at once. When it's out of the sale pen, send `cancel_exit`, and mark it again |
| `already_sold` | That lamb has been counted into the sale pen | Take it out by hand. The record and the sale count still include it |

Setting the mark that an animal already has is always accepted. A waiting lamb that's marked keep or
withhold stops waiting at once, and the cutoff moves to suit. Marking a lamb for sale doesn't make it
wait in this run, and one whose entry says `marked_keep` or `marked_withhold` won't wait in the next.
It can still be sold when it comes. Run 1 expects more or fewer lambs to suit a new mark, unless an
exit has already named that animal.

## Weigh first, or top up a truck
Run 1 has to guess the weights that are still to come. In a later run, the places are held for the
heaviest of the lambs that were turned away, whatever order they come in. To weigh first:
1. Make the director with 0 places, and run the mob through. Nothing is sold.
2. Run the check pen through, so that those lambs have recorded weights too.
3. Call `drafter_Director_begin_run` with the truck's places, and run the paddock through.
4. If places are left, run the check pen through again. Go on doing so while a place is left and a
   lamb is waiting, up to three passes in all.

To top up a truck that any run left short, begin another with the truck's places in all, including
those that are filled. A lamb that's still waiting after the paddock and three passes of the check pen
would go on holding a place, so only then give up on it. It may be missing, or it may still be in the
check pen, if its tag was never read there:
```c
drafter_EntryList entries = drafter_Director_entries(&director);
for (size_t at = 0; at < entries.size; at++) {
  if (entries.data[at].is_waiting) drafter_Director_give_up(&director, entries.data[at].tag);
}
drafter_drop_EntryList(&entries);

// 190 are on the truck, so this run has 10 places to fill from the paddock.
drafter_IntOrRefusal run = drafter_Director_begin_run(&director, 200);
```
Both calls are refused while an exit is pending, so check each result's `kind`. Go on sending events
between runs, or the crate halts with `scale_silent`.

**When to run the check pen through:**
- **Before you begin the run that drafts.** Places are held only for lambs that were weighed and
  turned away before then. If the truck has places left, first begin a run whose places are just the
  sale count, so that the check pen is only weighed.
- **Three times before you give up on a lamb.** One whose tag wasn't read is in there, and still
  waiting.
- **At once, for a heavy lamb that's sent there under its tag while you draft.** It has stopped
  waiting, so its place goes to a lighter lamb unless it comes back before the truck is full.

## Allow for missing lambs
A muster seldom brings in every lamb, and a place that's held for one that never comes stays empty.
So run 1's cutoff is worked out as if the roll had fewer lambs for sale, by `missing_percent` of
them, rounded down. That's a whole number from 0 to 100, and 2 by default. Later runs don't use it.

Set it to the largest share that your musters miss, and err on the high side. Too high a figure
makes the load a little lighter, but **the truck can still be short if more are missing** than it
allows for. Use 0 if the roll lists just the lambs that are in the yard. At 100, the first suitable
lambs are sold. With 600 lambs on the roll and 200 places, 100 simulated days gave these averages:

| `missing_percent` | Load under the best, with none missing | Empty places with 1% missing | With 3% | With 5% |
|-|-|-|-|-|
| 0 | 0.2% | 2 | 6 | 10 |
| 2 | 0.3% | 0 | 2 | 6 |
| 5 | 0.5% | 0 | 0 | 0 |
| 10 | 0.9% | 0 | 0 | 0 |

## Know its limits
**Nothing is saved.** After a restart, make a director with the places that are left, and a roll of the
animals that haven't been sorted. So before a restart, save each new mark and settle any pending sale.
Otherwise a withheld lamb can be sold, or the truck overfilled.

**Run 1 has to guess.** Weighing first avoids each of these costs.
- A light mob with only just enough suitable lambs often leaves run 1 short.
- It takes it that lambs don't come in order of weight. With 400 lambs of around 40 kg and 100
  places, the load is about 20% under the best if the lightest come first. If the heaviest do, it's
  about a third under, with places left empty.
- Beginning a run early, as you might to change the truck's places, ends run 1's learning and costs
  load.

**Some faults aren't reported.**
- An alarm that's outranked during a halt is never shown, even `sold_tag_in_crate`.
- A weight that didn't match the recorded one is believed the second time that the lamb comes through.
- Mud within `empty_weight` is weighed with the lamb.
- A dead tag reader raises no alarm, and every animal goes to the check pen. A scale that's stuck at 0
  raises none either, and the entry stays open.

**The sensors can hide what the sheep and the gates are doing.**
- A gate takes time to shut, so an animal can still get out after an alarm.
- A faulty limit switch can still leave both gates open with no alarm. One that has said open is
  believed as soon as it says shut, even if its gate is still moving or is held ajar. One that's
  stuck at "shut" is believed at the start and after each reply, until its gate is next ordered open,
  and it hides a gate that opens by itself. So see that both gates are shut before you reply.
- A second lamb gets past if its tag is read faintly or not at all, their steady weight suits the
  first, and it leaves either ahead of the first or close behind. It then raises an alarm, unless the
  two go through the beam as one.
- An untagged lamb can be sold as the one behind, if that one's tag reads clearly and their weights
  are alike. A faint read of that tag prevents this only between the entry shutting and the release.
  An alarm is raised when the tag's owner is identified in the crate.

Giving each animal's `last_weight` makes the last two less likely.

## What's proved
These hold for every sequence of events, new runs, giving up and new marks, and any tuning that's
accepted. The claims are in [drafter.stet](drafter.stet). [witness.stet](witness.stet) defines their
terms from the events and the answers, and [record.stet](record.stet) those about entries. A released
drafter.h lists those on each call as proved. One from `stet build` doesn't, since a build tries no
proofs.
- **Marks.** The sale gate is only ordered open for a roll tag whose present mark is for sale, and
  that hasn't been sold already. Every lamb that's sold or waiting is for sale. The roll, the truck
  and the tuning never change, but for the marks that you set and the places that a new run is given.
- **New marks.** A change is refused just when the tag isn't on the roll, or it would keep or withhold
  a lamb that's sold or whose sale is pending. A refusal changes nothing, and nor does setting the
  same mark. Otherwise that animal gets the mark, and no other entry changes, nor the counts, the
  gates, an alarm or a pending exit. Changing marks before the first event or other call is just the
  same as starting with a roll that had them.
- **Identity.** An animal is released under a tag, to any pen, only if that tag has been read clearly
  twice since the entry shut, and not once faintly. Every other tag since the crate last stood open
  and empty must have been faint.
- **Pairs.** The sale gate is ordered open only while the scale has shown no second animal since the
  entry was ordered shut. It shows one by the weight of two, or by still holding an animal after the
  sale pen's beam. [NOTES.md](NOTES.md) defines both.
- **Doubt on the way out.** If the scale shows a second animal while a sale is pending, or another
  tag is read and isn't faint, the gates are ordered shut, and an alarm sends the shepherd to the sale
  pen. Only `confirm_exit`, after such an alarm, can then count the sale.
- **Weights.** A verdict's weight is within half of `steady_band`, rounded up, of the scale's last
  readings before the release. There were at least three of those, over `settle_time`, with both gates
  shut. A lamb that's sold is within the buyer's limits, and within `max_weight_change` of any last
  weight. A waiting lamb that's further than that from its recorded weight can go only to the check
  pen.
- **Standing still.** A weighing has a steady weight whenever its latest readings, three or more,
  span `settle_time` and lie within `steady_band`, whatever came before them. It's midway between the
  highest and the lowest of the longest such stretch. This takes the readings to be in order of time,
  and its claims are in [weighing.stet](weighing.stet).
- **Cutoff.** A lamb is sold only if it's no lighter than what `drafter_Director_cutoff` gave just
  before its release. That goes by a waiting lamb's recorded weight, and any other's new one. An
  animal goes to the paddock only if it's marked, outside the buyer's limits or below that cutoff, or
  the truck is full. An event moves the cutoff only when an exit is counted, and not for one animal
  that was identified as marked. Run 1 learns no weight from an exit that counts several animals.
- **Record.** It has the roll's tags in order, with their present marks, and each starts with no
  exit. A counted exit becomes the entry of the roll tag that it names, with the run's number and
  the number of animals, and nothing else changes a verdict. So it shows as sold exactly the lambs
  that were counted into the sale pen. They're as many as the sale count, and a sold entry never
  changes.
- **Waiting lambs.** As a run begins, they're exactly those for sale whose entries say `below_cutoff`
  or `truck_full` and one animal, less any that were given up on since that exit. None starts waiting
  at any other time, so an exit that counted several never holds a place. A lamb stops waiting just
  when an exit names it, it's given up on, or it's marked keep or withhold. A run is refused just
  when an exit is pending or the places are fewer than the sale count, and giving up just when an
  exit is pending or that tag isn't waiting. A refusal changes nothing, and neither call touches the
  counts, the gates or an alarm.
- **Later runs.** With n places left, the cutoff is the nth heaviest recorded weight of the waiting
  lambs, or the buyer's bottom weight if fewer are waiting. After each sale, a place is left for
  every waiting lamb that's heavier than the one sold, by the weights that the cutoff goes by.
- **Missing lambs.** In run 1, the cutoff is the buyer's bottom weight while a place is left and
  there's room for all the lambs that are still expected. Those are the roll's lambs for sale, less
  `missing_percent` of them, less every animal counted that wasn't identified as marked. A new mark
  changes the number for sale if no exit has named that animal, and otherwise leaves run 1's cutoff
  as it was. The other rules here hold at every `missing_percent`.
- **Interlock.** A gate is newly ordered open only when both are known to be shut, and that order
  lasts only while the other still is. A gate is known to be shut when its latest switch report says
  so, with no order to open it then or since. If it has been ordered open, that report has to follow
  one that said open, or the shepherd's reply to an alarm. The other rules mean the same by a gate
  that's shut.
- **Empty crate.** A shut entry is ordered open only once the scale has read empty for `clear_time`.
  No animal is released while its latest reading is empty.
- **Counts.** A count changes only when a pending exit is confirmed. That takes a beam at the right
  pen and no other, a scale that has been empty for `clear_time` and both gates shut, or else the
  shepherd's word during an alarm. It adds one for a sale. For another pen it adds the animals that
  the beam saw, up to four, or one if it saw none.
- **Places.** The sale count never passes the truck's places. The sale gate opens only with a place
  free, and no gate opens again until that lamb is counted or the shepherd cancels its exit.
- **Strays.** Every animal that the sale beam sees is counted as sold or reported as a stray before
  any gate is next ordered open. Only the first one seen during a pending sale has a place. Any other
  adds one to `strays` at once. So does canceling a sale that the beam saw, which leaves the crate
  halted with nothing pending. Nothing else raises the number, and only the shepherd's reply lowers
  it, to 0. `stray_in_sale_pen` shows exactly while it's above 0.
- **Halts.** `stop` orders the gates shut. Only the shepherd's reply ends a halt: `confirm_exit` or
  `cancel_exit` if an exit is pending, and otherwise `resume`. Until then no alarm about the sale pen
  gives way to a lesser one.
- **Overdue alarms.** Unless the crate is halted, `gate_not_opening` shows exactly while a gate was
  ordered open at least `patience` ago, and since then its switch hasn't said open, nor has the
  shepherd replied. `gate_jammed` shows only while a gate isn't known to be shut,
  `animal_not_leaving` only with an animal on the scale, and `exit_not_seen` only with an empty scale
  and no beam.

**Where the proofs stop:** they don't say that any animal is ever released, or that one goes to the
check pen only for a good reason. They take the shepherd's replies as true. They're about the Stet
source, and not the C that calls it.

**Only tested:**
- That animals keep moving or else an alarm is raised. An empty race behind an open entry raises none.
- When each weighing starts and ends, that it's given every reading in between, and that a lamb is
  released as soon as it has a steady weight and a tag.
- Reweighing, that a jolt isn't taken for a pair, and when the other alarms are raised, including the
  one for a sold tag that turns up again.
- The reason that a verdict or a refusal gives, which tunings and trucks are valid, and the C caller.
- That changing marks once the entry has opened, but before any animal has come, is like a roll that
  had them, and that `missing_percent` acts just as a shorter roll would.
- That weighing first gives exactly the best load when the weights don't change.
- How good run 1's cutoff is. On mobs of 400 to 600 in random order, with none missing, the tests'
  trucks of 40 to 250 places are all full. They're within 2% of the best load in hindsight at the
  default `missing_percent`, and within 1.5% at 0. The default also fills them with up to 2% of 600
  missing. A truck with only a few places can be further off, and NOTES.md says what a sorted mob
  costs.

**Checked at run time:** that the enums and times from C are in range, that fewer than 2^56
animals are counted, or runs begun, and that new marks leave the number for sale from 0 to 2^56.
