# drafter
Drafter is a library that a C program calls to work the gates of a sheep-weighing crate. Your
program passes it what the scale, the tag reader and the other sensors say, and it answers with
which gate to open. It sorts the animals into three pens, and shifts the sale cutoff as it goes, to
fill a truck with the heaviest suitable lambs.

You give it a *roll*, which lists each animal's tag and marks it to keep, to withhold or for sale.
It keeps a record of each animal, so it can also weigh the mob on one *run* through the crate, and
pick exactly the heaviest on another.

| Pen | Who goes there |
|-|-|
| sale | A lamb that's for sale, certainly identified, within the buyer's weights and up to the cutoff |
| paddock | One that's marked to keep or withhold, or that the truck doesn't want |
| check | Two in the crate, a missing or doubtful tag, or no believable weight |

## Build it, and watch it sort a mob
With Stet and a C compiler installed, run these commands in this folder. The first one checks the
proofs, so it can take a few minutes.
```sh
stet release drafter.stet --lib c -o out
cc -O2 -iquote out hosts/c/yard.c hosts/c/simulated_hardware.c out/libdrafter.a -pthread -o out/yard
out/yard 6 2
```
The last one sorts 6 simulated lambs for a truck with 2 places. For each exit, it prints the tag, the
weight, how many animals went to which pen and why, and the new cutoff:
```text
   1001  36.1 kg  1 to paddock  below_cutoff     cutoff 36.1 kg
   1002  44.1 kg  1 to sale     selected         cutoff 44.1 kg
   1003  40.8 kg  1 to paddock  below_cutoff     cutoff 40.8 kg
   1004  42.3 kg  1 to sale     selected         no places left
   1005  38.1 kg  1 to paddock  marked_keep      no places left
   1006  39.7 kg  1 to paddock  truck_full       no places left
sale 2, paddock 4, check 0
```
`out/yard --weigh-first 6 2` weighs them all and then drafts. It ends by listing the lambs sold,
their total weight, and the roll's tags that no exit named.

## Call it from your yard
Start from [hosts/c/yard.c](hosts/c/yard.c), and put your own hardware behind
[hardware.h](hosts/c/hardware.h). out/drafter.h describes each type and function. Weights are in
grams, and times in microseconds.

1. Call `drafter_Director_new` with the mob's roll, the truck and a tuning. Begin with
   `drafter_default_tuning()`, and set `faint_below` and `clear_from` for your tag reader, and
   `missing_percent` for your muster (see below).
2. Pass each event to `drafter_Director_handle`, and set the gates as its answer says. Send every
   scale reading and tag read, both limit switches at every poll, and one `passed` for each animal
   that has gone through a pen's beam. Debounce the switches and the beams. A gate's switch has to
   say open each time that the gate is ordered open, or the work stops with `gate_not_opening`. If
   the sensors go quiet, send `tick`, since the library has no clock of its own.
3. When an answer has an alarm, show `drafter_Alarm_message`. Once the shepherd has dealt with it,
   send `resume`. But if `drafter_Director_pending` has an animal, ask whether it's in its pen, and
   send `confirm_exit` or `cancel_exit`. Canceling a sale that the beam saw makes that lamb a stray,
   and the crate then waits for `resume`. An alarm that something is overdue also ends by itself. A
   worse alarm can replace the one that's showing, and the answer's `strays` says how many animals
   have to come out of the sale pen. So show each change in either before you take a reply.
4. Free the director with `drafter_drop_Director`. Use it from one thread at a time.

No reading can stop the program. A value that's no case of its enum, or a time beyond ±2^60, aborts
it. [NOTES.md](NOTES.md) has the finer rules.

## Read the record
`drafter_Director_entry` gives one animal's entry, or none if its tag isn't on the roll.
`drafter_Director_entries` gives them all in the roll's order, in a list that you free with
`drafter_drop_EntryList`. An entry's `latest` has the verdict and the run of the latest counted exit
that named that tag, and in `head` the number of animals that it counted. With none, the animal either
never came or was never identified. Look for it in the check pen, but it may also have gone to the
paddock with another. `is_waiting` says whether this run still expects a lamb that an earlier one
turned away. `mark` is the animal's present mark, which may not be the one that its verdict went by.

If `head` is more than 1, the verdict's weight may be that of them all. So it goes toward no cutoff,
and that lamb doesn't wait until it has been turned away alone. It can still be sold when it comes.
Two that the beam counts as one are still recorded as one, and their weight can hold a place.

## Change a mark
`drafter_Director_set_mark` marks a roll animal to keep, withhold or for sale. The new mark counts
from then on, even if that animal is being weighed. Always check the result:
```c
drafter_NothingOrRefusal marked = drafter_Director_set_mark(&director, 1012, drafter_Mark_withhold);
if (marked.kind != drafter_NothingOrRefusal_ok) {
  // Nothing has changed. Show the shepherd why, from marked.failed.
}
```
| Refusal | Why | What to do |
|-|-|-|
| `not_on_roll` | The roll doesn't have that tag | Check the tag |
| `exit_pending` | That lamb has been released for sale | Send `stop` at once. When it's out of the sale pen, send `cancel_exit`, and mark it again |
| `already_sold` | That lamb has been counted into the sale pen | Take it out by hand. The record and the sale count still include it |

Setting the mark that an animal already has is always accepted. A waiting lamb that's marked keep or
withhold stops waiting at once, and the cutoff moves to suit. Marking a lamb for sale doesn't make it
wait in this run, and one whose entry says `marked_keep` or `marked_withhold` won't wait in the next.
It can still be sold when it comes. Run 1 expects more or fewer lambs to suit a new mark, unless an
exit has already named that animal.

## Weigh first, or top up a truck
Run 1 has to guess the weights that are still to come. In a later run, the places are held for the
heaviest of the lambs that were turned away, whatever order they come in. To weigh first:
1. Make the director with 0 places, and run the mob through. Nothing is sold.
2. Run the check pen through, so that those lambs have recorded weights too.
3. Call `drafter_Director_begin_run` with the truck's places, and run the paddock through.
4. If places are left, run the check pen through again. Go on doing so while a place is left and a
   lamb is waiting, up to three passes in all.

To top up a truck that any run left short, begin another with the truck's places in all, including
those that are filled. A lamb that's still waiting after the paddock and three passes of the check pen
would go on holding a place, so only then give up on it. It may be missing, or it may still be in the
check pen, if its tag was never read there:
```c
drafter_EntryList entries = drafter_Director_entries(&director);
for (size_t at = 0; at < entries.size; at++) {
  if (entries.data[at].is_waiting) drafter_Director_give_up(&director, entries.data[at].tag);
}
drafter_drop_EntryList(&entries);

// 190 are on the truck, so this run has 10 places to fill from the paddock.
drafter_IntOrRefusal run = drafter_Director_begin_run(&director, 200);
```
Check each result's `kind`. Both calls are refused while an exit is pending. A run is also refused with
fewer places than the sale count, and giving up if that tag isn't waiting. Go on sending events between
runs, or the crate halts with `scale_silent`.

**When to run the check pen through:**
- **Before you begin the run that drafts.** Places are held only for lambs that were weighed and
  turned away before then. If the truck has places left, first begin a run whose places are just the
  sale count, so that the check pen is only weighed.
- **Three times before you give up on a lamb.** One whose tag wasn't read is in there, and still
  waiting.
- **At once, for a heavy lamb that's sent there under its tag while you draft.** It has stopped
  waiting, so its place goes to a lighter lamb unless it comes back before the truck is full.

## Allow for missing lambs
A muster seldom brings in every lamb, and a place that's held for one that never comes stays empty.
So run 1's cutoff is worked out as if the roll had fewer lambs for sale, by `missing_percent` of
them, rounded down. That's a whole number from 0 to 100, and 2 by default. Later runs don't use it.

Set it to the largest share that your musters miss, and err on the high side. Too high a figure
makes the load a little lighter, but **the truck can still be short if more are missing** than it
allows for. Use 0 if the roll lists just the lambs that are in the yard. At 100, the first suitable
lambs are sold. With 600 lambs on the roll and 200 places, 100 simulated days gave these averages:

| `missing_percent` | Load under the best, with none missing | Empty places with 1% missing | With 3% | With 5% |
|-|-|-|-|-|
| 0 | 0.2% | 2 | 6 | 10 |
| 2 | 0.3% | 0 | 2 | 6 |
| 5 | 0.5% | 0 | 0 | 0 |
| 10 | 0.9% | 0 | 0 | 0 |

## Know its limits
**Nothing is saved.** After a restart, make a director with the places that are left, and a roll of
the animals that haven't been sorted. So before a restart, save each new mark and settle any pending
sale. Otherwise a withheld lamb can be sold, or the truck overfilled.

**Run 1 has to guess the weights to come,** unless it's only used to weigh.
- A light mob with only just enough suitable lambs often leaves run 1 short.
- Run 1 assumes that lambs don't come in order of weight. With 400 lambs of around 40 kg and 100
  places, the load is about 20% under the best if the lightest come first. If the heaviest do, it's
  about a third under, with places left empty.
- Beginning a run early, as you might to change the truck's places, ends run 1's learning and costs
  load.

**Some faults aren't reported.**
- An alarm that's outranked during a halt is never shown, even `sold_tag_in_crate`.
- A weight that didn't match the recorded one is believed the second time that the lamb comes
  through.
- Mud within `empty_weight` is weighed with the lamb.
- A dead tag reader raises no alarm, and every animal goes to the check pen. A scale that's stuck at
  0 raises none either, and the entry stays open.

**The sensors can hide what the sheep and the gates are doing.**
- A gate takes time to shut, so an animal can still get out after an alarm.
- A faulty limit switch can still leave both gates open with no alarm. One that has said open is
  believed as soon as it says shut, even if its gate is still moving or is held ajar. One that's
  stuck at "shut" is believed at the start and after each reply, until its gate is next ordered
  open, and it hides a gate that opens by itself. So see that both gates are shut before you reply.
- A second lamb gets past if its tag is read faintly or not at all, their steady weight suits the
  first, and it leaves either ahead of the first or close behind. It then raises an alarm, unless
  the two go through the beam as one.
- An untagged lamb can be sold as the one behind, if that one's tag reads clearly and their weights
  are alike. A faint read of that tag prevents this only between the entry shutting and the release.
  An alarm is raised when the tag's owner is identified in the crate.

Giving each animal's `last_weight` makes the last two less likely.

## What's proved
These rules of the [brief](SPEC.md) are proved for every sequence of events and calls, with any
tuning that's accepted.
- **A marked animal is never sent to the sale pen.** That gate is ordered open only for a roll tag
  that's marked for sale, and hasn't been sold already.
- **Nor is an animal of uncertain identity.** Its tag has to be read clearly twice, and never
  faintly, in the shut crate, with any other tag faint and no pair on the scale. If a tag or the
  scale shows a second animal before the lamb is counted, the gates are ordered shut, and only the
  shepherd can confirm the sale.
- **The entry and the exit are never ordered open together.** One is ordered open only while the
  other's switch says shut. If that gate has been ordered open, its switch has to have said open
  first, unless the shepherd has replied to an alarm.
- **A pen's count changes only on a confirmed exit.** That takes a beam at the right pen and no
  other, a scale that has been empty for `clear_time` and both gates shut, or else the shepherd's
  word during an alarm.
- **The sale places are never oversubscribed.** The sale gate opens only with a place free, and no
  gate opens again until that lamb is counted or its exit is canceled.

These are proved too:
- **Weights.** A lamb is sold at a steady weight that the scale has just shown, within the buyer's
  limits and near any last weight. One that stands still in a weighing has a steady weight, if the
  readings are in order of time.
- **Cutoff.** No lamb is sold below the cutoff, going by its recorded weight if it's waiting. None
  goes to the paddock unless it's marked, unsuitable or below the cutoff, or the truck is full. An
  event moves the cutoff only by a counted exit, and not that of one marked animal. In run 1, it's
  the buyer's bottom weight while a place is left and there's room for all the lambs that are still
  expected.
- **Later runs.** As one begins, the lambs that wait are those for sale that were turned away alone
  for want of a place, and not given up on. With n places left, the cutoff is the nth heaviest of
  their recorded weights, or the buyer's bottom weight if fewer are waiting. No sale takes the place
  of a heavier waiting lamb.
- **Record.** Each entry has the latest counted exit that named its tag. The record shows as sold
  just the lambs that were counted as sold, and their entries never change.
- **New marks, new runs and giving up.** Each is refused just when this page says so, and a refusal
  changes nothing. None of them touches the counts, the gates or an alarm.
- **Empty crate.** A shut entry is ordered open only after the scale has read empty for
  `clear_time`, and no animal is released while it reads empty.
- **Strays and halts.** Every animal that the sale beam sees is counted as sold or reported as a
  stray before a gate is next ordered open. `stop` orders the gates shut, and only the shepherd's
  reply ends a halt or clears the strays.
- **Overdue alarms.** A gate that isn't seen to open in time raises `gate_not_opening`, unless the
  crate is halted. `gate_jammed`, `animal_not_leaving` and `exit_not_seen` show only if the sensors
  say so.

The exact claims are in [drafter.stet](drafter.stet), in terms that [witness.stet](witness.stet) and
[record.stet](record.stet) define, and in [weighing.stet](weighing.stet). A released drafter.h lists
them too. They're about the Stet source's orders and events, and not about real gates or the C that
calls it. They take the shepherd's replies as true. They don't say that any animal is ever released,
or that one goes to the check pen only for a good reason.

A few things are checked as it runs instead: that the enums and times from C are in range, that
fewer than 2^56 animals are counted or runs begun, and that new marks leave the number for sale from
0 to 2^56.

## What's only tested
- Animals keep moving, or else an alarm is raised. An empty race behind an open entry raises none.
- Each weighing starts and ends when it should, and is given every reading in between. A lamb is
  released as soon as it has a steady weight and a tag.
- Doubtful animals are reweighed, a jolt isn't taken for a pair, and the other alarms are raised
  when they should be, including the one for a sold tag that turns up again.
- Verdicts and refusals give the right reasons, the right tunings and trucks are accepted, and the C
  example works.
- Changing marks before any animal has come is like a roll that had them. That's proved only for
  changes before the first event or other call. `missing_percent` acts just as a shorter roll would.
- Weighing first gives exactly the best load when the weights don't change.
- Run 1's cutoff is a good one. On mobs of 400 to 600 in random order, with none missing, the tests'
  trucks of 40 to 250 places are all full. They're within 2% of the best load in hindsight at the
  default `missing_percent`, and within 1.5% at 0. The default also fills them with up to 2% of 600
  missing. A truck with only a few places can be further off.

To check it all, run `stet prove --thorough` and then `stet test --thorough --scripts`.
