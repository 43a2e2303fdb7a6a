# Notes

## Open questions
- **Should a steady weight be kept until the tag reads?** Rule 16 is taken to be about a weighing's
  latest readings. So a lamb that stands still while its tag is unread, and is restless again by the
  time it's identified, has to stand still once more, and may go to the check pen as
  `no_steady_weight`. Keeping the earlier weight would mean selling on one that the scale no longer
  shows.

## Rules that always hold
1. An animal marked to keep or withhold never goes to the sale pen.
2. An animal of uncertain identity never goes to the sale pen.
3. The entry and the exit are never open together.
4. A pen's count changes only when an exit is confirmed.
5. No more lambs are sold than the truck has places.
6. The truck is filled with the heaviest suitable lambs, as nearly as can be done without seeing
   the rest of the mob first.
7. Every animal that the sale beam sees is either counted as sold or reported as a stray, before any
   gate is next ordered open.
8. Only the shepherd's reply ends a halt or lowers the number of strays.
9. `missing_percent` affects only the cutoff. No value of it oversells the truck, or sells a marked,
   doubtful or unsuitable animal.
10. The record shows as sold exactly the lambs that were counted into the sale pen, as many as the
    sale count, and a sold entry never changes.
11. In a later run, no lamb is sold by taking a place that a heavier waiting lamb needs.
12. However many runs are begun, no marked, doubtful or unsuitable animal is sold, and the truck is
    never oversold.
13. Changing marks before any animal has come gives just the same day as a roll that had those marks
    from the start.
14. Changing one animal's mark changes no other animal's entry, and no pen's count.
15. Once a gate is ordered open, the other stays shut until the first has reported open and then
    shut, or the shepherd replies.
16. A lamb that stands still for long enough in one weighing has a steady weight.
17. An exit that counted several animals never holds a place.

## Other rules
The owner has settled these:
- **Signal strengths.** Each read comes with one. Only a tag inside the crate reads clearly, and only
  one outside reads faintly, so one that reads both ways in the shut crate identifies nobody. If
  lambs' own tags read under `faint_below`, they go to the check pen as `tag_from_behind`, and it
  needs lowering.
- **The three pens** are *sale*, *paddock* (kept, withheld or not wanted) and *check* (somebody has
  to look at it).
- **An exit is confirmed** by a beam across the pen's mouth, together with an empty scale and a shut
  exit. If those fail, the shepherd says where the animal went.
- **A gate that was ordered open** isn't known to be shut until its switch has said open, and then
  shut. Until then no gate is newly ordered open, and nothing is weighed or counted. The shepherd's
  reply to any alarm has the switches believed afresh.
- **A switch that hasn't said open** `patience` after its gate was ordered open raises
  `gate_not_opening`, even if the gate has since been ordered shut. That ends by itself if the switch
  says open. It shows in place of the other overdue alarms, but never in place of a halt.
- **A steady weight** is there whenever a weighing's latest readings, three or more, span
  `settle_time` and lie within `steady_band`, whatever came before them. It's midway between the
  highest and the lowest of the longest such stretch. Each weighing starts afresh.
- **A pair** is a scale that has been over `max_single_weight` for `settle_time` in all since the
  entry was ordered shut, steady or not. Only the time between two such readings in a row counts. A
  heavy lamb that keeps jumping may go to the check pen, which is the safer mistake.
- **A lamb is clear of the scale at the beam.** So a sale halts if the scale then holds an animal for
  `settle_time` in all, since that may be the second of a small pair. A beam so near the crate that
  a lamb can stand in both would halt good sales.
- **The shepherd is believed once they've been told.** The reply that ends a halt is taken to mean
  that every stray is out of the sale pen.
- **Run 1 takes it that lambs don't come in order of weight.** With 400 lambs of around 40 kg and 100
  places, its load is about 20% under the best if the lightest come first. If the heaviest do, it's
  about a third under, with places left empty. Weighing first avoids that.
- **The counts are of exits,** so an animal that's run through again is counted again. Within run 1,
  the cutoff also takes it for a new lamb.
- **An entry** in the record has the verdict, the run and the number of animals of the latest counted
  exit that named its tag, and the animal's present mark. A canceled exit, or one with no tag, changes
  no entry.
- **The next run** is given the truck's places in all. It's refused while an exit is pending, or with
  fewer places than the sale count. The counts, the record, the gates and any alarm carry on.
- **The waiting lambs** are those that are for sale, and whose entries say `below_cutoff` or
  `truck_full` and one animal, as a run begins. One stops waiting when an exit that names it is
  counted, into any pen, or it's marked keep or withhold. If it's turned away again alone, or marked
  for sale again, it waits from the next run.
- **The weight of an exit that counts several animals** goes toward no cutoff, in any run. Its verdict
  stays as it was, and the lamb that it names can still be sold when it comes.
- **The cutoff after run 1,** with n places left, is the nth heaviest recorded weight among the
  waiting lambs, or the buyer's bottom weight if fewer are waiting.
- **A waiting lamb is held to the cutoff by its recorded weight,** since lambs empty out in the yards.
  Everything else uses its new weight, which is a `weight_mismatch` if it's more than
  `max_weight_change` from the recorded one. Any other animal is held to the cutoff by its new weight.
- **A lamb that's given up on** keeps its verdict, and doesn't wait in any run until it has been
  turned away again alone. Giving up is refused while an exit is pending, or if that tag isn't waiting.
- **A new mark** counts from then on, in this run and later ones, even for an animal that's being
  weighed. A tag that isn't on the roll is refused. Setting the mark that an animal already has is
  accepted, and changes nothing.
- **Nothing takes a counted lamb back off the truck.** Keeping or withholding a lamb is refused if
  it's sold, or released for sale and not yet counted.
- **The number of lambs for sale,** which run 1's cutoff depends on, follows a new mark only if no
  exit has named that animal yet. `missing_percent` is then taken off the new number.

The rest:
- The roll lists just the mob in the race. Only its marks can change while it's sorted.
- An animal that has been released to the paddock or the check pen can be given any mark, and keeps
  its verdict. Run 1's cutoff goes by the mark that it has when its exit is counted.
- A lamb that was given up on stays so, however its mark changes.
- Run 1's cutoff is worked out as if the roll had fewer lambs for sale, by `missing_percent` of them,
  rounded down. Any that come after that many are sold if they're suitable and a place is left.
- While the places are few and hardly any lambs have been seen, run 1's cutoff is the buyer's top
  weight. When there's a risk of an empty place, it's the buyer's bottom weight.
- A run can begin with an animal in the crate that hasn't been released. It's sorted in the new run.
- Of two lambs that tie at the cutoff for one place, the first to come is sold, even if only the other
  is waiting.
- A missing or unclear tag, an unsteady weight, or a weight far from the animal's last is tried
  again, up to `max_weighings` times. Two tags, or the weight of two animals, is never tried again.
- Doubt comes before a mark, so a ewe that's over `max_single_weight` goes to the check pen.
- Run 1's cutoff takes any animal that wasn't identified as marked for a lamb that's for sale.
- While the entry is open, a tag counts only if it's read with something on the scale, and it's
  forgotten if the scale empties. So the lamb behind can send one to the check pen by putting its
  head in at any time after that one has stepped on.
- If an animal backs out before the entry shuts, the entry opens again, and the tags and weights
  so far are forgotten.
- An animal that's found in the crate at the start, or after the shepherd's reply, goes to the check
  pen unweighed.
- One release counts up to four animals into the paddock or the check pen, and just one into the
  sale pen. Any other beam halts the crate and counts nothing, so the shepherd takes that animal out.
- Another tag, the weight of two animals, or an animal that's left behind halts the crate at any time
  from a lamb's release for sale until it's counted. The shepherd then checks the sale pen, and can
  still confirm that the right lamb went.
- A tag that was sold halts the crate as soon as it's identified there again.
- A halt shows its first alarm, unless a later one is about the sale pen. A stray in the sale pen
  shows over all the others.
- The number of strays is the total for the halt. It doesn't fall as the shepherd takes them out.
- Canceling a sale that the beam saw makes a stray during any alarm, even `animal_came_back`, when
  the lamb may be back in the crate. Its place is freed, and it can be run through again and sold.
- `confirm_exit` counts the animals that the beam saw, or one if it saw none.
- The shepherd's replies are ignored unless the previous answer had an alarm.
- After a reply, a switch that wasn't being believed is believed from its next report. A reply that's
  ignored changes nothing.
- Nothing is saved. After a restart, make a director with the places that are left, and a roll of the
  animals that haven't been sorted.
