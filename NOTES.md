# Notes

## Rules that always hold
These hold however many runs are begun, and at any `missing_percent`, which affects only the cutoff.
1. An animal that's marked to keep or withhold, or that doesn't suit the buyer, never goes to the
   sale pen.
2. An animal of uncertain identity never goes to the sale pen.
3. The entry and the exit are never open together. Once one is ordered open, the other stays shut
   until the first has reported open and then shut, or the shepherd replies.
4. A pen's count changes only when an exit is confirmed.
5. No more lambs are sold than the truck has places.
6. The truck is filled with the heaviest suitable lambs. Run 1 does that as nearly as it can without
   seeing the rest of the mob, and in a later run no lamb takes a place that a heavier waiting lamb
   needs. An exit that counted several animals never holds a place.
7. Every animal that the sale beam sees is either counted as sold or reported as a stray, before any
   gate is next ordered open.
8. Only the shepherd's reply ends a halt or lowers the number of strays.
9. The record shows as sold exactly the lambs that were counted into the sale pen, as many as the
   sale count, and a sold entry never changes.
10. Changing one animal's mark changes no other animal's entry, and no pen's count. Changing marks
    before any animal has come gives just the same day as a roll that had them from the start.
11. A lamb that stands still for long enough in one weighing has a steady weight.

## Other rules

### Tags
- The roll lists just the mob in the race. Only its marks can change while it's sorted.
- Only a tag inside the crate reads clearly, and only one outside reads faintly, so one that reads
  both ways in the shut crate identifies nobody. If lambs' own tags read under `faint_below`, they go
  to the check pen as `tag_from_behind`, and it needs lowering.
- While the entry is open, a tag counts only if it's read with something on the scale, and it's
  forgotten if the scale empties. So the lamb behind can send one to the check pen by putting its
  head in at any time after that one has stepped on.
- A tag that was sold halts the crate as soon as it's identified there again.

### Weighing
- A weighing has a steady weight whenever its latest readings, three or more, span `settle_time` and
  lie within `steady_band`, whatever came before them. It's midway between the highest and the lowest
  of the longest such stretch. Each weighing starts afresh.
- A steady weight isn't kept until the tag reads. A lamb that's restless again by the time it's
  identified has to stand still once more, or it goes to the check pen as `no_steady_weight`.
- A pair is a scale that has been over `max_single_weight` for `settle_time` in all since the entry
  was ordered shut, steady or not. Only the time between two such readings in a row counts. A heavy
  lamb that keeps jumping may go to the check pen, which is the safer mistake.
- A missing or unclear tag, an unsteady weight, or a weight far from the animal's last is tried
  again, up to `max_weighings` times. Two tags, or the weight of two animals, is never tried again.
- Doubt comes before a mark, so a ewe that's over `max_single_weight` goes to the check pen.
- If an animal backs out before the entry shuts, the entry opens again, and the tags and weights
  so far are forgotten.
- An animal that's found in the crate at the start, or after the shepherd's reply, goes to the check
  pen unweighed.

### Gates and exits
- Nothing is weighed or counted by the sensors until both gates are known to be shut. After a reply,
  a switch that wasn't being believed is believed from its next report.
- A switch that hasn't said open `patience` after its gate was ordered open raises `gate_not_opening`,
  even if the gate has since been ordered shut. That ends by itself if the switch says open. It shows
  in place of the other overdue alarms, but never in place of a halt.
- One release counts up to four animals into the paddock or the check pen, and just one into the
  sale pen. Any other beam halts the crate and counts nothing, so the shepherd takes that animal out.
  `confirm_exit` counts the animals that the beam saw, or one if it saw none.
- The counts are of exits, so an animal that's run through again is counted again.
- Another tag, a pair, or an animal that's left behind halts the crate at any time from a lamb's
  release for sale until it's counted. The shepherd then checks the sale pen, and can still confirm
  that the right lamb went.
- A lamb is taken to be clear of the scale at the beam. So an animal is left behind if the scale then
  holds one for `settle_time` in all, since that may be the second of a small pair. A beam so near
  the crate that a lamb can stand in both would halt good sales.

### Halts and replies
- A halt shows its first alarm, unless a later one is about the sale pen. A stray in the sale pen
  shows over all the others.
- A reply is ignored, and changes nothing, unless the previous answer had an alarm and it's the reply
  that fits.
- The number of strays is the total for the halt, and doesn't fall as the shepherd takes them out.
  The reply that ends the halt is taken to mean that they're all out of the sale pen.
- Canceling a sale that the beam saw makes a stray during any alarm, even `animal_came_back`, when
  the lamb may be back in the crate. Its place is freed, and it can be run through again and sold.

### Run 1's cutoff
- It's the buyer's bottom weight when there's room for all the lambs that are still expected, so any
  suitable lamb that comes after that many is sold if a place is left.
- It also drops to the bottom weight when the lambs so far suggest that too few suitable ones are to
  come. That's only an estimate, and can come too late to fill the truck.
- While the places are few and hardly any lambs have been seen, it's the buyer's top weight.
- It takes any animal that wasn't identified as marked for a lamb that's for sale, and one that's run
  through again for a new lamb.
- An animal that has been released to the paddock or the check pen can be given any mark, and keeps
  its verdict. The cutoff goes by the mark that it has when its exit is counted.
- When a new mark changes the number of lambs for sale, `missing_percent` is taken off the new number.

### Later runs
- The counts, the record, the gates and any alarm carry on into a new run. An animal that's in the
  crate and hasn't been released is sorted in the new run.
- The waiting lambs are those that are for sale, and whose entries say `below_cutoff` or `truck_full`
  and one animal, as a run begins. One stops waiting when an exit that names it is counted, into any
  pen. If it's turned away again alone, or marked for sale again, it waits from the next run.
- A waiting lamb is held to the cutoff by its recorded weight, since lambs empty out in the yards.
  Everything else uses its new weight, which is a `weight_mismatch` if it's more than
  `max_weight_change` from the recorded one. Any other animal is held to the cutoff by its new weight.
- Of two lambs that tie at the cutoff for one place, the first to come is sold, even if only the other
  is waiting.
- A lamb that's given up on keeps its verdict. However its mark changes, it doesn't wait in any run
  until it has been turned away again alone.
