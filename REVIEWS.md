# Reviews

## 2027-01-09, at 20b4852
Two small bugs were found, both in jobs that are only tested. Neither sells a wrong animal. No fault
was found in the marks, the record or later runs. The tuning below is the default, the scale reads
every 100 ms, and the buyer takes 34 to 55 kg.

### Bugs
1. **A lamb that stood still can go to the check pen as `no_steady_weight`.**
   - Input: a lamb for sale, with a place free, is shut in and its tag is read clearly twice. The
     scale then reads 44.0 kg once, 45.0 five times and 45.1 five times. After that the lamb is
     restless, and it reads 42 and 48 by turns.
   - Right answer: it's sold, at about 45.05 kg. Ten readings in a row, over 900 ms of one weighing,
     were within 100 g. The tuning asks for 600 ms within 1 kg, and README.md said that a steady
     weight is found when there is one.
   - What it did: it weighed three times, and sent the lamb to the check pen. With 42.0 as the first
     reading, the same lamb is sold. In a drafting run, this gave a waiting 45 kg lamb's only place
     to one of 36 kg.
   - How often: with normal noise of 500 g on each reading, 133 of 10,000 lambs got
     `no_steady_weight`, and 108 of those had been steady for long enough within one weighing. At
     700 g, it was 1,059 of 2,905. At 300 g there were none.
2. **An entry gate that won't open stops the work with no alarm.**
   - Input: the crate is empty and the answer is `entry_open`. At every poll for an hour, the scale
     reads 0 and both switches say shut.
   - Right answer: an alarm after `patience`, which is "how long to wait for a gate or an animal
     before calling the shepherd". README.md said that animals keep moving or else an alarm is raised.
     The switch tells this apart from an empty race.
   - What it did: it answered `entry_open` with no alarm throughout. With the simulated yard's entry
     held shut, `yard 24 6` prints no alarm, and the simulation gives up with "the crate has stalled".

### For the owner to decide
Each of these was seen. They look deliberate, or are named as gaps, but could hurt.
1. **A limit switch that's stuck at "shut" is believed,** even after an animal has gone through that
   gate. With the simulated yard's exit switch stuck, the entry opened after the first lamb while the
   exit was still closing, with no alarm. Should a switch that never says "open" halt the crate?
2. **A restart forgets the marks that were set.** Lamb 2 was marked withhold, a new director was made
   from the morning's roll, and lamb 2 was sold. NOTES.md's advice on restarting doesn't say that the
   caller has to save each new mark.
3. **A refused mark leaves no trace.** Withholding a lamb that's been released for sale is refused,
   and the sale gate stays open with no alarm unless the caller sends `stop`. Once it's counted, its
   entry stays sold and for sale even if it's taken out by hand. The truck then leaves one short,
   unless a run is begun with one place more than it has. See the open question in NOTES.md.
4. **The sensors can hide a marked animal.** An untagged animal was sold as the lamb behind, whose tag
   read clearly in the shut crate. That tag had read faintly before the entry shut, and did again
   with the sale gate open. The alarm came only when its owner was identified. A withheld lamb whose
   tag read only faintly was sold with another, at 52 kg together, with no alarm, when the two broke
   the beam as one. Neither roll had last weights.
5. **A heavy waiting lamb loses its place by one bad weighing.** One of 54 kg came in with another,
   and went to the check pen under its tag. One of 40 kg took the last place before it came back.

### What was tried
All of it was from C, against a library from `stet build`.
- 200,000 short days of random events, marks, runs and giving up, with wild weights and a clock that
  jumps. There was no panic, no marked animal was released for sale, and every mark's refusal gave
  the right reason. Valgrind found nothing in 300 of them.
- Weighing first with 100,000 lambs: all tied, in order either way, at random, and with huge or
  evenly spaced tags, withholding every seventh between runs. Each load was exactly the best, and
  each run took under 0.3 s.
- Run 1 with 600 lambs and 200 places, with many ties, half too light, or marks changed during the
  run. No place was left empty in 1,400 days, and each kind averaged within 1.2% of the best. Sorted
  mobs cost about what NOTES.md says.
- The example yard at every size from 1 to 700, with and without `--weigh-first`.
- README.md's advice on each refused mark, a lamb that turns back, times of ±2^60, and passing a
  director from one thread to another.

## 2027-01-09, second review, at 4865968
This one looked where the first didn't, with the same tuning, scale and buyer. It found two more
small bugs. Each puts a lighter lamb on the truck after weighing first, and neither sells a marked
or doubtful animal. The code hasn't changed, so the first review's findings still stand.

### Bugs
1. **The example yard gives up on lambs that are standing in the check pen.**
   - Input: `yard --weigh-first 19 6`. No lamb is missing. Lamb 1002 is recorded at 44.1 kg, the
     second heaviest for sale. In run 2 it pushes in with another, and does so again when the check
     pen is run through.
   - Right answer: 1002 is sold. Its tag reads, a place is held for it, and the yard has just counted
     it into the check pen. README.md says to run that pen through before giving up, since a lamb
     whose tag wasn't read is in there, and to give up on a lamb because "it's missing".
   - What it did: it printed "gave up on 1002", ran the paddock through first, and sold 1004 at
     42.3 kg in its place. README.md's steps do the same, since they call a lamb missing after one
     pass of the check pen.
   - How often: with 6 to 700 head and a third as many places, it gave up on a lamb at 130 of the 695
     sizes. The simulated yard never has one missing.
2. **A pair's weight is recorded as one lamb's, though the director counted two, and holds a place.**
   - Input: lambs 1 to 4 are for sale, with no last weights, and are weighed with 0 places. Lambs 1
     and 2, of 26 kg each, come in together, and only tag 1 is read before the exit opens. Tag 2 is
     then read clearly twice, one lamb passes the paddock beam, the scale holds 26 kg for a second,
     and the other passes. Lambs 3 and 4 weigh 45 and 36 kg. Run 2 has one place, and they come
     singly, in the order 3, 1, 2, 4.
   - Right answer: lamb 3 is sold. SPEC.md has the library notice two lambs in the crate, and it had
     three signs of them before it counted the exit. With tag 2 read before the exit opens, lamb 3
     is sold.
   - What it did: it reported the exit with `head` 2 and no alarm, and recorded lamb 1 as `truck_full`
     at 52 kg. Run 2's cutoff was 52 kg, so lamb 3 was `below_cutoff`. Lamb 1 was a `weight_mismatch`,
     and the place went to lamb 4, at 36 kg. Lamb 2 also ended run 1 in the paddock with no exit in its
     entry, and README.md says to look for such a lamb in the check pen.

### For the owner to decide
Each of these was seen, and none is in the first review.
1. **Run 1 often leaves places empty when a light mob has only just enough suitable lambs.** With 600
   lambs of 30 ± 4 kg in random order, none missing, and 100 places, it turned away a suitable lamb
   and then left its place empty on 400 of 1,000 days. The worst day lost 16 places. Selling the first
   suitable lambs gave 1.1% more load on the same days. NOTES.md says that the cutoff is the bottom
   weight "when there's a risk of an empty place". No place was lost with mobs of 40 ± 4 kg.
2. **A restart during a sale can overfill the truck.** The last place's lamb had passed the beam but
   wasn't counted, so its entry had no exit and the sale count was 0. A new director with "the places
   that are left" sold another. NOTES.md's advice doesn't mention a pending exit.
3. **An alarm that's outranked is never shown.** A sold tag was identified in the crate while a stray
   was being reported. After `resume`, that lamb went to the check pen with no tag and no
   `sold_tag_in_crate`, so nobody is told to look for a stranger on the truck. A stray into the paddock
   during `stop` is never reported either.
4. **A doubtful weight is believed the second time.** A waiting lamb that was recorded at 36 kg came at
   54, and was a `weight_mismatch`. Run through again at 54, it was sold. One that was recorded as
   `too_light` at 26 kg was sold at 52 in run 2, which is what a hidden pair would weigh. Neither had a
   last weight.
5. **Mud is weighed with the lamb.** The empty crate read 2.9 kg, and a lamb of 31.2 kg was sold as
   34.1. With 3.05 ± 0.1 kg left after an exit, the work stopped and `scale_not_clear` came on 104
   times in a minute. NOTES.md says that a reply is ignored whenever it's off.
6. **A dead tag reader, or a scale that's stuck at 0, raises no alarm.** With no reads, all 600 lambs
   went to the check pen. With the scale at 0, the entry stayed open for an hour while two tags read
   clearly.
7. **Changing the truck's places early in run 1 costs load.** The only way is `begin_run`, which stops
   learning the weights. Going from 199 to 200 places after 10 of 600 lambs left the load 8% under the
   best, against 0.3% without the change.

### What was tried
All of it was from C, against libraries from `stet build` and `stet release`.
- 16,000 days of 60 lambs in a yard with lagging gates and scale, polled 2 to 50 times a second, with
  each poll's events shuffled and half the tunings random. Lambs pushed in, backed out, balked,
  dawdled before the beam and turned back, and a truthful shepherd answered each alarm and pressed
  stop at random. The sale pen always matched the record and the count, no marked lamb stayed in it,
  both gates were never open, and the work never stalled.
- Run 1 with mobs averaging 27 to 60 kg and 1 to 590 places, small mobs, and a mob that's half ewes.
- The example yard's `--weigh-first` loads, against its lambs' true weights.
- README.md's build commands, sample output and table for `missing_percent`, which all held.
- An empty roll, tags of 0 and 2^64 - 1, the most places, 2 million faint tags in one halt, giving up
  on a mob of 200,000, and a thread with a stack of 128 KB.
