# Reviews

## 2027-01-09, at 20b4852
Two small bugs were found, both in jobs that are only tested. Neither sells a wrong animal. No fault
was found in the marks, the record or later runs. The tuning below is the default, the scale reads
every 100 ms, and the buyer takes 34 to 55 kg.

### Bugs
1. **A lamb that stood still can go to the check pen as `no_steady_weight`.**
   - Input: a lamb for sale, with a place free, is shut in and its tag is read clearly twice. The
     scale then reads 44.0 kg once, 45.0 five times and 45.1 five times. After that the lamb is
     restless, and it reads 42 and 48 by turns.
   - Right answer: it's sold, at about 45.05 kg. Ten readings in a row, over 900 ms of one weighing,
     were within 100 g. The tuning asks for 600 ms within 1 kg, and README.md said that a steady
     weight is found when there is one.
   - What it did: it weighed three times, and sent the lamb to the check pen. With 42.0 as the first
     reading, the same lamb is sold. In a drafting run, this gave a waiting 45 kg lamb's only place
     to one of 36 kg.
   - How often: with normal noise of 500 g on each reading, 133 of 10,000 lambs got
     `no_steady_weight`, and 108 of those had been steady for long enough within one weighing. At
     700 g, it was 1,059 of 2,905. At 300 g there were none.
2. **An entry gate that won't open stops the work with no alarm.**
   - Input: the crate is empty and the answer is `entry_open`. At every poll for an hour, the scale
     reads 0 and both switches say shut.
   - Right answer: an alarm after `patience`, which is "how long to wait for a gate or an animal
     before calling the shepherd". README.md said that animals keep moving or else an alarm is raised.
     The switch tells this apart from an empty race.
   - What it did: it answered `entry_open` with no alarm throughout. With the simulated yard's entry
     held shut, `yard 24 6` prints no alarm, and the simulation gives up with "the crate has stalled".

### For the owner to decide
Each of these was seen. They look deliberate, or are named as gaps, but could hurt.
1. **A limit switch that's stuck at "shut" is believed,** even after an animal has gone through that
   gate. With the simulated yard's exit switch stuck, the entry opened after the first lamb while the
   exit was still closing, with no alarm. Should a switch that never says "open" halt the crate?
2. **A restart forgets the marks that were set.** Lamb 2 was marked withhold, a new director was made
   from the morning's roll, and lamb 2 was sold. NOTES.md's advice on restarting doesn't say that the
   caller has to save each new mark.
3. **A refused mark leaves no trace.** Withholding a lamb that's been released for sale is refused,
   and the sale gate stays open with no alarm unless the caller sends `stop`. Once it's counted, its
   entry stays sold and for sale even if it's taken out by hand. The truck then leaves one short,
   unless a run is begun with one place more than it has. See the open question in NOTES.md.
4. **The sensors can hide a marked animal.** An untagged animal was sold as the lamb behind, whose tag
   read clearly in the shut crate. That tag had read faintly before the entry shut, and did again
   with the sale gate open. The alarm came only when its owner was identified. A withheld lamb whose
   tag read only faintly was sold with another, at 52 kg together, with no alarm, when the two broke
   the beam as one. Neither roll had last weights.
5. **A heavy waiting lamb loses its place by one bad weighing.** One of 54 kg came in with another,
   and went to the check pen under its tag. One of 40 kg took the last place before it came back.

### What was tried
All of it was from C, against a library from `stet build`.
- 200,000 short days of random events, marks, runs and giving up, with wild weights and a clock that
  jumps. There was no panic, no marked animal was released for sale, and every mark's refusal gave
  the right reason. Valgrind found nothing in 300 of them.
- Weighing first with 100,000 lambs: all tied, in order either way, at random, and with huge or
  evenly spaced tags, withholding every seventh between runs. Each load was exactly the best, and
  each run took under 0.3 s.
- Run 1 with 600 lambs and 200 places, with many ties, half too light, or marks changed during the
  run. No place was left empty in 1,400 days, and each kind averaged within 1.2% of the best. Sorted
  mobs cost about what NOTES.md says.
- The example yard at every size from 1 to 700, with and without `--weigh-first`.
- README.md's advice on each refused mark, a lamb that turns back, times of ±2^60, and passing a
  director from one thread to another.
