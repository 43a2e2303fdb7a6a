// An animal's mark can change during the day.

import ./bench { Bench, entry_of, lambs_for_sale }
import /crate { Counts }
import /record { Entry }
import /roll { Animal, Mark }
import /tags { Tag }
import /tuning { Grams, Tuning }
import /verdict { Reason }

test "animals are sorted by their new marks" {
  var roll = lambs_for_sale(3)
  (roll[1].mark, roll[2].mark) = (:withhold, :keep)
  var bench = Bench.ready(roll, 3)
  bench.director.set_mark(1, :withhold)
  bench.director.set_mark(2, :for_sale)
  bench.director.set_mark(3, :keep)
  expect bench.director.set_mark(99, each(Mark.all)) fails :not_on_roll
  expect bench.director.entries() == [
    Entry { tag: 1, mark: :withhold },
    Entry { tag: 2, mark: :for_sale },
    Entry { tag: 3, mark: :keep },
  ]
  expect bench.sort_all([45_000, 45_000, 45_000]) == [:marked_withhold, :selected, :marked_keep]
}

test "a mark can change while its lamb is being weighed, or during a halt" {
  var bench = Bench.ready(lambs_for_sale(1), 1)
  bench.shut_in(45_000)
  bench.read_twice(1)
  bench.hold(45_000, 300ms)
  bench.director.set_mark(1, :keep)
  bench.hold(45_000, 400ms)
  expect bench.gates() == :exit_open(:paddock)
  bench.leave(:paddock)

  bench.send(:stop)
  bench.director.set_mark(1, :for_sale)
  expect bench.director.entry(1) == entry_of(1, :marked_keep, 45_000)
  bench.send(:tick)
  expect bench.alarm() == :stopped

  bench.send(:resume)
  bench = bench.started()
  expect bench.sort(1, 45_000) == :selected
}

test "a lamb that's released for sale can be marked only once its exit is canceled" {
  var bench = Bench.ready(lambs_for_sale(2), 2)
  mark = each(Mark.keep, Mark.withhold)
  bench.weigh(1, 45_000)
  if each(false, true) { bench.send(:passed(:sale)) }
  for _ in 0..2 {
    expect bench.director.set_mark(1, mark) fails :exit_pending
    expect bench.director.entry(1)?.mark == :for_sale
    bench.director.set_mark(1, :for_sale)
    bench.send(:stop)
  }

  bench.send(:cancel_exit)
  bench.director.set_mark(1, mark)
  expect bench.director.entry(1) == Entry { tag: 1, mark } and bench.director.counts() == Counts {}
}

test "another animal can be marked while a sale is pending" {
  var bench = Bench.ready(lambs_for_sale(2), 2)
  bench.weigh(1, 45_000)
  bench.director.set_mark(2, :keep)
  bench.leave(:sale)
  expect bench.director.entries() == [entry_of(1, :selected, 45_000), Entry { tag: 2, mark: :keep }]
}

test "an animal that's released to another pen can be marked, and keeps its verdict" {
  (was, weight, reason): (Mark, Grams, Reason) = each(
    (Mark.for_sale, Grams(45_000), Reason.truck_full),
    (Mark.for_sale, Grams(70_000), Reason.weight_of_two),
    (Mark.withhold, Grams(45_000), Reason.marked_withhold),
  )
  var bench = Bench.ready([Animal { tag: 1, mark: was }], 0)
  mark = each(Mark.all)
  bench.weigh(1, weight)
  bench.director.set_mark(1, mark)
  bench.leave(reason.pen)
  expect bench.director.entry(1) == entry_of(1, reason, weight, mark)
}

test "a lamb that's sold stays for sale" {
  var bench = Bench.ready(lambs_for_sale(1), 1)
  _ = bench.sort(1, 45_000)
  if each(false, true) { _ = bench.director.begin_run(2) }
  expect bench.director.set_mark(1, each(Mark.keep, Mark.withhold)) fails :already_sold
  bench.director.set_mark(1, :for_sale)
  expect bench.director.entry(1) == entry_of(1, :selected, 45_000)
}

// Weighs four lambs, of which lamb 2 has this mark, and begins run 2 with two places.
fn four_in_run_2(mark: Mark = :for_sale) -> Bench {
  var roll = lambs_for_sale(4)
  roll[1].mark = mark
  var bench = Bench.ready(roll, 0)
  _ = bench.sort_all([40_000, 48_000, 44_000, 46_000])
  _ = bench.director.begin_run(2)
  bench
}

test "a marked lamb stops waiting at once, and waits again from the run after it's for sale" {
  var bench = four_in_run_2()
  mark = each(Mark.keep, Mark.withhold)
  expect bench.director.cutoff() == 46_000
  bench.director.set_mark(2, mark)
  expect bench.director.entry(2) == entry_of(2, :truck_full, 48_000, mark)
  expect bench.waiting() == [1, 3, 4] and bench.director.cutoff() == 44_000

  expect bench.director.begin_run(2) == 3 and bench.director.cutoff() == 44_000
  bench.director.set_mark(2, :for_sale)
  expect bench.waiting() == [1, 3, 4] and bench.director.cutoff() == 44_000

  expect bench.director.begin_run(2) == 4
  expect bench.waiting() == [1, 2, 3, 4] and bench.director.cutoff() == 46_000
}

test "no place is held for a lamb that was weighed as withheld, but it can take one" {
  var bench = four_in_run_2(:withhold)
  expect bench.director.cutoff() == 44_000
  bench.director.set_mark(2, :for_sale)
  if each(false, true) { _ = bench.director.begin_run(2) }
  expect bench.waiting() == [1, 3, 4] and bench.director.cutoff() == 44_000
  expect bench.sort(2, 48_000) == :selected and bench.director.cutoff() == 46_000
}

test "a waiting lamb that's marked for sale goes on waiting" {
  var bench = four_in_run_2()
  bench.director.set_mark(2, :for_sale)
  expect bench.waiting() == [1, 2, 3, 4] and bench.director.cutoff() == 46_000
}

test "a lamb that was given up on stays so, however it's marked" {
  var bench = four_in_run_2()
  bench.director.give_up(2)
  bench.director.set_mark(2, :keep)
  bench.director.set_mark(2, :for_sale)
  _ = bench.director.begin_run(2)
  expect bench.waiting() == [1, 3, 4]
}

test "a lamb that's marked as it's turned away doesn't wait in the next run" {
  var bench = four_in_run_2()
  bench.weigh(1, 40_000)
  bench.director.set_mark(1, :keep)
  bench.leave(:paddock)
  _ = bench.director.begin_run(2)
  expect bench.director.entry(1)?.latest?.verdict.reason == :below_cutoff
  expect bench.waiting() == [2, 3, 4]
}

test "run 1 holds no places for lambs that are marked before they come" {
  var bench = Bench.ready(lambs_for_sale(100), 2)
  expect bench.sort(1, 40_000) == :below_cutoff
  cutoff = bench.director.cutoff()
  bench.director.set_mark(1, :keep)
  expect bench.director.cutoff() == cutoff

  for tag in 4..=100 { bench.director.set_mark(Tag(tag), :keep) }
  expect bench.director.cutoff() == 34_000
  expect bench.sort(2, 35_000) == :selected and bench.sort(3, 36_000) == :selected
}

type Stage = in_race | released | counted

test "run 1's cutoff follows a new mark only until an exit that names the animal is counted" {
  (was, mark, stage) = (each(Mark.all), each(Mark.all), each(Stage.all))
  var roll = lambs_for_sale(30)
  roll[0].mark = was
  var changed = Bench.ready(roll, 8, Tuning { missing_percent: 10 })
  roll[0].mark = if stage is :counted { was } else { mark }
  var unchanged = Bench.ready(roll, 8, Tuning { missing_percent: 10 })

  // At this weight, it goes to the check pen whatever its mark.
  _ = unchanged.sort(1, 70_000)
  if stage is :in_race { changed.director.set_mark(1, mark) }
  changed.weigh(1, 70_000)
  if stage is :released { changed.director.set_mark(1, mark) }
  changed.leave(:check)
  if stage is :counted { changed.director.set_mark(1, mark) }

  for tag in 2..=30 {
    weight = Grams(35_000 + tag * 7 % 20 * 1_000)
    expect changed.director.cutoff() == unchanged.director.cutoff()
    expect changed.sort(Tag(tag), weight) == unchanged.sort(Tag(tag), weight)
  }
}
