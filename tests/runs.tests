// A later run picks the heaviest of the lambs that earlier ones turned away.

import random
import ./bench { Bench, entry_of, lambs_for_sale }
import /crate { Counts }
import /record { Entry }
import /roll { Animal }
import /tags { Tag }
import /tuning { Grams }

const six_lambs: List<Grams> = [40_000, 48_000, 44_000, 33_000, 46_000, 52_000]

// Weighs six of a roll of seven, of which lamb 6 is withheld.
fn six_weighed() -> Bench {
  var roll = lambs_for_sale(7)
  roll[5].mark = :withhold
  var bench = Bench.ready(roll, 0)
  _ = bench.sort_all(six_lambs)
  bench
}

// The same, at the start of run 2, which has two places.
fn six_in_run_2() -> Bench {
  var bench = six_weighed()
  expect bench.director.begin_run(2) == 2
  bench
}

test "a run with no places only weighs" {
  bench = six_weighed()
  expect bench.director.entries() == [
    entry_of(1, :truck_full, 40_000),
    entry_of(2, :truck_full, 48_000),
    entry_of(3, :truck_full, 44_000),
    entry_of(4, :too_light, 33_000),
    entry_of(5, :truck_full, 46_000),
    entry_of(6, :marked_withhold, 52_000, :withhold),
    Entry { tag: 7, mark: :for_sale },
  ]
  expect bench.director.entry(7) == Entry { tag: 7, mark: :for_sale }
    and bench.director.entry(99) is none
}

test "the next run sells the heaviest" {
  var bench = six_in_run_2()
  expect bench.waiting() == [1, 2, 3, 5] and bench.director.cutoff() == 46_000
  _ = bench.sort_all(six_lambs)
  expect bench.director.entries() == [
    entry_of(1, :below_cutoff, 40_000, run: 2),
    entry_of(2, :selected, 48_000, run: 2),
    entry_of(3, :below_cutoff, 44_000, run: 2),
    entry_of(4, :too_light, 33_000, run: 2),
    entry_of(5, :selected, 46_000, run: 2),
    entry_of(6, :marked_withhold, 52_000, :withhold, run: 2),
    Entry { tag: 7, mark: :for_sale },
  ]
  expect bench.director.counts() == Counts { sale: 2, paddock: 10, check: 0 }
}

test "a waiting lamb is held to the cutoff by its recorded weight, and to the buyer by its new one" {
  var bench = six_in_run_2()
  expect bench.sort(3, 47_000) == :below_cutoff
  expect bench.sort(5, 44_500) == :selected
  expect bench.director.entry(5) == entry_of(5, :selected, 44_500, run: 2)
  expect bench.director.cutoff() == 48_000
  expect bench.sort(1, 33_000) == :too_light
  expect bench.sort(2, 55_001) == :too_heavy
}

test "a waiting lamb that's far from its recorded weight is reweighed, and then checked" {
  var bench = six_in_run_2()
  weight: Grams = each(39_900, 56_100)
  _ = bench.release(2, weight)
  bench.leave(:check)
  expect bench.exits.last()?.weighings == 3
  expect bench.director.entry(2) == entry_of(2, :weight_mismatch, weight, run: 2)
  expect bench.director.cutoff() == 44_000

  // It's no longer waiting, so only its new weight counts.
  expect bench.sort(2, 39_900) == :below_cutoff
}

test "a waiting lamb can be as far from its recorded weight as the tuning allows" {
  var bench = six_in_run_2()
  expect bench.sort(2, 40_000) == :selected
}

test "a waiting lamb's new weight has to be near any last weight too" {
  var bench = Bench.ready([Animal { tag: 1, mark: :for_sale, last_weight: 40_000 }], 0)
  expect bench.sort(1, 47_000) == :truck_full
  _ = bench.director.begin_run(1)
  expect bench.release(1, 48_100).reason == :weight_mismatch
}

test "a straggler that's up to the cutoff takes the lightest lamb's place" {
  var bench = six_in_run_2()
  expect bench.sort(7, each(46_000, 47_000)) == :selected and bench.director.cutoff() == 48_000
  expect bench.sort(5, 46_000) == :below_cutoff
  expect bench.sort(2, 48_000) == :selected
}

test "a straggler that's below the cutoff waits only from the next run" {
  var bench = six_in_run_2()
  expect bench.sort(7, 45_900) == :below_cutoff and bench.director.cutoff() == 46_000
  expect bench.waiting() == [1, 2, 3, 5]
  _ = bench.director.begin_run(3)
  expect bench.waiting() == [1, 2, 3, 5, 7] and bench.director.cutoff() == 45_900
}

test "a place is held for a lamb that lost its tag, until it's given up on" {
  var bench = six_in_run_2()
  recorded = entry_of(2, :truck_full, 48_000)
  bench.shut_in(48_000)
  bench.hold(48_000, 9s)
  bench.leave(:check)
  expect bench.exits.last()?.verdict.reason == :no_tag
  expect bench.director.entry(2) == Entry { ..recorded, is_waiting: true }

  expect bench.sort(1, 40_000) == :below_cutoff
  expect bench.sort(3, 44_000) == :below_cutoff
  expect bench.sort(5, 46_000) == :selected
  expect bench.director.give_up(each(1, 4, 5, 7, 99)) fails :not_waiting
  expect bench.director.cutoff() == 48_000

  bench.director.give_up(2)
  expect bench.director.cutoff() == 34_000 and bench.director.entry(2) == recorded
  expect bench.director.give_up(2) fails :not_waiting

  expect bench.director.begin_run(2) == 3
  expect bench.waiting() == [1, 3] and bench.director.cutoff() == 44_000
  expect bench.sort(1, 40_000) == :below_cutoff
  expect bench.sort(3, 44_000) == :selected
}

test "a lamb that was given up on is judged afresh, and waits again once it's turned away" {
  var bench = six_in_run_2()
  bench.director.give_up(2)
  expect bench.sort(2, 39_000) == :below_cutoff and bench.waiting() == [1, 3, 5]
  _ = bench.director.begin_run(4)
  expect bench.waiting() == [1, 2, 3, 5] and bench.director.cutoff() == 39_000
}

test "a pending exit stops a new run or giving up, and a run needs the places that are filled" {
  var bench = six_in_run_2()
  bench.weigh(2, 48_000)
  expect bench.gates() == :exit_open(:sale)
  entries = bench.director.entries()
  for _ in 0..2 {
    expect bench.director.begin_run(3) fails :exit_pending
    expect bench.director.give_up(5) fails :exit_pending
    expect bench.director.entries() == entries and bench.director.cutoff() == 46_000
    bench.send(:stop)
  }

  bench.send(:cancel_exit)
  expect bench.director.entry(2) == Entry { ..entry_of(2, :truck_full, 48_000), is_waiting: true }
  bench = bench.started()
  expect bench.sort(2, 48_000) == :selected

  bench.send(:stop)
  expect bench.director.begin_run(0) fails :too_few_places
  runs: List<(u32, Size, Grams?)> = [(1, 3, none), (3, 4, 44_000)]
  for (places, run, cutoff) in runs {
    expect bench.director.begin_run(places) == run and bench.director.cutoff() == cutoff
    bench.send(:tick)
    expect bench.alarm() == :stopped and bench.gates() == :shut
  }

  bench.send(:resume)
  expect bench.alarm() is none
}

test "an animal that's in the crate as a run begins is sorted in that run" {
  var bench = six_weighed()
  bench.shut_in(47_000)
  bench.read_twice(7)
  _ = bench.director.begin_run(2)
  bench.hold(47_000, 700ms)
  bench.leave(:sale)
  expect bench.director.entry(7) == entry_of(7, :selected, 47_000, run: 2)
}

test "a run that's begun early drops the cutoff that run 1 had learned" {
  var bench = Bench.ready(lambs_for_sale(100), 25)
  expect bench.sort(1, 40_000) == :below_cutoff and bench.director.cutoff() == 40_000
  _ = bench.director.begin_run(26)
  expect bench.waiting() == [1] and bench.director.cutoff() == 34_000
  expect bench.sort(2, 35_000) == :selected
}

test "a tag that an earlier run sold still halts the crate" {
  var bench = six_in_run_2()
  _ = bench.sort(2, 48_000)
  _ = bench.director.begin_run(5)
  bench.weigh(2, 48_000)
  expect bench.alarm() == :sold_tag_in_crate
}

test "a tie doesn't cost a heavier lamb its place" {
  var bench = Bench.ready(lambs_for_sale(3), 0)
  _ = bench.sort_all([45_000, 45_000, 50_000])
  _ = bench.director.begin_run(2)
  expect bench.sort_all([45_000, 45_000, 50_000]) == [:selected, :below_cutoff, :selected]
}

type Order = shuffled | lightest_first | heaviest_first

fn in_order(
  take mob: List<(Grams, Tag)>,
  order: Order,
  edit rng: random.Rng,
) -> List<(Grams, Tag)> {
  if order is :shuffled { rng.shuffle(edit mob) } else { mob.sort() }
  if order is :heaviest_first { mob.reverse() }
  mob
}

test "weighing first gives exactly the best load, in any order" {
  // Coarser weights make more ties.
  step = each(1, 2_000)
  var rng = random.new(step), mob = List<(Grams, Tag)>()
  for tag in 1..=600 {
    mob.push((Grams(30_000 + rng.below(28_000) / step * step), Tag(tag)))
  }

  var bench = Bench.ready(lambs_for_sale(600), 0), load = 0
  for (weight, tag) in in_order(mob, each(Order.all), edit rng) { _ = bench.sort(tag, weight) }
  _ = bench.director.begin_run(200)
  for (weight, tag) in in_order(mob, each(Order.all), edit rng) {
    if bench.sort(tag, weight) is :selected { load += weight }
  }

  suitable = mob.map(lamb => Int(lamb.0)).filter(weight => 34_000 <= weight <= 55_000)
  expect load == suitable.sorted().last_items(200).sum() and bench.director.counts().sale == 200
}

test "a truck that missing lambs left short is topped up with the heaviest" {
  weights = List.filled_by(90, at => Grams(54_000 - at * 100))
  var bench = Bench.ready(lambs_for_sale(100), 1)
  expect not bench.sort_all(weights).has(:selected)
  expect bench.director.entries().count(entry => entry.latest is none) == 10

  _ = bench.director.begin_run(1)
  expect bench.director.cutoff() == 54_000
  for at, weight in reverse weights {
    expect (bench.sort(u64(at + 1), weight) == :selected) == (at == 0)
  }
}
