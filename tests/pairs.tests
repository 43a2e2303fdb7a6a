// Small lambs can be weighed as one, and only be told apart by the beam.

import random
import ./bench { Bench, entry_of, lambs_for_sale }
import /record { Entry }
import /tags { Tag }
import /tuning { Grams }

test "a pair that was weighed as one holds no place in the next run" {
  var bench = Bench.ready(lambs_for_sale(4), 0)
  _ = bench.sort(1, 52_000, head: 2)
  _ = bench.sort(3, 45_000)
  _ = bench.sort(4, 36_000)
  expect bench.director.entries() == [
    entry_of(1, :truck_full, 52_000, head: 2),
    Entry { tag: 2, mark: :for_sale },
    entry_of(3, :truck_full, 45_000),
    entry_of(4, :truck_full, 36_000),
  ]

  _ = bench.director.begin_run(1)
  expect bench.waiting() == [3, 4] and bench.director.cutoff() == 45_000
  expect bench.sort(3, 45_000) == :selected
  expect bench.sort(1, 26_000) == :too_light
  expect bench.sort(2, 26_000) == :too_light
  expect bench.sort(4, 36_000) == :truck_full
}

test "a pair's weight doesn't move run 1's cutoff, and its lamb waits once it's turned away alone" {
  var bench = Bench.ready(lambs_for_sale(100), 25)
  expect bench.sort(1, 40_000, head: 2) == :below_cutoff
  expect bench.director.cutoff() == 34_000

  _ = bench.director.begin_run(0)
  expect bench.waiting().is_empty()
  expect bench.sort(1, 40_000) == :truck_full and bench.waiting().is_empty()
  _ = bench.director.begin_run(25)
  expect bench.waiting() == [1]
}

test "a waiting lamb that's turned away in a pair doesn't wait in the next run" {
  var bench = Bench.ready(lambs_for_sale(3), 0)
  _ = bench.sort_all([50_000, 45_000, 40_000])
  _ = bench.director.begin_run(1)
  expect bench.sort(2, 45_000, head: 2) == :below_cutoff
  expect bench.director.entry(2) == entry_of(2, :below_cutoff, 45_000, run: 2, head: 2)
  expect bench.director.cutoff() == 50_000

  _ = bench.director.begin_run(2)
  expect bench.waiting() == [1, 3] and bench.director.cutoff() == 40_000
}

test "a lamb that was one of a pair can be sold at its own weight" {
  var bench = Bench.ready(lambs_for_sale(2), 0)
  _ = bench.sort(1, 55_000, head: 2)
  _ = bench.director.begin_run(1)
  expect bench.sort(1, 35_000) == :selected
}

test "the cutoffs are the same as if every pair had gone to the check pen" {
  var rng = random.new(each(0..10))
  var unnoticed = Bench.ready(lambs_for_sale(100), 25)
  var noticed = Bench.ready(lambs_for_sale(100), 25)
  for places in [u32(40), u32(50)] {
    for tag in 1..=70 {
      if noticed.director.entry(Tag(tag))?.is_sold() == true { continue }

      // A pair that was sent to the sale pen would halt the crate.
      weight = Grams(36_000 + tag * 7_919 % 15_000)
      if weight < (noticed.director.cutoff() else 99_000) and rng.chance(0.3) {
        head = u8(2 + rng.below(3))
        expect unnoticed.sort(Tag(tag), weight, head).pen == :paddock
        expect noticed.sort(Tag(tag), 80_000, head) == :weight_of_two
      } else {
        expect unnoticed.sort(Tag(tag), weight) == noticed.sort(Tag(tag), weight)
      }

      expect unnoticed.director.cutoff() == noticed.director.cutoff()
    }

    expect unnoticed.director.begin_run(places) == noticed.director.begin_run(places)
    expect unnoticed.waiting() == noticed.waiting()
  }
}
