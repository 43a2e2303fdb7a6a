// The record says what became of each animal on the roll.

import ./bench { Bench, entry_of, lambs_for_sale }
import /record { Entry }
import /roll { Animal }

test "the entries are in the roll's order, whatever order the animals come in" {
  roll = [
    Animal { tag: 30, mark: :for_sale },
    Animal { tag: 10, mark: :keep },
    Animal { tag: 20, mark: :for_sale },
  ]
  var bench = Bench.ready(roll, 2)
  expect bench.sort(20, 42_000) == :selected
  expect bench.sort(10, 50_000) == :marked_keep
  expect bench.director.entries() == [
    Entry { tag: 30, mark: :for_sale },
    entry_of(10, :marked_keep, 50_000, :keep),
    entry_of(20, :selected, 42_000),
  ]
}

test "a tag that isn't on the roll has no entry, even after it has been through" {
  var bench = Bench.ready(lambs_for_sale(1), 1)
  expect bench.sort(99, 42_000) == :not_on_roll
  expect bench.director.entry(99) is none
    and bench.director.entries() == [Entry { tag: 1, mark: :for_sale }]
}

test "an entry has the latest exit that named its tag, into any pen" {
  var bench = Bench.ready(lambs_for_sale(1), 1)
  _ = bench.sort(1, 33_000)
  expect bench.director.entry(1) == entry_of(1, :too_light, 33_000)
  _ = bench.sort(1, 70_000)
  expect bench.director.entry(1) == entry_of(1, :weight_of_two, 70_000)
  _ = bench.sort(1, 34_000)
  expect bench.director.entry(1) == entry_of(1, :selected, 34_000)
}

test "an entry has the number of animals that its exit counted" {
  var bench = Bench.ready(lambs_for_sale(1), 0)
  passes = each(0..=4)
  bench.weigh(1, 52_000)
  for _ in 0..passes { bench.send(:passed(:paddock)) }
  bench.send(:stop)
  bench.send(:confirm_exit)
  expect bench.director.entry(1)?.latest?.head == u8(max(passes, 1))
}

test "an exit is recorded only once it's counted" {
  var bench = Bench.ready(lambs_for_sale(1), 1)
  bench.weigh(1, 42_000)
  if each(false, true) { bench.send(:passed(:sale)) }
  bench.send(:stop)
  expect bench.director.entry(1) == Entry { tag: 1, mark: :for_sale }

  is_confirmed = each(false, true)
  bench.send(if is_confirmed { :confirm_exit } else { :cancel_exit })
  expect bench.director.entry(1)
    == if is_confirmed { entry_of(1, :selected, 42_000) } else { Entry { tag: 1, mark: :for_sale } }
}

test "a sold entry stays as it is when its tag turns up again" {
  var bench = Bench.ready(lambs_for_sale(1), 2)
  _ = bench.sort(1, 42_000)
  bench.weigh(1, 45_000)
  bench.send(:resume)
  bench.read_twice(1)
  bench.hold(45_000, 300ms)
  bench.leave(:check)
  expect bench.director.counts().check == 1
  expect bench.director.entry(1) == entry_of(1, :selected, 42_000)
}
