// A sale can fall into doubt after its lamb is released, or when its tag turns up again.

import ./bench { Bench, lambs_for_sale, selling }
import /crate { Counts }
import /tags { TagRead }
import /verdict { Verdict }

test "the sale gate shuts if another tag turns up in the crate" {
  var bench = selling()
  bench.read_twice(4, 39)
  expect bench.gates() == :exit_open(:sale)
  bench.read_twice(4, 40)
  expect bench.is_halted_by(:second_tag)
}

test "another tag shows over the stop button, until the lamb is counted" {
  var bench = selling()
  bench.send(:stop)
  bench.read_twice(1, 90)
  bench.read_twice(4, 39)
  expect bench.is_halted_by(:stopped)
  bench.send(:tag_read(TagRead { tag: 4, strength: 90 }))
  bench.send(:passed(:sale))
  bench.send(:stop)
  expect bench.is_halted_by(:second_tag) and bench.director.counts() == Counts {}

  if each(true, false) {
    bench.send(:confirm_exit)
    expect bench.alarm() is none and bench.director.counts() == Counts { sale: 1 }
  } else {
    bench.send(:cancel_exit)
    expect bench.has_only_strays(1)
  }
}

test "another tag as the sale exit shuts keeps the lamb from being counted" {
  var bench = selling()
  bench.send(:passed(:sale))
  bench.hold(0, 900ms)
  expect bench.gates() == :shut and bench.alarm() is none
  bench.send(:tag_read(TagRead { tag: 4, strength: 90 }))
  bench.report(true, true)
  expect bench.is_halted_by(:second_tag) and bench.director.counts() == Counts {}
}

test "another tag raises no alarm once the lamb is counted, or if it isn't being sold" {
  var bench = selling()
  bench.send(:passed(:sale))
  bench.hold(0, 900ms)
  bench.report(true, true)
  bench.read_twice(4, 90)
  bench.weigh(3, 42_000)
  bench.read_twice(4, 90)
  expect bench.gates() == :exit_open(:paddock) and bench.alarm() is none
}

test "the sale gate shuts if the scale shows two animals" {
  var bench = selling()
  bench.hold(88_000, 600ms)
  expect bench.gates() == :exit_open(:sale) and bench.alarm() is none
  bench.hold(88_000, 100ms)
  expect bench.is_halted_by(:second_weight)

  bench.leave(:sale)
  expect bench.is_halted_by(:second_weight) and bench.director.counts() == Counts {}
}

test "the weight of two shows over an earlier alarm, until the lamb is counted" {
  var bench = selling()
  if each(true, false) { bench.send(:stop) } else { bench.send(:passed(:sale)) }
  bench.hold(0, 900ms)
  bench.jump(80_000, 83_000, 700ms)
  expect bench.is_halted_by(:second_weight)
  bench.send(:confirm_exit)
  expect bench.alarm() is none and bench.director.counts() == Counts { sale: 1 }
}

test "the sale gate shuts on a second lamb that's left in the crate" {
  // The pair weighs 55 kg, and only one of their tags was read.
  var bench = selling()
  bench.send(:passed(:sale))
  bench.hold(27_000, 600ms)
  expect bench.gates() == :exit_open(:sale)
  bench.hold(27_000, 100ms)
  expect bench.is_halted_by(:animal_left_behind)

  bench.report(true, true)
  bench.send(:confirm_exit)
  bench.hold(27_000, 300ms)
  expect bench.gates() == :exit_open(:check) and bench.director.counts() == Counts { sale: 1 }
}

test "a restless lamb that's left behind shows over the stop button" {
  var bench = selling()
  bench.send(:stop)
  bench.send(:passed(:sale))
  bench.hold(10_000, 400ms)
  bench.hold(4_000, 100ms)
  expect bench.is_halted_by(:stopped)
  bench.hold(10_000, 400ms)
  expect bench.is_halted_by(:animal_left_behind)
}

test "a scale that's slow to fall after a sale, or is left muddy, isn't taken for a lamb" {
  var bench = selling()
  bench.hold(55_000, 5s)
  bench.send(:passed(:sale))
  bench.hold(30_000, 600ms)
  bench.hold(9_999, 2s)
  bench.hold(0, 900ms)
  bench.report(true, true)
  expect bench.alarm() is none and bench.director.counts() == Counts { sale: 1 }
}

test "the second of a pair may follow the first to another pen" {
  var bench = Bench.ready()
  bench.weigh(3, 55_000)
  bench.send(:passed(:paddock))
  bench.hold(27_000, 3s)
  expect bench.gates() == :exit_open(:paddock) and bench.alarm() is none
}

test "the weight of two raises no alarm on the way to another pen" {
  var bench = Bench.ready()
  bench.weigh(3, 42_000)
  bench.hold(88_000, 3s)
  expect bench.gates() == :exit_open(:paddock) and bench.alarm() is none
}

test "a lamb that turns back as the exit shuts isn't counted, or sold again" {
  var bench = selling()
  bench.send(:passed(:sale))
  bench.hold(0, 900ms)
  bench.hold(55_000, 300ms)
  bench.report(true, true)
  expect bench.is_halted_by(:animal_came_back)
  bench.send(:cancel_exit)
  expect bench.has_only_strays(1)
  bench.send(:resume)
  bench.hold(55_000, 300ms)
  expect bench.gates() == :exit_open(:check) and bench.director.counts() == Counts {}
}

test "a tag that was sold and turns up again halts the crate" {
  var bench = selling()
  bench.leave(:sale)
  bench.weigh(1, 42_000)
  expect bench.is_halted_by(:sold_tag_in_crate)
  bench.send(:resume)
  bench.hold(42_000, 300ms)
  expect bench.gates() == :exit_open(:check)
}

test "a sold tag is reported as soon as it's identified, so a stop can't hide it" {
  var bench = selling()
  bench.leave(:sale)
  bench.shut_in(42_000)
  bench.read_twice(1)
  bench.send(:stop)
  expect bench.is_halted_by(:sold_tag_in_crate)
}

test "a sold tag shows over an earlier alarm" {
  var bench = selling()
  bench.leave(:sale)
  bench.shut_in(42_000)
  bench.send(:stop)
  bench.read_twice(1)
  expect bench.is_halted_by(:sold_tag_in_crate)

  bench.send(:resume)
  bench.read_twice(1)
  bench.hold(42_000, 300ms)
  expect bench.gates() == :exit_open(:check)
}

test "a sold tag that's outranked by a stray is never shown" {
  var bench = Bench.ready(lambs_for_sale(2), 2)
  expect bench.sort(1, 45_000) == :selected
  sold = bench.director.entry(1)
  bench.shut_in(45_000)
  bench.send(:passed(:sale))
  bench.read_twice(1)
  expect bench.is_halted_by(:stray_in_sale_pen) and bench.strays() == 1

  bench.send(:resume)
  expect bench.alarm() is none
  bench.hold(45_000, 300ms)
  expect bench.alarm() is none
  expect bench.director.pending()
    == Verdict { pen: :check, reason: :found_in_crate, tag: none, weight: none }
  bench.leave(:check)
  expect bench.director.entry(1) == sold
}

test "a lamb's own tag raises no alarm just after it's sold" {
  var bench = selling()
  bench.send(:stop)
  bench.send(:confirm_exit)
  bench.report(true, true)
  bench.read_twice(1)
  expect bench.alarm() is none
}
