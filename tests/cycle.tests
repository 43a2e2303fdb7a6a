// One animal at a time is let in, weighed, released and counted.

import ./bench { Bench, mob }
import /crate { Counts, Exit }
import /tags { Tag }
import /tuning { Grams, Tuning }
import /verdict { Pen, Reason, Verdict }

test "a bad plan is refused" {
  expect Bench.new(max_weight: 33_999) fails :bad_truck
  expect Bench.new(tuning: Tuning { max_weighings: 0 }) fails :bad_tuning
  expect Bench.new(mob + mob) fails :duplicate_tag(1)
}

test "the entry opens only once both gates are seen shut" {
  var bench = Bench.new()
  bench.hold(0, 2s)
  bench.report(true, false)
  expect bench.gates() == :shut
  bench.report(true, true)
  expect bench.gates() == :entry_open
}

test "a lamb is shut in, weighed, released and counted" {
  var bench = Bench.ready()
  bench.hold(42_000, 200ms)
  expect bench.gates() == :entry_open
  bench.hold(42_000, 100ms)
  expect bench.gates() == :shut

  bench.report(true, true)
  bench.read_twice(1)
  bench.hold(42_000, 600ms)
  expect bench.gates() == :shut
  bench.hold(42_000, 100ms)
  expect bench.gates() == :exit_open(:sale)

  bench.send(:passed(:sale))
  bench.hold(0, 900ms)
  expect bench.gates() == :shut and bench.director.counts() == Counts {}

  bench.report(true, true)
  verdict = Verdict { pen: :sale, reason: :selected, tag: 1, weight: 42_000 }
  expect bench.exits == [Exit { verdict, weighings: 1, head: 1 }]
  expect bench.director.counts() == Counts { sale: 1 }
  bench.send(:tick)
  expect bench.gates() == :entry_open
}

test "a switch that hadn't yet moved isn't taken for a shut entry" {
  var bench = Bench { ..Bench.new(), reports_opening: each(false, true) }.started()
  bench.report(true, true)
  bench.hold(42_000, 300ms)
  bench.read_twice(1)
  bench.hold(42_000, 5s)
  expect bench.gates() == :shut
}

test "the entry opens again if the lamb backs out" {
  var bench = Bench.ready()
  bench.shut_in(20_000)
  bench.read_twice(3)
  bench.hold(0, 900ms)
  expect bench.gates() == :entry_open
  bench.weigh(1, 42_000)
  expect bench.gates() == :exit_open(:sale)
}

test "a shut crate is believed to be empty only after the clearing time" {
  var bench = Bench.new(tuning: Tuning { clear_time: 9500ms })
  bench.report(true, true)
  bench.hold(0, 9600ms)
  bench.shut_in(42_000)
  bench.hold(0, 9500ms)
  expect bench.gates() == :shut
  bench.hold(0, 100ms)
  expect bench.gates() == :entry_open
}

test "an empty crate that rocks in the wind isn't released as an animal" {
  var bench = Bench.ready()
  bench.shut_in(20_000)
  bench.jump(-800, 800, 20s)
  expect bench.gates() == :entry_open and bench.alarm() is none
}

test "a restless lamb is reweighed" {
  var bench = Bench.ready()
  bench.shut_in(42_000)
  bench.read_twice(1)
  bench.jump(38_000, 46_000, 4s)
  bench.hold(42_000, 700ms)
  bench.leave(:sale)
  expect bench.exits.map(exit => (exit.verdict.weight, exit.weighings)) == [(42_000, 2)]
}

test "a weight that doesn't fit the tag is taken again" {
  var bench = Bench.ready()
  bench.weigh(2, 52_000)
  expect bench.gates() == :shut
  bench.hold(41_000, 700ms)
  expect bench.gates() == :exit_open(:sale)
}

test "a lamb with only the tag of the one behind goes to the check pen after three weighings" {
  var bench = Bench.ready()
  bench.shut_in(42_000)
  bench.read_twice(1, 30)
  bench.hold(42_000, 8900ms)
  expect bench.gates() == :shut
  bench.hold(42_000, 100ms)
  bench.leave(:check)
  expect bench.exits.map(exit => (exit.verdict.reason, exit.weighings)) == [(:tag_from_behind, 3)]
}

test "an untagged lamb isn't sold as the one behind when that one leans on the gate" {
  var bench = Bench.ready()
  bench.shut_in(42_000)
  for _ in 0..40 {
    bench.read_twice(1, 20)
    bench.hold(42_000, 100ms)
  }

  bench.read_twice(1, 61)
  bench.hold(42_000, 5s)
  expect bench.gates() == :exit_open(:check)
  bench.leave(:check)
  expect bench.exits.map(exit => exit.verdict.reason) == [:tag_from_behind]
}

test "a lamb's own tag may be faint before it's shut in, and on its way out" {
  var bench = Bench.ready()
  bench.hold(42_000, 300ms)
  bench.read_twice(1, 20)
  bench.weigh(1, 42_000)
  bench.read_twice(1, 20)
  expect bench.gates() == :exit_open(:sale)
  bench.leave(:sale)
  expect bench.director.counts() == Counts { sale: 1 }
}

test "only a doubt that could clear is weighed again" {
  // Each case has the tag, its strength, the weight, the reason and the number of weighings.
  cases: List<(Tag, u8, Grams, Reason, u8)> = [
    (1, 50, 42_000, :tag_unclear, 3),
    (1, 80, 5_000, :no_steady_weight, 3),
    (2, 80, 52_000, :weight_mismatch, 3),
    (9, 80, 42_000, :not_on_roll, 1),
    (3, 80, 42_000, :marked_keep, 1),
    (4, 80, 42_000, :marked_withhold, 1),
    (1, 80, 33_000, :too_light, 1),
    (1, 80, 56_000, :too_heavy, 1),
  ]
  (tag, strength, weight, reason, weighings) = each(cases)
  var bench = Bench.ready()
  bench.shut_in(42_000)
  bench.read_twice(tag, strength)
  bench.hold(weight, 9s)
  bench.leave(reason.pen)
  expect bench.exits.map(exit => (exit.verdict.reason, exit.weighings)) == [(reason, weighings)]
}

test "a tag that first reads in the last weighing is still in time" {
  var bench = Bench.ready()
  bench.shut_in(42_000)
  bench.hold(42_000, 8900ms)
  bench.read_twice(1)
  expect bench.gates() == :exit_open(:sale)
}

test "two lambs go to the check pen, and both are counted" {
  var bench = Bench.ready()
  bench.weigh(1, 80_000)
  expect bench.gates() == :exit_open(:check)
  bench.send(:passed(:check))
  bench.leave(:check)
  expect bench.director.counts() == Counts { check: 2 }
}

test "a restless pair that settles at the weight of one isn't sold, but the next lamb is" {
  var bench = Bench.ready()
  bench.shut_in(80_000)
  bench.read_twice(1)
  bench.jump(80_000, 83_000, each(2s, 4s))
  bench.hold(45_000, 700ms)
  expect bench.gates() == :exit_open(:check)
  bench.leave(:check)
  expect bench.exits.map(exit => (exit.verdict.reason, exit.weighings)) == [(:weight_of_two, 1)]

  bench.weigh(5, 45_000)
  expect bench.gates() == :exit_open(:sale)
}

test "a pair's weight counts from when the entry is ordered shut" {
  var bench = Bench.ready()
  bench.hold(80_000, 1s)
  bench.report(true, true)
  bench.read_twice(1)
  bench.hold(45_000, 700ms)
  expect bench.gates() == :exit_open(:check)
}

test "a pair that backs out isn't held against the next lamb" {
  var bench = Bench.ready()
  bench.hold(80_000, 1s)
  bench.report(true, true)
  bench.hold(0, 900ms)
  bench.weigh(1, 45_000)
  expect bench.gates() == :exit_open(:sale)
}

test "a lamb that jolts the scale in the crate and on its way out is still sold" {
  var bench = Bench.ready()
  bench.shut_in(90_000)
  bench.read_twice(1)
  bench.jump(90_000, 10_000, 2s)
  bench.hold(45_000, 700ms)
  bench.hold(90_000, 600ms)
  bench.leave(:sale)
  expect bench.director.counts() == Counts { sale: 1 }
}

test "two small lambs are given away by their tags" {
  var bench = Bench.ready()
  bench.shut_in(44_000)
  bench.read_twice(1)
  bench.read_twice(4)
  bench.hold(44_000, 700ms)
  expect bench.gates() == :exit_open(:check)
}

test "a tag that's read on the scale counts, though the entry is still open" {
  var bench = Bench.ready()
  bench.hold(each(5_000, 50_000), 100ms)
  bench.read_twice(4, 100)
  bench.weigh(1, 50_000)
  expect bench.gates() == :exit_open(:check)
}

test "a lamb that only looks in, or steps on and off, isn't held against the next" {
  var bench = Bench.ready()
  bench.hold(20_000, 100ms)
  bench.read_twice(3, 100)
  bench.hold(0, 100ms)
  bench.read_twice(4, 100)
  bench.weigh(1, 50_000)
  expect bench.gates() == :exit_open(:sale)
}

test "neither a beam nor an empty scale confirms an exit alone" {
  var bench = Bench.ready()
  bench.weigh(1, 42_000)
  if each(true, false) { bench.hold(0, 5s) } else { bench.send(:passed(:sale)) }
  bench.report(true, true)
  expect bench.gates() == :exit_open(:sale) and bench.director.counts() == Counts {}
}

test "an exit isn't confirmed until it has shut on an empty scale" {
  var bench = Bench.ready()
  bench.weigh(1, 42_000)
  bench.send(:passed(:sale))
  bench.hold(0, 2s)
  expect bench.gates() == :shut and bench.exits.is_empty()
  bench.hold(5_000, 100ms)
  bench.report(true, true)
  bench.hold(0, 800ms)
  expect bench.exits.is_empty()
  bench.hold(0, 100ms)
  expect bench.director.counts() == Counts { sale: 1 }
}

test "nothing more is sold once the truck is full" {
  var bench = Bench.ready(places: 1)
  bench.weigh(1, 55_000)
  bench.leave(:sale)
  expect bench.director.cutoff() is none
  bench.weigh(5, 55_000)
  expect bench.gates() == :exit_open(:paddock)
}

test "an animal that's in the crate at the start goes to the check pen" {
  var bench = Bench.new()
  bench.report(true, true)
  bench.read_twice(1)
  bench.hold(42_000, 300ms)
  expect bench.gates() == :exit_open(:check)
}

test "a lamb from the paddock can be run through again, to take a place that nobody came for" {
  var bench = Bench.ready(places: 1)
  for pen in [Pen.paddock, Pen.paddock, Pen.sale] {
    bench.weigh(1, if bench.exits.is_empty() { 45_000 } else { 44_000 })
    expect bench.gates() == :exit_open(pen)
    bench.leave(pen)
  }
}
