// The stop button, or a fault in the yard, shuts the gates until the shepherd replies.

import ./bench { Bench, selling }

test "the stop button shuts the gates until the shepherd resumes" {
  var bench = Bench.ready()
  bench.send(:stop)
  bench.report(true, true)
  bench.hold(0, 1m)
  expect bench.is_halted_by(:stopped)
  bench.send(:resume)
  bench.hold(0, 1s)
  expect bench.gates() == :entry_open and bench.alarm() is none
}

test "a gate that opens by itself shuts the other" {
  var bench = each(selling(), Bench.ready())
  bench.report(false, false)
  expect bench.is_halted_by(:gate_forced)
}

test "a silent scale halts the crate" {
  var bench = Bench.ready()
  bench.now += 1001ms
  bench.send(:tick)
  expect bench.is_halted_by(:scale_silent)
}

test "a clock that goes back halts the crate, which can go on from the new time" {
  var bench = Bench.ready()
  bench.now -= 1h
  bench.send(:tick)
  expect bench.is_halted_by(:clock_went_back)
  bench.report(true, true)
  bench.send(:resume)
  bench.hold(0, 1s)
  expect bench.gates() == :entry_open
}

test "a switch report that arrives with a fault doesn't show that an open gate has shut" {
  var bench = Bench.ready()
  bench.now += 2s
  bench.report(true, true)
  bench.send(:resume)
  bench.hold(42_000, 1s)
  expect bench.gates() == :shut
}
