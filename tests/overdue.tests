// An alarm that a gate or an animal is overdue leaves the gates alone, and can end by itself.
// switches.tests has those for a gate that won't open.

import ./bench { Bench, selling }
import /crate { Counts }

test "an idle crate raises no alarm" {
  var bench = Bench.ready()
  bench.hold(0, 1m)
  expect bench.gates() == :entry_open and bench.alarm() is none
}

test "a jammed entry is reported until it shuts" {
  var bench = Bench.ready()
  bench.hold(42_000, 10200ms)
  expect bench.alarm() is none
  bench.hold(42_000, 100ms)
  expect bench.gates() == :shut and bench.alarm() == :gate_jammed
  bench.report(true, true)
  expect bench.alarm() is none
}

test "the exit stays open for a lamb that balks" {
  var bench = selling()
  bench.hold(55_000, 10s)
  expect bench.gates() == :exit_open(:sale) and bench.alarm() == :animal_not_leaving
  bench.leave(:sale)
  expect bench.alarm() is none and bench.director.counts() == Counts { sale: 1 }
}

test "a lamb that balks and then leaves isn't reported as unseen" {
  var bench = selling()
  bench.hold(55_000, 11s)
  bench.send(:passed(:sale))
  bench.hold(0, 300ms)
  expect bench.alarm() is none
}

test "mud that a lamb leaves on the scale isn't reported as the lamb" {
  var bench = selling()
  bench.send(:passed(:sale))
  bench.hold(4_000, 10s)
  expect bench.alarm() == :scale_not_clear
}

test "a scale that goes wrong while the entry is open is reported" {
  var bench = Bench.ready()
  bench.hold(0, 1m)
  bench.hold(-20_000, 10s)
  expect bench.alarm() is none
  bench.hold(-20_000, 100ms)
  expect bench.alarm() == :scale_not_clear
  bench.hold(0, 100ms)
  expect bench.gates() == :entry_open and bench.alarm() is none
}

test "a missed beam holds the last place until the shepherd confirms it" {
  var bench = selling(places: 1)
  bench.hold(0, 1m)
  expect bench.alarm() == :exit_not_seen and bench.director.counts() == Counts {}
  bench.send(:confirm_exit)
  expect bench.gates() == :shut and bench.director.cutoff() is none
}

test "a dirty scale keeps the entry shut" {
  var bench = Bench.new()
  bench.report(true, true)
  bench.hold(each(5_000, -5_000), 10s)
  expect bench.gates() == :shut and bench.alarm() == :scale_not_clear
}
