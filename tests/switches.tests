// A gate can fail to move, and its limit switch can stick.

import ./bench { Bench, lambs_for_sale }
import /alarm { Alarm }
import /crate { Counts, Event }
import /tags { Tag }
import /tuning { Grams }
import /verdict { Pen }

// The switch that says shut whatever its gate was told. The other follows its gate's order.
type Stuck = neither | entry | exit

// Polls the scale and the switches ten times a second, and reads this tag each time.
fn Bench.poll(edit self, stuck: Stuck, weight: Grams, time: Duration, tag: Tag? = none) {
  for _ in 0..time / 100ms {
    gates = @gates()
    @hold(weight, 100ms)
    @report(
      stuck is :entry or gates is not :entry_open,
      stuck is :exit or gates is not :exit_open(_),
    )
    if tag is some(read) { @read_twice(read) }
  }
}

// Polls until a gate has just been ordered open.
fn Bench.poll_until_open(edit self, stuck: Stuck, weight: Grams, tag: Tag? = none) {
  for _ in 0..20 {
    if @gates() is :shut { @poll(stuck, weight, 100ms, tag) }
  }

  expect @gates() is not :shut
}

// Returns a bench whose entry has just been ordered open, and hasn't been seen to move.
fn just_opened(head: Size = 2, places: u32 = 2) -> Bench {
  var bench = Bench.new(lambs_for_sale(head), places)
  bench.reports_opening = false
  bench.poll_until_open(:neither, 0)
  bench
}

// Takes a lamb of 45 kg from the open entry as far as the order to open the exit.
fn Bench.admit(edit self, tag: Tag) {
  @poll(:exit, 45_000, 300ms, tag)
  @poll_until_open(:exit, 45_000, tag)
}

test "with the exit's switch stuck, nothing is counted or let in without the shepherd" {
  var bench = just_opened()
  for sold in 0..2 {
    bench.admit(Tag(sold + 1))
    expect bench.gates() == :exit_open(:sale)
    bench.poll(:exit, 45_000, 1s)
    bench.send(:passed(:sale))
    bench.poll(:exit, 0, 8900ms)
    expect bench.gates() == :shut and bench.alarm() is none

    for time in [100ms, 1m] {
      bench.poll(:exit, 0, time)
      expect bench.gates() == :shut and bench.alarm() == :gate_not_opening
      expect bench.director.counts() == Counts { sale: sold }
    }

    bench.send(:confirm_exit)
    expect bench.alarm() is none and bench.director.counts() == Counts { sale: sold + 1 }
    bench.poll(:exit, 0, 1s)
    expect bench.gates() == :entry_open
  }
}

test "with the entry's switch stuck, nothing is weighed or let out without the shepherd" {
  var bench = just_opened()
  bench.poll(:entry, 0, 1s)
  bench.poll(:entry, 45_000, 8900ms, 1)
  expect bench.gates() == :shut and bench.alarm() is none

  for time in [100ms, 1m] {
    bench.poll(:entry, 45_000, time, 1)
    expect bench.gates() == :shut and bench.alarm() == :gate_not_opening
  }

  bench.send(:resume)
  bench.poll(:entry, 45_000, 1s, 1)
  expect bench.gates() == :exit_open(:check)
  expect bench.director.pending()?.reason == :found_in_crate
}

test "a switch that says open only after the order to shut is late, and not forced" {
  var bench = just_opened()
  bench.poll(:entry, 45_000, 2s, 1)
  bench.report(false, true)
  bench.hold(45_000, 2s)
  expect bench.gates() == :shut and bench.alarm() is none
  bench.poll(:neither, 45_000, 1s, 1)
  expect bench.gates() == :exit_open(:sale)
}

test "a reply that's ignored doesn't have a stuck switch believed" {
  var bench = just_opened()
  bench.admit(1)
  bench.send(:passed(:sale))
  bench.poll(:exit, 0, 2s)
  bench.send(each(Event.resume, Event.confirm_exit, Event.cancel_exit))
  bench.poll(:exit, 0, 1m)
  bench.send(:resume)
  bench.poll(:exit, 0, 2s)
  expect bench.gates() == :shut and bench.director.counts() == Counts {}
}

test "canceling an exit has a stuck switch believed, from its next report" {
  var bench = just_opened(places: 0)
  bench.admit(1)
  bench.send(:stop)
  bench.poll(:exit, 0, 1s)
  bench.send(:cancel_exit)
  bench.hold(0, 2s)
  expect bench.gates() == :shut
  bench.report(true, true)
  expect bench.gates() == :entry_open
}

test "canceling a sale that the beam saw has a stuck switch believed too" {
  var bench = just_opened(head: 1, places: 1)
  bench.admit(1)
  expect bench.gates() == :exit_open(:sale)
  bench.send(:passed(:sale))
  bench.poll(:exit, 0, 9900ms)
  expect bench.alarm() is none
  bench.poll(:exit, 0, 100ms)
  expect bench.alarm() == :gate_not_opening

  bench.send(:cancel_exit)
  expect bench.strays() == 1 and bench.director.pending() is none
  expect bench.director.counts() == Counts {}

  bench.report(true, true)
  bench.send(:resume)
  bench.hold(0, 800ms)
  expect bench.gates() == :shut
  bench.hold(0, 100ms)
  expect bench.gates() == :entry_open
}

test "an entry that won't open is reported until it does, and an empty race never is" {
  var bench = just_opened()
  bench.poll(:entry, 0, 9900ms)
  expect bench.alarm() is none
  for time in [100ms, 4900ms] {
    bench.poll(:entry, 0, time)
    expect bench.gates() == :entry_open and bench.alarm() == :gate_not_opening
  }

  for time in [100ms, 1h] {
    bench.poll(:neither, 0, time)
    expect bench.gates() == :entry_open and bench.alarm() is none
  }
}

test "an exit that won't open is reported in place of the other overdue alarms" {
  (weight, other) = each(
    (Grams(45_000), Alarm.animal_not_leaving),
    (Grams(5_000), Alarm.scale_not_clear),
    (Grams(0), Alarm.exit_not_seen),
  )
  var bench = just_opened(places: 0)
  bench.admit(1)
  bench.poll(:exit, weight, 9900ms)
  expect bench.alarm() is none
  bench.poll(:exit, weight, 100ms)
  expect bench.gates() == :exit_open(:paddock) and bench.alarm() == :gate_not_opening
  bench.poll(:neither, weight, 100ms)
  expect bench.alarm() == other
}

test "a gate that won't open is never reported in place of a halt" {
  var bench = just_opened()
  bench.poll(:entry, 0, each(1s, 11s))
  bench.send(:stop)
  bench.poll(:entry, 0, 1m)
  expect bench.alarm() == :stopped

  // The wait starts again with the next order.
  bench.send(:resume)
  bench.poll_until_open(:entry, 0)
  bench.poll(:entry, 0, 9900ms)
  expect bench.alarm() is none
  bench.poll(:entry, 0, 100ms)
  expect bench.alarm() == :gate_not_opening
}
