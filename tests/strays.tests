// An animal can go through a beam that it wasn't sent to, or lose its place in the sale pen.

import ./bench { Bench, lambs_for_sale, selling }
import /alarm { Alarm }
import /crate { Counts, Event }
import /tags { TagRead }
import /verdict { Pen }

// Returns a bench that's selling lamb 1 for the only place, with just lambs 1 and 2 on the roll.
fn selling_last_place() -> Bench { selling(lambs_for_sale(2), places: 1) }

test "a beam with no release counts nothing" {
  (pen, alarm) = each((Pen.sale, Alarm.stray_in_sale_pen), (Pen.check, Alarm.stray_in_other_pen))
  var bench = Bench.ready()
  bench.send(:passed(pen))
  expect bench.is_halted_by(alarm) and bench.director.counts() == Counts {}
}

test "a lamb that reaches the wrong pen isn't counted" {
  var bench = selling()
  bench.leave(:paddock)
  expect bench.is_halted_by(:stray_in_other_pen) and bench.director.counts() == Counts {}
}

test "a second animal can't share a sale place" {
  var bench = selling(places: 1)
  bench.send(:passed(:sale))
  bench.send(:passed(:sale))
  expect bench.is_halted_by(:stray_in_sale_pen) and bench.strays() == 1
  bench.send(:confirm_exit)
  expect bench.alarm() is none and bench.strays() == 0
  expect bench.director.counts() == Counts { sale: 1 }
}

test "each stray in the sale pen is reported" {
  var bench = Bench.ready()
  bench.shut_in(80_000)
  bench.read_twice(3)
  bench.read_twice(4)
  bench.hold(80_000, 700ms)
  expect bench.gates() == :exit_open(:check)

  for strays in 1..=2 {
    bench.send(:passed(:sale))
    expect bench.is_halted_by(:stray_in_sale_pen) and bench.strays() == strays
  }

  for event in [Event.passed(:paddock), Event.tick, Event.resume] {
    bench.send(event)
    expect bench.is_halted_by(:stray_in_sale_pen) and bench.strays() == 2
  }

  bench.send(:cancel_exit)
  expect bench.alarm() is none and bench.strays() == 0 and bench.director.counts() == Counts {}
}

test "a whole mob can stray into the sale pen, and the next halt counts from nothing" {
  var bench = Bench.ready()
  for _ in 0..70_000 { bench.send(:passed(:sale)) }
  expect bench.strays() == 70_000
  bench.send(:resume)
  bench.send(:passed(:sale))
  expect bench.strays() == 1
}

test "a chattering beam halts the crate" {
  var bench = Bench.ready()
  bench.weigh(3, 42_000)
  for _ in 0..5 { bench.send(:passed(:paddock)) }
  expect bench.is_halted_by(:stray_in_other_pen)
}

test "a stray in the sale pen shows over an earlier alarm" {
  var bench = Bench.ready()
  bench.send(:stop)
  bench.send(:passed(:check))
  expect bench.is_halted_by(:stopped)
  bench.send(:passed(:sale))
  expect bench.is_halted_by(:stray_in_sale_pen)
}

test "a stray in the sale pen shows over another tag, whichever came first" {
  var bench = selling()
  bench.send(:passed(:sale))
  events = [Event.passed(:sale), Event.tag_read(TagRead { tag: 4, strength: 90 })]
  for event in each(events[..], events.reversed()[..]) { bench.send(event) }
  expect bench.is_halted_by(:stray_in_sale_pen)
}

test "a lamb whose sale is canceled after the beam is a stray, and can be sold again" {
  var bench = selling_last_place()
  bench.send(:passed(:sale))
  bench.send(:stop)
  expect bench.is_halted_by(:stopped) and bench.strays() == 0

  for reply in [Event.cancel_exit, Event.cancel_exit, Event.confirm_exit] {
    bench.send(reply)
    expect bench.has_only_strays(1)
  }

  bench.report(true, true)
  bench.hold(0, 5s)
  expect bench.has_only_strays(1)
  bench.send(:resume)
  expect bench.alarm() is none and bench.strays() == 0

  bench.hold(0, 1s)
  bench.weigh(1, 55_000)
  bench.leave(:sale)
  expect bench.director.counts() == Counts { sale: 1 }
}

test "a lamb that was followed into the sale pen is either sold or one more stray" {
  var bench = selling_last_place()
  for _ in 0..2 { bench.send(:passed(:sale)) }
  expect bench.is_halted_by(:stray_in_sale_pen) and bench.strays() == 1

  if each(true, false) {
    bench.send(:confirm_exit)
    expect bench.alarm() is none and bench.strays() == 0
    expect bench.director.counts() == Counts { sale: 1 }
  } else {
    bench.send(:cancel_exit)
    expect bench.has_only_strays(2)
  }
}

test "a sale that's canceled while the exit is jammed halts the crate until it's resumed" {
  var bench = selling_last_place()
  bench.send(:passed(:sale))
  bench.hold(0, 11s)
  expect bench.alarm() == :gate_jammed
  bench.send(:cancel_exit)
  expect bench.has_only_strays(1)

  bench.report(true, true)
  bench.hold(0, 5s)
  expect bench.has_only_strays(1)
  bench.send(:resume)
  bench.hold(0, 1s)
  expect bench.gates() == :entry_open and bench.alarm() is none and bench.strays() == 0
}

test "canceling a sale after the beam shuts an exit that's still open" {
  var bench = selling_last_place()
  bench.send(:passed(:sale))
  bench.hold(4_000, 10s)
  expect bench.gates() == :exit_open(:sale) and bench.alarm() == :scale_not_clear
  bench.send(:cancel_exit)
  expect bench.has_only_strays(1)
}

test "canceling a sale that the sale beam didn't see leaves no stray" {
  var bench = selling_last_place()
  bench.send(each(Event.stop, Event.passed(:paddock)))
  bench.send(:cancel_exit)
  expect bench.alarm() is none and bench.strays() == 0 and bench.director.counts() == Counts {}
}

test "canceling an exit to another pen leaves no stray, though its beam saw the animal" {
  var bench = Bench.ready()
  bench.weigh(3, 42_000)
  bench.send(:passed(:paddock))
  bench.send(:stop)
  bench.send(:cancel_exit)
  expect bench.alarm() is none and bench.strays() == 0 and bench.director.counts() == Counts {}
}
