import ./bench { Bench, lambs_for_sale, mob }
import /alarm { Alarm }
import /crate { Counts, Event }
import /tags { TagRead }
import /verdict { Pen, Verdict }

// Returns a bench whose exit is open to the sale pen, for lamb 1.
fn selling(places: u32 = 3) -> Bench {
  var bench = Bench.ready(mob, places)
  bench.weigh(1, 55_000)
  expect bench.gates() == :exit_open(:sale)
  bench
}

// The same with one place, and just lambs 1 and 2 on the roll.
fn selling_last_place() -> Bench {
  var bench = Bench.ready(lambs_for_sale(2), places: 1)
  bench.weigh(1, 55_000)
  expect bench.gates() == :exit_open(:sale)
  bench
}

// Whether the sale is canceled, and the crate is halted for this many strays.
fn Bench.has_only_strays(self, strays: Size) -> Bool {
  @is_halted_by(:stray_in_sale_pen)
    and @strays() == strays
    and @director.pending() is none
    and @director.counts() == Counts {}
}

fn Bench.is_halted_by(self, alarm: Alarm) -> Bool { @gates() == :shut and @alarm() == alarm }

test "the stop button shuts the gates until the shepherd resumes" {
  var bench = Bench.ready()
  bench.send(:stop)
  bench.report(true, true)
  bench.hold(0, 1m)
  expect bench.is_halted_by(:stopped)
  bench.send(:resume)
  bench.hold(0, 1s)
  expect bench.gates() == :entry_open and bench.alarm() is none
}

test "a gate that opens by itself shuts the other" {
  var bench = each(selling(), Bench.ready())
  bench.report(false, false)
  expect bench.is_halted_by(:gate_forced)
}

test "a silent scale halts the crate" {
  var bench = Bench.ready()
  bench.now += 1001ms
  bench.send(:tick)
  expect bench.is_halted_by(:scale_silent)
}

test "a clock that goes back halts the crate, which can go on from the new time" {
  var bench = Bench.ready()
  bench.now -= 1h
  bench.send(:tick)
  expect bench.is_halted_by(:clock_went_back)
  bench.report(true, true)
  bench.send(:resume)
  bench.hold(0, 1s)
  expect bench.gates() == :entry_open
}

test "a beam with no release counts nothing" {
  (pen, alarm) = each((Pen.sale, Alarm.stray_in_sale_pen), (Pen.check, Alarm.stray_in_other_pen))
  var bench = Bench.ready()
  bench.send(:passed(pen))
  expect bench.is_halted_by(alarm) and bench.director.counts() == Counts {}
}

test "a lamb that reaches the wrong pen isn't counted" {
  var bench = selling()
  bench.leave(:paddock)
  expect bench.is_halted_by(:stray_in_other_pen) and bench.director.counts() == Counts {}
}

test "a second animal can't share a sale place" {
  var bench = selling(places: 1)
  bench.send(:passed(:sale))
  bench.send(:passed(:sale))
  expect bench.is_halted_by(:stray_in_sale_pen) and bench.strays() == 1
  bench.send(:confirm_exit)
  expect bench.alarm() is none and bench.strays() == 0
  expect bench.director.counts() == Counts { sale: 1 }
}

test "each stray in the sale pen is reported" {
  var bench = Bench.ready()
  bench.shut_in(80_000)
  bench.read_twice(3)
  bench.read_twice(4)
  bench.hold(80_000, 700ms)
  expect bench.gates() == :exit_open(:check)

  for strays in 1..=2 {
    bench.send(:passed(:sale))
    expect bench.is_halted_by(:stray_in_sale_pen) and bench.strays() == strays
  }

  for event in [Event.passed(:paddock), Event.tick, Event.resume] {
    bench.send(event)
    expect bench.is_halted_by(:stray_in_sale_pen) and bench.strays() == 2
  }

  bench.send(:cancel_exit)
  expect bench.alarm() is none and bench.strays() == 0 and bench.director.counts() == Counts {}
}

test "a whole mob can stray into the sale pen, and the next halt counts from nothing" {
  var bench = Bench.ready()
  for _ in 0..70_000 { bench.send(:passed(:sale)) }
  expect bench.strays() == 70_000
  bench.send(:resume)
  bench.send(:passed(:sale))
  expect bench.strays() == 1
}

test "a chattering beam halts the crate" {
  var bench = Bench.ready()
  bench.weigh(3, 42_000)
  for _ in 0..5 { bench.send(:passed(:paddock)) }
  expect bench.is_halted_by(:stray_in_other_pen)
}

test "a stray in the sale pen shows over an earlier alarm" {
  var bench = Bench.ready()
  bench.send(:stop)
  bench.send(:passed(:check))
  expect bench.is_halted_by(:stopped)
  bench.send(:passed(:sale))
  expect bench.is_halted_by(:stray_in_sale_pen)
}

test "the sale gate shuts if another tag turns up in the crate" {
  var bench = selling()
  bench.read_twice(4, 39)
  expect bench.gates() == :exit_open(:sale)
  bench.read_twice(4, 40)
  expect bench.is_halted_by(:second_tag)
}

test "another tag shows over the stop button, until the lamb is counted" {
  var bench = selling()
  bench.send(:stop)
  bench.read_twice(1, 90)
  bench.read_twice(4, 39)
  expect bench.is_halted_by(:stopped)
  bench.send(:tag_read(TagRead { tag: 4, strength: 90 }))
  bench.send(:passed(:sale))
  bench.send(:stop)
  expect bench.is_halted_by(:second_tag) and bench.director.counts() == Counts {}

  if each(true, false) {
    bench.send(:confirm_exit)
    expect bench.alarm() is none and bench.director.counts() == Counts { sale: 1 }
  } else {
    bench.send(:cancel_exit)
    expect bench.has_only_strays(1)
  }
}

test "another tag as the sale exit shuts keeps the lamb from being counted" {
  var bench = selling()
  bench.send(:passed(:sale))
  bench.hold(0, 900ms)
  expect bench.gates() == :shut and bench.alarm() is none
  bench.send(:tag_read(TagRead { tag: 4, strength: 90 }))
  bench.report(true, true)
  expect bench.is_halted_by(:second_tag) and bench.director.counts() == Counts {}
}

test "a stray in the sale pen shows over another tag, whichever came first" {
  var bench = selling()
  bench.send(:passed(:sale))
  events = [Event.passed(:sale), Event.tag_read(TagRead { tag: 4, strength: 90 })]
  for event in each(events[..], events.reversed()[..]) { bench.send(event) }
  expect bench.is_halted_by(:stray_in_sale_pen)
}

test "another tag raises no alarm once the lamb is counted, or if it isn't being sold" {
  var bench = selling()
  bench.send(:passed(:sale))
  bench.hold(0, 900ms)
  bench.report(true, true)
  bench.read_twice(4, 90)
  bench.weigh(3, 42_000)
  bench.read_twice(4, 90)
  expect bench.gates() == :exit_open(:paddock) and bench.alarm() is none
}

test "the sale gate shuts if the scale shows two animals" {
  var bench = selling()
  bench.hold(88_000, 600ms)
  expect bench.gates() == :exit_open(:sale) and bench.alarm() is none
  bench.hold(88_000, 100ms)
  expect bench.is_halted_by(:second_weight)

  bench.leave(:sale)
  expect bench.is_halted_by(:second_weight) and bench.director.counts() == Counts {}
}

test "the weight of two shows over an earlier alarm, until the lamb is counted" {
  var bench = selling()
  if each(true, false) { bench.send(:stop) } else { bench.send(:passed(:sale)) }
  bench.hold(0, 900ms)
  bench.jump(80_000, 83_000, 700ms)
  expect bench.is_halted_by(:second_weight)
  bench.send(:confirm_exit)
  expect bench.alarm() is none and bench.director.counts() == Counts { sale: 1 }
}

test "the sale gate shuts on a second lamb that's left in the crate" {
  // The pair weighs 55 kg, and only one of their tags was read.
  var bench = selling()
  bench.send(:passed(:sale))
  bench.hold(27_000, 600ms)
  expect bench.gates() == :exit_open(:sale)
  bench.hold(27_000, 100ms)
  expect bench.is_halted_by(:animal_left_behind)

  bench.report(true, true)
  bench.send(:confirm_exit)
  bench.hold(27_000, 300ms)
  expect bench.gates() == :exit_open(:check) and bench.director.counts() == Counts { sale: 1 }
}

test "a restless lamb that's left behind shows over the stop button" {
  var bench = selling()
  bench.send(:stop)
  bench.send(:passed(:sale))
  bench.hold(10_000, 400ms)
  bench.hold(4_000, 100ms)
  expect bench.is_halted_by(:stopped)
  bench.hold(10_000, 400ms)
  expect bench.is_halted_by(:animal_left_behind)
}

test "a scale that's slow to fall after a sale, or is left muddy, isn't taken for a lamb" {
  var bench = selling()
  bench.hold(55_000, 5s)
  bench.send(:passed(:sale))
  bench.hold(30_000, 600ms)
  bench.hold(9_999, 2s)
  bench.hold(0, 900ms)
  bench.report(true, true)
  expect bench.alarm() is none and bench.director.counts() == Counts { sale: 1 }
}

test "the second of a pair may follow the first to another pen" {
  var bench = Bench.ready()
  bench.weigh(3, 55_000)
  bench.send(:passed(:paddock))
  bench.hold(27_000, 3s)
  expect bench.gates() == :exit_open(:paddock) and bench.alarm() is none
}

test "the weight of two raises no alarm on the way to another pen" {
  var bench = Bench.ready()
  bench.weigh(3, 42_000)
  bench.hold(88_000, 3s)
  expect bench.gates() == :exit_open(:paddock) and bench.alarm() is none
}

test "a lamb that turns back as the exit shuts isn't counted, or sold again" {
  var bench = selling()
  bench.send(:passed(:sale))
  bench.hold(0, 900ms)
  bench.hold(55_000, 300ms)
  bench.report(true, true)
  expect bench.is_halted_by(:animal_came_back)
  bench.send(:cancel_exit)
  expect bench.has_only_strays(1)
  bench.send(:resume)
  bench.hold(55_000, 300ms)
  expect bench.gates() == :exit_open(:check) and bench.director.counts() == Counts {}
}

test "a tag that was sold and turns up again halts the crate" {
  var bench = selling()
  bench.leave(:sale)
  bench.weigh(1, 42_000)
  expect bench.is_halted_by(:sold_tag_in_crate)
  bench.send(:resume)
  bench.hold(42_000, 300ms)
  expect bench.gates() == :exit_open(:check)
}

test "a sold tag is reported as soon as it's identified, so a stop can't hide it" {
  var bench = selling()
  bench.leave(:sale)
  bench.shut_in(42_000)
  bench.read_twice(1)
  bench.send(:stop)
  expect bench.is_halted_by(:sold_tag_in_crate)
}

test "a sold tag shows over an earlier alarm" {
  var bench = selling()
  bench.leave(:sale)
  bench.shut_in(42_000)
  bench.send(:stop)
  bench.read_twice(1)
  expect bench.is_halted_by(:sold_tag_in_crate)

  bench.send(:resume)
  bench.read_twice(1)
  bench.hold(42_000, 300ms)
  expect bench.gates() == :exit_open(:check)
}

test "a sold tag that's outranked by a stray is never shown" {
  var bench = Bench.ready(lambs_for_sale(2), 2)
  expect bench.sort(1, 45_000) == :selected
  sold = bench.director.entry(1)
  bench.shut_in(45_000)
  bench.send(:passed(:sale))
  bench.read_twice(1)
  expect bench.is_halted_by(:stray_in_sale_pen) and bench.strays() == 1

  bench.send(:resume)
  expect bench.alarm() is none
  bench.hold(45_000, 300ms)
  expect bench.alarm() is none
  expect bench.director.pending()
    == Verdict { pen: :check, reason: :found_in_crate, tag: none, weight: none }
  bench.leave(:check)
  expect bench.director.entry(1) == sold
}

test "a lamb's own tag raises no alarm just after it's sold" {
  var bench = selling()
  bench.send(:stop)
  bench.send(:confirm_exit)
  bench.report(true, true)
  bench.read_twice(1)
  expect bench.alarm() is none
}

test "after an alarm, the shepherd has to say where a released lamb went" {
  var bench = selling(places: 1)
  bench.send(:stop)
  bench.send(:resume)
  expect bench.is_halted_by(:stopped) and bench.director.pending()?.tag == 1

  (reply, sale) = each((Event.confirm_exit, 1), (Event.cancel_exit, 0))
  for _ in 0..2 { bench.send(reply) }
  expect bench.alarm() is none and bench.director.pending() is none
  expect bench.director.counts() == Counts { sale }
}

test "a lamb whose sale is canceled after the beam is a stray, and can be sold again" {
  var bench = selling_last_place()
  bench.send(:passed(:sale))
  bench.send(:stop)
  expect bench.is_halted_by(:stopped) and bench.strays() == 0

  for reply in [Event.cancel_exit, Event.cancel_exit, Event.confirm_exit] {
    bench.send(reply)
    expect bench.has_only_strays(1)
  }

  bench.report(true, true)
  bench.hold(0, 5s)
  expect bench.has_only_strays(1)
  bench.send(:resume)
  expect bench.alarm() is none and bench.strays() == 0

  bench.hold(0, 1s)
  bench.weigh(1, 55_000)
  bench.leave(:sale)
  expect bench.director.counts() == Counts { sale: 1 }
}

test "a lamb that was followed into the sale pen is either sold or one more stray" {
  var bench = selling_last_place()
  for _ in 0..2 { bench.send(:passed(:sale)) }
  expect bench.is_halted_by(:stray_in_sale_pen) and bench.strays() == 1

  if each(true, false) {
    bench.send(:confirm_exit)
    expect bench.alarm() is none and bench.strays() == 0
    expect bench.director.counts() == Counts { sale: 1 }
  } else {
    bench.send(:cancel_exit)
    expect bench.has_only_strays(2)
  }
}

test "a sale that's canceled while the exit is jammed halts the crate until it's resumed" {
  var bench = selling_last_place()
  bench.send(:passed(:sale))
  bench.hold(0, 11s)
  expect bench.alarm() == :gate_jammed
  bench.send(:cancel_exit)
  expect bench.has_only_strays(1)

  bench.report(true, true)
  bench.hold(0, 5s)
  expect bench.has_only_strays(1)
  bench.send(:resume)
  bench.hold(0, 1s)
  expect bench.gates() == :entry_open and bench.alarm() is none and bench.strays() == 0
}

test "canceling a sale after the beam shuts an exit that's still open" {
  var bench = selling_last_place()
  bench.send(:passed(:sale))
  bench.hold(4_000, 10s)
  expect bench.gates() == :exit_open(:sale) and bench.alarm() == :scale_not_clear
  bench.send(:cancel_exit)
  expect bench.has_only_strays(1)
}

test "canceling a sale that the sale beam didn't see leaves no stray" {
  var bench = selling_last_place()
  bench.send(each(Event.stop, Event.passed(:paddock)))
  bench.send(:cancel_exit)
  expect bench.alarm() is none and bench.strays() == 0 and bench.director.counts() == Counts {}
}

test "canceling an exit to another pen leaves no stray, though its beam saw the animal" {
  var bench = Bench.ready()
  bench.weigh(3, 42_000)
  bench.send(:passed(:paddock))
  bench.send(:stop)
  bench.send(:cancel_exit)
  expect bench.alarm() is none and bench.strays() == 0 and bench.director.counts() == Counts {}
}

test "the shepherd's replies do nothing without an alarm" {
  var bench = selling()
  bench.send(each(Event.resume, Event.confirm_exit, Event.cancel_exit))
  expect bench.gates() == :exit_open(:sale) and bench.director.counts() == Counts {}
}

test "a reply can't answer an alarm that hasn't been shown yet" {
  var bench = selling()
  bench.now += 2s
  bench.send(:cancel_exit)
  expect bench.is_halted_by(:scale_silent) and bench.director.pending() is not none
}

test "an idle crate raises no alarm" {
  var bench = Bench.ready()
  bench.hold(0, 1m)
  expect bench.gates() == :entry_open and bench.alarm() is none
}

test "a jammed entry is reported until it shuts" {
  var bench = Bench.ready()
  bench.hold(42_000, 10200ms)
  expect bench.alarm() is none
  bench.hold(42_000, 100ms)
  expect bench.gates() == :shut and bench.alarm() == :gate_jammed
  bench.report(true, true)
  expect bench.alarm() is none
}

test "the exit stays open for a lamb that balks" {
  var bench = selling()
  bench.hold(55_000, 10s)
  expect bench.gates() == :exit_open(:sale) and bench.alarm() == :animal_not_leaving
  bench.leave(:sale)
  expect bench.alarm() is none and bench.director.counts() == Counts { sale: 1 }
}

test "a lamb that balks and then leaves isn't reported as unseen" {
  var bench = selling()
  bench.hold(55_000, 11s)
  bench.send(:passed(:sale))
  bench.hold(0, 300ms)
  expect bench.alarm() is none
}

test "mud that a lamb leaves on the scale isn't reported as the lamb" {
  var bench = selling()
  bench.send(:passed(:sale))
  bench.hold(4_000, 10s)
  expect bench.alarm() == :scale_not_clear
}

test "a scale that goes wrong while the entry is open is reported" {
  var bench = Bench.ready()
  bench.hold(0, 1m)
  bench.hold(-20_000, 10s)
  expect bench.alarm() is none
  bench.hold(-20_000, 100ms)
  expect bench.alarm() == :scale_not_clear
  bench.hold(0, 100ms)
  expect bench.gates() == :entry_open and bench.alarm() is none
}

test "a missed beam holds the last place until the shepherd confirms it" {
  var bench = selling(places: 1)
  bench.hold(0, 1m)
  expect bench.alarm() == :exit_not_seen and bench.director.counts() == Counts {}
  bench.send(:confirm_exit)
  expect bench.gates() == :shut and bench.director.cutoff() is none
}

test "a dirty scale keeps the entry shut" {
  var bench = Bench.new()
  bench.report(true, true)
  bench.hold(each(5_000, -5_000), 10s)
  expect bench.gates() == :shut and bench.alarm() == :scale_not_clear
}

test "a switch report that arrives with a fault doesn't show that an open gate has shut" {
  var bench = Bench.ready()
  bench.now += 2s
  bench.report(true, true)
  bench.send(:resume)
  bench.hold(42_000, 1s)
  expect bench.gates() == :shut
}
