// A reply counts only if it fits an alarm that has been shown.

import ./bench { selling }
import /crate { Counts, Event }

test "after an alarm, the shepherd has to say where a released lamb went" {
  var bench = selling(places: 1)
  bench.send(:stop)
  bench.send(:resume)
  expect bench.is_halted_by(:stopped) and bench.director.pending()?.tag == 1

  (reply, sale) = each((Event.confirm_exit, 1), (Event.cancel_exit, 0))
  for _ in 0..2 { bench.send(reply) }
  expect bench.alarm() is none and bench.director.pending() is none
  expect bench.director.counts() == Counts { sale }
}

test "the shepherd's replies do nothing without an alarm" {
  var bench = selling()
  bench.send(each(Event.resume, Event.confirm_exit, Event.cancel_exit))
  expect bench.gates() == :exit_open(:sale) and bench.director.counts() == Counts {}
}

test "a reply can't answer an alarm that hasn't been shown yet" {
  var bench = selling()
  bench.now += 2s
  bench.send(:cancel_exit)
  expect bench.is_halted_by(:scale_silent) and bench.director.pending() is not none
}
