// A director on a test bench, where the test plays each sensor by hand. Only the report that a gate
// has opened is sent for it.

import /alarm { Alarm }
import /crate { Counts, Event, Exit, Gates, Switches }
import /drafter { Answer, Director }
import /record { Entry, Outcome }
import /roll { Animal, Mark }
import /tags { Tag, TagRead }
import /truck { Truck }
import /tuning { Grams, Tuning }
import /verdict { Pen, Reason, Verdict }

pub const mob: List<Animal> = [
  Animal { tag: 1, mark: :for_sale },
  Animal { tag: 2, mark: :for_sale, last_weight: 40_000 },
  Animal { tag: 3, mark: :keep },
  Animal { tag: 4, mark: :withhold },
  Animal { tag: 5, mark: :for_sale },
]

pub data Bench {
  director: Director,
  now: Duration = 0s,
  answer: Answer? = none,
  exits: List<Exit> = [],
  // Whether a gate's switch says open as soon as that gate is ordered open.
  reports_opening: Bool = true,
}

// Returns a director that has had no events. Its buyer takes lambs from 34 kg up to `max_weight`.
pub fn Bench.new(
  roll: [Animal] = mob,
  places: u32 = 3,
  tuning: Tuning = Tuning {},
  max_weight: Grams = 55_000,
) -> Bench {
  truck = Truck { places, min_weight: 34_000, max_weight }
  Bench { director: Director.new(roll, truck, tuning, 0s) }
}

// Returns a director whose entry is open.
pub fn Bench.ready(roll: [Animal] = mob, places: u32 = 3, tuning: Tuning = Tuning {}) -> Bench {
  Bench.new(roll, places, tuning).started()
}

// Shows a new director a shut and empty crate, so that it opens the entry.
pub fn Bench.started(take self) -> Bench {
  @report(true, true)
  @hold(0, 1s)
  self
}

// Returns a director whose exit is open to the sale pen, for lamb 1.
pub fn selling(roll: [Animal] = mob, places: u32 = 3) -> Bench {
  var bench = Bench.ready(roll, places)
  bench.weigh(1, 55_000)
  expect bench.gates() == :exit_open(:sale)
  bench
}

// Returns a roll of lambs that are all for sale, with tags from 1.
pub fn lambs_for_sale(head: Size) -> List<Animal> {
  List.filled_by(head, at => Animal { tag: u64(at + 1), mark: :for_sale })
}

// Returns the entry of an animal whose latest exit was for this reason, and that isn't waiting.
pub fn entry_of(
  tag: Tag,
  reason: Reason,
  weight: Grams,
  mark: Mark = :for_sale,
  run: Size = 1,
  head: u8 = 1,
) -> Entry {
  verdict = Verdict { pen: reason.pen, reason, tag, weight }
  Entry { tag, latest: Outcome { verdict, run, head }, mark }
}

pub fn Bench.gates(self) -> Gates { @answer?.gates else :shut }

pub fn Bench.alarm(self) -> Alarm? { @answer?.alarm }

pub fn Bench.strays(self) -> Size { @answer?.strays else 0 }

pub fn Bench.is_halted_by(self, alarm: Alarm) -> Bool { @gates() == :shut and @alarm() == alarm }

// Whether the sale is canceled, and the crate is halted for this many strays.
pub fn Bench.has_only_strays(self, strays: Size) -> Bool {
  @is_halted_by(:stray_in_sale_pen)
    and @strays() == strays
    and @director.pending() is none
    and @director.counts() == Counts {}
}

pub fn Bench.waiting(self) -> List<Tag> {
  @director.entries().filter(entry => entry.is_waiting).map(entry => entry.tag)
}

pub fn Bench.send(edit self, event: Event) {
  answer = @director.handle(@now, event)
  is_opening = @gates() is :shut and answer.gates is not :shut
  if answer.exit is some(exit) { @exits.push(exit) }
  @answer = answer
  if is_opening and @reports_opening {
    @report(answer.gates is not :entry_open, answer.gates is :entry_open)
  }
}

pub fn Bench.report(edit self, is_entry_shut: Bool, is_exit_shut: Bool) {
  @send(:switches(Switches { is_entry_shut, is_exit_shut }))
}

// Has the scale send this weight ten times a second.
pub fn Bench.hold(edit self, weight: Grams, time: Duration) {
  for _ in 0..time / 100ms {
    @now += 100ms
    @send(:weight(weight))
  }
}

// Has the scale send these two weights by turns.
pub fn Bench.jump(edit self, low: Grams, high: Grams, time: Duration) {
  for at in 0..time / 100ms {
    @hold(if at % 2 == 0 { low } else { high }, 100ms)
  }
}

pub fn Bench.read_twice(edit self, tag: Tag, strength: u8 = 80) {
  for _ in 0..2 { @send(:tag_read(TagRead { tag, strength })) }
}

// Walks an animal in, and shuts the entry behind it.
pub fn Bench.shut_in(edit self, weight: Grams) {
  @hold(weight, 300ms)
  @report(true, true)
}

// A weighing ends after seven steady readings, since those span the default settling time.
const steady_time = 700ms

// Shuts an animal in, and weighs it once. That's as far as an open exit, unless it's in doubt.
pub fn Bench.weigh(edit self, tag: Tag, weight: Grams) {
  @shut_in(weight)
  @read_twice(tag)
  @hold(weight, steady_time)
}

// Takes an animal as far as an open exit, by standing still for every weighing that it may need.
pub fn Bench.release(edit self, tag: Tag, weight: Grams) -> Verdict {
  @weigh(tag, weight)
  for _ in 1..Tuning {}.max_weighings { @hold(weight, steady_time) }
  @director.pending() else panic("the animal wasn't released")
}

// Walks the animal out to a pen, and goes on until the entry is open again.
pub fn Bench.leave(edit self, pen: Pen) {
  @send(:passed(pen))
  @hold(0, 900ms)
  @report(true, true)
  @send(:tick)
}

// Takes an animal right through the crate, and returns why it went where it did. The pen's beam
// sees `head` animals.
pub fn Bench.sort(edit self, tag: Tag, weight: Grams, head: u8 = 1) -> Reason {
  @weigh(tag, weight)
  verdict = @director.pending() else panic("the animal wasn't released")
  for _ in 1..head { @send(:passed(verdict.pen)) }
  @leave(verdict.pen)
  verdict.reason
}

// Sorts lambs 1, 2, 3 and so on at these weights.
pub fn Bench.sort_all(edit self, weights: [Grams]) -> List<Reason> {
  var reasons = List<Reason>()
  for at, weight in weights { reasons.push(@sort(u64(at + 1), weight)) }
  reasons
}
