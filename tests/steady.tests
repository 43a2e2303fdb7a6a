// A lamb may stand still for only a part of its weighing.

import random
import ./bench { Bench, lambs_for_sale }
import ./steady_model { Reading, plain_steady_weight }
import /tuning { Grams, Tuning }
import /verdict { Verdict }

// Shuts the only lamb in and identifies it. The scale then sends these readings until it's
// released. Returns the verdict, and how many readings that took.
fn release_by(weights: [Grams]) -> (Verdict, Size)? {
  var bench = Bench.ready(lambs_for_sale(1), 1)
  bench.shut_in(45_000)
  bench.read_twice(1)
  for at, weight in weights {
    bench.hold(weight, 100ms)
    if bench.director.pending() is some(verdict) { return (verdict, at + 1) }
  }

  none
}

fn sold_at(weight: Grams) -> Verdict { Verdict { pen: :sale, reason: :selected, tag: 1, weight } }

const unsteady = Verdict { pen: :check, reason: :no_steady_weight, tag: 1, weight: none }

fn then_restless(weights: [Grams]) -> List<Grams> {
  weights + List.filled_by(90, at => Grams(if at % 2 == 0 { 42_000 } else { 48_000 }))
}

test "an earlier reading doesn't hide a steady spell" {
  spell = List.filled(5, Grams(45_000)) + List.filled(5, Grams(45_100))
  expect release_by(then_restless([Grams(44_000)] + spell)) == (sold_at(45_050), 8)
}

test "a rising weight is steady once its latest readings are" {
  expect release_by([44_000, 44_600, 44_700, 44_800, 44_900, 45_000, 45_300, 45_600])
    == (sold_at(45_100), 8)
}

test "a spell that's one reading short isn't steady" {
  expect release_by(then_restless([44_000, 45_000, 45_000, 45_000, 45_000, 45_000, 45_100]))
    == (unsteady, 90)
}

test "a steady weight isn't kept until the tag reads" {
  var bench = Bench.ready(lambs_for_sale(1), 1)
  bench.shut_in(45_000)
  entry_shut_at = bench.now
  bench.hold(45_000, 1s)
  bench.hold(42_000, 100ms)
  bench.read_twice(1)
  expect bench.director.pending() is none

  if each(true, false) {
    bench.jump(48_000, 42_000, 7800ms)
    expect bench.director.pending() is none
    bench.hold(48_000, 100ms)
    expect bench.director.pending() == unsteady and bench.now - entry_shut_at == 9s
  } else {
    bench.hold(45_000, 600ms)
    expect bench.director.pending() is none
    bench.hold(45_000, 100ms)
    expect bench.director.pending() == sold_at(45_000)
  }
}

// Returns what should become of a suitable lamb that gives these readings, 30 to each weighing.
fn plain_release(weights: [Grams]) -> (Verdict, Size) {
  readings = List.filled_by(weights.size, at => Reading { at: 100ms * at, weight: weights[at] })
  for at in 0..readings.size {
    if plain_steady_weight(readings[at / 30 * 30..at + 1], Tuning {}) is some(weight) {
      return (sold_at(weight), at + 1)
    }
  }

  (unsteady, readings.size)
}

test "a lamb on a noisy scale is sold as soon as it has stood still in one weighing" {
  noise = each(300, 500, 700)
  var rng = random.new(noise)
  for _ in 0..300 {
    var weights = List<Grams>()
    for _ in 0..90 {
      weights.push(Grams(45_000 + (F64(noise) * rng.normal()).to_int_clamped(-5_000, 5_000)))
    }

    expect release_by(weights) == plain_release(weights)
  }
}
