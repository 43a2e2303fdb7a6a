// A lamb may stand still for only a part of its weighing.

import ./bench { Bench, lambs_for_sale }
import /tuning { Grams }
import /verdict { Verdict }

// Shuts the only lamb in and identifies it. The scale then sends these readings until it's
// released. Returns the verdict, and how many readings that took.
fn release_by(weights: [Grams]) -> (Verdict, Size)? {
  var bench = Bench.ready_for(lambs_for_sale(1), 1)
  bench.shut_in(45_000)
  bench.read_twice(1)
  for at, weight in weights {
    bench.hold(weight, 100ms)
    if bench.director.pending() is some(verdict) { return (verdict, at + 1) }
  }

  none
}

fn sold_at(weight: Grams) -> Verdict { Verdict { pen: :sale, reason: :selected, tag: 1, weight } }

const unsteady = Verdict { pen: :check, reason: :no_steady_weight, tag: 1, weight: none }

fn then_restless(weights: [Grams]) -> List<Grams> {
  weights + List.filled_by(90, at => Grams(if at % 2 == 0 { 42_000 } else { 48_000 }))
}

test "an earlier reading doesn't hide a steady spell" {
  spell = List.filled(5, Grams(45_000)) + List.filled(5, Grams(45_100))
  expect release_by(then_restless([Grams(44_000)] + spell)) == (sold_at(45_050), 8)
}

test "a rising weight is steady once its latest readings are" {
  expect release_by([44_000, 44_600, 44_700, 44_800, 44_900, 45_000, 45_300, 45_600])
    == (sold_at(45_100), 8)
}

test "a spell that's one reading short isn't steady" {
  expect release_by(then_restless([44_000, 45_000, 45_000, 45_000, 45_000, 45_000, 45_100]))
    == (unsteady, 90)
}
