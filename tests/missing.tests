// A muster seldom brings in every lamb on the roll.

import ./bench { Bench, lambs_for_sale }
import /roll { Animal }
import /tuning { Tuning }
import /verdict { Reason }

test "the last lamb that's expected takes the last place" {
  (for_sale, tuning, last) = each(
    (100, Tuning {}, Reason.selected),
    (99, Tuning {}, Reason.selected),
    (100, Tuning { missing_percent: 0 }, Reason.below_cutoff),
  )
  ewes = List.filled_by(200, at => Animal { tag: u64(1000 + at), mark: :keep })
  var bench = Bench.ready(lambs_for_sale(for_sale) + ewes, 1, tuning)
  for at in 0..97 {
    expect bench.sort(u64(at + 1), i32(54_000 - at * 100)) == :below_cutoff
  }

  expect bench.sort(98, 44_300) == last
}

test "a percentage outside 0 to 100 is refused" {
  tuning = Tuning { missing_percent: each(-1, 101, 256) }
  expect Bench.new(lambs_for_sale(3), 1, tuning) fails :bad_tuning
}

test "with no lamb expected, the first suitable ones are sold until the truck is full" {
  roll = lambs_for_sale(3) + [Animal { tag: 4, mark: :withhold }]
  var bench = Bench.ready(roll, 1, Tuning { missing_percent: 100 })
  expect bench.director.cutoff() == 34_000
  expect bench.sort(4, 45_000) == :marked_withhold
  expect bench.sort(1, 33_000) == :too_light
  expect bench.sort(2, 35_000) == :selected
  expect bench.sort(3, 50_000) == :truck_full
}
