import ./tests/steady_model { Reading, plain_steady_weight }

const usual = Tuning {}

// Returns a weighing that was given these readings, `gap` apart.
fn after(weights: [Grams], gap: Duration = 100ms) -> Weighing {
  var weighing = Weighing.new()
  for at, weight in weights { weighing.add(gap * at, weight, usual) }
  weighing
}

fn repeated(count: Size, weight: Grams) -> List<Grams> { List.filled(count, weight) }

test "a weight is steady once it has stayed in the band for the settling time" {
  expect after(repeated(6, 40_000)).steady_weight(usual) is none
  expect after(repeated(6, 40_000) + repeated(1, 41_000)).steady_weight(usual) == 40_500
  expect after(repeated(6, 40_000) + repeated(1, 41_001)).steady_weight(usual) is none
}

test "a creeping weight is never steady" {
  expect after(List.filled_by(40, at => i32(30_000 + at * 300))).steady_weight(usual) is none
}

test "two readings aren't enough, however far apart" {
  expect after(repeated(2, 40_000), 900ms).steady_weight(usual) is none
  expect after(repeated(3, 40_000), 900ms).steady_weight(usual) == 40_000
}

test "a new weighing uses only new readings" {
  var weighing = after(repeated(9, 40_000))
  weighing.start()
  weighing.add(900ms, 40_000, usual)
  expect weighing.steady_weight(usual) is none
}

test "a steady weight is within half the band of the latest readings" (weights: List<Grams>) {
  if after(weights, 300ms).steady_weight(usual) is some(steady) {
    expect weights.last_items(3).all(weight => (Int(weight) - steady).abs() <= 500)
  }
}

test "a flood of readings doesn't pile up" {
  expect after(repeated(5_000, 40_000), 0s).stretches.size == 1
  expect after(List.filled_by(1_500, at => i32(40_000 + at)), 0s).stretches.size == 1_001
}

// With so few weights and gaps, stretches are often just at the edge of the band or the time.
type Few = u8 where it < 5
type Step = reading(Few, Few) | wild(Grams) | start_weighing

test "the steady weight is that of the longest steady stretch, whatever came before" (
  steps: List<Step>,
  band: Few,
) {
  tuning = Tuning { steady_band: Grams(band) * 500 }
  var weighing = Weighing.new(), readings = List<Reading>(), now = 0s
  for step in steps {
    weight: Grams? = match step {
      :reading(weight, gap) => {
        now += 100ms * gap
        44_000 + Grams(weight) * 500
      }
      :wild(weight) => weight
      :start_weighing => none
    }

    if weight is some(grams) {
      weighing.add(now, grams, tuning)
      readings.push(Reading { at: now, weight: grams })
    } else {
      weighing.start()
      readings.clear()
    }

    expect weighing.steady_weight(tuning) == plain_steady_weight(readings, tuning)
  }
}
