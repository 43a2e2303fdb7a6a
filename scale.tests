const usual = Tuning {}

// Returns a scale that was given these readings, `gap` apart.
fn after(weights: [Grams], gap: Duration = 100ms) -> Scale {
  var scale = Scale.new(0s)
  for at, weight in weights { scale.add(gap * at, weight, usual) }
  scale
}

fn repeated(count: Size, weight: Grams) -> List<Grams> { List.filled(count, weight) }

test "a load is empty only near zero" {
  expect load_of(each(-3_000, 0, 3_000), usual) == :empty
  expect load_of(each(-2_147_483_648, -3_001, 3_001, 9_999), usual) == :unclear
  expect load_of(each(10_000, 2_147_483_647), usual) == :animal
}

test "a load has to last before it's believed" {
  expect not after(repeated(2, 40_000)).has_animal(usual)
  expect after(repeated(3, 40_000)).has_animal(usual)
  expect after(repeated(9, 0)).is_empty(usual)
  expect not after(repeated(9, 0) + repeated(1, 5_000) + repeated(8, 0)).is_empty(usual)
}

test "the weight of two has to last for the settling time, steady or not" {
  expect not after(repeated(6, 65_001)).has_held_two(usual)
  expect after(repeated(7, 65_001)).has_held_two(usual)
  expect not after(repeated(50, 65_000)).has_held_two(usual)
  expect after([70_000, 90_000, 70_000], 300ms).has_held_two(usual)
}

test "spells at the weight of two add up, but single jolts don't" {
  spell = repeated(4, 70_000) + repeated(20, 45_000)
  expect not after(spell).has_held_two(usual)
  expect after(spell + spell).has_held_two(usual)
  expect not after(List.filled_by(90, at => if at % 2 == 0 { 45_000 } else { 90_000 }))
    .has_held_two(usual)
}

test "the weight of two doesn't outlast the animal" {
  var scale = after(repeated(7, 80_000))
  expect scale.has_held_two(usual)
  scale.start_animal()
  scale.add(1500ms, 80_000, usual)
  expect not scale.has_held_two(usual)
}

test "a clock that goes back doesn't undo the weight of two" {
  var scale = after(repeated(7, 80_000))
  scale.add(0s, 80_000, usual)
  expect scale.has_held_two(usual)
}

test "a scale is silent after a long gap" {
  expect not after([0]).is_silent(1s, usual)
  expect after([0]).is_silent(1001ms, usual)
}
