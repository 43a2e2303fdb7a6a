import random
import ./roll { Animal }
import ./tuning { Tuning }
import ./verdict { Reason }

const lorry = Truck { places: 100, min_weight: 34_000, max_weight: 60_000 }

const marks = Roll.new([Animal { tag: 1, mark: :keep }, Animal { tag: 2, mark: :withhold }])

fn leaving(reason: Reason, weight: Grams?) -> Verdict {
  Verdict { pen: reason.pen, reason, tag: none, weight }
}

// Returns a forecast that has seen twenty lambs, of 35 to 54 kg.
fn after_twenty(expected: Size) -> Forecast {
  var forecast = Forecast.new(expected, 0)
  for at in 0..20 {
    forecast.learn(leaving(:below_cutoff, i32(35_000 + at * 7 % 20 * 1_000)), 1, marks)
  }

  forecast
}

// Returns the weights that are sold when a mob arrives in this order.
fn sell(mob: [Grams], places: u32, expected: Size) -> List<Grams> {
  var forecast = Forecast.new(expected, 0), sold = List<Grams>()
  for weight in mob {
    reason: Reason = match forecast.cutoff(lorry, u32(places - sold.size)) {
      _ if weight < lorry.min_weight => :too_light
      none => :truck_full
      some(cutoff) => if weight >= cutoff { :selected } else { :below_cutoff }
    }

    if reason is :selected { sold.push(weight) }
    forecast.learn(leaving(reason, weight), 1, marks)
  }

  sold
}

fn random_mob(seed: Int, head: Size, mean: Int) -> List<Grams> {
  var rng = random.new(seed), mob = List<Grams>()
  for _ in 0..head {
    mob.push(i32(mean + (4_000.0 * rng.normal()).to_int_clamped(-14_000, 14_000)))
  }

  mob
}

fn total(weights: [Grams]) -> Int { weights.sum(weight => Int(weight)) }

test "a few places aren't given to the first lambs that come" {
  expect Forecast.new(500, 0).cutoff(lorry, 100) == 60_000
}

test "the cutoff falls as places outnumber lambs, and rises as they run out" {
  forecast = after_twenty(120)
  expect forecast.cutoff(lorry, 100) == 34_000
  expect forecast.cutoff(lorry, 50) == 44_000
  expect forecast.cutoff(lorry, 25) == 50_000
  expect forecast.cutoff(lorry, 5) == 54_000
  expect forecast.cutoff(lorry, 0) is none
}

test "the cutoff drops to the bottom once bad luck could leave a place empty" {
  // At a share of a half, 36 more lambs give 18 suitable ones, less three deviations of 3.
  (to_come, places_left, cutoff) =
    each((37, u32(9), 44_000), (37, u32(10), 34_000), (36, u32(9), 34_000))
  var forecast = Forecast.new(19 + to_come, 0)
  for at in 0..9 {
    forecast.learn(leaving(:below_cutoff, i32(40_000 + at * 1_000)), 1, marks)
  }

  for _ in 0..10 { forecast.learn(leaving(:too_light, 30_000), 1, marks) }
  expect forecast.cutoff(lorry, places_left) == cutoff
}

test "marked animals don't move the cutoff" {
  var forecast = after_twenty(120)
  (tag, reason) =
    each((1, Reason.marked_keep), (2, Reason.marked_withhold), (1, Reason.weight_of_two))
  forecast.learn(Verdict { ..leaving(reason, 59_000), tag: u64(tag) }, 1, marks)
  expect forecast == after_twenty(120)
}

test "no place is held for a lamb that slipped through with a marked animal" {
  var forecast = after_twenty(120)
  verdict = leaving(each(Reason.marked_keep, Reason.weight_of_two), 59_000)
  forecast.learn(Verdict { ..verdict, tag: 1 }, 2, marks)
  expect forecast.seen == 21
}

test "no place is held for lambs that went to the check pen" {
  var forecast = after_twenty(31)
  forecast.learn(leaving(:two_tags, none), 10, marks)
  expect forecast.cutoff(lorry, 1) == 34_000
}

test "the load is within 1.5% of the best in hindsight, or 2% when it allows for missing lambs" {
  (missing_percent, per_mille) = each((0, 985), (Tuning {}.missing_percent, 980))
  (mean, places) = (each(36_000, 40_000, 46_000), each(u32(40), u32(120), u32(250)))
  for seed in 0..20 {
    mob = random_mob(seed, 600, mean)
    sold = sell(mob, places, expected_lambs(600, missing_percent))
    expect sold.size == places
    expect total(sold) * 1000 >= total(mob.sorted().last_items(places)) * per_mille
  }
}

test "the default fills the truck when up to 2% of the lambs are missing" {
  (missing, places) = (each(1, 6, 12), each(u32(40), u32(200), u32(250)))
  expected = expected_lambs(600, Tuning {}.missing_percent)
  for seed in 0..20 {
    expect sell(random_mob(seed, 600 - missing, 40_000), places, expected).size == places
  }
}

test "a mob of suitable lambs fills the truck in any order" (extras: List<u8>, places: u8) {
  mob = extras.map(extra => 34_000 + i32(extra) * 100)
  expected = expected_lambs(mob.size, each(0, 2, 50, 100))
  expect sell(each(mob, mob.sorted(), mob.sorted().reversed()), places, expected).size
    == min(places, mob.size)
}
