const lorry = Truck { places: 10, min_weight: 35_000, max_weight: 55_000 }

fn clearly(tag: Tag) -> Heard { :one(Candidate { tag, clear_reads_needed: 0 }) }

fn outcome(
  heard: Heard,
  weight: Grams?,
  cutoff: Grams? = 40_000,
  has_held_two: Bool = false,
) -> (Pen, Reason) {
  roll = Roll.new([
    Animal { tag: 1, mark: :for_sale },
    Animal { tag: 2, mark: :keep },
    Animal { tag: 3, mark: :withhold },
    Animal { tag: 4, mark: :for_sale, last_weight: 42_000 },
  ])
  verdict = judge(Evidence { heard, weight, has_held_two }, roll, lorry, cutoff, Tuning {})
  (verdict.pen, verdict.reason)
}

test "a lamb is sold from the cutoff up to the buyer's limit" {
  expect outcome(clearly(1), 34_999) == (:paddock, :too_light)
  expect outcome(clearly(1), each(35_000, 39_999)) == (:paddock, :below_cutoff)
  expect outcome(clearly(1), each(40_000, 55_000)) == (:sale, :selected)
  expect outcome(clearly(1), each(55_001, 65_000)) == (:paddock, :too_heavy)
}

test "nothing is sold once the truck is full" {
  expect outcome(clearly(1), 50_000, none) == (:paddock, :truck_full)
}

test "a marked animal goes back to the paddock" {
  expect outcome(clearly(2), 50_000) == (:paddock, :marked_keep)
  expect outcome(clearly(3), 50_000) == (:paddock, :marked_withhold)
}

test "an animal of uncertain identity goes to the check pen" {
  unclear = Heard.one(Candidate { tag: 1, clear_reads_needed: 1 })
  expect outcome(:nothing, 50_000) == (:check, :no_tag)
  expect outcome(:only_faint(Set()), 50_000) == (:check, :tag_from_behind)
  expect outcome(unclear, 50_000) == (:check, :tag_unclear)
  expect outcome(:several, 50_000) == (:check, :two_tags)
  expect outcome(clearly(9), 50_000) == (:check, :not_on_roll)
}

test "the weight of two animals counts, whatever was read" {
  expect outcome(each(clearly(1), Heard.nothing), 65_001) == (:check, :weight_of_two)
}

test "an earlier weight of two animals counts, whatever the scale says now" {
  expect outcome(each(clearly(1), Heard.nothing), 50_000, has_held_two: true)
    == (:check, :weight_of_two)
  expect outcome(clearly(1), none, has_held_two: true) == (:check, :weight_of_two)
}

test "an animal with no believable weight goes to the check pen" {
  expect outcome(clearly(1), none) == (:check, :no_steady_weight)
  expect outcome(clearly(1), each(-50_000, 9_999)) == (:check, :no_steady_weight)
}

test "a tag isn't believed if its owner's last weight was far from this one" {
  expect outcome(clearly(4), 50_000) == (:sale, :selected)
  expect outcome(clearly(4), each(33_999, 50_001)) == (:check, :weight_mismatch)
}
