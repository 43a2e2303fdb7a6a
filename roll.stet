// The list of the animals in the mob, and what the farmer wants done with each.

must only panic explicitly

import ./tags { Tag }
import ./tuning { Grams }

// `keep` comes first so that a record which C leaves zeroed isn't for sale. `withhold` is for an
// animal that's within a medicine's withholding period.
pub type Mark = keep | withhold | for_sale

pub data Animal {
  tag: Tag,
  mark: Mark,
  // A recent weight, if there is one. It helps to expose a wrong tag or a second animal.
  last_weight: Grams? = none,
}

pub type Roll { animals: Map<Tag, Animal> }

pub data DuplicateTag { tag: Tag }

pub spec fn has_duplicate(animals: [Animal]) -> Bool {
  any at, animal in animals { animals[..at].any(earlier => earlier.tag == animal.tag) }
}

pub spec fn with_mark(roll: [Animal], tag: Tag, mark: Mark) -> [Animal] {
  roll.map(animal => if animal.tag == tag { Animal { ..animal, mark } } else { animal })
}

// Whether the roll has just these animals, in this order.
pub spec fn Roll.lists(self, animals: [Animal]) -> Bool {
  identical(
    @animals.entry_list(),
    animals.map(animal => MapEntry { key: animal.tag, value: animal }),
  )
}

pub proof fn rolls_go_by_animals(one: Roll, other: Roll, animals: [Animal]) {
  require one.lists(animals) and other.lists(animals)
  claim identical(one, other)

  maps_go_by_entries()
}

// A tag that's listed twice is refused, since one entry could hide the other's mark.
pub fn Roll.new(animals: [Animal]) -> Roll fails DuplicateTag {
  claim fails == has_duplicate(animals)
  claim if succeeds { result.lists(animals) }
  claim if succeeds {
    every animal in animals { result.find(animal.tag) == animal }
  }

  claim if succeeds {
    every tag: Tag {
      if result.find(tag) is some(found) { found.tag == tag and animals.has(found) }
    }
  }

  var by_tag = Map<Tag, Animal>()
  for at, animal in animals {
    invariant Roll { animals: by_tag }.lists(animals[..at])

    if by_tag.has(animal.tag) { fail DuplicateTag { tag: animal.tag } }
    by_tag[animal.tag] = animal
  }

  Roll { animals: by_tag }
}

pub fn Roll.find(self, tag: Tag) -> Animal? { @animals.get(tag) }

pub fn Roll.set_mark(edit self, tag: Tag, mark: Mark) {
  proved require @find(tag) is not none
  claim every animals: [Animal] {
    if (old self).lists(animals) { @lists(with_mark(animals, tag, mark)) }
  }

  claim every other: Tag {
    @find(other) == (old self).find(other)
      .map(animal => if other == tag { Animal { ..animal, mark } } else { animal })
  }

  @animals[tag].mark = mark
}

test "each animal is found by its tag" {
  ewe_lamb = Animal { tag: 1, mark: :keep }
  wether = Animal { tag: 2, mark: :for_sale, last_weight: 40_000 }
  roll = Roll.new([ewe_lamb, wether])
  expect roll.find(1) == ewe_lamb and roll.find(2) == wether and roll.find(3) is none
}

test "a tag can't be listed twice" {
  animals = [Animal { tag: 1, mark: :withhold }, Animal { tag: 1, mark: :for_sale }]
  expect Roll.new(animals) fails DuplicateTag { tag: 1 }
}
