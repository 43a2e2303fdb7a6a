import random

// With so few, steps often name the same lamb, and weights often tie.
type Few = u8 where it < 6
type Step = add(Few, Few) | remove(Few) | set_places(Few)

fn nth_heaviest(lambs: [Lamb], n: u32) -> Grams? { lambs.sorted().reversed().get(Int(n) - 1)?.0 }

test "the cutoff is the nth heaviest weight, whatever comes and goes" (steps: List<Step>) {
  var waitlist = Waitlist.new(), lambs = List<Lamb>(), places: u32 = 0
  for step in steps {
    match step {
      :add(weight, tag) => {
        lambs.push_unique((Grams(weight), Tag(tag)))
        waitlist.add((Grams(weight), Tag(tag)))
      }
      :remove(at) => if at < lambs.size { waitlist.remove(lambs.remove(at)) }
      :set_places(number) => {
        places = number
        waitlist.set_places(number)
      }
    }

    expect waitlist.cutoff() == nth_heaviest(lambs, places)
  }
}

test "the cutoff stays right as a large mob leaves" {
  var rng = random.new(1), waitlist = Waitlist.new()
  var lambs = List.filled_by(3_000, at => (Grams(34_000 + rng.below(500)), Tag(at)))
  for lamb in lambs { waitlist.add(lamb) }
  waitlist.set_places(1_000)
  while lambs.pop() is some(lamb) {
    waitlist.remove(lamb)
    if lambs.size % 100 == 0 { expect waitlist.cutoff() == nth_heaviest(lambs, 1_000) }
  }
}
