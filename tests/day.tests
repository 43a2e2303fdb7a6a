// Whole mobs, and long runs of senseless events. The proofs say what never happens, so these tests
// are mostly about getting the job done.

import random
import ./bench { Bench }
import /crate { Counts, Event, Switches }
import /roll { Animal, Mark }
import /tags { Tag, TagRead }
import /tuning { Grams, Tuning }
import /verdict { Pen }

// What goes wrong as an animal passes through.
type Mishap = nothing | lost_tag | tag_from_behind | brings_a_friend | missed_beam | stopped

data Lamb { tag: Tag, mark: Mark, weight: Grams, mishap: Mishap }

// This is low enough that some of a random mob are too heavy for the buyer.
const max_weight: Grams = 48_000

fn random_mob(seed: Int) -> List<Lamb> {
  var rng = random.new(seed), lambs = List<Lamb>()
  for tag in 0..400 {
    lambs.push(Lamb {
      tag: u64(tag),
      mark: if rng.chance(0.7) { :for_sale } else { Mark.all[rng.below(2)] },
      weight: i32(28_000 + rng.below(8_000) + rng.below(8_000) + rng.below(8_000)),
      mishap: if rng.chance(0.8) { :nothing } else { Mishap.all[rng.below(Mishap.all.size)] },
    })
  }

  lambs
}

// Mixes in 300 ewes, each too heavy to be taken for one animal.
fn with_ewes(lambs: [Lamb], seed: Int) -> List<Lamb> {
  var rng = random.new(seed), mob = copy lambs
  for tag in 1000..1300 {
    ewe = Lamb { tag: u64(tag), mark: :keep, weight: 70_000, mishap: :nothing }
    mob.insert(rng.below(mob.size + 1), ewe)
  }

  mob
}

fn Lamb.could_be_sold(self) -> Bool {
  @mark is :for_sale
    and 34_000 <= @weight <= max_weight
    and @mishap is :nothing | :missed_beam | :stopped
}

// Plays one lamb through the crate, with `behind` read faintly, and returns the pen that it
// reached.
fn Bench.draft(edit self, lamb: Lamb, behind: Tag) -> Pen {
  expect @gates() == :entry_open

  // The friend is a small lamb with no tag, so only the last weight can give the pair away.
  load = lamb.weight + if lamb.mishap is :brings_a_friend { 15_000 } else { 0 }
  @shut_in(load)
  @read_twice(behind, if lamb.mishap is :tag_from_behind { 70 } else { 30 })
  if lamb.mishap is not :lost_tag { @read_twice(lamb.tag) }
  for _ in 0..90 {
    if @gates() is :shut { @hold(load, 100ms) }
  }

  :exit_open(pen) = @gates() else panic("the lamb wasn't released in three weighings")

  match lamb.mishap {
    :missed_beam => @hold(0, 10s)
    :stopped => @send(:stop)
    :brings_a_friend => {
      @send(:passed(pen))
      @leave(pen)
    }
    :nothing | :lost_tag | :tag_from_behind => @leave(pen)
  }

  if lamb.mishap is :missed_beam | :stopped {
    @send(:confirm_exit)
    @report(true, true)
    @hold(0, 1s)
  }

  pen
}

fn ready_to_draft(lambs: [Lamb], tuning: Tuning) -> Bench {
  roll =
    lambs.map(lamb => Animal { tag: lamb.tag, mark: lamb.mark, last_weight: lamb.weight - 2_000 })
  Bench.new(roll, 100, tuning, max_weight).started()
}

test "a day of mishaps fills the truck within 1.5% of the best, or 2% allowing for missing lambs" {
  (tuning, per_mille) = each((Tuning { missing_percent: 0 }, 985), (Tuning {}, 980))
  seed = each(0..10)
  lambs = if each(false, true) { with_ewes(random_mob(seed), seed) } else { random_mob(seed) }
  var bench = ready_to_draft(lambs, tuning)

  var pens = Map<Pen, Int>(), load = 0
  for lamb in lambs {
    pen = bench.draft(lamb, lamb.tag + 1)
    pens.get_or_insert(pen, 0) += if lamb.mishap is :brings_a_friend { 2 } else { 1 }
    is_doubtful = lamb.mishap is :lost_tag | :tag_from_behind | :brings_a_friend
    expect (pen is :check) == (is_doubtful or lamb.weight > 65_000)
    if pen is :sale {
      expect lamb.could_be_sold()
      load += lamb.weight
    }
  }

  expect bench.director.counts()
    == Counts { check: pens[:check], paddock: pens[:paddock], sale: 100 }
  weights = lambs.filter(lamb => lamb.could_be_sold()).map(lamb => Int(lamb.weight))
  expect load * 1000 >= weights.sorted().last_items(100).sum() * per_mille
}

test "allowing for missing lambs is the same as leaving that many off the roll" {
  (listed, missing_percent) = (random_mob(each(0..3)), each(1, 2, 33, 99))
  for_sale = listed.filter(lamb => lamb.mark is :for_sale)
  missing = for_sale.first_items(for_sale.size * missing_percent / 100)
  mustered = listed.filter(lamb => not missing.has(lamb))

  var allowing = ready_to_draft(listed, Tuning { missing_percent })
  var knowing = ready_to_draft(mustered, Tuning { missing_percent: 0 })
  for lamb in mustered {
    expect allowing.director.cutoff() == knowing.director.cutoff()
    expect allowing.draft(lamb, lamb.tag + 1) == knowing.draft(lamb, lamb.tag + 1)
  }

  expect allowing.exits == knowing.exits
}

test "changing marks before any animal has come gives the same day as a roll that had them" {
  (seed, missing_percent) = (each(0..3), each(0, 2, 33))
  lambs = random_mob(seed)
  var marked = ready_to_draft(lambs, Tuning { missing_percent })
  var rng = random.new(seed)
  mismarked = lambs.map(lamb => Lamb { ..lamb, mark: Mark.all[rng.below(3)] })
  var changed = ready_to_draft(mismarked, Tuning { missing_percent })
  for lamb in lambs {
    changed.director.set_mark(lamb.tag, Mark.all[rng.below(3)])
    changed.director.set_mark(lamb.tag, lamb.mark)
  }

  // The lamb behind has a tag that's never sold, since a sold one would halt the crate.
  stranger: Tag = 9999
  for places in [u32(120), u32(140)] {
    for lamb in lambs {
      if marked.director.entry(lamb.tag)?.is_sold() == true { continue }
      expect changed.director.cutoff() == marked.director.cutoff()
      expect changed.draft(lamb, stranger) == marked.draft(lamb, stranger)
    }

    expect changed.director.begin_run(places) == marked.director.begin_run(places)
    expect changed.exits == marked.exits and changed.director.entries() == marked.director.entries()
  }
}

// Raw events seldom get an animal as far as the exit, so the other steps are larger.
type Step = raw(Event) | jump(i16) | weigh(Bool) | leave(Pen) | wait

fn after_steps(steps: [Step]) -> Bench {
  var bench = Bench.ready(places: 100)
  for step in steps {
    match step {
      :raw(event) => bench.send(event)
      :jump(ms) => bench.now += Int(ms) * 1ms
      :weigh(is_marked) => bench.weigh(if is_marked { 3 } else { 1 }, 42_000)
      :leave(pen) => bench.leave(pen)
      :wait => bench.hold(0, 11s)
    }
  }

  bench
}

test "the crate never stands still without an alarm, unless it's open and empty" (
  steps: List<Step>,
) {
  var bench = after_steps(steps)
  weight: Grams = each(-20_000, 0, 5_000, 42_000, 80_000)
  bench.hold(weight, 30s)
  expect (bench.alarm() is none) == (bench.gates() == :entry_open and weight == 0)
}

test "the shepherd can get the crate working again after anything" (steps: List<Step>) {
  var bench = after_steps(steps)
  bench.send(:stop)
  bench.report(true, true)
  was_selling = bench.director.pending()?.pen == :sale
  bench.send(if bench.director.pending() is none { :resume } else { :cancel_exit })
  if was_selling and bench.strays() > 0 { bench.send(:resume) }
  bench.hold(0, 1s)
  expect bench.gates() == :entry_open

  sold = bench.director.counts().sale
  bench.weigh(2, 42_000)
  bench.leave(:sale)
  expect bench.director.counts().sale == sold + 1 and bench.gates() == :entry_open
}
