// What became of each animal on the roll, and which lambs are waiting for a place in this run.

must only panic explicitly

import ./roll { Animal, Mark, has_duplicate, with_mark }
import ./tags { Tag }
import ./tuning { Grams }
import ./verdict { Verdict }
import ./waitlist { Lamb, Waitlist }

// The verdict of a counted exit, the number of the run that it was in, from 1, and the number of
// animals that it counted.
pub data Outcome { verdict: Verdict, run: Size, head: u8 }

pub data Entry {
  tag: Tag,
  // The latest counted exit that named this tag, or none if there's been none.
  latest: Outcome? = none,
  // Whether an earlier run turned it away for want of a place, and this run still expects it.
  is_waiting: Bool = false,
  // Its present mark, which may not be the one that the verdict went by.
  mark: Mark,
}

pub fn Entry.is_sold(self) -> Bool {
  claim result == (@latest?.verdict.pen == :sale)

  @latest is some(latest) and latest.verdict.pen is :sale
}

// Returns the lamb's recorded weight, if all that it lacked was a place on the truck. The weight of
// an exit that counted several isn't its own.
fn Entry.turned_away_at(self) -> Grams? {
  Outcome { verdict, head, .. } = try @latest
  if head == 1 and verdict.reason is :below_cutoff | :truck_full { verdict.weight } else { none }
}

fn Entry.waiting_weight(self) -> Grams? {
  if @is_waiting { @turned_away_at() } else { none }
}

pub spec fn Entry.was_turned_away_alone(self) -> Bool {
  @latest is some(latest)
    and latest.head == 1
    and latest.verdict.reason is :below_cutoff | :truck_full
}

// Returns how many lambs are waiting with a recorded weight of at least this.
pub spec fn waiting_from(entries: [Entry], weight: Int) -> Int {
  entries.count(
    entry => entry.is_waiting
      and entry.latest?.verdict.weight is some(recorded)
      and recorded >= weight
  )
}

pub type Record {
  // These are in the roll's order.
  pub readonly entries: Map<Tag, Entry>,
  pub readonly run: Size = 1,
  // The lambs that no run is to wait for, until another exit names them.
  pub readonly given_up: Set<Tag> = Set(),
  pub readonly waitlist: Waitlist = Waitlist.new(),
}
  claim @run >= 1
  claim are_coherent(@entries, @given_up, @run)
  claim lists_the_waiting(@waitlist, @entries)

spec fn are_coherent(entries: Map<Tag, Entry>, given_up: Set<Tag>, run: Int) -> Bool {
  opaque
  every tag, entry in entries {
    entry.tag == tag
      and (entry.latest is not some(latest) or latest.verdict.is_coherent())
      and (not entry.is_waiting
        or (entry.mark is :for_sale
          and entry.was_turned_away_alone()
          and not given_up.has(tag)
          and run > 1))
  }
}

spec fn lists_the_waiting(waitlist: Waitlist, entries: Map<Tag, Entry>) -> Bool {
  opaque
  has_each = every lamb: Lamb {
    waitlist.has(lamb) == (entries.get(lamb.1)?.waiting_weight() == lamb.0)
  }

  has_each and every weight: Int {
    waitlist.count_from(weight) == waiting_from(entries.values(), weight)
  }
}

pub spec fn Record.sales(self) -> Int {
  opaque
  @entries.values().count(entry => entry.is_sold())
}

pub spec fn Record.tags(self) -> [Tag] {
  opaque
  @entries.values().map(entry => entry.tag)
}

pub spec fn Record.waiting(self) -> Int {
  opaque
  @entries.values().count(entry => entry.is_waiting)
}

pub spec fn Record.is_nth_heaviest(self, weight: Int, n: Int) -> Bool {
  opaque
  waiting_from(@entries.values(), weight + 1) < n <= waiting_from(@entries.values(), weight)
}

// Whether this is `before`, but for the entry of the tag that this verdict names.
pub spec fn Record.adds_exit(self, before: Record, verdict: Verdict, head: u8) -> Bool {
  opaque
  every tag: Tag {
    if verdict.tag == tag and before.entries.get(tag) is some(entry) {
      @entries.get(tag)
          == Entry { tag, latest: Outcome { verdict, run: before.run, head }, mark: entry.mark }
        and not @given_up.has(tag)
    } else {
      @entries.get(tag) == before.entries.get(tag)
        and @given_up.has(tag) == before.given_up.has(tag)
    }
  }
}

// Whether this is `before`, but that this tag has this mark, and waits only if that's for sale.
pub spec fn Record.changes_mark(self, before: Record, tag: Tag, mark: Mark) -> Bool {
  every other: Tag {
    @entries.get(other) == before.entries.get(other).map(entry => if other == tag {
      Entry { ..entry, mark, is_waiting: entry.is_waiting and mark is :for_sale }
    } else {
      entry
    })
  }
}

// Whether every entry that was sold in `before` is unchanged.
pub spec fn Record.keeps_sales_of(self, before: Record) -> Bool {
  opaque
  every tag, entry in before.entries {
    if entry.is_sold() { @entries.get(tag) == entry }
  }
}

// Returns how many waiting lambs are heavier than the one that got this verdict. That goes by its
// recorded weight if it's waiting too.
pub spec fn Record.heavier_than(self, verdict: Verdict) -> Int {
  opaque
  own = if verdict.tag is some(tag) and @entries.get(tag) is some(entry) and entry.is_waiting {
    entry.latest?.verdict.weight
  } else {
    verdict.weight
  }

  waiting_from(@entries.values(), (own else 0) + 1)
}

// Whether this is the record of a day that has only just started, with this roll.
pub spec fn Record.is_fresh(self, roll: [Animal]) -> Bool {
  @run == 1
    and identical(@given_up, Set())
    and identical(@waitlist, Waitlist.new())
    and identical(
      @entries.entry_list(),
      roll.map(animal => MapEntry {
        key: animal.tag,
        value: Entry { tag: animal.tag, mark: animal.mark },
      }),
    )
}

pub proof fn fresh_records_go_by_roll(one: Record, other: Record, roll: [Animal]) {
  require one.is_fresh(roll) and other.is_fresh(roll)
  claim identical(one, other)

  maps_go_by_entries()
}

pub fn Record.new(roll: [Animal]) -> Record {
  proved require not has_duplicate(roll)
  claim result.is_fresh(roll)
  claim result.run == 1 and result.given_up.is_empty() and result.sales() == 0
  claim result.tags() == roll.map(animal => animal.tag)
  claim every tag: Tag {
    result.entries.has(tag) == roll.any(animal => animal.tag == tag)
  }

  claim every animal in roll {
    result.entries.get(animal.tag) == Entry { tag: animal.tag, mark: animal.mark }
  }

  Record {
    entries: Map.of(roll, animal => (animal.tag, Entry { tag: animal.tag, mark: animal.mark })),
  }
}

pub fn Record.is_sold(self, tag: Tag) -> Bool {
  @entries.get(tag) is some(entry) and entry.is_sold()
}

// Returns the lamb's recorded weight, or none if it isn't waiting.
pub fn Record.waiting_weight(self, tag: Tag?) -> Grams? {
  claim result
    == if tag is some(named) and @entries.get(named) is some(entry) and entry.is_waiting {
      entry.latest?.verdict.weight
    } else {
      none
    }

  @entries.get(try tag)?.waiting_weight()
}

// Returns the recorded weight of the lamb that would take the last place, or none if no lamb would.
pub fn Record.cutoff(self) -> Grams? {
  claim (result is none) == (@waitlist.places == 0 or @waiting() < @waitlist.places)
  claim if result is some(weight) { @is_nth_heaviest(weight, @waitlist.places) }

  prove @waiting() == waiting_from(@entries.values(), Grams.min_value())
  @waitlist.cutoff()
}

// Takes account of a counted exit, after which the truck has this many places left.
pub fn Record.note(edit self, verdict: Verdict, head: u8, places_left: u32) {
  proved require verdict.is_coherent()
  claim @run == old @run and @waitlist.places == places_left and @tags() == (old self).tags()
  claim @adds_exit(old self, verdict, head)
  claim @sales()
    == (old self).sales()
      + if verdict.tag is some(tag) and (old @entries).has(tag) {
        Int(verdict.pen is :sale) - Int((old self).is_sold(tag))
      } else {
        0
      }

  claim if (old self).waiting_weight(verdict.tag) is none and places_left == old @waitlist.places {
    identical(@waitlist, old @waitlist)
  }

  @waitlist.set_places(places_left)
  tag = verdict.tag else return
  edit entry = @entries.get(tag) else return
  if entry.waiting_weight() is some(weight) { @waitlist.remove((weight, tag)) }
  entry = Entry { tag, latest: Outcome { verdict, run: @run, head }, mark: entry.mark }
  @given_up.swap_remove(tag)
}

// Returns false if this lamb isn't waiting.
pub fn Record.give_up(edit self, tag: Tag) -> Bool {
  claim result == ((old @entries).get(tag)?.is_waiting == true)
  claim if not result { identical(self, old self) }
  claim @run == old @run and @waitlist.places == old @waitlist.places
  claim @tags() == (old self).tags() and @sales() == (old self).sales()
  claim if result {
    every other: Tag {
      @given_up.has(other) == ((old @given_up).has(other) or other == tag)
        and @entries.get(other) == (old @entries).get(other)
          .map(entry => Entry { ..entry, is_waiting: entry.is_waiting and other != tag })
    }
  }

  edit entry = @entries.get(tag) else return false
  weight = entry.waiting_weight() else return false
  entry.is_waiting = false
  @given_up.add(tag)
  @waitlist.remove((weight, tag))
  true
}

pub fn Record.set_mark(edit self, tag: Tag, mark: Mark) {
  proved require @entries.has(tag)
  claim @run == old @run and @waitlist.places == old @waitlist.places
  claim identical(@given_up, old @given_up)
  claim @tags() == (old self).tags() and @sales() == (old self).sales()
  claim @changes_mark(old self, tag, mark)
  claim every roll: [Animal] {
    if (old self).is_fresh(roll) { @is_fresh(with_mark(roll, tag, mark)) }
  }

  claim every verdict: Verdict {
    if verdict.tag != tag { @heavier_than(verdict) <= (old self).heavier_than(verdict) }
  }

  edit entry = @entries[tag]
  entry.mark = mark
  if mark is not :for_sale and entry.waiting_weight() is some(weight) {
    entry.is_waiting = false
    @waitlist.remove((weight, tag))
  }
}

pub fn Record.begin_run(edit self, places_left: u32) {
  claim @run == old @run + 1 and @waitlist.places == places_left
  claim identical(@given_up, old @given_up)
  claim @tags() == (old self).tags() and @sales() == (old self).sales()
  claim every tag: Tag {
    @entries.get(tag) == (old @entries).get(tag).map(entry => Entry {
      ..entry,
      is_waiting: entry.mark is :for_sale
        and entry.was_turned_away_alone()
        and not @given_up.has(tag),
    })
  }

  @run = Size.of(@run + 1) else panic("fewer than 2^56 runs are begun")
  for tag, edit entry in @entries {
    if entry.is_waiting or entry.mark is not :for_sale or @given_up.has(tag) { continue }
    if entry.turned_away_at() is some(weight) {
      entry.is_waiting = true
      @waitlist.add((weight, tag))
    }
  }

  @waitlist.set_places(places_left)
}
