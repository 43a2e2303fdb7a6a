// How the crate's parts match each other and the plan. The crate's own functions can't see the
// director's claims, so they require these, and the director claims them. None of this is built.

import ./crate { Crate, Plan }
import ./record { Record }
import ./roll { Roll }
import ./tags { Tag }
import ./truck { Truck }
import ./tuning { Tuning }
import ./verdict { Verdict }

// The record matches the roll and the counts, and will still do so once a pending exit is counted.
pub spec fn record_is_consistent(crate: Crate, plan: Plan) -> Bool {
  record = crate.record
  follows_roll(record, plan.roll)
    and record.sales() == crate.counts.sale
    and holds_places(crate, plan.truck)
    and (crate.release() is not some(release) or can_be_noted(release.verdict, record, plan.roll))
}

pub spec fn holds_places(crate: Crate, truck: Truck) -> Bool {
  crate.record.run == 1 or crate.record.waitlist.places == truck.places - crate.counts.sale
}

pub spec fn is_one_marked(verdict: Verdict, head: Int, roll: Roll) -> Bool {
  head == 1 and verdict.tag is some(tag) and roll.find(tag)?.mark is some(:keep | :withhold)
}

// Just the roll's tags have entries, with the roll's marks, and a lamb that's sold is for sale.
pub spec fn follows_roll(record: Record, roll: Roll) -> Bool {
  opaque
  every tag: Tag {
    record.entries.get(tag)?.mark == roll.find(tag)?.mark
      and (not record.is_sold(tag) or roll.find(tag)?.mark == :for_sale)
  }
}

// Whether counting an exit with this verdict would keep the record's rules.
pub spec fn can_be_noted(verdict: Verdict, record: Record, roll: Roll) -> Bool {
  is_for_sale = verdict.tag is some(tag) and roll.find(tag)?.mark == :for_sale
  verdict.is_coherent()
    and (verdict.tag is not some(named) or not record.is_sold(named))
    and (is_for_sale or verdict.reason is not :selected)
    and (record.run == 1
      or verdict.pen is not :sale
      or record.heavier_than(verdict) < record.waitlist.places)
}

// An animal whose tag has been sold already doesn't get as far as a verdict.
pub spec fn weighs_no_sold_tag(crate: Crate) -> Bool {
  crate.phase is not :closing_entry | :weighing(_)
    or crate.heard.identity() is not some(tag)
    or not crate.record.is_sold(tag)
}

// The exit is only shut in the usual way once a beam has been broken, and a sale counts one animal
// at most.
pub spec fn passes_fit_release(crate: Crate) -> Bool {
  release = crate.release() else return true
  (crate.phase is not :closing_exit(_) or release.passes >= 1)
    and (release.verdict.pen is not :sale or release.passes <= 1)
}

pub spec fn weighing_matches_samples(crate: Crate, tuning: Tuning) -> Bool {
  crate.phase is not :weighing(_) or crate.weighing.matches_samples(tuning)
}
