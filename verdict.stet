// Chooses the pen for the animal in the crate.

must only panic explicitly

import ./roll { Animal, Roll }
import ./scale { load_of }
import ./tags { Candidate, Heard, Tag }
import ./truck { Truck }
import ./tuning { Grams, Tuning }

// The check pen holds the animals that somebody has to look at.
pub type Pen = check | paddock | sale

// Why an animal goes to its pen.
pub table Reason   | pen: Pen | is_worth_reweighing: Bool {
  found_in_crate   | :check   | false
  two_tags         | :check   | false
  weight_of_two    | :check   | false
  no_tag           | :check   | true
  tag_from_behind  | :check   | true
  tag_unclear      | :check   | true
  not_on_roll      | :check   | false
  no_steady_weight | :check   | true
  weight_mismatch  | :check   | true
  marked_keep      | :paddock | false
  marked_withhold  | :paddock | false
  too_light        | :paddock | false
  too_heavy        | :paddock | false
  truck_full       | :paddock | false
  below_cutoff     | :paddock | false
  selected         | :sale    | false
}

pub data Verdict {
  pen: Pen,
  reason: Reason,
  // The tag that was clearly read in the crate, if there was just one.
  tag: Tag?,
  weight: Grams?,
}

// Whether the pen suits the reason, and only an animal for the check pen lacks a weight.
pub spec fn Verdict.is_coherent(self) -> Bool {
  @pen == @reason.pen and (@pen is :check or @weight is not none)
}

// What the director knows about the crate's load when a weighing ends.
pub data Evidence {
  heard: Heard,
  weight: Grams?,
  has_held_two: Bool,
  // What an earlier run recorded, if the tag is that of a waiting lamb.
  recorded_weight: Grams? = none,
}

// `cutoff` is none when the truck is full.
pub fn judge(
  evidence: Evidence,
  roll: Roll,
  truck: Truck,
  cutoff: Grams?,
  tuning: Tuning,
) -> Verdict {
  proved require tuning.is_valid()
  claim result.is_coherent()
  claim result.tag == evidence.heard.identity() and result.weight == evidence.weight

  // A lamb is sold exactly when everything about it is in order.
  claim (result.pen is :sale)
    == (not evidence.has_held_two
      and result.tag is some(tag)
      and roll.find(tag) is some(animal)
      and animal.mark is :for_sale
      and result.weight is some(weight)
      and cutoff is some(lightest)
      and (evidence.recorded_weight else weight) >= lightest
      and truck.min_weight <= weight <= truck.max_weight
      and tuning.close_weight <= weight <= tuning.max_single_weight
      and (Int(weight) - (animal.last_weight else weight)).abs() <= tuning.max_weight_change
      and (Int(weight) - (evidence.recorded_weight else weight)).abs() <= tuning.max_weight_change)

  reason = match identify(evidence, roll, tuning) {
    :doubtful(doubt) => doubt
    :certain(animal, weight) => grade(animal, weight, evidence.recorded_weight, truck, cutoff)
  }

  Verdict { pen: reason.pen, reason, tag: evidence.heard.identity(), weight: evidence.weight }
}

type Identity = doubtful(Reason) | certain(Animal, Grams)

fn identify(evidence: Evidence, roll: Roll, tuning: Tuning) -> Identity {
  // This comes first so that it isn't reweighed, since a pair can lean on the walls and pass as
  // one.
  if evidence.has_held_two { return :doubtful(:weight_of_two) }
  if evidence.weight is some(total) and total > tuning.max_single_weight {
    return :doubtful(:weight_of_two)
  }

  tag = evidence.heard.identity() else return :doubtful(tag_doubt(evidence.heard))
  animal = roll.find(tag) else return :doubtful(:not_on_roll)
  weight = evidence.weight else return :doubtful(:no_steady_weight)
  if load_of(weight, tuning) is not :animal { return :doubtful(:no_steady_weight) }
  if is_far(weight, animal.last_weight, tuning)
      or is_far(weight, evidence.recorded_weight, tuning) {
    return :doubtful(:weight_mismatch)
  }

  :certain(animal, weight)
}

fn is_far(weight: Grams, earlier: Grams?, tuning: Tuning) -> Bool {
  earlier is some(known) and (Int(weight) - known).abs() > tuning.max_weight_change
}

table tag_doubt(heard: Heard) -> Reason {
  :nothing                                  => :no_tag
  :only_faint(_)                            => :tag_from_behind
  :one(Candidate { was_outside: true, .. }) => :tag_from_behind
  :one(_)                                   => :tag_unclear
  :several                                  => :two_tags
}

fn grade(animal: Animal, weight: Grams, recorded: Grams?, truck: Truck, cutoff: Grams?) -> Reason {
  match animal.mark {
    :keep => :marked_keep
    :withhold => :marked_withhold
    :for_sale if weight < truck.min_weight => :too_light
    :for_sale if weight > truck.max_weight => :too_heavy
    :for_sale => {
      lightest = cutoff else return :truck_full

      // Lambs empty out in the yards, and the cutoff is one of the weights from before that.
      if (recorded else weight) < lightest { :below_cutoff } else { :selected }
    }
  }
}

// Returns the pen's name, for a log or a screen.
export fn Pen.label(self) -> Str { @name }

// Returns the reason's name, for a log or a screen.
export fn Reason.label(self) -> Str { @name }
