// Compares the record, later runs and changes of mark with a slow, plain reading of their rules.

import random
import ./bench { Bench, lambs_for_sale }
import /drafter { Refusal }
import /record { Entry, Outcome }
import /roll { Animal, Mark }
import /tags { Tag }
import /tuning { Grams, Tuning }
import /verdict { Reason, Verdict }

data Row {
  animal: Animal,
  latest: Outcome? = none,
  // The recorded weight, while it's waiting.
  waiting: Grams? = none,
  is_given_up: Bool = false,
}

// An animal's tag is its position plus 1.
data Model { rows: List<Row>, places: Int = 0, run: Size = 1 }

fn Model.sold(self) -> Int { @rows.count(row => row.latest?.verdict.reason == :selected) }

fn Model.cutoff(self) -> Grams? {
  left = @places - @sold()
  if left == 0 { return none }
  @rows.filter_map(row => row.waiting).sorted().reversed().get(left - 1) else 34_000
}

fn Model.reason(self, row: Row, weight: Grams) -> Reason {
  for earlier in [row.animal.last_weight, row.waiting] {
    if ((earlier else weight) - weight).abs() > 8_000 { return :weight_mismatch }
  }

  if row.animal.mark is :keep { return :marked_keep }
  if row.animal.mark is :withhold { return :marked_withhold }
  if weight < 34_000 { return :too_light }
  if weight > 55_000 { return :too_heavy }
  cutoff = @cutoff() else return :truck_full
  if (row.waiting else weight) >= cutoff { :selected } else { :below_cutoff }
}

fn Model.begin_run(edit self, places: Int) {
  (@places, @run) = (places, @run + 1)
  for edit row in @rows {
    is_turned_away =
      row.latest?.verdict.reason is some(:below_cutoff | :truck_full) and row.latest?.head == 1
    row.waiting = if is_turned_away and row.animal.mark is :for_sale and not row.is_given_up {
      row.latest?.verdict.weight
    } else {
      none
    }
  }
}

// Returns why the change is refused, if it is.
fn Model.set_mark(edit self, at: Size, mark: Mark, pending: Verdict?) -> Refusal? {
  edit row = @rows[at]
  if mark is not :for_sale {
    if row.latest?.verdict.reason == :selected { return :already_sold }
    if pending?.reason == :selected and pending?.tag == row.animal.tag { return :exit_pending }
    row.waiting = none
  }

  row.animal.mark = mark
  none
}

fn Model.entries(self) -> List<Entry> {
  @rows.map(row => Entry {
    tag: row.animal.tag,
    latest: row.latest,
    is_waiting: row.waiting is not none,
    mark: row.animal.mark,
  })
}

// Gives one animal a random mark, which is most often for sale.
fn mark_both(edit bench: Bench, edit model: Model, at: Size, edit rng: random.Rng) {
  mark = if rng.chance(0.5) { Mark.for_sale } else { Mark.all[rng.below(3)] }
  expected = model.set_mark(at, mark, bench.director.pending())
  var refusal: Refusal? = none
  bench.director.set_mark(Tag(at + 1), mark) catch e { refusal = e }
  expect refusal == expected
}

test "the record, the cutoff and each verdict agree with the model, over many runs" {
  var rng = random.new(each(0..40)), roll = lambs_for_sale(20)
  (roll[0].mark, roll[1].last_weight) = (:withhold, 40_000)
  var bench = Bench.ready(roll, 0, Tuning { missing_percent: rng.below(101) })
  var model = Model { rows: roll.map(animal => Row { animal }) }
  (changes_marks, has_pairs) = (each(false, true), each(false, true))

  for _ in 0..150 {
    if changes_marks and rng.chance(0.3) {
      mark_both(edit bench, edit model, rng.below(roll.size), edit rng)
    }

    at = rng.below(roll.size)
    (row, tag) = (model.rows[at], roll[at].tag)
    match rng.below(12) {
      0 => {
        places = max(model.sold() + rng.below(6) - 1, 0)
        if places < model.sold() {
          expect bench.director.begin_run(u32(places)) fails :too_few_places
        } else {
          model.begin_run(places)
          expect bench.director.begin_run(u32(places)) == model.run
        }
      }
      1 if row.waiting is none => expect bench.director.give_up(tag) fails :not_waiting
      1 => {
        bench.director.give_up(tag)
        model.rows[at] = Row { ..row, waiting: none, is_given_up: true }
      }
      _ if row.latest?.verdict.reason == :selected => {}
      step => {
        weight = Grams(32_000 + 2_000 * rng.below(13))
        reason = model.reason(row, weight)
        verdict = Verdict { pen: reason.pen, reason, tag, weight }
        expect bench.release(tag, weight) == verdict
        if changes_marks and rng.chance(0.3) {
          marked = if rng.chance(0.5) { at } else { rng.below(roll.size) }
          mark_both(edit bench, edit model, marked, edit rng)
        }

        if step == 2 {
          bench.send(:stop)
          bench.send(:cancel_exit)
          bench = bench.started()
        } else {
          head = u8(
            if has_pairs and reason.pen is not :sale and rng.chance(0.3) {
              2 + rng.below(3)
            } else {
              1
            }
          )
          for _ in 1..head { bench.send(:passed(verdict.pen)) }
          bench.leave(verdict.pen)
          model.rows[at] = Row {
            animal: model.rows[at].animal,
            latest: Outcome { verdict, run: model.run, head },
          }
        }
      }
    }

    expect bench.director.entries() == model.entries()
    expect bench.director.cutoff() == model.cutoff()
    expect bench.director.counts().sale == model.sold()
  }

  expect model.run > 2 and model.sold() > 0
}
