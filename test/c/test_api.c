// Tests the parts of the C interface that a smooth day in the simulated yard doesn't reach.

#undef NDEBUG
#include "drafter.h"
#include <assert.h>
#include <string.h>

static const drafter_Truck truck = {.places = 1, .min_weight = 34000, .max_weight = 55000};
static const drafter_Event both_shut = {.kind = drafter_Event_switches,
                                        .switches = {.is_entry_shut = true, .is_exit_shut = true}};
static const drafter_Event entry_open = {.kind = drafter_Event_switches, .switches = {.is_exit_shut = true}};
static const drafter_Event exit_open = {.kind = drafter_Event_switches, .switches = {.is_entry_shut = true}};

static drafter_Director director;
static drafter_Duration now;

static drafter_DirectorOrBadPlan make(const drafter_Animal *roll, size_t size, drafter_Truck lorry) {
  drafter_Tuning tuning = drafter_default_tuning();
  return drafter_Director_new((drafter_AnimalSlice){.data = roll, .size = size}, &lorry, &tuning, now);
}

static drafter_Answer send(drafter_Event event) { return drafter_Director_handle(&director, now, &event); }

static drafter_Answer hold(int32_t weight, int readings) {
  drafter_Answer answer = {0};
  while (readings-- > 0) {
    now += 100000;
    answer = send((drafter_Event){.kind = drafter_Event_weight, .weight = weight});
  }
  return answer;
}

// Takes an animal from the open entry as far as an open exit.
static drafter_Pen weigh(uint64_t tag, int32_t weight) {
  send(entry_open);
  assert(hold(weight, 3).gates.kind == drafter_Gates_shut);
  send(both_shut);
  drafter_Event read = {.kind = drafter_Event_tag_read, .tag_read = {.tag = tag, .strength = 80}};
  send(read);
  send(read);

  drafter_Gates gates = hold(weight, 7).gates;
  assert(gates.kind == drafter_Gates_exit_open);
  send(exit_open);
  return gates.exit_open;
}

// Makes a director for one animal, and takes that as far as an open exit.
static drafter_Pen start_and_weigh(drafter_Animal animal, uint32_t places) {
  drafter_Truck lorry = truck;
  lorry.places = places;
  drafter_DirectorOrBadPlan made = make(&animal, 1, lorry);
  assert(made.kind == drafter_DirectorOrBadPlan_ok);
  director = made.ok;

  send(both_shut);
  assert(hold(0, 10).gates.kind == drafter_Gates_entry_open);
  return weigh(animal.tag, 42000);
}

static void bad_plans_are_refused(void) {
  drafter_Animal twins[] = {{.tag = 7}, {.tag = 7}};
  drafter_DirectorOrBadPlan made = make(twins, 2, truck);
  assert(made.kind == drafter_DirectorOrBadPlan_failed);
  assert(made.failed.kind == drafter_BadPlan_duplicate_tag && made.failed.duplicate_tag == 7);

  made = make(twins, 1, (drafter_Truck){0});
  assert(made.kind == drafter_DirectorOrBadPlan_failed && made.failed.kind == drafter_BadPlan_bad_truck);

  drafter_Tuning tuning = drafter_default_tuning();
  assert(tuning.missing_percent == 2);
  tuning.missing_percent = 101;
  made = drafter_Director_new((drafter_AnimalSlice){.data = twins, .size = 1}, &truck, &tuning, now);
  assert(made.kind == drafter_DirectorOrBadPlan_failed && made.failed.kind == drafter_BadPlan_bad_tuning);
}

static void an_animal_whose_mark_was_left_out_is_kept(void) {
  assert(start_and_weigh((drafter_Animal){.tag = 7}, 1) == drafter_Pen_paddock);
  drafter_drop_Director(&director);
}

static void the_shepherd_confirms_an_exit_that_the_beam_missed(void) {
  assert(start_and_weigh((drafter_Animal){.tag = UINT64_MAX, .mark = drafter_Mark_for_sale}, 1) == drafter_Pen_sale);
  drafter_Answer answer = hold(0, 100);
  assert(answer.alarm.is_some && answer.alarm.value == drafter_Alarm_exit_not_seen);
  assert(memcmp(drafter_Alarm_message(answer.alarm.value).data, "the crate is empty", 18) == 0);
  assert(drafter_Director_pending(&director).value.tag.value == UINT64_MAX);
  assert(drafter_Director_counts(&director).sale == 0);

  answer = send((drafter_Event){.kind = drafter_Event_confirm_exit});
  assert(answer.exit.is_some && answer.exit.value.head == 1 && !answer.alarm.is_some);
  assert(drafter_Director_counts(&director).sale == 1);
  assert(!drafter_Director_cutoff(&director).is_some);
  drafter_drop_Director(&director);
}

static void an_entry_that_will_not_open_calls_the_shepherd(void) {
  director = make(NULL, 0, truck).ok;
  send(both_shut);
  assert(hold(0, 9).gates.kind == drafter_Gates_entry_open);
  assert(!hold(0, 99).alarm.is_some);
  drafter_Answer answer = hold(0, 1);
  assert(answer.alarm.is_some && answer.alarm.value == drafter_Alarm_gate_not_opening);
  assert(memcmp(drafter_Alarm_message(answer.alarm.value).data, "a gate hasn't been seen to open", 31) == 0);
  assert(!send(entry_open).alarm.is_some);
  drafter_drop_Director(&director);
}

static void doubt_about_a_sale_shows_over_the_stop_button(void) {
  drafter_Animal lamb = {.tag = 1, .mark = drafter_Mark_for_sale};
  drafter_Event stop = {.kind = drafter_Event_stop};

  assert(start_and_weigh(lamb, 1) == drafter_Pen_sale);
  assert(send(stop).alarm.value == drafter_Alarm_stopped);
  drafter_Answer answer = send((drafter_Event){.kind = drafter_Event_tag_read, .tag_read = {.tag = 4, .strength = 90}});
  assert(answer.alarm.is_some && answer.alarm.value == drafter_Alarm_second_tag);
  drafter_drop_Director(&director);

  assert(start_and_weigh(lamb, 1) == drafter_Pen_sale);
  send(stop);
  answer = hold(88000, 7);
  assert(answer.alarm.is_some && answer.alarm.value == drafter_Alarm_second_weight);
  assert(memcmp(drafter_Alarm_message(answer.alarm.value).data, "the scale showed two", 20) == 0);
  drafter_drop_Director(&director);
}

static void the_sale_gate_shuts_on_a_lamb_that_is_left_behind(void) {
  assert(start_and_weigh((drafter_Animal){.tag = 1, .mark = drafter_Mark_for_sale}, 1) == drafter_Pen_sale);
  send((drafter_Event){.kind = drafter_Event_passed, .passed = drafter_Pen_sale});
  drafter_Answer answer = hold(21000, 7);
  assert(answer.gates.kind == drafter_Gates_shut);
  assert(answer.alarm.is_some && answer.alarm.value == drafter_Alarm_animal_left_behind);
  drafter_drop_Director(&director);
}

static void a_sale_that_is_canceled_after_the_beam_leaves_a_stray(void) {
  assert(start_and_weigh((drafter_Animal){.tag = 1, .mark = drafter_Mark_for_sale}, 1) == drafter_Pen_sale);
  send((drafter_Event){.kind = drafter_Event_passed, .passed = drafter_Pen_sale});
  assert(send((drafter_Event){.kind = drafter_Event_stop}).strays == 0);

  drafter_Answer answer = send((drafter_Event){.kind = drafter_Event_cancel_exit});
  assert(answer.alarm.is_some && answer.alarm.value == drafter_Alarm_stray_in_sale_pen && answer.strays == 1);
  assert(!drafter_Director_pending(&director).is_some && drafter_Director_counts(&director).sale == 0);

  answer = send((drafter_Event){.kind = drafter_Event_resume});
  assert(!answer.alarm.is_some && answer.strays == 0);
  drafter_drop_Director(&director);
}

static void a_wild_reading_does_not_stop_the_program(void) {
  start_and_weigh((drafter_Animal){.tag = 7}, 1);
  hold(INT32_MIN, 10);
  hold(INT32_MAX, 10);
  now = -now;
  assert(hold(0, 1).alarm.value == drafter_Alarm_clock_went_back);
  drafter_drop_Director(&director);
}

static void a_lamb_waits_from_the_next_run_until_it_is_given_up_on(void) {
  assert(start_and_weigh((drafter_Animal){.tag = 7, .mark = drafter_Mark_for_sale}, 0) == drafter_Pen_paddock);
  assert(!drafter_Director_entry(&director, 8).is_some && !drafter_Director_entry(&director, 7).value.latest.is_some);
  drafter_IntOrRefusal run = drafter_Director_begin_run(&director, 1);
  assert(run.kind == drafter_IntOrRefusal_failed && run.failed == drafter_Refusal_exit_pending);

  send((drafter_Event){.kind = drafter_Event_stop});
  send((drafter_Event){.kind = drafter_Event_confirm_exit});
  drafter_NothingOrRefusal given_up = drafter_Director_give_up(&director, 7);
  assert(given_up.kind == drafter_NothingOrRefusal_failed && given_up.failed == drafter_Refusal_not_waiting);

  run = drafter_Director_begin_run(&director, 1);
  assert(run.kind == drafter_IntOrRefusal_ok && run.ok == 2);
  drafter_Entry entry = drafter_Director_entry(&director, 7).value;
  assert(entry.is_waiting && entry.latest.is_some && entry.latest.value.run == 1 && entry.latest.value.head == 1);
  assert(entry.latest.value.verdict.reason == drafter_Reason_truck_full);
  assert(drafter_Director_cutoff(&director).value == 42000);

  assert(drafter_Director_give_up(&director, 7).kind == drafter_NothingOrRefusal_ok);
  assert(drafter_Director_cutoff(&director).value == 34000);
  drafter_drop_Director(&director);
}

static void a_lamb_can_be_withheld_until_it_is_released_for_sale(void) {
  assert(start_and_weigh((drafter_Animal){.tag = 7, .mark = drafter_Mark_for_sale}, 1) == drafter_Pen_sale);
  drafter_NothingOrRefusal marked = drafter_Director_set_mark(&director, 8, drafter_Mark_withhold);
  assert(marked.kind == drafter_NothingOrRefusal_failed && marked.failed == drafter_Refusal_not_on_roll);
  marked = drafter_Director_set_mark(&director, 7, drafter_Mark_withhold);
  assert(marked.kind == drafter_NothingOrRefusal_failed && marked.failed == drafter_Refusal_exit_pending);
  assert(drafter_Director_entry(&director, 7).value.mark == drafter_Mark_for_sale);

  send((drafter_Event){.kind = drafter_Event_stop});
  send((drafter_Event){.kind = drafter_Event_cancel_exit});
  assert(drafter_Director_set_mark(&director, 7, drafter_Mark_withhold).kind == drafter_NothingOrRefusal_ok);
  assert(drafter_Director_entry(&director, 7).value.mark == drafter_Mark_withhold);
  drafter_drop_Director(&director);
}

// This is more than the whole flock of a large station.
enum { large_mob = 100000 };

static int32_t weight_of(uint64_t tag) { return 35000 + (int32_t)(tag * 20000 / large_mob); }

static void set_mark(uint64_t tag, drafter_Mark mark) {
  assert(drafter_Director_set_mark(&director, tag, mark).kind == drafter_NothingOrRefusal_ok);
}

static void every_mark_in_a_large_mob_can_change(void) {
  static drafter_Animal roll[large_mob];
  for (uint64_t tag = 0; tag < large_mob; tag++) roll[tag].tag = tag;
  drafter_Truck no_places = truck;
  no_places.places = 0;
  drafter_DirectorOrBadPlan made = make(roll, large_mob, no_places);
  assert(made.kind == drafter_DirectorOrBadPlan_ok);
  director = made.ok;

  send(both_shut);
  hold(0, 10);
  for (uint64_t tag = 0; tag < large_mob; tag++) {
    set_mark(tag, drafter_Mark_for_sale);
    assert(weigh(tag, weight_of(tag)) == drafter_Pen_paddock);
    send((drafter_Event){.kind = drafter_Event_passed, .passed = drafter_Pen_paddock});
    hold(0, 9);
    send(both_shut);
    hold(0, 1);
  }

  assert(drafter_Director_begin_run(&director, 1).kind == drafter_IntOrRefusal_ok);
  for (uint64_t tag = large_mob; tag-- > 0;) {
    assert(drafter_Director_cutoff(&director).value == weight_of(tag));
    set_mark(tag, drafter_Mark_withhold);
  }
  assert(drafter_Director_cutoff(&director).value == 34000);
  drafter_drop_Director(&director);
}

int main(void) {
  bad_plans_are_refused();
  an_animal_whose_mark_was_left_out_is_kept();
  the_shepherd_confirms_an_exit_that_the_beam_missed();
  an_entry_that_will_not_open_calls_the_shepherd();
  doubt_about_a_sale_shows_over_the_stop_button();
  the_sale_gate_shuts_on_a_lamb_that_is_left_behind();
  a_sale_that_is_canceled_after_the_beam_leaves_a_stray();
  a_wild_reading_does_not_stop_the_program();
  a_lamb_waits_from_the_next_run_until_it_is_given_up_on();
  a_lamb_can_be_withheld_until_it_is_released_for_sale();
  every_mark_in_a_large_mob_can_change();
}
