// A pretend yard, in which some lambs have lost their tags, some push in together, and the reader
// often hears the one behind. It knows where each animal really is, and exits if harm is done.

#include "hardware.h"
#include <stdio.h>
#include <stdlib.h>

// The sensors are polled ten times a second, and other times here are counted in polls.
enum { poll_micros = 100000, gate_travel = 3, max_polls_per_animal = 600 };

typedef struct { int32_t weight; bool has_tag; drafter_Pen pen; } Body;

static drafter_Animal *roll;
static Body *bodies;
static size_t mob_size;

// The race has positions in the roll. Its animals from `first` up to `next` are in the crate, and
// `next` is the one behind.
static size_t *race;
static size_t race_size, first, next;
static int restless_for;
static int64_t polls, exits, in_pen[3];

static drafter_Gates order;
static int entry_gap, exit_gap;

static drafter_Event events[8];
static size_t event_count, events_taken;

static void require(bool holds, const char *harm) {
  if (holds) return;
  fprintf(stderr, "simulated yard: %s\n", harm);
  exit(1);
}

// This is a generator of its own, so that every machine sorts the same mob.
static int random_below(int limit) {
  static uint64_t state = 1;
  state = state * 6364136223846793005u + 1442695040888963407u;
  return (int)((state >> 33) % (uint64_t)limit);
}

drafter_AnimalSlice hardware_start(size_t head) {
  mob_size = race_size = head;
  roll = calloc(head + 1, sizeof *roll);
  bodies = calloc(head + 1, sizeof *bodies);
  race = calloc(head + 1, sizeof *race);
  require(roll && bodies && race, "out of memory");

  for (size_t at = 0; at < head; at++) {
    int32_t weight = 28000;
    for (int term = 0; term < 3; term++) weight += random_below(8000);
    bodies[at] = (Body){.weight = weight, .has_tag = random_below(50) > 0};
    race[at] = at;

    int draw = random_below(20);
    roll[at].tag = 1001 + at;
    roll[at].mark = draw < 2 ? drafter_Mark_keep : draw < 3 ? drafter_Mark_withhold : drafter_Mark_for_sale;
    roll[at].last_weight = (drafter_I32OrNone){.is_some = true, .value = weight - random_below(4000)};
  }
  return (drafter_AnimalSlice){.data = roll, .size = head};
}

void hardware_set_gates(drafter_Gates gates) { order = gates; }

void hardware_bring_back(drafter_Pen pen) {
  require(first == race_size, "the race isn't empty");
  race_size = first = next = 0;
  for (size_t at = 0; at < mob_size; at++) {
    if (bodies[at].pen == pen) race[race_size++] = at;
  }
}

static void send(drafter_Event event) { events[event_count++] = event; }

static int moved(int gap, bool is_opening) {
  if (is_opening) return gap < gate_travel ? gap + 1 : gap;
  return gap > 0 ? gap - 1 : gap;
}

static void move_gates(void) {
  entry_gap = moved(entry_gap, order.kind == drafter_Gates_entry_open);
  exit_gap = moved(exit_gap, order.kind == drafter_Gates_exit_open);
  require(entry_gap == 0 || exit_gap == 0, "both gates are open");
  send((drafter_Event){.kind = drafter_Event_switches,
                       .switches = {.is_entry_shut = entry_gap == 0, .is_exit_shut = exit_gap == 0}});
}

static void move_animals(void) {
  if (entry_gap == gate_travel && first == next && next < race_size && random_below(4) == 0) {
    next += next + 1 < race_size && random_below(40) == 0 ? 2 : 1;
    restless_for = random_below(10) == 0 ? 45 : 5;
  }

  if (exit_gap == gate_travel && first < next && random_below(3) == 0) {
    drafter_Pen pen = order.exit_open;
    size_t leaving = race[first++];
    if (pen == drafter_Pen_sale) {
      require(roll[leaving].mark == drafter_Mark_for_sale, "a marked animal was sold");
      require(bodies[leaving].has_tag, "an animal with no tag was sold");
    }
    bodies[leaving].pen = pen;
    in_pen[pen]++;
    exits++;
    send((drafter_Event){.kind = drafter_Event_passed, .passed = pen});
  }
}

static void read_tag(size_t at, int strength) {
  if (!bodies[at].has_tag || random_below(2) == 0) return;
  send((drafter_Event){.kind = drafter_Event_tag_read,
                       .tag_read = {.tag = roll[at].tag, .strength = (uint8_t)strength}});
}

static void read_sensors(void) {
  int32_t wobble = first == next ? 100 : restless_for > 0 ? 5000 : 300;
  int32_t weight = random_below(2 * wobble) - wobble;
  if (restless_for > 0) restless_for--;

  for (size_t at = first; at < next; at++) {
    weight += bodies[race[at]].weight;
    read_tag(race[at], 55 + random_below(40));
  }
  if (next < race_size) read_tag(race[next], 5 + random_below(30));
  send((drafter_Event){.kind = drafter_Event_weight, .weight = weight});
}

bool hardware_next_event(drafter_Duration *now, drafter_Event *event) {
  if (events_taken == event_count) {
    if (first == race_size && order.kind == drafter_Gates_entry_open) return false;
    require(++polls <= (exits + 1) * max_polls_per_animal, "the crate has stalled");
    events_taken = event_count = 0;
    move_gates();
    move_animals();
    read_sensors();
  }

  *now = polls * poll_micros;
  *event = events[events_taken++];
  return true;
}

bool hardware_finish(drafter_Counts counts) {
  free(roll);
  free(bodies);
  free(race);
  return counts.sale == in_pen[drafter_Pen_sale] && counts.paddock == in_pen[drafter_Pen_paddock] &&
         counts.check == in_pen[drafter_Pen_check];
}
