// Builds yard.c with a watch on how often it runs the check pen through in a run that drafts. With
// READ_FROM_PASS set, tag 1002 isn't read in such a run until that pass of the check pen.

#undef NDEBUG
#include "hardware.h"
#include <assert.h>
#include <stdlib.h>

static const drafter_Director *drafting;
static int passes;

static bool is_place_left(void) { return drafter_Director_cutoff(drafting).is_some; }

static bool is_anyone_waiting(void) {
  drafter_EntryList entries = drafter_Director_entries(drafting);
  size_t waiting = 0;
  for (size_t at = 0; at < entries.size; at++) waiting += entries.data[at].is_waiting;
  drafter_drop_EntryList(&entries);
  return waiting > 0;
}

// The first pass is worth making even with nobody waiting, since any suitable lamb can take a place.
static bool is_pass_due(void) { return is_place_left() && (passes == 0 || (passes < 3 && is_anyone_waiting())); }

static bool watched_next_event(drafter_Duration *now, drafter_Event *event) {
  if (!hardware_next_event(now, event)) return false;
  if (drafting && event->kind == drafter_Event_tag_read && event->tag_read.tag == 1002) {
    const char *first_pass = getenv("READ_FROM_PASS");
    if (first_pass && passes < atoi(first_pass)) event->kind = drafter_Event_tick;
  }
  return true;
}

static void watched_bring_back(drafter_Pen pen) {
  if (drafting && pen == drafter_Pen_check) {
    assert(is_pass_due());
    passes++;
  }
  hardware_bring_back(pen);
}

static drafter_NothingOrRefusal watched_give_up(drafter_Director *director, uint64_t tag) {
  assert(passes == 3);
  return drafter_Director_give_up(director, tag);
}

static drafter_IntOrRefusal watched_begin_run(drafter_Director *director, uint32_t places) {
  assert(!drafting || !is_pass_due());
  drafting = director;
  passes = 0;
  return drafter_Director_begin_run(director, places);
}

static void watched_drop(drafter_Director *director) {
  assert(!drafting || !is_pass_due());
  drafter_drop_Director(director);
}

#define hardware_next_event watched_next_event
#define hardware_bring_back watched_bring_back
#define drafter_Director_give_up watched_give_up
#define drafter_Director_begin_run watched_begin_run
#define drafter_drop_Director watched_drop
#include "yard.c"
