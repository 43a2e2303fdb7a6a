// A yard that plays a fixed list of events, to test how yard.c shows its alarms.

#include "hardware.h"

static const drafter_Event script[] = {
    {.kind = drafter_Event_stop},
    {.kind = drafter_Event_passed, .passed = drafter_Pen_sale},
    {.kind = drafter_Event_tick},
    {.kind = drafter_Event_passed, .passed = drafter_Pen_sale},
    {.kind = drafter_Event_passed, .passed = drafter_Pen_paddock},
    {.kind = drafter_Event_resume},
    {.kind = drafter_Event_passed, .passed = drafter_Pen_sale},
};

static size_t played;

drafter_AnimalSlice hardware_start(size_t head) {
  (void)head;
  return (drafter_AnimalSlice){0};
}

bool hardware_next_event(drafter_Duration *now, drafter_Event *event) {
  if (played == sizeof script / sizeof *script) return false;
  *now = 0;
  *event = script[played++];
  return true;
}

void hardware_set_gates(drafter_Gates gates) { (void)gates; }

void hardware_bring_back(drafter_Pen pen) { (void)pen; }

bool hardware_finish(drafter_Counts counts) { return counts.sale + counts.paddock + counts.check == 0; }
