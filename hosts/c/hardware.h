// What yard.c needs from the yard. simulated_hardware.c has a pretend one.
#ifndef HARDWARE_H
#define HARDWARE_H

#include "drafter.h"

// Starts the yard with its gates shut, at time 0. Returns the roll of the mob that's waiting.
drafter_AnimalSlice hardware_start(size_t head);

// Waits for the next event. Returns false when every animal in the race has been through.
bool hardware_next_event(drafter_Duration *now, drafter_Event *event);

void hardware_set_gates(drafter_Gates gates);

// Has the shepherd move this pen's animals into the race, once that's empty.
void hardware_bring_back(drafter_Pen pen);

// Returns false if these counts aren't those of the animals that went into each pen.
bool hardware_finish(drafter_Counts counts);

#endif
