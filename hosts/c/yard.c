// A yard's program: it forwards sensor events to the director, and drives the gates as it's told.

#include "hardware.h"
#include <inttypes.h>
#include <stdio.h>
#include <stdlib.h>
#include <string.h>

static void print_exit(const drafter_Exit *exit, drafter_I32OrNone cutoff) {
  const drafter_Verdict *verdict = &exit->verdict;
  drafter_Str pen = drafter_Pen_label(verdict->pen), reason = drafter_Reason_label(verdict->reason);

  if (verdict->tag.is_some) printf("%7" PRIu64, verdict->tag.value);
  else printf("%7s", "?");
  if (verdict->weight.is_some) printf(" %5.1f kg", verdict->weight.value / 1000.0);
  else printf(" %5s kg", "?");
  printf("  %d to %-8.*s %-17.*s", exit->head, (int)pen.size, pen.data, (int)reason.size, reason.data);
  if (cutoff.is_some) printf("cutoff %.1f kg\n", cutoff.value / 1000.0);
  else puts("no places left");
}

static void print_alarm(drafter_Alarm alarm, int64_t strays) {
  drafter_Str message = drafter_Alarm_message(alarm);
  printf("ALARM: %.*s", (int)message.size, message.data);
  if (strays > 0) printf(" (%" PRId64 " %s)", strays, strays == 1 ? "stray" : "strays");
  putchar('\n');
}

static void sort_mob(drafter_Director *director) {
  drafter_AlarmOrNone shown = {0};
  int64_t strays_shown = 0;
  drafter_Duration now;
  drafter_Event event;

  while (hardware_next_event(&now, &event)) {
    drafter_Answer answer = drafter_Director_handle(director, now, &event);
    hardware_set_gates(answer.gates);

    if (answer.exit.is_some) print_exit(&answer.exit.value, drafter_Director_cutoff(director));
    if (answer.alarm.is_some &&
        !(shown.is_some && shown.value == answer.alarm.value && strays_shown == answer.strays)) {
      print_alarm(answer.alarm.value, answer.strays);
    }
    shown = answer.alarm;
    strays_shown = answer.strays;
  }
}

static void sort_pen(drafter_Director *director, drafter_Pen pen) {
  hardware_bring_back(pen);
  sort_mob(director);
}

static bool has_places_left(const drafter_Director *director) { return drafter_Director_cutoff(director).is_some; }

static bool has_waiting_lambs(const drafter_Director *director) {
  drafter_EntryList entries = drafter_Director_entries(director);
  bool is_found = false;
  for (size_t at = 0; at < entries.size && !is_found; at++) is_found = entries.data[at].is_waiting;
  drafter_drop_EntryList(&entries);
  return is_found;
}

enum { max_check_passes = 3 };

static void draft(drafter_Director *director, uint32_t places) {
  drafter_IntOrRefusal run = drafter_Director_begin_run(director, places);
  if (run.kind != drafter_IntOrRefusal_ok) {
    fputs("the next run was refused\n", stderr);
    exit(1);
  }

  printf("run %" PRId64 "\n", run.ok);
  sort_pen(director, drafter_Pen_paddock);

  // A lamb whose tag wasn't read is still waiting, and its place is being held. That can happen again
  // as the check pen is run through.
  for (int pass = 0; pass < max_check_passes && has_places_left(director); pass++) {
    sort_pen(director, drafter_Pen_check);
    if (!has_waiting_lambs(director)) break;
  }
}

static void give_up_on_waiting_lambs(drafter_Director *director) {
  drafter_EntryList entries = drafter_Director_entries(director);
  for (size_t at = 0; at < entries.size; at++) {
    const drafter_Entry *entry = &entries.data[at];
    if (entry->is_waiting && drafter_Director_give_up(director, entry->tag).kind == drafter_NothingOrRefusal_ok) {
      printf("gave up on %" PRIu64 "\n", entry->tag);
    }
  }
  drafter_drop_EntryList(&entries);
}

// The director was made with no places, so its first run only weighs.
static void weigh_then_draft(drafter_Director *director, uint32_t places) {
  puts("run 1");
  sort_mob(director);

  // Only a lamb with a recorded weight has a place held for it, so these get another chance at one.
  sort_pen(director, drafter_Pen_check);

  draft(director, places);
  if (has_places_left(director)) {
    give_up_on_waiting_lambs(director);
    draft(director, places);
  }
}

static void print_record(const drafter_Director *director) {
  drafter_EntryList entries = drafter_Director_entries(director);
  int64_t load = 0;

  puts("sold:");
  for (size_t at = 0; at < entries.size; at++) {
    const drafter_Entry *entry = &entries.data[at];
    const drafter_Verdict *verdict = &entry->latest.value.verdict;
    if (!entry->latest.is_some || verdict->pen != drafter_Pen_sale) continue;
    printf("%7" PRIu64 " %5.1f kg\n", entry->tag, verdict->weight.value / 1000.0);
    load += verdict->weight.value;
  }
  printf("total %.1f kg\n", load / 1000.0);

  puts("named by no exit:");
  for (size_t at = 0; at < entries.size; at++) {
    if (!entries.data[at].latest.is_some) printf("%7" PRIu64 "\n", entries.data[at].tag);
  }
  drafter_drop_EntryList(&entries);
}

static bool parse_count(const char *text, uint32_t *count) {
  char *end;
  long long number = strtoll(text, &end, 10);
  if (end == text || *end != '\0' || number < 0 || number > UINT32_MAX) return false;
  *count = (uint32_t)number;
  return true;
}

int main(int argc, char **argv) {
  bool weighs_first = argc == 4 && strcmp(argv[1], "--weigh-first") == 0;
  uint32_t head, places;
  if ((argc != 3 && !weighs_first) || !parse_count(argv[argc - 2], &head) || !parse_count(argv[argc - 1], &places)) {
    fputs("usage: yard [--weigh-first] HEAD PLACES\n", stderr);
    return 2;
  }

  drafter_Truck truck = {.places = weighs_first ? 0 : places, .min_weight = 34000, .max_weight = 55000};
  drafter_Tuning tuning = drafter_default_tuning();
  drafter_DirectorOrBadPlan made = drafter_Director_new(hardware_start(head), &truck, &tuning, 0);
  if (made.kind != drafter_DirectorOrBadPlan_ok) {
    fputs("the roll, the truck or the tuning was refused\n", stderr);
    return 1;
  }

  if (weighs_first) weigh_then_draft(&made.ok, places);
  else sort_mob(&made.ok);

  drafter_Counts counts = drafter_Director_counts(&made.ok);
  printf("sale %" PRId64 ", paddock %" PRId64 ", check %" PRId64 "\n", counts.sale, counts.paddock,
         counts.check);
  if (weighs_first) print_record(&made.ok);
  drafter_drop_Director(&made.ok);
  return hardware_finish(counts) ? 0 : 1;
}
