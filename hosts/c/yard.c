// A yard's program: it forwards sensor events to the director, and drives the gates as it's told.

#include "hardware.h"
#include <inttypes.h>
#include <stdio.h>
#include <stdlib.h>

static void print_exit(const drafter_Exit *exit, drafter_I32OrNone cutoff) {
  const drafter_Verdict *verdict = &exit->verdict;
  drafter_Str pen = drafter_Pen_label(verdict->pen), reason = drafter_Reason_label(verdict->reason);

  if (verdict->tag.is_some) printf("%7" PRIu64, verdict->tag.value);
  else printf("%7s", "?");
  if (verdict->weight.is_some) printf(" %5.1f kg", verdict->weight.value / 1000.0);
  else printf(" %5s kg", "?");
  printf("  %d to %-8.*s %-17.*s", exit->head, (int)pen.size, pen.data, (int)reason.size, reason.data);
  if (cutoff.is_some) printf("cutoff %.1f kg\n", cutoff.value / 1000.0);
  else puts("no places left");
}

static void print_alarm(drafter_Alarm alarm, int64_t strays) {
  drafter_Str message = drafter_Alarm_message(alarm);
  printf("ALARM: %.*s", (int)message.size, message.data);
  if (strays > 0) printf(" (%" PRId64 " %s)", strays, strays == 1 ? "stray" : "strays");
  putchar('\n');
}

static void sort_mob(drafter_Director *director) {
  drafter_AlarmOrNone shown = {0};
  int64_t strays_shown = 0;
  drafter_Duration now;
  drafter_Event event;

  while (hardware_next_event(&now, &event)) {
    drafter_Answer answer = drafter_Director_handle(director, now, &event);
    hardware_set_gates(answer.gates);

    if (answer.exit.is_some) print_exit(&answer.exit.value, drafter_Director_cutoff(director));
    if (answer.alarm.is_some &&
        !(shown.is_some && shown.value == answer.alarm.value && strays_shown == answer.strays)) {
      print_alarm(answer.alarm.value, answer.strays);
    }
    shown = answer.alarm;
    strays_shown = answer.strays;
  }
}

static bool parse_count(const char *text, uint32_t *count) {
  char *end;
  long long number = strtoll(text, &end, 10);
  if (end == text || *end != '\0' || number < 0 || number > UINT32_MAX) return false;
  *count = (uint32_t)number;
  return true;
}

int main(int argc, char **argv) {
  drafter_Truck truck = {.min_weight = 34000, .max_weight = 55000};
  uint32_t head;
  if (argc != 3 || !parse_count(argv[1], &head) || !parse_count(argv[2], &truck.places)) {
    fputs("usage: yard HEAD PLACES\n", stderr);
    return 2;
  }

  drafter_Tuning tuning = drafter_default_tuning();
  drafter_DirectorOrBadPlan made = drafter_Director_new(hardware_start(head), &truck, &tuning, 0);
  if (made.kind != drafter_DirectorOrBadPlan_ok) {
    fputs("the roll, the truck or the tuning was refused\n", stderr);
    return 1;
  }

  sort_mob(&made.ok);
  drafter_Counts counts = drafter_Director_counts(&made.ok);
  drafter_drop_Director(&made.ok);

  printf("sale %" PRId64 ", paddock %" PRId64 ", check %" PRId64 "\n", counts.sale, counts.paddock,
         counts.check);
  return hardware_finish(counts) ? 0 : 1;
}
