// A small caller. It reads a log on standard input, where a real station would read its hardware,
// and prints a line for each crossing, where a real one would use its uplink. A log's lines are:
//
//   load MILLISECONDS GRAMS
//   tag MILLISECONDS NUMBER
//   zero GRAMS
//   flush
//   seen MILLISECONDS NUMBER
//   report MILLISECONDS
//   forget NUMBER

#include <errno.h>
#include <inttypes.h>
#include <stdio.h>
#include <stdlib.h>
#include <string.h>

#include "weigher.h"

static const char *const grades[] = {
  [weigher_Grade_good] = "good",
  [weigher_Grade_fair] = "fair",
  [weigher_Grade_suspect] = "suspect",
};

static const char *const reasons[] = {
  [weigher_Reason_sensor_fault] = "sensor fault",
  [weigher_Reason_interrupted] = "interrupted",
  [weigher_Reason_too_long] = "too long",
  [weigher_Reason_too_quick] = "too quick",
  [weigher_Reason_crowded] = "crowded",
  [weigher_Reason_unsteady] = "unsteady",
  [weigher_Reason_incomplete] = "incomplete",
  [weigher_Reason_zero_shifted] = "zero shifted",
  [weigher_Reason_no_tag] = "no tag",
  [weigher_Reason_several_tags] = "several tags",
};

static const char *const bad_times[] = {
  [weigher_BadTime_negative] = "the time is negative",
  [weigher_BadTime_out_of_order] = "the sample is out of order",
  [weigher_BadTime_too_late] = "the tag read came too late",
  [weigher_BadTime_too_early] = "the tag read is too far ahead of the samples",
};

static const char *const bad_zeros[] = {
  [weigher_BadZero_out_of_range] = "the zero is outside the sensor's range",
  [weigher_BadZero_crossing_under_way] = "a crossing is under way",
};

static const char unknown_command[] = "expected load, tag, zero, flush, seen, report or forget";

static void send_outcomes(weigher_Weigher *weigher) {
  for (weigher_OutcomeOrNone next; (next = weigher_Weigher_next_outcome(weigher)).is_some;) {
    weigher_Outcome outcome = next.value;
    printf("#%" PRId64 " at %.1f s: ", outcome.number, outcome.start / 1000.0);
    if (outcome.verdict.kind == weigher_Verdict_weighed) {
      weigher_Weight weight = outcome.verdict.weighed;
      printf("%" PRIu64 " weighs %.1f kg (%s)\n", weight.tag, weight.grams / 1000.0,
             grades[weight.grade]);
    } else {
      printf("rejected (%s)\n", reasons[outcome.verdict.rejected]);
    }
    if (fflush(stdout)) perror("sending an outcome");
  }
}

static void print_figures(weigher_I32OrNone grams, weigher_I32OrNone gain) {
  if (grams.is_some) {
    printf("%.1f kg, ", grams.value / 1000.0);
  } else {
    printf("no weight, ");
  }

  if (gain.is_some) {
    printf("%+" PRId32 " g/day", gain.value);
  } else {
    printf("no gain");
  }
}

static void send_report(const weigher_Report *report) {
  for (size_t i = 0; i < report->animals.size; i++) {
    weigher_Animal animal = report->animals.data[i];
    printf("%" PRIu64 ": ", animal.tag);
    print_figures(animal.grams, animal.gain);
    printf(", last seen at %.1f s%s\n", animal.last_seen / 1000.0,
           animal.is_overdue ? ", overdue" : "");
  }

  printf("herd: %" PRId64 " head, %" PRId64 " overdue, ", report->head_count,
         report->overdue_count);
  print_figures(report->mean_grams, report->mean_gain);
  printf("\n");
  if (fflush(stdout)) perror("sending a report");
}

// Moves `text` past `word`, if it begins with that.
static inline bool read_word(char **text, const char *word) {
  if (strncmp(*text, word, strlen(word)) != 0) return false;
  *text += strlen(word);
  return true;
}

// Reads a number, and moves `text` past it.
static bool read_number(char **text, long long *number) {
  char *start = *text;
  errno = 0;
  *number = strtoll(start, text, 10);
  return errno == 0 && *text != start;
}

static bool is_blank(const char *text) { return !text[strspn(text, " \r\n")]; }

// Reads a tag that ends its line. Returns what was wrong with it, or NULL.
static const char *read_tag(const char *text, uint64_t *tag, const char *if_malformed) {
  char *end;
  errno = 0;
  *tag = strtoull(text, &end, 10);
  if (errno || end == text || !is_blank(end)) return if_malformed;
  return strchr(text, '-') ? "the tag is negative" : NULL;
}

// Reads a time, and then a tag that ends its line. Returns what was wrong with them, or NULL.
static const char *read_time_and_tag(char *text, long long *at, uint64_t *tag) {
  if (!read_number(&text, at)) return "expected two numbers";
  return read_tag(text, tag, "expected two numbers");
}

// Each command takes the rest of its line, and returns what was wrong with it, or NULL.

static const char *push_load(weigher_Weigher *weigher, char *text) {
  long long at, grams;
  if (!read_number(&text, &at) || !read_number(&text, &grams) || !is_blank(text)) {
    return "expected two numbers";
  }
  if (grams < INT32_MIN || grams > INT32_MAX) return "the load doesn't fit in 32 bits";

  weigher_StateOrBadTime pushed = weigher_Weigher_push_sample(weigher, at, (int32_t)grams);
  return pushed.kind == weigher_StateOrBadTime_failed ? bad_times[pushed.failed] : NULL;
}

static const char *push_tag(weigher_Weigher *weigher, char *text) {
  long long at;
  uint64_t tag;
  const char *problem = read_time_and_tag(text, &at, &tag);
  if (problem) return problem;

  weigher_NothingOrBadTime pushed = weigher_Weigher_push_tag(weigher, at, tag);
  return pushed.kind == weigher_NothingOrBadTime_failed ? bad_times[pushed.failed] : NULL;
}

static const char *set_zero(weigher_Weigher *weigher, char *text) {
  long long grams;
  if (!read_number(&text, &grams) || !is_blank(text)) return "expected one number";
  if (grams < INT32_MIN || grams > INT32_MAX) return bad_zeros[weigher_BadZero_out_of_range];

  weigher_NothingOrBadZero set = weigher_Weigher_set_zero(weigher, (int32_t)grams);
  return set.kind == weigher_NothingOrBadZero_failed ? bad_zeros[set.failed] : NULL;
}

static const char *flush(weigher_Weigher *weigher, char *text) {
  if (!is_blank(text)) return unknown_command;

  weigher_Weigher_flush(weigher);
  return NULL;
}

static const char *set_last_seen(weigher_Weigher *weigher, char *text) {
  long long at;
  uint64_t tag;
  const char *problem = read_time_and_tag(text, &at, &tag);
  if (problem) return problem;

  weigher_NothingOrBadTime set = weigher_Weigher_set_last_seen(weigher, at, tag);
  return set.kind == weigher_NothingOrBadTime_failed ? bad_times[set.failed] : NULL;
}

static const char *report(const weigher_Weigher *weigher, char *text) {
  long long now;
  if (!read_number(&text, &now) || !is_blank(text)) return "expected one number";

  weigher_ReportOrBadTime made = weigher_Weigher_report(weigher, now);
  if (made.kind == weigher_ReportOrBadTime_failed) return bad_times[made.failed];
  send_report(&made.ok);
  weigher_drop_Report(&made.ok);
  return NULL;
}

static const char *forget(weigher_Weigher *weigher, char *text) {
  uint64_t tag;
  const char *problem = read_tag(text, &tag, "expected one number");
  if (problem) return problem;

  weigher_Weigher_forget(weigher, tag);
  return NULL;
}

static const char *push_line(weigher_Weigher *weigher, char *line, size_t size) {
  // What's left of a damaged line may look like a whole one, with another number in it.
  if (line[size - 1] != '\n') return "the line has no newline";
  if (strlen(line) != size) return "the line has a zero byte";

  if (read_word(&line, "load ")) return push_load(weigher, line);
  if (read_word(&line, "tag ")) return push_tag(weigher, line);
  if (read_word(&line, "zero ")) return set_zero(weigher, line);
  if (read_word(&line, "flush")) return flush(weigher, line);
  if (read_word(&line, "seen ")) return set_last_seen(weigher, line);
  if (read_word(&line, "report ")) return report(weigher, line);
  if (read_word(&line, "forget ")) return forget(weigher, line);
  return unknown_command;
}

int main(void) {
  weigher_Settings settings = weigher_standard_settings();
  weigher_WeigherOrBadSettings made = weigher_Weigher_new(&settings, 0);
  if (made.kind == weigher_WeigherOrBadSettings_failed) {
    fputs("bad settings\n", stderr);
    return 2;
  }

  weigher_Weigher *weigher = &made.ok;
  int status = 0;
  char *line = NULL;
  size_t capacity = 0;
  ssize_t size;
  for (long number = 1; (size = getline(&line, &capacity, stdin)) > 0; number++) {
    const char *problem = push_line(weigher, line, size);
    if (problem) {
      fprintf(stderr, "line %ld: %s\n", number, problem);
      status = 1;
    }
    send_outcomes(weigher);
  }

  if (ferror(stdin)) {
    perror("reading the log");
    status = 1;
  }

  weigher_Weigher_flush(weigher);
  send_outcomes(weigher);
  weigher_drop_Weigher(weigher);
  free(line);
  return ferror(stdout) ? 1 : status;
}
