// Tests that the built library replays a month's log about as fast in any order as in order of
// time, and with the same outcomes. There are 30,000 walks of 500 kg, and each is read ten times.

#include <assert.h>
#include <stdio.h>
#include <stdlib.h>
#include <time.h>

#include "testing.h"
#include "weigher.h"

enum { walks = 30000, walk_ms = 86400, period_ms = 100, herd_size = 500, reads_per_walk = 10 };
enum { read_count = walks * reads_per_walk, tries = 3, max_slowdown = 3 };

typedef enum { by_time, reads_first, samples_first } Order;
static const char *const order_names[] = {"in order of time", "reads first", "samples first"};

typedef struct {
  int64_t at;
  uint64_t tag;
} Read;

static Read reads[read_count];
static weigher_Weigher weigher;
static int outcome_count;
static bool has_strays;

static void take_outcomes(void) {
  for (weigher_OutcomeOrNone next; (next = weigher_Weigher_next_outcome(&weigher)).is_some;) {
    weigher_Verdict verdict = next.value.verdict;
    assert(verdict.kind == weigher_Verdict_weighed && verdict.weighed.grade == weigher_Grade_good);
    assert(verdict.weighed.grams == 500000);
    assert(verdict.weighed.tag == (uint64_t)outcome_count % herd_size);
    outcome_count++;
  }
}

static void push_read(Read read) {
  weigher_NothingOrBadTime pushed = weigher_Weigher_push_tag(&weigher, read.at, read.tag);
  assert(pushed.kind == weigher_NothingOrBadTime_ok);

  // A stray is read a while after each walk, and forgotten at once.
  if (has_strays && read.at % walk_ms == 1000) {
    pushed = weigher_Weigher_push_tag(&weigher, read.at + 30000, herd_size + read.tag);
    assert(pushed.kind == weigher_NothingOrBadTime_ok);
    weigher_Weigher_forget(&weigher, herd_size + read.tag);
  }
}

static void push_sample(int walk, int ms) {
  int halves = (ms >= 1000 && ms < 4000) + (ms >= 2000 && ms < 5000);
  weigher_StateOrBadTime pushed =
    weigher_Weigher_push_sample(&weigher, (int64_t)walk * walk_ms + ms, 250000 * halves);
  assert(pushed.kind == weigher_StateOrBadTime_ok);
}

// Returns the processor time that a replay takes, since other tests share the machine.
static double replay(Order order) {
  weigher_Settings settings = weigher_standard_settings();
  if (order == samples_first) settings.tag_delay_ms = UINT32_MAX;
  weigher = new_weigher(settings);
  outcome_count = 0;

  clock_t start = clock();
  int pushed = 0;
  while (order == reads_first && pushed < read_count) push_read(reads[pushed++]);

  for (int walk = 0; walk < walks; walk++) {
    for (int ms = 0; ms < walk_ms; ms += period_ms) {
      push_sample(walk, ms);
      int64_t now = (int64_t)walk * walk_ms + ms;
      while (order == by_time && pushed < read_count && reads[pushed].at <= now) {
        push_read(reads[pushed++]);
      }
    }
    take_outcomes();
  }

  while (pushed < read_count) push_read(reads[pushed++]);
  weigher_Weigher_flush(&weigher);
  take_outcomes();
  double seconds = (double)(clock() - start) / CLOCKS_PER_SEC;

  assert(outcome_count == walks);
  weigher_drop_Weigher(&weigher);
  return seconds;
}

// Passes if any of a few tries is fast enough. One that's far too slow isn't bad luck.
static void check_order(Order order, double usual_seconds) {
  for (int try = 0; try < tries; try++) {
    double seconds = replay(order);
    printf("%s, a month takes %.2f s against %.2f s\n", order_names[order], seconds, usual_seconds);
    if (seconds <= max_slowdown * usual_seconds) return;
    if (seconds > 10 * max_slowdown * usual_seconds) break;
  }
  exit(1);
}

static void sort_reads(void) {
  for (int i = 0; i < read_count; i++) {
    int64_t walk = i / reads_per_walk;
    reads[i] = (Read){walk * walk_ms + 1000 + i % reads_per_walk * 100, walk % herd_size};
  }
}

static void swap_reads(int i, int j) {
  Read read = reads[i];
  reads[i] = reads[j];
  reads[j] = read;
}

static void check_orders(const char *arrangement, double usual_seconds) {
  printf("with %s reads%s:\n", arrangement, has_strays ? ", and strays" : "");
  check_order(reads_first, usual_seconds);
  check_order(samples_first, usual_seconds);
}

int main(void) {
  for (int round = 0; round < 2; round++) {
    has_strays = round == 1;
    sort_reads();
    double usual_seconds = replay(by_time);
    check_orders("sorted", usual_seconds);

    for (int i = 0; i < read_count / 2; i++) swap_reads(i, read_count - 1 - i);
    check_orders("reversed", usual_seconds);

    for (int i = 0; i < read_count; i++) swap_reads(i, rand() % (i + 1));
    check_orders("shuffled", usual_seconds);
  }
}
