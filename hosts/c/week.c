// Tests the built library on a week at a busy trough. 500 cattle cross twice a day, the platform is
// sampled 100 times a second, and mud builds up until it's shoveled off on the sixth day.

#include <assert.h>
#include <stdlib.h>

#include "testing.h"
#include "weigher.h"

enum { herd_size = 500, rounds = 14, period_ms = 10, round_ms = 12 * 3600 * 1000 };

static const uint64_t first_tag = 982000000000000;

static weigher_Weigher weigher;
static int64_t now;
static int mud;

static weigher_State sample(int load) {
  int noise = rand() % 1001 - 500;
  now += period_ms;
  weigher_StateOrBadTime pushed = weigher_Weigher_push_sample(&weigher, now, load + mud + noise);
  assert(pushed.kind == weigher_StateOrBadTime_ok);
  return pushed.ok;
}

static void rest_until(int64_t time) {
  while (now < time) sample(0);
}

static void read_tag(int64_t at, int animal) {
  weigher_NothingOrBadTime pushed = weigher_Weigher_push_tag(&weigher, at, first_tag + animal);
  assert(pushed.kind == weigher_NothingOrBadTime_ok);
}

// How much of a pair of feet's load is aboard, `ms` after it began to step on.
static double feet(int ms) {
  int nearest_edge = ms < 3000 - ms ? ms : 3000 - ms;
  return nearest_edge < 0 ? 0 : nearest_edge > 250 ? 1 : nearest_edge / 250.0;
}

static void walk(int grams) {
  for (int ms = 0; ms <= 4100; ms += period_ms) {
    int32_t zero = weigher_Weigher_zero(&weigher);
    weigher_State state = sample((int)(grams * (0.55 * feet(ms) + 0.45 * feet(ms - 1100))));
    assert(state == weigher_State_empty || weigher_Weigher_zero(&weigher) == zero);
  }
}

// Walks one animal over, with its reads a second late, and checks the one outcome.
static void check_crossing(int round, int animal) {
  int grams = 150000 + 1500 * animal + 400 * round;
  bool has_bystander = round == animal % rounds;
  int64_t start = now;

  walk(grams);
  mud += 10;
  rest_until(now + 1000);
  read_tag(start + 2000, animal);
  if (has_bystander) read_tag(start + 1000, (animal + 1) % herd_size);
  rest_until(now + 2000);

  weigher_OutcomeOrNone outcome = weigher_Weigher_next_outcome(&weigher);
  weigher_OutcomeOrNone extra = weigher_Weigher_next_outcome(&weigher);
  assert(outcome.is_some && !extra.is_some);
  assert(outcome.value.number == round * herd_size + animal + 1);

  weigher_Verdict verdict = outcome.value.verdict;
  if (has_bystander) {
    assert(verdict.kind == weigher_Verdict_rejected);
    assert(verdict.rejected == weigher_Reason_several_tags);
  } else {
    assert(verdict.kind == weigher_Verdict_weighed && verdict.weighed.tag == first_tag + animal);
    assert(abs(verdict.weighed.grams - grams) <= 300 && verdict.weighed.grade == weigher_Grade_good);
  }
}

int main(void) {
  weigher_Settings settings = weigher_standard_settings();
  weigher_WeigherOrBadSettings made = weigher_Weigher_new(&settings, INT32_MAX);
  assert(made.kind == weigher_WeigherOrBadSettings_failed);
  weigher = new_weigher(settings);

  weigher_SavedWeight saved = {.tag = first_tag, .grams = 149000, .grade = weigher_Grade_fair};
  weigher_NothingOrBadWeight restored = weigher_Weigher_restore(&weigher, 0, &saved);
  assert(restored.kind == weigher_NothingOrBadWeight_ok);

  for (int round = 0; round < rounds; round++) {
    for (int animal = 0; animal < herd_size; animal++) check_crossing(round, animal);
    if (round == 10) mud = 0;
    rest_until((int64_t)(round + 1) * round_ms);
    assert(abs(weigher_Weigher_zero(&weigher) - mud) <= 150);
  }

  // Each animal was rejected once, and the first has its saved weight too.
  for (int animal = 0; animal < herd_size; animal++) {
    weigher_WeighingSlice history = weigher_Weigher_history(&weigher, first_tag + animal);
    assert(history.size == (animal == 0 ? rounds : rounds - 1));
  }

  weigher_drop_Weigher(&weigher);
}
