// Tests the built library on weights that were damaged in storage. Only C can pass it any bytes.

#include <assert.h>

#include "testing.h"
#include "weigher.h"

enum { restored = -1 };

// Returns why the weight was refused, or `restored`.
static int restore(weigher_Weigher *weigher, int64_t at, weigher_SavedWeight weight) {
  weigher_NothingOrBadWeight result = weigher_Weigher_restore(weigher, at, &weight);
  return result.kind == weigher_NothingOrBadWeight_failed ? result.failed : restored;
}

static weigher_SavedWeight saved(int32_t grams, uint8_t grade) {
  return (weigher_SavedWeight){.tag = 7, .grams = grams, .grade = grade};
}

static void check_bad_grades(void) {
  weigher_Weigher weigher = new_weigher(weigher_standard_settings());
  assert(restore(&weigher, 0, saved(500000, 3)) == weigher_BadWeight_unknown_grade);
  assert(restore(&weigher, 0, saved(500000, 255)) == weigher_BadWeight_unknown_grade);
  assert(restore(&weigher, 0, saved(0, 3)) == weigher_BadWeight_not_positive);
  assert(restore(&weigher, -1, saved(0, 3)) == weigher_BadWeight_negative_time);
  assert(weigher_Weigher_history(&weigher, 7).size == 0);

  assert(restore(&weigher, 0, saved(500000, 2)) == restored);
  weigher_WeighingSlice history = weigher_Weigher_history(&weigher, 7);
  assert(history.size == 1 && history.data[0].grade == weigher_Grade_suspect);
  weigher_drop_Weigher(&weigher);
}

typedef struct {
  int64_t at;
  weigher_SavedWeight weight;
} Record;

// A record that could be real is restored as it is, and any other is refused.
static void check_damaged_byte(size_t offset, uint8_t value) {
  Record record = {.at = 1000, .weight = saved(500000, weigher_Grade_fair)};
  ((unsigned char *)&record)[offset] = value;
  bool could_be_real = record.at >= 0 && record.weight.grams > 0 && record.weight.grade <= 2;

  weigher_Weigher weigher = new_weigher(weigher_standard_settings());
  assert((restore(&weigher, record.at, record.weight) == restored) == could_be_real);
  weigher_WeighingSlice history = weigher_Weigher_history(&weigher, record.weight.tag);
  assert(history.size == (could_be_real ? 1 : 0));
  if (could_be_real) {
    assert(history.data[0].at == record.at && history.data[0].grams == record.weight.grams);
    assert(history.data[0].grade == record.weight.grade);
  }
  weigher_drop_Weigher(&weigher);
}

int main(void) {
  check_bad_grades();
  for (size_t offset = 0; offset < sizeof(Record); offset++) {
    for (int value = 0; value <= UINT8_MAX; value++) check_damaged_byte(offset, value);
  }
}
