// Tests that the built library reports on 5,000 full histories without holding up the samples. The
// tags, times and weights are all out of order, so that every sort has work to do. It then
// forgets half of that herd.

#include <assert.h>
#include <stdio.h>
#include <stdlib.h>
#include <time.h>

#include "testing.h"
#include "weigher.h"

enum { herd_size = 5000, history_size = 128, hour_ms = 3600 * 1000, tries = 3 };

// Each animal is weighed every `hours` hours, and gains 25 g an hour from 300 kg.
static weigher_Weigher full_herd(int hours) {
  weigher_Weigher weigher = new_weigher(weigher_standard_settings());
  for (uint64_t animal = 0; animal < herd_size; animal++) {
    int64_t shuffled_hours[history_size] = {0};
    for (int i = 0; i < history_size; i++) {
      int other = rand() % (i + 1);
      shuffled_hours[i] = shuffled_hours[other];
      shuffled_hours[other] = i * hours;
    }

    uint64_t tag = animal * 0x9e3779b97f4a7c15;
    for (int i = 0; i < history_size; i++) {
      int64_t hour = shuffled_hours[i];
      weigher_SavedWeight saved = {.tag = tag, .grams = 300000 + 25 * hour};
      weigher_Weigher_restore(&weigher, hour * hour_ms, &saved);
    }
    assert(weigher_Weigher_history(&weigher, tag).size == history_size);
  }
  return weigher;
}

static void check_report(int hours, int32_t grams, bool has_gain) {
  weigher_Weigher weigher = full_herd(hours);
  int64_t now = (int64_t)(history_size - 1) * hours * hour_ms;

  // It's the best of a few tries in processor time, since other tests share the machine.
  double best_ms = 0;
  for (int try = 0; try < tries; try++) {
    clock_t start = clock();
    weigher_ReportOrBadTime made = weigher_Weigher_report(&weigher, now);
    double ms = (clock() - start) * 1000.0 / CLOCKS_PER_SEC;
    if (try == 0 || ms < best_ms) best_ms = ms;

    assert(made.kind == weigher_ReportOrBadTime_ok);
    weigher_AnimalList animals = made.ok.animals;
    assert(animals.size == herd_size && made.ok.head_count == herd_size);
    assert(made.ok.mean_grams.is_some && made.ok.mean_grams.value == grams);
    for (size_t i = 0; i < animals.size; i++) {
      weigher_Animal animal = animals.data[i];
      assert(i == 0 || animals.data[i - 1].tag < animal.tag);
      assert(animal.last_seen == now && !animal.is_overdue);
      assert(animal.grams.is_some && animal.grams.value == grams);
      assert(animal.gain.is_some == has_gain && (!has_gain || animal.gain.value == 600));
    }
    weigher_drop_Report(&made.ok);
  }

  fprintf(stderr, "with weights %d h apart, a report takes %.0f ms\n", hours, best_ms);
  assert(best_ms < 100);
  weigher_drop_Weigher(&weigher);
}

// Forgets every second animal, while each has a full history and a read that's waiting.
static void check_sale(void) {
  weigher_Weigher weigher = full_herd(1);
  weigher_ReportOrBadTime before = weigher_Weigher_report(&weigher, 0);
  assert(before.kind == weigher_ReportOrBadTime_ok && before.ok.animals.size == herd_size);
  const weigher_Animal *animals = before.ok.animals.data;
  for (int i = 0; i < herd_size; i++) weigher_Weigher_push_tag(&weigher, 0, animals[i].tag);
  for (int i = 1; i < herd_size; i += 2) weigher_Weigher_forget(&weigher, animals[i].tag);

  weigher_ReportOrBadTime after = weigher_Weigher_report(&weigher, 0);
  assert(after.kind == weigher_ReportOrBadTime_ok && after.ok.animals.size == herd_size / 2);
  for (int i = 0; i < herd_size; i++) {
    bool is_sold = i % 2 == 1;
    assert(weigher_Weigher_history(&weigher, animals[i].tag).size == (is_sold ? 0 : history_size));
    assert(is_sold || after.ok.animals.data[i / 2].tag == animals[i].tag);
  }

  weigher_drop_Report(&before.ok);
  weigher_drop_Report(&after.ok);
  weigher_drop_Weigher(&weigher);
}

int main(void) {
  check_report(1, 301587, false);
  check_report(4, 310600, true);
  check_sale();
}
