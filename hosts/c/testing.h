// What the tests in C share.

#pragma once

#include <assert.h>

#include "weigher.h"

// Makes a weigher whose zero is 0.
static inline weigher_Weigher new_weigher(weigher_Settings settings) {
  weigher_WeigherOrBadSettings made = weigher_Weigher_new(&settings, 0);
  assert(made.kind == weigher_WeigherOrBadSettings_ok);
  return made.ok;
}
