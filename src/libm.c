// The C side of libm.stet.
// cc: -lm
#include <math.h>
#include "stet.h"

static F64List apply(double function(double), F64Slice values) {
  F64List results = {.data = stet_allocate(values.size * sizeof(double)), .size = values.size};
  for (size_t i = 0; i < values.size; i++) results.data[i] = function(values.data[i]);
  return results;
}

static F64List libm_log2(F64Slice values) { return apply(log2, values); }

static F64List libm_exp2(F64Slice values) { return apply(exp2, values); }
