// The C side of glibc.stet.
// cc: -lm
#include <math.h>
#include "stet.h"

#ifndef __GLIBC__
#error "mean kinetic temperature has to come from the GNU C library's exp and log"
#endif

static void glibc_exp_each(F64List values) {
  for (size_t i = 0; i < values.size; i++) values.data[i] = exp(values.data[i]);
}

static double glibc_log(double value) {
  return log(value);
}
