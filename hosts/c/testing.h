// What the tests from C share.
#pragma once

#include <stdio.h>
#include <stdlib.h>

#include "roots.h"

#define EXPECT(condition) \
  do { \
    if (!(condition)) { \
      fprintf(stderr, "%s:%d: FAILED: %s\n", __FILE__, __LINE__, #condition); \
      exit(1); \
    } \
  } while (0)

// A formula, with the caller's own log of the inputs that it was given.
typedef struct {
  double (*formula)(double);
  double *inputs;
  size_t calls, budget;
} Watched;

static inline double call_watched(void *context, double x) {
  Watched *watched = context;
  EXPECT(watched->calls < watched->budget);
  watched->inputs[watched->calls++] = x;
  return watched->formula(x);
}

static inline int compare_doubles(const void *a, const void *b) {
  double left = *(const double *)a, right = *(const double *)b;
  return (left > right) - (left < right);
}

// Searches, and checks the promises about calls against the log.
static inline roots_Report checked_search(roots_Request request, double (*formula)(double)) {
  Watched watched = {formula, malloc((size_t)request.budget * sizeof(double)), 0, (size_t)request.budget};
  EXPECT(watched.inputs);
  roots_ReportOrBadRequest result = roots_search(&request, call_watched, &watched);
  EXPECT(result.kind == roots_ReportOrBadRequest_ok);
  roots_Report report = result.ok;

  qsort(watched.inputs, watched.calls, sizeof(double), compare_doubles);
  EXPECT(report.samples.size == watched.calls);
  for (size_t i = 0; i < watched.calls; i++) {
    double x = watched.inputs[i];
    EXPECT(request.low <= x && x <= request.high);
    EXPECT(i == 0 || watched.inputs[i - 1] < x);
    EXPECT(report.samples.data[i].x == x);
  }

  free(watched.inputs);
  return report;
}

static inline roots_Request over(double low, double high, int64_t grid_points, int64_t budget) {
  return (roots_Request){.low = low, .high = high, .tolerance = 1e-9, .resolution = 1e-9,
                         .grid_points = grid_points, .budget = budget};
}

static inline roots_Report report_of(roots_ProgressOrBadRequest result) {
  EXPECT(result.kind == roots_ProgressOrBadRequest_ok && result.ok.outcome.kind == roots_Outcome_report);
  return result.ok.outcome.report;
}
