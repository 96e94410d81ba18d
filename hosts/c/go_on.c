// Goes on with a search that has run out of budget, until nothing is unfinished.
#include <math.h>
#include <stdio.h>

#include "roots.h"

static double formula(void *context, double x) { return tan(x) - *(double *)context * x; }

static bool is_finished(roots_Report report) {
  for (size_t i = 0; i < report.unexamined.size; i++) {
    if (report.unexamined.data[i].kind != roots_StretchKind_undefined) return false;
  }
  return true;
}

int main(void) {
  double slope = 1;
  roots_Request request = {
    .low = 0, .high = 15, .tolerance = 1e-9, .resolution = 1e-8, .grid_points = 60, .budget = 80,
  };

  roots_ReportOrBadRequest first = roots_search(&request, formula, &slope);
  if (first.kind == roots_ReportOrBadRequest_failed) return 1;

  roots_Report report = first.ok;
  while (!is_finished(report)) {
    roots_ProgressOrBadRequest next = roots_search_from(&request, report.samples, formula, &slope);
    if (next.kind == roots_ProgressOrBadRequest_failed) return 1;

    printf("%zu known, %d new\n", report.samples.size, (int)next.ok.new_calls);
    roots_drop_Report(&report);
    report = next.ok.outcome.report;  // A search that isn't stopped always has one.
  }

  printf("%zu roots, %zu suspects\n", report.roots.size, report.suspects.size);
  roots_drop_Report(&report);
}
