// Finds the even modes of a slab waveguide, which are the roots of u tan u = sqrt(V^2 - u^2).
// That formula has a pole after each root, and it's undefined past V.
#include <math.h>
#include <stdio.h>

#include "roots.h"

typedef struct {
  double v_number;
} Slab;

static double mismatch(void *context, double u) {
  const Slab *slab = context;
  if (u > slab->v_number) return NAN;
  return u * tan(u) - sqrt(slab->v_number * slab->v_number - u * u);
}

static void print_finding(const char *what, roots_Evidence evidence) {
  printf("%s from %.6f to %.6f (%zu samples)\n", what, evidence.low, evidence.high, evidence.samples.size);
}

int main(void) {
  Slab slab = {.v_number = 7.3};
  roots_Request request = {
    .low = 0, .high = 9, .tolerance = 1e-9, .resolution = 1e-5, .grid_points = 40, .budget = 200,
  };

  roots_ReportOrBadRequest result = roots_search(&request, mismatch, &slab);
  if (result.kind == roots_ReportOrBadRequest_failed) {
    fprintf(stderr, "The request was refused, for reason %d.\n", result.failed);
    return 1;
  }

  roots_Report report = result.ok;
  for (size_t i = 0; i < report.roots.size; i++) printf("root at %.6f\n", report.roots.data[i].x);

  for (size_t i = 0; i < report.suspects.size; i++) {
    roots_Suspect suspect = report.suspects.data[i];
    print_finding(suspect.kind == roots_SuspectKind_jump ? "jump" : "blowup", suspect.evidence);
  }

  for (size_t i = 0; i < report.unexamined.size; i++) {
    roots_Stretch stretch = report.unexamined.data[i];
    print_finding(stretch.kind == roots_StretchKind_undefined ? "undefined" : "unfinished", stretch.evidence);
  }

  printf("%zu calls\n", report.samples.size);
  roots_drop_Report(&report);
}
