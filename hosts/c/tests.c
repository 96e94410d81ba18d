// Tests the library as a C program sees it.
#include <math.h>
#include <pthread.h>
#include <stdio.h>
#include <stdlib.h>

#include "roots.h"

#define EXPECT(condition)                                          \
  do {                                                             \
    if (!(condition)) {                                            \
      fprintf(stderr, "line %d: FAILED: %s\n", __LINE__, #condition); \
      exit(1);                                                     \
    }                                                              \
  } while (0)

// A formula, with the caller's own log of the inputs that it was given.
typedef struct {
  double (*formula)(double);
  double *inputs;
  size_t calls, budget;
} Watched;

static double call_watched(void *context, double x) {
  Watched *watched = context;
  EXPECT(watched->calls < watched->budget);
  watched->inputs[watched->calls++] = x;
  return watched->formula(x);
}

static int compare_doubles(const void *a, const void *b) {
  double left = *(const double *)a, right = *(const double *)b;
  return (left > right) - (left < right);
}

// Searches, and checks the promises about calls against the log.
static roots_Report checked_search(roots_Request request, double (*formula)(double)) {
  Watched watched = {formula, malloc((size_t)request.budget * sizeof(double)), 0, (size_t)request.budget};
  EXPECT(watched.inputs);
  roots_ReportOrBadRequest result = roots_search(&request, call_watched, &watched);
  EXPECT(result.kind == roots_ReportOrBadRequest_ok);
  roots_Report report = result.ok;

  qsort(watched.inputs, watched.calls, sizeof(double), compare_doubles);
  EXPECT(report.samples.size == watched.calls);
  for (size_t i = 0; i < watched.calls; i++) {
    double x = watched.inputs[i];
    EXPECT(request.low <= x && x <= request.high);
    EXPECT(i == 0 || watched.inputs[i - 1] < x);
    EXPECT(report.samples.data[i].x == x);
  }

  free(watched.inputs);
  return report;
}

static roots_Request over(double low, double high, int64_t grid_points, int64_t budget) {
  return (roots_Request){.low = low, .high = high, .tolerance = 1e-9, .resolution = 1e-9,
                         .grid_points = grid_points, .budget = budget};
}

static void test_samples(void) {
  roots_Report report = checked_search(over(0, 1, 5, 5), exp);
  EXPECT(report.samples.size == 5);
  EXPECT(report.samples.data[2].x == 0.5 && report.samples.data[2].value == exp(0.5));
  roots_drop_Report(&report);
}

static void test_roots(void) {
  roots_Report report = checked_search(over(1, 10, 10, 100), sin);
  EXPECT(report.roots.size == 3);
  for (size_t i = 0; i < 3; i++) {
    roots_Root root = report.roots.data[i];
    EXPECT(fabs(root.x - (double)(i + 1) * M_PI) <= 1e-9 && root.value == sin(root.x));
    EXPECT(root.evidence.samples.size == 2);
    EXPECT(root.evidence.samples.data[0].value * root.evidence.samples.data[1].value < 0);
  }
  roots_drop_Report(&report);
}

static double troubled(double x) { return x < 3 ? log(x) / (x - 2.1) : -1; }

static void test_trouble(void) {
  roots_Report report = checked_search(over(-1, 4, 20, 500), troubled);
  EXPECT(report.roots.size == 1 && fabs(report.roots.data[0].x - 1) <= 1e-9);

  EXPECT(report.suspects.size == 2);
  roots_Suspect pole = report.suspects.data[0], jump = report.suspects.data[1];
  EXPECT(pole.kind == roots_SuspectKind_blowup && pole.evidence.low < 2.1 && 2.1 < pole.evidence.high);
  EXPECT(jump.kind == roots_SuspectKind_jump && jump.evidence.low < 3 && 3 <= jump.evidence.high);

  EXPECT(report.unexamined.size == 1);
  roots_Stretch stretch = report.unexamined.data[0];
  EXPECT(stretch.kind == roots_StretchKind_undefined && isnan(stretch.evidence.samples.data[0].value));
  EXPECT(stretch.evidence.low == -1 && 0 <= stretch.evidence.high && stretch.evidence.high <= 1e-9);
  roots_drop_Report(&report);
}

static double square_minus(void *context, double x) { return x * x - *(double *)context; }

// Takes a square root by a search of its own.
static double root_minus_one_and_a_half(double square) {
  roots_Request request = over(0, 3, 4, INT64_MAX);
  roots_Report report = roots_search(&request, square_minus, &square).ok;
  EXPECT(report.roots.size == 1);
  double x = report.roots.data[0].x;
  roots_drop_Report(&report);
  return x - 1.5;
}

static void *test_nested_search(void *unused) {
  for (int i = 0; i < 200; i++) {
    roots_Report report = checked_search(over(1, 4, 4, 100), root_minus_one_and_a_half);
    EXPECT(report.roots.size == 1 && fabs(report.roots.data[0].x - 2.25) <= 1e-8);
    roots_drop_Report(&report);
  }
  return unused;
}

static void test_threads(void) {
  pthread_t threads[4];
  for (int i = 0; i < 4; i++) EXPECT(pthread_create(&threads[i], NULL, test_nested_search, NULL) == 0);
  for (int i = 0; i < 4; i++) EXPECT(pthread_join(threads[i], NULL) == 0);
}

static double wiggle(double x) { return sin(1 / x); }

static void test_large_searches(void) {
  roots_Report report = checked_search(over(1, 100000, 1000000, 3000000), tan);
  EXPECT(report.unexamined.size == 0);

  // The range ends at 31,830.99 pi, so it has one more pole than it has roots.
  EXPECT(report.roots.size == 31830 && report.suspects.size == 31831);
  for (size_t i = 0; i < report.roots.size; i++) {
    EXPECT(fabs(report.roots.data[i].x - (double)(i + 1) * M_PI) <= 1e-9);
  }
  for (size_t i = 0; i < report.suspects.size; i++) {
    EXPECT(report.suspects.data[i].kind == roots_SuspectKind_blowup);
  }
  roots_drop_Report(&report);

  report = checked_search(over(0, 1e-3, 100000, 300000), wiggle);
  EXPECT(report.samples.size == 300000);
  roots_drop_Report(&report);
}

static void test_refusal(void) {
  Watched never_called = {sin, NULL, 0, 0};
  roots_Request request = over(0, NAN, 5, 100);
  roots_ReportOrBadRequest result = roots_search(&request, call_watched, &never_called);
  EXPECT(result.kind == roots_ReportOrBadRequest_failed && result.failed == roots_BadRequest_bad_range);
}

int main(void) {
  test_samples();
  test_roots();
  test_trouble();
  test_threads();
  test_large_searches();
  test_refusal();
  puts("The C tests passed.");
}
