// Tests the library as a C program sees it.
#include <math.h>
#include <pthread.h>
#include <stdio.h>
#include <stdlib.h>
#include <string.h>
#include <time.h>

#include "roots.h"
#include "testing.h"

static void test_samples(void) {
  roots_Report report = checked_search(over(0, 1, 5, 5), exp);
  EXPECT(report.samples.size == 5);
  EXPECT(report.samples.data[2].x == 0.5 && report.samples.data[2].value == exp(0.5));
  roots_drop_Report(&report);
}

static void test_roots(void) {
  roots_Report report = checked_search(over(1, 10, 10, 100), sin);
  EXPECT(report.roots.size == 3);
  for (size_t i = 0; i < 3; i++) {
    roots_Root root = report.roots.data[i];
    EXPECT(fabs(root.x - (double)(i + 1) * M_PI) <= 1e-9 && root.value == sin(root.x));
    EXPECT(root.evidence.samples.size == 2);
    EXPECT(root.evidence.samples.data[0].value * root.evidence.samples.data[1].value < 0);
  }
  roots_drop_Report(&report);
}

static double troubled(double x) { return x < 3 ? log(x) / (x - 2.1) : -1; }

static void test_trouble(void) {
  roots_Report report = checked_search(over(-1, 4, 20, 500), troubled);
  EXPECT(report.roots.size == 1 && fabs(report.roots.data[0].x - 1) <= 1e-9);

  EXPECT(report.suspects.size == 2);
  roots_Suspect pole = report.suspects.data[0], jump = report.suspects.data[1];
  EXPECT(pole.kind == roots_SuspectKind_blowup && pole.evidence.low < 2.1 && 2.1 < pole.evidence.high);
  EXPECT(jump.kind == roots_SuspectKind_jump && jump.evidence.low < 3 && 3 <= jump.evidence.high);

  EXPECT(report.unexamined.size == 1);
  roots_Stretch stretch = report.unexamined.data[0];
  EXPECT(stretch.kind == roots_StretchKind_undefined && isnan(stretch.evidence.samples.data[0].value));
  EXPECT(stretch.evidence.low == -1 && 0 <= stretch.evidence.high && stretch.evidence.high <= 1e-9);
  roots_drop_Report(&report);
}

static double square_minus(void *context, double x) { return x * x - *(double *)context; }

// Takes a square root by a search of its own.
static double root_minus_one_and_a_half(double square) {
  roots_Request request = over(0, 3, 4, INT64_MAX);
  roots_Report report = roots_search(&request, square_minus, &square).ok;
  EXPECT(report.roots.size == 1);
  double x = report.roots.data[0].x;
  roots_drop_Report(&report);
  return x - 1.5;
}

static void *test_nested_search(void *unused) {
  for (int i = 0; i < 200; i++) {
    roots_Report report = checked_search(over(1, 4, 4, 100), root_minus_one_and_a_half);
    EXPECT(report.roots.size == 1 && fabs(report.roots.data[0].x - 2.25) <= 1e-8);
    roots_drop_Report(&report);
  }
  return unused;
}

static void test_threads(void) {
  pthread_t threads[4];
  for (int i = 0; i < 4; i++) EXPECT(pthread_create(&threads[i], NULL, test_nested_search, NULL) == 0);
  for (int i = 0; i < 4; i++) EXPECT(pthread_join(threads[i], NULL) == 0);
}

static double wiggle(double x) { return sin(1 / x); }

static void test_large_searches(void) {
  roots_Report report = checked_search(over(1, 100000, 1000000, 3000000), tan);
  EXPECT(report.unexamined.size == 0);

  // The range ends at 31,830.99 pi, so it has one more pole than it has roots.
  EXPECT(report.roots.size == 31830 && report.suspects.size == 31831);
  for (size_t i = 0; i < report.roots.size; i++) {
    EXPECT(fabs(report.roots.data[i].x - (double)(i + 1) * M_PI) <= 1e-9);
  }
  for (size_t i = 0; i < report.suspects.size; i++) {
    EXPECT(report.suspects.data[i].kind == roots_SuspectKind_blowup);
  }
  roots_drop_Report(&report);

  report = checked_search(over(0, 1e-3, 100000, 300000), wiggle);
  EXPECT(report.samples.size == 300000);
  roots_drop_Report(&report);
}

static void test_refusal(void) {
  Watched never_called = {sin, NULL, 0, 0};
  roots_Request request = over(0, NAN, 5, 100);
  roots_ReportOrBadRequest result = roots_search(&request, call_watched, &never_called);
  EXPECT(result.kind == roots_ReportOrBadRequest_failed && result.failed == roots_BadRequest_bad_range);
}

static void test_own_records(void) {
  roots_Sample records[] = {{7, 1}, {0.0, 1}, {-0.0, 1}, {7, 2}}, before[4];
  memcpy(before, records, sizeof records);
  roots_SampleList known = {.data = records, .size = 4};

  double inputs[2];
  Watched watched = {cos, inputs, 0, 2};
  roots_Request request = over(-1, 1, 3, 2);
  roots_ProgressOrBadRequest result = roots_search_from(&request, known, call_watched, &watched);
  EXPECT(report_of(result).samples.size == 3 && result.ok.new_calls == 2 && !result.ok.is_stopped);
  EXPECT(inputs[0] == -1 && inputs[1] == 1);
  EXPECT(memcmp(before, records, sizeof records) == 0);
  roots_drop_Progress(&result.ok);

  records[2].value = 2;
  result = roots_search_from(&request, known, call_watched, &watched);
  EXPECT(result.kind == roots_ProgressOrBadRequest_failed && result.failed == roots_BadRequest_conflicting_samples);
}

// A formula that counts in the same place as the callback that stops it.
typedef struct {
  int64_t askings, calls, stop_at;
} Impatient;

static bool go_on(void *context) {
  Impatient *caller = context;
  EXPECT(caller->askings == caller->calls);
  return ++caller->askings != caller->stop_at;
}

static double call_impatient(void *context, double x) {
  Impatient *caller = context;
  EXPECT(++caller->calls == caller->askings);
  return x - 0.375;
}

static void test_stop(void) {
  roots_Request request = over(0, 1, 11, 100);
  Impatient caller = {.stop_at = 5};
  roots_ProgressOrBadRequest first =
    roots_search_from_while(&request, (roots_SampleList){0}, call_impatient, &caller, go_on, &caller);
  EXPECT(first.kind == roots_ProgressOrBadRequest_ok && first.ok.outcome.kind == roots_Outcome_grid_incomplete);
  EXPECT(first.ok.is_stopped && first.ok.new_calls == 4 && caller.askings == 5);
  EXPECT(first.ok.outcome.grid_incomplete.size == 4);

  caller = (Impatient){.stop_at = 8};
  roots_ProgressOrBadRequest second =
    roots_search_from_while(&request, first.ok.outcome.grid_incomplete, call_impatient, &caller, go_on, &caller);
  roots_drop_Progress(&first.ok);
  EXPECT(report_of(second).unexamined.size == 1 && second.ok.is_stopped && second.ok.new_calls == 7);

  caller = (Impatient){0};
  roots_ProgressOrBadRequest third =
    roots_search_from_while(&request, report_of(second).samples, call_impatient, &caller, go_on, &caller);
  roots_drop_Progress(&second.ok);
  EXPECT(report_of(third).roots.size == 1 && fabs(report_of(third).roots.data[0].x - 0.375) <= 1e-9);
  EXPECT(!third.ok.is_stopped && third.ok.new_calls == caller.calls && caller.askings == caller.calls);
  roots_drop_Progress(&third.ok);
}

static double one(double x) {
  (void)x;
  return 1;
}

static void test_many_known_samples(void) {
  roots_Report first = checked_search(over(0, 1, 1000001, 1000001), one);
  roots_Sample *samples = first.samples.data;
  for (size_t i = first.samples.size - 1; i > 0; i--) {
    size_t other = (size_t)rand() % (i + 1);
    roots_Sample moved = samples[i];
    samples[i] = samples[other];
    samples[other] = moved;
  }

  Watched never_called = {one, NULL, 0, 0};
  roots_Request request = over(0, 1, 1000001, 0);
  clock_t start = clock();
  roots_ProgressOrBadRequest result = roots_search_from(&request, first.samples, call_watched, &never_called);
  EXPECT(clock() - start < 10 * CLOCKS_PER_SEC);

  roots_Report report = report_of(result);
  EXPECT(result.ok.new_calls == 0 && report.samples.size == 1000001);
  EXPECT(report.roots.size == 0 && report.suspects.size == 0 && report.unexamined.size == 0);
  roots_drop_Progress(&result.ok);
  roots_drop_Report(&first);
}

static double shallow_dip(double x) { return 0.9999 - cos(x - 0.33); }

// A million neighboring doubles at a dip's bottom neither hide it nor take quadratic time.
static void test_many_twins(void) {
  size_t count = 1000000;
  roots_Sample *twins = malloc(count * sizeof(roots_Sample));
  EXPECT(twins);
  double x = 0.3;
  for (size_t i = 0; i < count; i++, x = nextafter(x, 1)) twins[i] = (roots_Sample){x, shallow_dip(x)};

  double inputs[200];
  Watched watched = {shallow_dip, inputs, 0, 200};
  roots_Request request = over(0, 1, 11, 200);
  roots_SampleList known = {.data = twins, .size = count};
  clock_t start = clock();
  roots_ProgressOrBadRequest result = roots_search_from(&request, known, call_watched, &watched);
  EXPECT(clock() - start < 10 * CLOCKS_PER_SEC);

  roots_Report report = report_of(result);
  EXPECT(report.samples.size == count + watched.calls);
  EXPECT(report.roots.size == 2 && report.suspects.size == 0 && report.unexamined.size == 0);
  roots_drop_Progress(&result.ok);
  free(twins);
}

static double four_roots(double x) {
  double power = log10(x);
  return (power + 7) * (power + 6) * (power + 4) * (power + 3);
}

static void test_spacing(void) {
  roots_Request request = {
    .low = 1e-9, .high = 1, .tolerance = 1e-9, .resolution = 1e-15, .grid_points = 50, .budget = 500,
  };
  roots_Report report = checked_search(request, four_roots);
  EXPECT(report.roots.size == 2 && report.samples.size == 77);
  roots_drop_Report(&report);

  request.spacing = roots_Spacing_ratio;
  report = checked_search(request, four_roots);
  EXPECT(report.roots.size == 4 && report.samples.size <= 100);
  double expected[] = {1e-7, 1e-6, 1e-4, 1e-3};
  for (size_t i = 0; i < 4; i++) EXPECT(fabs(report.roots.data[i].x / expected[i] - 1) <= 1e-7);
  roots_drop_Report(&report);

  Watched never_called = {four_roots, NULL, 0, 0};
  request.low = 0;
  roots_ReportOrBadRequest result = roots_search(&request, call_watched, &never_called);
  EXPECT(result.kind == roots_ReportOrBadRequest_failed && result.failed == roots_BadRequest_low_not_positive);
}

static double zero_in_each_decade(double x) { return sin(M_PI * (log10(x) + 0.5)); }

static void test_large_ratio_grid(void) {
  roots_Request request = over(1e-300, 1e300, 1000000, 1100000);
  request.spacing = roots_Spacing_ratio;
  roots_Report report = checked_search(request, zero_in_each_decade);
  EXPECT(report.roots.size == 600 && report.suspects.size == 0 && report.unexamined.size == 0);
  for (size_t i = 0; i < report.roots.size; i++) {
    EXPECT(report.roots.data[i].kind == roots_RootKind_crossing);
    EXPECT(fabs(log10(report.roots.data[i].x) - ((double)i - 299.5)) <= 1e-9);
  }
  roots_drop_Report(&report);
}

int main(void) {
  test_samples();
  test_roots();
  test_trouble();
  test_threads();
  test_large_searches();
  test_refusal();
  test_own_records();
  test_stop();
  test_many_known_samples();
  test_many_twins();
  test_spacing();
  test_large_ratio_grid();
  puts("The C tests passed.");
}
