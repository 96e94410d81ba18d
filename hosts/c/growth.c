// Tests that the search's own time grows in step with its samples, over many kinds of search.
#include <math.h>
#include <stdio.h>
#include <stdlib.h>
#include <time.h>

#include "roots.h"
#include "testing.h"

#define COUNT(array) (sizeof(array) / sizeof(array)[0])

// For each sample. It's three times README.md's worst, to allow for a slow machine, and a time that
// goes as the square of this many samples is over ten times more.
static const double most_seconds = 30e-6;
enum { many = 100000 };

typedef struct {
  const char *name;
  double (*value)(double);
} Formula;

static double call(void *formula, double x) { return ((const Formula *)formula)->value(x); }

// Returns the search's report, and sets `seconds` to the time that it took.
static roots_Report timed_search(const Formula *formula, roots_Request request, roots_SampleList known, double *seconds) {
  clock_t start = clock();
  roots_ProgressOrBadRequest result = roots_search_from(&request, known, call, (void *)formula);
  *seconds = (double)(clock() - start) / CLOCKS_PER_SEC;
  return report_of(result);
}

static void check(const Formula *formula, roots_Request request, roots_SampleList known) {
  double seconds;
  roots_Report report = timed_search(formula, request, known, &seconds);
  if (seconds > 0.1 + most_seconds * (double)report.samples.size) {
    fprintf(stderr, "FAILED: %s, with %zu known and a resolution of %g, took %.1f s for %zu samples\n",
            formula->name, known.size, request.resolution, seconds, report.samples.size);
    exit(1);
  }
  roots_drop_Report(&report);
}

// Each of these has its feature at 4.321.
static double cliff(double x) { return (x > 4.321 ? 0.001 : 1) + fabs(x - 4.321); }
static double near_miss(double x) { return (x - 4.321) * (x - 4.321) + 1e-6; }
static double noisy_miss(double x) { return near_miss(x) + 1e-7 * sin(1e9 * x); }
static double expanded(double x) { return x * x - 8.642 * x + 4.321 * 4.321; }
static double corner(double x) { return fabs(x - 4.321); }
static double stairs(double x) { return round(1e6 * corner(x)) / 1e6; }
static double plateau(double x) { return fmax(corner(x), 1e-4); }
static double pole(double x) { return 1 / (x - 4.321); }
static double edge(double x) { return sqrt(x - 4.321); }

static const Formula features[] = {
  {"a cliff", cliff},   {"a near miss", near_miss}, {"a noisy miss", noisy_miss},
  {"a corner", corner}, {"stairs", stairs},         {"a double root", expanded},
  {"a pole", pole},     {"a plateau", plateau},     {"an edge", edge},
};

// The known samples are in a tiny range that's on the feature, right beside it or a little way off.
static void test_close_looks(void) {
  static roots_Sample known[many];
  const double offsets[] = {-1e-4, -2e-7, -5e-8, 1e-7}, resolutions[] = {1, 1e-8};
  for (size_t f = 0; f < COUNT(features); f++) {
    for (size_t o = 0; o < COUNT(offsets); o++) {
      for (int i = 0; i < many; i++) {
        double x = 4.321 + offsets[o] + 1e-7 * i / many;
        known[i] = (roots_Sample){x, features[f].value(x)};
      }

      for (size_t r = 0; r < COUNT(resolutions); r++) {
        roots_Request request = {
          .low = 0, .high = 10, .tolerance = 1e-9, .resolution = resolutions[r], .grid_points = 11, .budget = 1000,
        };
        check(&features[f], request, (roots_SampleList){.data = known, .size = many});
      }
    }
  }
}

// Takes a close look at a tiny range, and goes on from its samples to a wide one. That has to find
// nothing, in under a second.
static void check_going_on_from(double low, double high, double resolution, Formula formula) {
  roots_Request request = over(low, high, many, many);
  request.resolution = resolution;
  roots_Report close_look = checked_search(request, formula.value);

  request = over(0, 10, 11, 1000);
  request.resolution = resolution;
  double seconds;
  roots_Report report = timed_search(&formula, request, close_look.samples, &seconds);
  EXPECT(seconds < 1);
  EXPECT(report.roots.size == 0 && report.suspects.size == 0 && report.unexamined.size == 0);
  roots_drop_Report(&report);
  roots_drop_Report(&close_look);
}

static void test_close_looks_at_misses(void) {
  check_going_on_from(4.3209, 4.3209001, 1e-3, (Formula){"a near miss", near_miss});
  check_going_on_from(4.3209998, 4.3209999, 1, (Formula){"a cliff", cliff});
}

// The grid only sees the troughs of these, and following one shows the next.
static double rising_troughs(double x) { return 1e-6 * (10 + x) + pow(sin(M_PI * x), 2); }
static double falling_troughs(double x) { return rising_troughs(10000 - x); }

static void test_one_lead_after_another(void) {
  const Formula chains[] = {{"rising troughs", rising_troughs}, {"falling troughs", falling_troughs}};
  for (size_t f = 0; f < COUNT(chains); f++) {
    roots_Request request = {
      .low = 0, .high = 10000, .tolerance = 1e-9, .resolution = 1e-8, .grid_points = 10001, .budget = many,
    };
    check(&chains[f], request, (roots_SampleList){0});
  }
}

// With no tolerance, noise gives leads for as long as the budget lasts.
static void test_endless_leads(void) {
  for (size_t f = 0; f < COUNT(features); f++) {
    roots_Request request = {.low = 0, .high = 10, .grid_points = 11, .budget = many};
    check(&features[f], request, (roots_SampleList){0});
  }
}

int main(void) {
  test_one_lead_after_another();
  test_close_looks();
  test_close_looks_at_misses();
  test_endless_leads();
  puts("The search's time grows in step with its samples.");
}
