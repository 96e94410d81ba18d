// Searches that are told to stop.

import ../src/request { Request }
import ./helpers/reports { expect_roots, is_finished, is_same_report, kinds, report_of }
import ./helpers/requests { by_ratio, over }
import ./helpers/searches { checked_search, checked_search_from, refusal }

test "a stop in the grid gives no report, but samples to go on from" {
  request = over(0.0, 1.0, 11, 100, resolution: 1e-8)
  stopped = checked_search_from(request, [], x => x - 0.375, stop_after: 4)
  :grid_incomplete(known) = stopped.outcome else panic("there's a report")
  expect stopped.is_stopped and stopped.new_calls == 4 and known.size == 4
  expect refusal(Request { ..request, budget: 6 }, known) == "budget_too_small"

  report = report_of(checked_search_from(request, known, x => x - 0.375))
  expect kinds(report) == "crossing"
  expect_roots(report, [0.375])
}

test "a stop after the grid gives the report of a budget that ran out there" {
  request = over(0.0, 15.0, 60, 1000, resolution: 1e-8)
  stopped = checked_search_from(request, [], x => x.tan() - x, 80)
  expect stopped.is_stopped and stopped.new_calls == 80 and not is_finished(report_of(stopped))

  spent = checked_search(Request { ..request, budget: 80 }, x => x.tan() - x)
  expect is_same_report(report_of(stopped), spent)
}

test "the grid is complete as soon as its last unknown point has been called" {
  request = over(0.0, 1.0, 5, 100, resolution: 1e-8)
  known = checked_search(over(0.5, 1.0, 3, 100, resolution: 1e-8), x => x - 0.375).samples
  expect checked_search_from(request, known, x => x - 0.375, 1).outcome is :grid_incomplete(_)

  stopped = checked_search_from(request, known, x => x - 0.375, 2)
  expect stopped.is_stopped and kinds(report_of(stopped)) == "unfinished_sign_change"
}

test "a stop before the first call keeps the known samples" {
  known = checked_search(over(0.0, 1.0, 3, 100, resolution: 1e-8), _ => 1.0).samples
  request = over(0.5, 2.0, 4, 100, resolution: 1e-8)
  stopped = checked_search_from(request, known.reversed(), _ => 1.0, 0)
  expect stopped.outcome == :grid_incomplete(copy known[1..])
}

test "a search that needs no more calls, or can't afford one, doesn't ask" {
  request = over(0.0, 1.0, 11, 100, resolution: 1e-8)
  expect not checked_search_from(request, [], _ => 1.0, stop_after: 11).is_stopped

  spent = checked_search_from(Request { ..request, budget: 11 }, [], x => x - 0.375, stop_after: 11)
  expect not spent.is_stopped and not is_finished(report_of(spent))

  // All of this grid's points are the same.
  point = Request { ..request, low: 2.0, high: 2.0 }
  expect not checked_search_from(point, [], x => x, 1).is_stopped
}

test "a stop in a ratio grid gives samples to go on from" {
  request = by_ratio(1e-6, 1.0, 7)
  stopped = checked_search_from(request, [], _ => 1.0, stop_after: 3)
  :grid_incomplete(known) = stopped.outcome else panic("there's a report")
  expect known.size == 3

  rest = checked_search_from(request, known, _ => 1.0)
  expect rest.new_calls == 4 and report_of(rest) == checked_search(request, _ => 1.0)
}
