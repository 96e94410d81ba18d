// Searches that are told to stop.

import ../src/request { Request }
import ./helpers/reports { expect_roots, is_finished, is_same_report, kinds, report_of }
import ./helpers/requests { request_for }
import ./helpers/searches { checked_search, checked_search_from, refusal }

test "a stop in the grid gives no report, but samples to go on from" {
  request = request_for(0.0, 1.0, 11, 100)
  stopped = checked_search_from(request, [], x => x - 0.375, stop_after: 4)
  :grid_incomplete(known) = stopped.outcome else panic("there's a report")
  expect stopped.is_stopped and stopped.new_calls == 4 and known.size == 4
  expect refusal(Request { ..request, budget: 6 }, known) == "budget_too_small"

  report = report_of(checked_search_from(request, known, x => x - 0.375))
  expect kinds(report) == "crossing"
  expect_roots(report, [0.375])
}

test "a stop after the grid gives the report of a budget that ran out there" {
  stopped = checked_search_from(request_for(0.0, 15.0, 60, 1000), [], x => x.tan() - x, 80)
  expect stopped.is_stopped and stopped.new_calls == 80 and not is_finished(report_of(stopped))

  spent = checked_search(request_for(0.0, 15.0, 60, 80), x => x.tan() - x)
  expect is_same_report(report_of(stopped), spent)
}

test "the grid is complete as soon as its last unknown point has been called" {
  request = request_for(0.0, 1.0, 5, 100)
  known = checked_search(request_for(0.5, 1.0, 3, 100), x => x - 0.375).samples
  expect checked_search_from(request, known, x => x - 0.375, 1).outcome is :grid_incomplete(_)

  stopped = checked_search_from(request, known, x => x - 0.375, 2)
  expect stopped.is_stopped and kinds(report_of(stopped)) == "unfinished_sign_change"
}

test "a stop before the first call keeps the known samples" {
  known = checked_search(request_for(0.0, 1.0, 3, 100), _ => 1.0).samples
  stopped = checked_search_from(request_for(0.5, 2.0, 4, 100), known.reversed(), _ => 1.0, 0)
  expect stopped.outcome == :grid_incomplete(copy known[1..])
}

test "a search that needs no more calls, or can't afford one, doesn't ask" {
  finished = checked_search_from(request_for(0.0, 1.0, 11, 100), [], _ => 1.0, stop_after: 11)
  expect not finished.is_stopped

  spent = checked_search_from(request_for(0.0, 1.0, 11, 11), [], x => x - 0.375, stop_after: 11)
  expect not spent.is_stopped and not is_finished(report_of(spent))

  // All of this grid's points are the same.
  expect not checked_search_from(request_for(2.0, 2.0, 11, 100), [], x => x, 1).is_stopped
}
