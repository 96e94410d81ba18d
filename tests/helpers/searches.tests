// Runs whole searches, logs their calls, and holds each to the model in rules.tests.

import ../../roots { search, search_from, search_from_while }
import ../../src/report { Progress, Report }
import ../../src/request { Request }
import ../../src/sample { Sample }
import ./reports { are_same }
import ./rules { check_calls, check_no_call_is_among_failures, check_report, unknown_grid_points }

// Searches, and checks the rules in NOTES.md against its own log of the formula's calls.
pub fn checked_search(request: Request, formula: fn(F64) -> F64) -> Report {
  var log = List<Sample>()
  report = search(request, x => logged_call(x, formula, edit log))
  check_no_call_is_among_failures([], log)
  check_calls(report, request, log.size)
  check_report(report, request, log.sorted_by(call => call.x))
  report
}

// Does the same for a search that starts from known samples, and is told to stop once it has made
// `stop_after` calls.
pub fn checked_search_from(
  request: Request,
  known: List<Sample>,
  formula: fn(F64) -> F64,
  stop_after: Int? = none,
) -> Progress {
  var log = List<Sample>()
  progress = logged_search_from(request, known, formula, stop_after, edit log)
  expect progress.new_calls == log.size

  var kept = List<Sample>()
  for sample in known {
    is_repeat = kept.any(other => other.x == sample.x)
    if request.low <= sample.x <= request.high and not is_repeat { kept.push(sample) }
  }

  all = (kept + log).sorted_by(sample => sample.x)
  grid = unknown_grid_points(request, known)
  expect log.first_items(grid.size).map(call => call.x) == grid.first_items(log.size)
  match progress.outcome {
    :grid_incomplete(samples) => {
      expect progress.is_stopped and log.size < grid.size
      expect are_same(samples, all)
    }
    :report(report) => {
      // The grid comes first, and it's sampled even among known failures.
      expect log.size >= grid.size
      check_no_call_is_among_failures(kept + log[..grid.size], log[grid.size..])
      if progress.is_stopped {
        expect log.size < request.budget
      } else {
        check_calls(report, request, log.size)
      }

      check_report(report, request, all)
    }
  }

  progress
}

// Logs the calls, and checks that there's one asking before each, and one more for a stop.
fn logged_search_from(
  request: Request,
  known: List<Sample>,
  formula: fn(F64) -> F64,
  stop_after: Int?,
  edit log: List<Sample>,
) -> Progress {
  limit = stop_after else {
    unstopped = search_from(request, known, x => logged_call(x, formula, edit log))
    expect not unstopped.is_stopped
    return unstopped
  }

  var tally = Tally {}
  progress = with Turns = edit tally {
    search_from_while(
      request,
      known,
      x => {
        Turns.call()
        logged_call(x, formula, edit log)
      },
      () => Turns.ask() <= limit,
    )
  }

  expect progress.is_stopped == (tally.askings > limit)
  expect tally.askings == log.size + Int(progress.is_stopped) and log.size <= limit
  progress
}

// Two closures can't change one variable, so they count through a port.
port Turns {
  ask() -> Int
  call()
}

type Tally { askings: Int = 0, calls: Int = 0 }

Tally is Turns {
  fn ask(edit self) -> Int {
    expect @askings == @calls
    @askings += 1
    @askings
  }

  fn call(edit self) {
    @calls += 1
    expect @askings == @calls
  }
}

fn logged_call(x: F64, formula: fn(F64) -> F64, edit log: List<Sample>) -> F64 {
  value = formula(x)
  log.push(Sample { x, value })
  value
}

// Returns the reason for a refusal, which mustn't cost a call.
pub fn refusal(request: Request, known: List<Sample>) -> Text {
  _ = search_from(request, known, _ => panic("the formula was called")) catch reason {
    return reason.name
  }

  "none"
}

// Returns the inputs of a search that finds nothing to follow.
pub fn grid_of(request: Request) -> List<F64> {
  checked_search(request, _ => 1.0).samples.map(sample => sample.x)
}
