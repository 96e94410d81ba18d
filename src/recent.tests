import random
import ../tests/helpers/requests { over }

fn any_value(edit rng: random.Rng) -> F64 {
  [0.5, 1.0, 1.0, 3.0, -1.0, 0.0, F64.nan()][rng.below(7)]
}

test "the leads near a round's calls are those that a whole survey finds" (seed: u64) {
  var rng = random.new(seed)
  request = over(0.0, 2000.0, 2001)
  var samples = List.filled_by(2001, i => Sample { x: F64(i), value: 1.0 })
  survey = Survey.new(request, samples)

  // The calls fall close together, so that their neighborhoods overlap, and may be at an end.
  start = [0.0, 1997.0 * rng.float(), 1997.0][rng.below(3)]
  var recent = Recent.new()
  for _ in 0..3 {
    calls = List.filled_by(1 + rng.below(3), _ => {
      Sample { x: start + 3.0 * rng.float(), value: any_value(edit rng) }
    })

    samples.extend(calls)
    expect "{recent.leads_after(calls, samples.size, survey)}"
      == "{Survey.new(request, samples).leads()}"
  }
}
