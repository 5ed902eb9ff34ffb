// Checks whole runs on ordinary histories, and on some with a crowd of like users.

import random
import tastes { Settings }
import ./run_check { check }
import ./tables { made_up_times }

// A few regulars are joined by a crowd, who each choose one of the same few items and no more. So
// some profiles are far longer than the rest, and some rows add up thousands of like ones.
fn check_with_crowd(seed: Int) {
  var rng = random.new(seed), times = made_up_times([40, 100][rng.below(2)], 20)
  (hits, repeats) = (rng.between(1, 3), [1, 3][rng.below(2)])
  for at in 0..[3000, 20_000, 100_000][seed % 3] {
    times.push(List.filled_by(20, item => if item == at % hits { repeats } else { 0 }))
  }

  settings = Settings {
    rank: [4, 12, 24][rng.below(3)],
    sweeps: 3,
    boost: [F32(4), 40, 100][rng.below(3)],
    regularization: [0.01, 0.1, 2.0][rng.below(3)],
    seed,
  }

  _ = check(times, settings)
}

fn main() {
  // Both sides are large enough to be cut into parts at every stage of training.
  _ = check(made_up_times(4000, 2200), Settings {})

  // These ranks take one, three and five vectors, which are summed by other code.
  times = made_up_times(600, 400)
  _ = check(times, Settings { rank: 8, boost: 100, regularization: 0.1 })
  _ = check(times, Settings { rank: 40, boost: 0, seed: 5 })
  _ = check(times, Settings { rank: 70, boost: 40, sweeps: 4 })

  for seed in 0..12 { check_with_crowd(seed) }

  // With fewer items than the rank, only the regularization holds the spare numbers down.
  _ = check(made_up_times(100, 20), Settings { regularization: 0.0001 })
}
