// Checks the scores' tolerance on the histories and settings that are hardest for 32-bit floats.

import random
import tastes { Choice, Settings, UserId }
import ./helpers { choice, item_table_with_gaps, items_below }
import ./plain

// The tolerance that README.md states.
const tolerance = 1e-3

data Sample { name: Text, history: List<Choice>, item_count: Int }
data OutOfTolerance { sample: Text, difference: F64 }

fn samples() -> List<Sample> {
  var rng = random.new(1)
  crowd =
    List.filled_by(2_000_000, i => choice(i / 2, if i % 2 == 0 { 0 } else { 1 + rng.below(2) }))

  var repeats = List<Choice>()
  for user in 0..5 {
    for item in 0..=user { repeats.extend(List.filled(200_000, choice(user, item))) }
  }

  for _ in 0..3000 { repeats.push(choice(rng.below(100), rng.below(60))) }

  var wide = List.filled_by(300_000, item => choice(0, item))
  for _ in 0..400_000 { wide.push(choice(rng.below(50), rng.below(310_000))) }

  // User 0 has chosen every item but the twenty that everyone else chooses among.
  var tail = List.filled_by(50_000, at => choice(0, 20 + at))
  for at in 0..15_000 { tail.push(choice(1 + at / 5, rng.below(20))) }

  [
    Sample { name: "a million users of three items", history: crowd, item_count: 3 },
    Sample { name: "200,000 repeats of a choice", history: repeats, item_count: 60 },
    Sample { name: "a user of 300,000 items", history: wide, item_count: 310_000 },
    Sample { name: "a user of the whole long tail", history: tail, item_count: 50_020 },
  ]
}

fn check(sample: Sample, settings: Settings) {
  model = tastes.train(sample.history, settings)
  available = items_below(sample.item_count)
  items = item_table_with_gaps(model, sample.item_count, settings.rank)

  var largest = 0.0
  for user in 0..5 {
    var times = List.filled(sample.item_count, 0)
    for item in model.history(UserId(user)) { times[Int(item)] += 1 }
    scores = plain.scores(items, times, settings.boost)
    list = model.suggest(UserId(user), available, 60)
    if list.is_empty() { panic("each of these users has an item left to choose") }
    for suggestion in list {
      difference = (scores[Int(suggestion.item)] - suggestion.score).abs()
      if not (difference <= tolerance) { fail OutOfTolerance { sample: sample.name, difference } }
      largest = max(largest, difference)
    }
  }

  Console.print("{sample.name}, {settings}: {largest}")
}

fn main() {
  for sample in samples() {
    check(sample, Settings { sweeps: 5 })
    check(sample, Settings { sweeps: 5, boost: 100, regularization: 0.001 })
  }
}
