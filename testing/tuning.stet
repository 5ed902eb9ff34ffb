// Chooses settings by trying each candidate on a part of the history that's set aside.

import random
import ../choices { Choice, ItemId }
import ../numeric/settings { Settings }
import ./comparison
import ./report { Report }
import ./splitting { Split }

// Empty lists find nothing, so they couldn't tell candidates apart.
pub type ListLength = Size where it >= 1

// A large regularization suits many users for each item, and a large boost suits sparse histories.
// Ranks up to 16 all cost about the same, but 64 takes five times as long, so only two have it, and
// with fewer sweeps.
pub const usual_candidates: List<Settings> = [
  Settings {},
  Settings { rank: 4, regularization: 10, boost: 4 },
  Settings { rank: 4, regularization: 50, boost: 20 },
  Settings { rank: 8, regularization: 50, boost: 4 },
  Settings { rank: 8, regularization: 50, boost: 20 },
  Settings { rank: 8, regularization: 300, boost: 20 },
  Settings { rank: 16, regularization: 50, boost: 4 },
  Settings { rank: 16, regularization: 300, boost: 20 },
  Settings { rank: 32, regularization: 300, boost: 20 },
  Settings { rank: 64, regularization: 50, boost: 4, sweeps: 6 },
  Settings { rank: 64, regularization: 50, boost: 20, sweeps: 6 },
]

const share_set_aside = 0.2
const fewest_pairs = 100

// `too_few_pairs` has how many pairs the trial had to count.
pub type CannotTune = no_candidates | too_few_pairs(Size) | none_trained

pub CannotTune is Shown {
  fn text(self) -> Text {
    match self {
      :no_candidates => "there are no candidate settings"
      :too_few_pairs(pairs) => "a trial needs {fewest_pairs} pairs to count, and has {pairs}"
      :none_trained => "no candidate can be trained: each has too little regularization"
    }
  }
}

pub fn choose(
  history: [Choice],
  available: Set<ItemId>,
  count: ListLength,
  seed: Int,
  candidates: [Settings],
) -> Report fails CannotTune {
  claim if succeeds { result.is_of(candidates) }

  if candidates.is_empty() { fail :no_candidates }

  split_seed = split_seed_for(seed, history.size)
  split = Split.at_random(history, share_set_aside, split_seed)
  check_enough_pairs(split.held_back, available)

  results = comparison.compare_each(split, available, count, candidates)
  Report.of(candidates, results, split_seed) else fail :none_trained
}

// A history may be the training part of a split, and that split's seed would set none of it aside.
// Scrambling the seed isn't enough, since a report shows the result, and a caller may split by it.
// But splitting changes the history's size, and with it this seed.
fn split_seed_for(seed: Int, history_size: Size) -> Int {
  var rng = random.stream(seed, history_size)
  Int(rng.next() >> 1)
}

// Counts pairs as a comparison does, but without a model, and only until there are enough.
fn check_enough_pairs(set_aside: [Choice], available: Set<ItemId>) fails CannotTune {
  claim if succeeds { set_aside.any(choice => available.has(choice.item)) }

  var pairs = Set<Choice>()
  for choice in set_aside {
    if available.has(choice.item) { pairs.add(choice) }
    if pairs.size == fewest_pairs { return }
  }

  fail :too_few_pairs(pairs.size)
}
