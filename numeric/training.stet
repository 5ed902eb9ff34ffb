// Alternating least squares for choices without ratings, after Hu, Koren and Volinsky (2008).
//
// Training looks for user profiles x and item profiles y that minimize
//
//     Σ confidence · (chosen − x·y)² + regularization · (Σ |x|² + Σ |y|²)
//
// over every pair of a user and an item. For a pair that was chosen, `chosen` is 1 and the
// confidence is 1 + its link's weight. For any other pair they're 0 and 1.

import random
import ./lanes { lane_count }
import ./links { Links }
import ./profiles { Profiles, Rank, vectors_for }
import ./solver
import ./whitening { whiten }

// Rounding errors grow with the boost, and past this limit the scores could miss their tolerance.
pub type Boost = F32 where 0 <= it <= 100
pub type Regularization = F64 where it > 0 and it.is_finite()
pub type Sweeps = Int where it >= 1

pub data Settings {
  // How many numbers each profile has.
  rank: Rank = 32,

  // How many times each side is solved for.
  sweeps: Sweeps = 10,

  // How much more a choice counts than the lack of one.
  boost: Boost = 4,

  // How strongly profiles are pulled toward zero, to keep them from fitting chance.
  regularization: Regularization = 2,

  // Picks the items' first profiles.
  seed: Int = 0,
}

// Returns the items' whitened profiles. Those are all that's needed to find any user's.
pub fn learn_items(by_user: Links, item_count: Size, settings: Settings) -> Profiles {
  by_item = by_user.transposed(item_count)
  var items = first_profiles(item_count, settings)
  for _ in 0..settings.sweeps {
    users = fit(items, by_user, settings.regularization)
    items = fit(users, by_item, settings.regularization)
  }

  _ = whiten(edit items, settings.regularization)
  items
}

pub fn first_profiles(count: Size, settings: Settings) -> Profiles {
  var rng = random.new(settings.seed)
  Profiles.filled_by(count, settings.rank, (_, _) => F32((rng.float() - 0.5) / 4))
}

// Returns the best profile for each row of `links`, while the other side is held fixed.
fn fit(take fixed: Profiles, links: Links, regularization: F64) -> Profiles {
  back = whiten(edit fixed, regularization)
  width = vectors_for(fixed.rank)
  var fitted = Profiles.zeros(links.count(), fixed.rank)
  fitted.change_batches(lane_count, (first, edit batch) => {
    solved = solver.solve(fixed, links, first)
    for lane in 0..batch.size / width {
      for p, numbers in solved.profiles {
        batch[lane * width + p / lane_count][p % lane_count] = numbers[lane]
      }
    }
  })

  fitted.multiply(back)
  fitted
}
