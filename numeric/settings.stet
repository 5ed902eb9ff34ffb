// What a caller can choose about training.

import random
import ./profiles { Profiles, Rank }

// Rounding errors grow with the boost, and past this limit the scores could miss their tolerance.
pub type Boost = F32 where 0 <= it <= 100
pub type Regularization = F64 where it > 0 and it.is_finite()
pub type Sweeps = Int where it >= 1

pub data Settings {
  // How many numbers each profile has.
  rank: Rank = 32,

  // How many times each side is solved for.
  sweeps: Sweeps = 10,

  // How much more a choice counts than the lack of one.
  boost: Boost = 4,

  // How strongly profiles are pulled toward zero, to keep them from fitting chance.
  regularization: Regularization = 2,

  // Picks the items' first profiles.
  seed: Int = 0,
}

// Returns the items' profiles that training starts from.
pub fn first_profiles(count: Size, settings: Settings) -> Profiles {
  claim result.count == count and result.rank == settings.rank

  var rng = random.new(settings.seed)
  Profiles.filled_by(count, settings.rank, (_, _) => F32((rng.float() - 0.5) / 4))
}
