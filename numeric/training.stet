// Alternating least squares for choices without ratings, after Hu, Koren and Volinsky (2008).
//
// Training looks for user profiles x and item profiles y that minimize
//
//     Σ confidence · (chosen − x·y)² + regularization · (Σ |x|² + Σ |y|²)
//
// over every pair of a user and an item. For a pair that was chosen, `chosen` is 1 and the
// confidence is 1 + the boost times its link's strength. For any other pair they're 0 and 1.

import random
import ./links { Links }
import ./profiles { Profiles, Rank }
import ./solver { Solver }
import ./whitening { Coordinates, whiten }

// Rounding errors grow with the boost, and past this limit the scores could miss their tolerance.
pub type Boost = F32 where 0 <= it <= 100
pub type Regularization = F64 where it > 0 and it.is_finite()
pub type Sweeps = Int where it >= 1

pub data Settings {
  // How many numbers each profile has.
  rank: Rank = 32,

  // How many times each side is solved for.
  sweeps: Sweeps = 10,

  // How much more a choice counts than the lack of one.
  boost: Boost = 4,

  // How strongly profiles are pulled toward zero, to keep them from fitting chance.
  regularization: Regularization = 2,

  // Picks the items' first profiles.
  seed: Int = 0,
}

// Returns the items' whitened profiles. Those are all that's needed to find any user's.
pub fn learn_items(by_user: Links, item_count: Size, settings: Settings) -> Profiles {
  claim if succeeds { result.count == item_count }

  by_item = by_user.transposed(item_count)
  (user_parts, item_parts) = (even_parts(by_user), even_parts(by_item))
  var items = first_profiles(item_count, settings)
  var users = Profiles.zeros(by_user.count(), settings.rank)
  var coordinates = Coordinates.original(settings.rank)
  for _ in 0..settings.sweeps {
    coordinates = whiten(edit items, coordinates, settings.regularization)
    fit(edit users, items, by_user, user_parts, settings.boost)
    coordinates = whiten(edit users, coordinates, settings.regularization)
    fit(edit items, users, by_item, item_parts, settings.boost)
  }

  _ = whiten(edit items, coordinates, settings.regularization)
  items
}

pub fn first_profiles(count: Size, settings: Settings) -> Profiles {
  var rng = random.new(settings.seed)
  Profiles.filled_by(count, settings.rank, (_, _) => F32((rng.float() - 0.5) / 4))
}

// Finds the best profile for each row of `links`, while the other side is held fixed.
fn fit(edit fitted: Profiles, fixed: Profiles, links: Links, parts: [Int], boost: Boost) {
  fitted.change_parts(parts, (first, edit rows) => {
    var solving = Solver.new(boost), done = 0
    count = rows.size / fixed.width
    while done < count {
      next = done + solver.batch_size(fixed, links, first + done, first + count)
      solving.solve(fixed, links, first + done, edit rows[done * fixed.width..next * fixed.width])
      done = next
    }
  })
}

// Cuts the rows into parts that take about a third of a millisecond each.
fn even_parts(table: Links) -> List<Int> { links.cut_rows(table.works(8), 32_768) }
