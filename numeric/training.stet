// Alternating least squares for choices without ratings, after Hu, Koren and Volinsky (2008).
//
// Training looks for user profiles x and item profiles y that minimize
//
//     Σ confidence · (chosen − x·y)² + regularization · (Σ |x|² + Σ |y|²)
//
// over every pair of a user and an item. For a pair that was chosen, `chosen` is 1 and the
// confidence is 1 + the boost times its link's strength. For any other pair they're 0 and 1.

import parallel
import random
import ../history/buckets { are_bounds }
import ./lanes { Lanes }
import ./links { Links, RowCount }
import ./profiles { Profiles, Rank }
import ./solver { Solver }
import ./whitening { Coordinates, whiten }

// Rounding errors grow with the boost, and past this limit the scores could miss their tolerance.
pub type Boost = F32 where 0 <= it <= 100
pub type Regularization = F64 where it > 0 and it.is_finite()
pub type Sweeps = Int where it >= 1

pub data Settings {
  // How many numbers each profile has.
  rank: Rank = 32,

  // How many times each side is solved for.
  sweeps: Sweeps = 10,

  // How much more a choice counts than the lack of one.
  boost: Boost = 4,

  // How strongly profiles are pulled toward zero, to keep them from fitting chance.
  regularization: Regularization = 2,

  // Picks the items' first profiles.
  seed: Int = 0,
}

// Returns the items' whitened profiles. Those are all that's needed to find any user's.
pub fn learn_items(by_user: Links, item_count: RowCount, settings: Settings) -> Profiles {
  proved require by_user.are_below(item_count) and by_user.count() <= 1 << 32
  claim if succeeds { result.count == item_count }

  by_item = by_user.transposed(item_count)
  (user_parts, item_parts) = (even_parts(by_user), even_parts(by_item))
  var items = first_profiles(item_count, settings)
  var users = Profiles.zeros(by_user.count(), settings.rank)
  var coordinates = Coordinates.original(settings.rank)
  for _ in 0..settings.sweeps {
    coordinates = whiten(edit items, coordinates, settings.regularization).coordinates
    fit(edit users, items, by_user, user_parts, settings.boost)
    coordinates = whiten(edit users, coordinates, settings.regularization).coordinates
    fit(edit items, users, by_item, item_parts, settings.boost)
  }

  _ = whiten(edit items, coordinates, settings.regularization)
  items
}

pub fn first_profiles(count: Size, settings: Settings) -> Profiles {
  claim result.count == count and result.rank == settings.rank

  var rng = random.new(settings.seed)
  Profiles.filled_by(count, settings.rank, (_, _) => F32((rng.float() - 0.5) / 4))
}

// Finds the best profile for each row of `links`, while the other side is held fixed.
fn fit(edit fitted: Profiles, fixed: Profiles, links: Links, parts: [Size], boost: Boost) {
  require fitted.count == links.count(), fitted.rank == fixed.rank
  proved require links.are_below(fixed.count) and are_bounds(parts, parts.size - 1, links.count())
  claim fitted.count == old fitted.count and fitted.rank == old fitted.rank

  starts = parts.map(row => row * fixed.width)
  parallel.parts(edit fitted.all_rows(), starts, (part, edit rows) => {
    fit_rows(edit rows, fixed, links, parts[part], parts[part + 1], boost)
  })
}

fn fit_rows(
  edit rows: [Lanes],
  fixed: Profiles,
  links: Links,
  first: Size,
  end: Size,
  boost: Boost,
) {
  require first <= end <= links.count(), rows.size == (end - first) * fixed.width
  proved require links.are_below(fixed.count)

  var solving = Solver.for_training(boost), done: Size = 0
  while done < end - first {
    size = solver.batch_size(fixed, links, first + done, end)
    solving.solve(
      fixed,
      links,
      first + done,
      size,
      edit rows[done * fixed.width..(done + size) * fixed.width],
    )
    done += size
  }
}

// Cuts the rows into parts that take about a third of a millisecond each.
fn even_parts(table: Links) -> List<Size> {
  claim are_bounds(result, result.size - 1, table.count())

  links.cut_rows(table.works(8), 32_768)
}
