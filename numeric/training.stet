// Alternating least squares for choices without ratings, after Hu, Koren and Volinsky (2008).
//
// Training looks for user profiles x and item profiles y that minimize
//
//     Σ confidence · (chosen − x·y)² + regularization · (Σ |x|² + Σ |y|²)
//
// over every pair of a user and an item. For a pair that was chosen, `chosen` is 1 and the
// confidence is 1 + the boost times its link's strength. For any other pair they're 0 and 1.
//
// Profiles are kept in 32 bits, which is enough for most histories. Where it may not be (see
// risk.stet), training starts again in 64 bits.

import parallel
import ../history/buckets { are_bounds }
import ./lanes { Lanes }
import ./links { Links, RowCount }
import ./precise { WideProfiles }
import ./profiles { Profiles }
import ./risk
import ./settings { Boost, Settings, first_profiles }
import ./solver { Solver }
import ./whitening { Coordinates, TooLittleRegularization, Whitening, whiten }

// One side's links, and the bounds of the parts in which its rows are shared among the cores.
type Side { links: read Links, parts: List<Size> }
  claim are_bounds(@parts, @parts.size - 1, @links.count())

// A part takes about a third of a millisecond.
fn Side.of(table: Links) -> Side {
  claim identical(result.links, table)

  Side { links: table, parts: links.cut_rows(table.works(8), 32_768) }
}

// Returns the items' whitened profiles. Those are all that's needed to find any user's.
pub fn learn_items(by_user: Links, item_count: RowCount, settings: Settings) -> Profiles {
  proved require by_user.are_below(item_count) and by_user.count() <= 1 << 32
  claim if succeeds { result.count == item_count }

  by_item = by_user.transposed(item_count)
  (users, items) = (Side.of(by_user), Side.of(by_item))
  (profiles, largest_risk) = learn_quickly(users, items, settings)
  if risk.is_acceptable(largest_risk, settings.sweeps, profiles, by_item) { return profiles }

  // It's the first run that decides whether a history is refused.
  learn_precisely(users, items, settings) catch TooLittleRegularization(_) { profiles }
}

spec fn are_facing(users: Side, items: Side) -> Bool {
  users.links.are_below(items.links.count()) and items.links.are_below(users.links.count())
}

// Trains in 32 bits, and also returns the largest risk of any step.
fn learn_quickly(by_user: Side, by_item: Side, settings: Settings) -> (Profiles, F64) {
  proved require are_facing(by_user, by_item)
  claim if succeeds { result.0.count == by_item.links.count() }

  var items = first_profiles(by_item.links.count(), settings)
  var users = Profiles.zeros(by_user.links.count(), settings.rank)
  var whitening = whiten(edit items, Coordinates.original(settings.rank), settings.regularization)
  var largest = 0.0
  for _ in 0..settings.sweeps {
    user_error = fit(edit users, items, by_user, settings.boost)
    whitening = whiten(edit users, whitening.coordinates, settings.regularization)
    largest = max(largest, risk.of_step(user_error, whitening))

    item_error = fit(edit items, users, by_item, settings.boost)
    whitening = whiten(edit items, whitening.coordinates, settings.regularization)
    largest = max(largest, risk.of_step(item_error, whitening))
  }

  (items, largest)
}

// Trains in 64 bits, and rounds only the result.
fn learn_precisely(by_user: Side, by_item: Side, settings: Settings) -> Profiles {
  proved require are_facing(by_user, by_item)
  claim if succeeds { result.count == by_item.links.count() }

  var items = WideProfiles.of(first_profiles(by_item.links.count(), settings))
  var users = WideProfiles.zeros(by_user.links.count(), settings.rank)
  var coordinates = items.whiten(Coordinates.original(settings.rank), settings.regularization)
  for _ in 0..settings.sweeps {
    users.fit(items, by_user.links, by_user.parts, settings.boost)
    coordinates = users.whiten(coordinates, settings.regularization)
    items.fit(users, by_item.links, by_item.parts, settings.boost)
    coordinates = items.whiten(coordinates, settings.regularization)
  }

  items.rounded()
}

// Finds the best profile for each of a side's rows, while the other side is held fixed. Returns
// the sum of their `risk.squared_error`.
fn fit(edit fitted: Profiles, fixed: Profiles, side: Side, boost: Boost) -> F64 {
  require fitted.count == side.links.count(), fitted.rank == fixed.rank
  proved require side.links.are_below(fixed.count)
  claim fitted.count == old fitted.count and fitted.rank == old fitted.rank

  starts = side.parts.map(row => row * fixed.width)
  errors = parallel.map_parts(edit fitted.all_rows(), starts, (part, edit rows) => {
    fit_rows(edit rows, fixed, side.links, side.parts[part], side.parts[part + 1], boost)
  })

  errors.sum()
}

fn fit_rows(
  edit rows: [Lanes],
  fixed: Profiles,
  links: Links,
  first: Size,
  end: Size,
  boost: Boost,
) -> F64 {
  require first <= end <= links.count(), rows.size == (end - first) * fixed.width
  proved require links.are_below(fixed.count)

  var solving = Solver.for_training(boost), done: Size = 0, squared_error = 0.0
  while done < end - first {
    size = solver.batch_size(fixed, links, first + done, end)
    edit batch = rows[done * fixed.width..(done + size) * fixed.width]
    solving.solve(fixed, links, first + done, size, edit batch)
    for lane in 0..size {
      squared_error += risk.squared_error(batch.chunk(lane, fixed.width), solving.strains[lane])
    }

    done += size
  }

  squared_error
}
