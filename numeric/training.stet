// Alternating least squares for choices without ratings, after Hu, Koren and Volinsky (2008).
//
// Training looks for user profiles x and item profiles y that minimize
//
//     Σ confidence · (chosen − x·y)² + regularization · (Σ |x|² + Σ |y|²)
//
// over every pair of a user and an item. For a pair that was chosen, `chosen` is 1 and the
// confidence is 1 + the boost times its link's strength. For any other pair they're 0 and 1.
//
// Profiles are kept in 32 bits, which is enough for most histories. But where they're nearly alike,
// as when items are chosen in whole sets, they hardly differ along some directions. Whitening
// stretches those directions, and the rounding errors with them, and later sweeps can grow a whole
// taste from what was only an error. So training watches for that, and starts again in 64 bits.

import parallel
import random
import ../history/buckets { are_bounds }
import ./lanes { Lanes }
import ./links { Links, RowCount }
import ./precise { WideProfiles }
import ./profiles { Profiles, Rank }
import ./shelf
import ./solver { Solver }
import ./whitening { Coordinates, TooLittleRegularization, Whitening, whiten }

// Rounding errors grow with the boost, and past this limit the scores could miss their tolerance.
pub type Boost = F32 where 0 <= it <= 100
pub type Regularization = F64 where it > 0 and it.is_finite()
pub type Sweeps = Int where it >= 1

pub data Settings {
  // How many numbers each profile has.
  rank: Rank = 32,

  // How many times each side is solved for.
  sweeps: Sweeps = 10,

  // How much more a choice counts than the lack of one.
  boost: Boost = 4,

  // How strongly profiles are pulled toward zero, to keep them from fitting chance.
  regularization: Regularization = 2,

  // Picks the items' first profiles.
  seed: Int = 0,
}

// The most `risk` for which 32 bits are trusted. Errors build up over the sweeps until the profiles
// settle, so a long run is allowed less. The figures were found by experiment, with the runs that
// tests/whole_sets.stet draws. The large shop's risk is 1.7 with the defaults, and at most 3.9 with
// the package's own candidates.
fn largest_safe_risk(sweeps: Sweeps) -> F64 { 4.5 / (F64(sweeps.clamp(10, 40)) / 10).sqrt() }

// One side's links, and the bounds of the parts in which its rows are shared among the cores.
type Side { links: read Links, parts: List<Size> }
  claim are_bounds(@parts, @parts.size - 1, @links.count())

// A part takes about a third of a millisecond.
fn Side.of(table: Links) -> Side {
  claim identical(result.links, table)

  Side { links: table, parts: links.cut_rows(table.works(8), 32_768) }
}

// Returns the items' whitened profiles. Those are all that's needed to find any user's.
pub fn learn_items(by_user: Links, item_count: RowCount, settings: Settings) -> Profiles {
  proved require by_user.are_below(item_count) and by_user.count() <= 1 << 32
  claim if succeeds { result.count == item_count }

  by_item = by_user.transposed(item_count)
  (users, items) = (Side.of(by_user), Side.of(by_item))
  (profiles, risk) = learn_quickly(users, items, settings)
  if risk <= largest_safe_risk(settings.sweeps) and not has_whole_sets(profiles, by_item) {
    return profiles
  }

  // It's the first run that decides whether a history is refused.
  learn_precisely(users, items, settings) catch TooLittleRegularization(_) { profiles }
}

spec fn are_facing(users: Side, items: Side) -> Bool {
  users.links.are_below(items.links.count()) and items.links.are_below(users.links.count())
}

// Trains in 32 bits, and also returns the largest `risk` of any step.
fn learn_quickly(by_user: Side, by_item: Side, settings: Settings) -> (Profiles, F64) {
  proved require are_facing(by_user, by_item)
  claim if succeeds { result.0.count == by_item.links.count() }

  var items = first_profiles(by_item.links.count(), settings)
  var users = Profiles.zeros(by_user.links.count(), settings.rank)
  var whitening = whiten(edit items, Coordinates.original(settings.rank), settings.regularization)
  var largest = 0.0
  for _ in 0..settings.sweeps {
    user_error = fit(edit users, items, by_user, settings.boost)
    whitening = whiten(edit users, whitening.coordinates, settings.regularization)
    largest = max(largest, risk(user_error, whitening))

    item_error = fit(edit items, users, by_item, settings.boost)
    whitening = whiten(edit items, whitening.coordinates, settings.regularization)
    largest = max(largest, risk(item_error, whitening))
  }

  (items, largest)
}

// Estimates how many times larger the errors in whitened profiles are than their own rounding would
// make them. An error points any way, so it's stretched by the mean over all directions, and then
// the squares of all the whitened numbers add up to about the rank.
fn risk(squared_error: F64, whitening: Whitening) -> F64 {
  (squared_error * whitening.change.sum_of_squares()).sqrt() / F64(whitening.change.size)
}

// Whether a quarter of the links are those of an item that has an earlier twin, with the same
// choosers and so the same profile. Sums of such profiles round the same way in every term and
// every sweep, so their errors build up faster than `risk` expects.
fn has_whole_sets(items: Profiles, by_item: Links) -> Bool {
  require items.count == by_item.count()

  var seen = Set<(u32, u32)>(), all = 0.0, of_twins = 0.0
  for item in 0..items.count {
    // Two numbers are enough to tell profiles apart. Those that shrank to nothing aren't twins.
    (numbers, size) = (items.row(item)[0], F64(by_item.size_of(item)))
    if numbers[0] != 0 and not seen.add((numbers[0].bits(), numbers[1].bits())) { of_twins += size }
    all += size
  }

  of_twins > all / 4
}

// Trains in 64 bits, and rounds only the result.
fn learn_precisely(by_user: Side, by_item: Side, settings: Settings) -> Profiles {
  proved require are_facing(by_user, by_item)
  claim if succeeds { result.count == by_item.links.count() }

  var items = WideProfiles.of(first_profiles(by_item.links.count(), settings))
  var users = WideProfiles.zeros(by_user.links.count(), settings.rank)
  var coordinates = items.whiten(Coordinates.original(settings.rank), settings.regularization)
  for _ in 0..settings.sweeps {
    users.fit(items, by_user.links, by_user.parts, settings.boost)
    coordinates = users.whiten(coordinates, settings.regularization)
    items.fit(users, by_item.links, by_item.parts, settings.boost)
    coordinates = items.whiten(coordinates, settings.regularization)
  }

  items.rounded()
}

pub fn first_profiles(count: Size, settings: Settings) -> Profiles {
  claim result.count == count and result.rank == settings.rank

  var rng = random.new(settings.seed)
  Profiles.filled_by(count, settings.rank, (_, _) => F32((rng.float() - 0.5) / 4))
}

// Finds the best profile for each of a side's rows, while the other side is held fixed. Returns an
// estimate of their squared errors' sum, where rounding a profile of length 1 makes an error of 1.
fn fit(edit fitted: Profiles, fixed: Profiles, side: Side, boost: Boost) -> F64 {
  require fitted.count == side.links.count(), fitted.rank == fixed.rank
  proved require side.links.are_below(fixed.count)
  claim fitted.count == old fitted.count and fitted.rank == old fitted.rank

  starts = side.parts.map(row => row * fixed.width)
  errors = parallel.map_parts(edit fitted.all_rows(), starts, (part, edit rows) => {
    fit_rows(edit rows, fixed, side.links, side.parts[part], side.parts[part + 1], boost)
  })

  errors.sum()
}

fn fit_rows(
  edit rows: [Lanes],
  fixed: Profiles,
  links: Links,
  first: Size,
  end: Size,
  boost: Boost,
) -> F64 {
  require first <= end <= links.count(), rows.size == (end - first) * fixed.width
  proved require links.are_below(fixed.count)

  var solving = Solver.for_training(boost), done: Size = 0, squared_error = 0.0
  while done < end - first {
    size = solver.batch_size(fixed, links, first + done, end)
    edit batch = rows[done * fixed.width..(done + size) * fixed.width]
    solving.solve(fixed, links, first + done, size, edit batch)
    for lane in 0..size {
      // The strain's weight was found by experiment, along with `largest_safe_risk`.
      (length, strain) = (shelf.length(batch.chunk(lane, fixed.width)), F64(solving.strain[lane]))
      squared_error += length * length * (1 + 4 * strain * strain)
    }

    done += size
  }

  squared_error
}
