// Training in 32 bits, which solves for sixteen rows at a time. precise.stet has the same steps.

import parallel
import ./lanes { Lanes, widened }
import ./links { Links }
import ./matrix { Matrix }
import ./profiles { Profiles, Width }
import ./risk
import ./settings { Boost, Settings, first_profiles }
import ./side { Side, are_facing }
import ./solver { Solver }
import ./squares { Squares }
import ./whitening { Coordinates, Whitening }

// Returns the items' whitened profiles, and the largest risk of any step.
pub fn learn(by_user: Side, by_item: Side, settings: Settings) -> (Profiles, F64) {
  proved require are_facing(by_user, by_item)
  claim if succeeds { result.0.count == by_item.links.count() }

  var items = first_profiles(by_item.links.count(), settings)
  var users = Profiles.zeros(by_user.links.count(), settings.rank)
  var whitening = whiten(edit items, Coordinates.original(settings.rank), settings.regularization)
  var largest = 0.0
  for _ in 0..settings.sweeps {
    user_error = fit(edit users, items, by_user, settings.boost)
    whitening = whiten(edit users, whitening.coordinates, settings.regularization)
    largest = max(largest, risk.of_step(user_error, whitening))

    item_error = fit(edit items, users, by_item, settings.boost)
    whitening = whiten(edit items, whitening.coordinates, settings.regularization)
    largest = max(largest, risk.of_step(item_error, whitening))
  }

  (items, largest)
}

// Whitens profiles that are written in `from`.
pub fn whiten(edit profiles: Profiles, from: Coordinates, regularization: F64) -> Whitening {
  require from.rank() == profiles.rank

  claim profiles.count == old profiles.count and profiles.rank == old profiles.rank
  claim if succeeds { result.change.size == profiles.rank }

  whitening = Whitening.of(outer_product_sum(profiles), from, regularization, :in_32_bits)
  profiles.multiply(whitening.change)
  whitening
}

// Returns YᵀY.
fn outer_product_sum(profiles: Profiles) -> Matrix {
  claim result.size == profiles.rank

  width = profiles.width
  var squares = Squares.in_parts(profiles.count, (edit sum, first, end) => {
    add_rows(edit sum, profiles.vectors[first * width..end * width], width)
  })

  squares.take_sum(profiles.rank)
}

simd fn add_rows(edit sum: Squares, rows: [Lanes], width: Width) {
  sum.add(
    rows.size / width,
    width,
    (row, v) => widened(rows[row * width + v]),
    at => rows.prefetch(at),
  )
}

// Finds the best profile for each of a side's rows, while the other side is held fixed. Returns
// the sum of their `risk.squared_error`.
fn fit(edit fitted: Profiles, fixed: Profiles, side: Side, boost: Boost) -> F64 {
  require fitted.count == side.links.count(), fitted.rank == fixed.rank
  proved require side.links.are_below(fixed.count)
  claim fitted.count == old fitted.count and fitted.rank == old fitted.rank

  starts = side.parts.map(row => row * fixed.width)
  errors = parallel.map_parts(edit fitted.all_rows(), starts, (part, edit rows) => {
    fit_rows(edit rows, fixed, side.links, side.parts[part], side.parts[part + 1], boost)
  })

  errors.sum()
}

fn fit_rows(
  edit rows: [Lanes],
  fixed: Profiles,
  links: Links,
  first: Size,
  end: Size,
  boost: Boost,
) -> F64 {
  require first <= end <= links.count(), rows.size == (end - first) * fixed.width
  proved require links.are_below(fixed.count)

  var solving = Solver.for_training(boost), done: Size = 0, squared_error = 0.0
  while done < end - first {
    size = solver.batch_size(fixed, links, first + done, end)
    edit batch = rows[done * fixed.width..(done + size) * fixed.width]
    solving.solve(fixed, links, first + done, size, edit batch)
    for lane in 0..size {
      squared_error += risk.squared_error(batch.chunk(lane, fixed.width), solving.strains[lane])
    }

    done += size
  }

  squared_error
}
