import random
import ./links { links_from }

const boost: F32 = 10

// Returns A x for a row's matrix A, straight from its definition.
fn times_matrix(fixed: Profiles, row: Row, x: [F64]) -> List<F64> {
  var out = copy x
  for link, to in row.to {
    var along = 0.0
    for p in 0..x.size { along += fixed.at(to, p) * x[p] }
    for p in 0..x.size {
      out[p] += boost * row.strength(link) * along * fixed.at(to, p)
    }
  }

  out
}

// Both short and long rows come in full batches and partial ones, and some take several chunks.
fn sample_links() -> Links {
  sizes = [0, 1, 2, 63, 64, 65, 250, 5, 5, 5, 8, 13, 21, 34, 55, 3, 40, 1, 95, 96, 97].list()
    + List.filled_by(36, i => i % 18)
    + [33, 34, 0]
  links_from(sizes.map(size => {
    chosen = List.filled_by(size, i => u32((i * 7 + size) % 300))
    chosen + chosen[..size / 3] + chosen[..size / 5]
  }))
}

test "each lane's answer satisfies its own equations" {
  rank = each(1, 3, 16, 18, 33, 50)
  var rng = random.new(1), solver = Solver.for_serving(boost), first = 0
  fixed = Profiles.filled_by(300, rank, (_, _) => F32(rng.normal() / 25))
  links = sample_links()
  while first < links.count() {
    count = batch_size(fixed, links, first, links.count())
    var solved = List.filled(count * fixed.width, zeros)
    solver.solve(fixed, links, first, count, edit solved)
    for lane in 0..count {
      row = links.row(first + lane)
      x = List.filled_by(
        rank,
        p => F64(solved[lane * fixed.width + p / lane_count][p % lane_count]),
      )
      side = times_matrix(fixed, row, x)
      for p in 0..rank {
        var expected = 0.0
        for link, to in row.to {
          expected += (1 + boost * row.strength(link)) * fixed.at(to, p)
        }

        expect side[p].is_near(expected, 1e-5)
      }

      // The other lanes, and what the solver did before, don't even change the rounding.
      var alone = List.filled(fixed.width, zeros), fresh = Solver.for_serving(boost)
      fresh.solve(fixed, links, first + lane, 1, edit alone)
      expect alone == solved.chunk(lane, fixed.width)
    }

    first += count
  }
}
