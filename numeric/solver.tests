import random
import ./links { links_to }

// Returns A x for a row's matrix A, straight from its definition.
fn times_matrix(fixed: Profiles, links: [Link], x: [F64]) -> List<F64> {
  var out = copy x
  for link in links {
    var along = 0.0
    for p in 0..x.size { along += fixed.at(link.to, p) * x[p] }
    for p in 0..x.size { out[p] += link.weight * along * fixed.at(link.to, p) }
  }

  out
}

test "each lane's answer satisfies its own equations" {
  rank = each(1, 3, 16, 18, 33)
  var rng = random.new(1), rows = List<List<Link>>()
  fixed = Profiles.filled_by(300, rank, (_, _) => F32(rng.normal() / 25))

  // The rows fill one batch and part of another, and some take several chunks.
  for size in [0, 1, 2, 95, 96, 97, 250, 5, 5, 5, 8, 13, 21, 34, 55, 3, 40, 1] {
    var chosen = List.filled_by(size, i => u32((i * 7 + size) % 300))
    if size == 5 { chosen.push(chosen[0]) }
    rows.push(links_to(chosen, 10))
  }

  links = Links.of(rows)
  first = each(0, 16)
  solved = solve(fixed, links, first)
  var others = List.filled(rank, [F32(1); lane_count])
  solved.solve_for(edit others)
  for lane in 0..lane_count {
    row = if first + lane < links.count() { copy links.row(first + lane) } else { List<Link>() }
    side = times_matrix(fixed, row, solved.profiles.map(vector => F64(vector[lane])))
    other_side = times_matrix(fixed, row, others.map(vector => F64(vector[lane])))
    for p in 0..rank {
      var expected = 0.0
      for link in row { expected += (1 + link.weight) * fixed.at(link.to, p) }
      expect side[p].is_near(expected, 1e-5) and other_side[p].is_near(1, 1e-5)
    }
  }
}
