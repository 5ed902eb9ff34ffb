// Finds the past choices that added most to each suggestion's score.

import ../choices { ItemId }
import ../numeric/cholesky { Quad, tile_size, zero_quad }
import ../numeric/lanes { Lanes, lane_count, transposed }
import ../numeric/links { Links, Row }
import ../numeric/profiles { Profiles }
import ../numeric/solver { Solver }
import ./ranking { Candidate }

// A past choice, and how much of the score is due to it.
pub data Reason { item: ItemId, contribution: F32 }

// Returns up to `limit` reasons for each candidate of each person that `solver` last solved for,
// largest first. A choice that added nothing to a score, or took from it, isn't a reason.
pub fn explain(
  items: Profiles,
  catalog: Set<ItemId>,
  links: Links,
  solver: Solver,
  lists: [List<Candidate>],
  limit: Size,
) -> List<List<List<Reason>>> {
  claim result.size == lists.size

  if limit == 0 {
    return lists.map(list => List.filled(list.size, List<Reason>()))
  }

  var panel = List.filled(4 * items.width, zero_quad), parts = List<Quad>()
  List.filled_by(lists.size, person => {
    var reasons = List<List<Reason>>()
    for candidates in lists[person].chunks(lane_count) {
      fill_panel(items, candidates, edit panel)
      size = links.size_of(person).ceil_div(tile_size)
      parts.grow_to(size, zero_quad)
      solver.split_scores(person, items, links.row(person), edit panel, edit parts[..size])
      for lane in 0..candidates.size {
        reasons.push(largest(parts, lane, links.row(person), catalog, limit))
      }
    }

    reasons
  })
}

// Puts a candidate's profile in each lane. The last one fills the lanes that are left over.
simd fn fill_panel(items: Profiles, candidates: [Candidate], edit panel: [Quad]) {
  for v in 0..items.width {
    numbers = transposed(lane => items.vector(candidates[min(lane, candidates.size - 1)].row, v))
    edit quads = panel.chunk(v, 4)
    for p in 0..lane_count { quads[p / tile_size][p % tile_size] = numbers[p] }
  }
}

fn largest(
  parts: [Quad],
  lane: Size,
  links: Row,
  catalog: Set<ItemId>,
  limit: Size,
) -> List<Reason> {
  var best = List<Reason>(), bar = F32(0)
  for i in 0..links.to.size {
    contribution = parts[i / tile_size][i % tile_size][lane]
    if contribution <= bar { continue }

    at = best.partition_point(reason => reason.contribution >= contribution)
    best.insert(at, Reason { item: catalog.key_at(links.to[i]), contribution })
    best.truncate(limit)
    if best.size == limit and best.last() is some(least) { bar = least.contribution }
  }

  best
}
