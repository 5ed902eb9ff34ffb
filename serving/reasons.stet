// Finds the past choices that added most to each suggestion's score.

import ../choices { ItemId }
import ../numeric/cholesky { Quad, tile_size, zero_quad }
import ../numeric/lanes { Lanes, lane_count, transposed, zeros }
import ../numeric/links { Row }
import ../numeric/profiles { Profiles }
import ../numeric/solver { Solver }
import ./evidence { least_evidence }
import ./shortlist { Candidate }
import ./ties { beats }

// A past choice, and how much of the score is due to it.
pub data Reason { item: ItemId, contribution: F32 }

// This many reasons are picked for all the lanes at once.
pub const usual_limit = 3

// Explains up to sixteen of one person's candidates at a time, one in each lane.
pub type Explainer {
  // The most reasons that a candidate gets.
  limit: Size,

  // The largest parts of each score, largest first, and the rows of the items that they're due to.
  largest: [Lanes; usual_limit] = [zeros; usual_limit],
  rows: [[u32; lane_count]; usual_limit] = [[0; lane_count]; usual_limit],
  panel: List<Quad> = [],
  parts: List<Quad> = [],
}

// It has the parts for these links, and no reason is left over from an earlier person.
pub spec fn Explainer.has_split(self, counted: Row) -> Bool {
  @limit == 0
    or (@parts.size * tile_size >= counted.to.size and are_among(@largest, @rows, counted.to))
}

// Each part that's above zero is due to one of these links.
spec fn are_among(
  largest: [Lanes; usual_limit],
  rows: [[u32; lane_count]; usual_limit],
  to: [u32],
) -> Bool {
  every r in 0..usual_limit {
    every k in 0..lane_count { is_due_to(largest[r][k], rows[r][k], to) }
  }
}

spec fn is_due_to(part: F32, row: u32, to: [u32]) -> Bool { not (part > 0) or to.has(row) }

// Each reason added enough to count, and is the item of one of these links. `ids` has each row's
// item.
pub spec fn are_linked(reasons: [Reason], to: [u32], ids: [Int]) -> Bool {
  every reason in reasons {
    reason.contribution >= least_evidence and any row in to { ids.get(row) == Int(reason.item) }
  }
}

pub fn Explainer.new(limit: Size) -> Explainer { Explainer { limit } }

// Splits the candidates' scores among the counted choices of the person that `solver` last solved
// for in `lane`.
pub simd fn Explainer.split(
  edit self,
  items: Profiles,
  solver: Solver,
  lane: Size,
  counted: Row,
  candidates: [Candidate],
) {
  require 1 <= candidates.size <= lane_count, lane < lane_count
  proved require solver.has_room(items, counted.to.size) and counted.is_below(items.count)
  proved require every candidate in candidates { candidate.row < items.count }
  claim @has_split(counted)

  if @limit == 0 { return }

  // The last candidate fills the lanes that are left over.
  var members = [candidates[candidates.size - 1].row; lane_count]
  for k, candidate in candidates { members[k] = candidate.row }

  @panel.grow_to(4 * items.width, zero_quad)
  for v in 0..items.width {
    numbers = transposed(k => items.vector(members[k], v))
    edit quads = @panel.chunk(v, 4)
    for p in 0..lane_count { quads[p / tile_size][p % tile_size] = numbers[p] }
  }

  size = counted.to.size.ceil_div(tile_size)
  @parts.grow_to(size, zero_quad)
  solver.split_scores(lane, items, counted, edit @panel, edit @parts[..size])
  @pick_largest(counted.to)
}

inline fn Explainer.pick_largest(edit self, to: [u32]) {
  proved require @parts.size * tile_size >= to.size
  claim are_among(@largest, @rows, to)

  var largest = [zeros; usual_limit], rows = [[u32(0); lane_count]; usual_limit]
  for i, row in to {
    invariant are_among(largest, rows, to)

    var part = copy @parts[i >> 2][i & 3]
    for k in 0..lane_count {
      beats_first = beats(part[k], row, largest[0][k], rows[0][k])
      beats_second = beats(part[k], row, largest[1][k], rows[1][k])
      beats_third = beats(part[k], row, largest[2][k], rows[2][k])
      largest[2][k] = if beats_second {
        largest[1][k]
      } else if beats_third {
        part[k]
      } else {
        largest[2][k]
      }

      rows[2][k] = if beats_second { rows[1][k] } else if beats_third { row } else { rows[2][k] }
      largest[1][k] = if beats_first {
        largest[0][k]
      } else if beats_second {
        part[k]
      } else {
        largest[1][k]
      }

      rows[1][k] = if beats_first { rows[0][k] } else if beats_second { row } else { rows[1][k] }
      largest[0][k] = if beats_first { part[k] } else { largest[0][k] }
      rows[0][k] = if beats_first { row } else { rows[0][k] }
    }
  }

  for r in 0..usual_limit {
    @largest[r] = largest[r]
    @rows[r] = rows[r]
  }
}

// Replaces `reasons` with those for lane k, largest first. A choice that added next to nothing to
// the score, or took from it, isn't a reason.
pub inline fn Explainer.write_reasons(
  self,
  k: Size,
  counted: Row,
  ids: [Int],
  edit reasons: List<Reason>,
) {
  require k < lane_count
  proved require @has_split(counted) and counted.is_below(ids.size)
  claim are_linked(reasons, counted.to, ids)

  reasons.clear()
  if @limit > usual_limit {
    for (part, row) in @many_parts(k, counted) {
      reasons.push(Reason { item: ItemId(ids[row]), contribution: part })
    }
  } else {
    for r in 0..@limit {
      part = @largest[r][k]
      if part >= least_evidence {
        reasons.push(Reason { item: ItemId(ids[@rows[r][k]]), contribution: part })
      }
    }
  }
}

// The best so far are sorted and cut down whenever they've grown to twice the limit.
fn Explainer.many_parts(self, k: Size, counted: Row) -> List<(F32, u32)> {
  require k < lane_count
  proved require @parts.size * tile_size >= counted.to.size
  claim every each in result { each.0 >= least_evidence and counted.to.has(each.1) }

  var best = List<(F32, u32)>(), bar = (least_evidence, u32.max_value())
  for i, row in counted.to {
    invariant bar.0 >= least_evidence
    invariant every each in best { each.0 >= least_evidence and counted.to.has(each.1) }

    part = @parts[i / tile_size][i % tile_size][k]
    if not beats(part, row, bar.0, bar.1) { continue }

    best.push((part, row))
    if best.size / 2 == @limit {
      keep_best(edit best, @limit)
      if best.last() is some(least) { bar = least }
    }
  }

  keep_best(edit best, @limit)
  best
}

fn keep_best(edit parts: List<(F32, u32)>, limit: Size) {
  claim every each in parts {
    any earlier in old parts { identical(each, earlier) }
  }

  parts.sort_with((a, b) => beats(a.0, a.1, b.0, b.1))
  parts.truncate(limit)
}
