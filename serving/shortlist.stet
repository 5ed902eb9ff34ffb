// Keeps the best few of the items that it's offered.

import sorted/numbers
import ../numeric/lanes { Lanes, lane_count, larger, turned }
import ./evidence { is_clean, without_noise }
import ./ties { beats }

// `row` is the item's position in the catalog.
pub data Candidate { row: u32, score: F32 }

// A tie goes to the earlier row, which is the better seller.
pub spec fn Candidate.is_before(self, other: Candidate) -> Bool {
  @score > other.score or (@score == other.score and @row < other.row)
}

// The list has different rows from the pool, best first. It has `count` of them, or else them all.
// No score is noise.
pub spec fn is_pick(list: [Candidate], pool: [u32], count: Int) -> Bool {
  list.all_distinct(each => each.row)
    and (every each in list { pool.has(each.row) and is_clean(each.score) })
    and (every j in 0..list.size {
      every i in 0..j { list[i].is_before(list[j]) }
    })
    and list.size <= count
    and (list.size == count or every row in pool {
      any each in list { each.row == row }
    })
}

// A candidate as one number, which is lower for a better one. Adding 0 turns -0 into 0, so that
// those tie.
fn Candidate.key(self) -> u64 {
  claim row_in(result) == @row
  claim if @score.is_finite() and is_clean(@score) { is_key(result) }

  (u64(~(@score + 0).ordered_bits()) << 32) | u64(@row)
}

inline fn row_in(key: u64) -> u32 { u32.wrap(key) }

inline fn score_in(key: u64) -> F32 { F32.from_ordered_bits(~u32(key >> 32)) }

inline fn Candidate.of_key(key: u64) -> Candidate {
  Candidate { row: row_in(key), score: score_in(key) }
}

spec fn is_key(key: u64) -> Bool {
  score_in(key).is_finite() and score_in(key).bits() != 0x8000_0000 and is_clean(score_in(key))
}

pub const lowest = -F32.infinity()

pub type Shortlist {
  // A list of up to sixteen is kept in order in these, and takes an item without a branch.
  scores: Lanes = [lowest; lane_count],
  rows: [u32; lane_count] = [0; lane_count],

  // A longer one is kept here. It's sorted and cut down whenever it has grown to twice its size.
  pile: List<u64> = [],
  pub readonly count: Count,

  // An item that scores less than this can't get in.
  pub readonly bar: F32 = lowest,
  pub readonly offered: ProofOnly<List<u32>> = proof_only([]),
}
  claim @bar == lowest or @is_full()
  claim @count > lane_count or are_lanes_of(@scores, @rows, @offered)
  claim @count <= lane_count or is_pile_of(@pile, @offered, @count)

pub type Count = Size where it >= 1

pub spec fn Shortlist.is_full(self) -> Bool { @offered.size >= @count }

// A lane is filled for each row that was offered, while any is left.
spec fn are_lanes_of(scores: Lanes, rows: [u32; lane_count], offered: [u32]) -> Bool {
  size = min(offered.size, lane_count)
  (every k in 0..size {
    scores[k].is_finite() and is_clean(scores[k]) and offered.has(rows[k])
  })
    and (every k in size..lane_count { scores[k] == lowest })
    and every j in 0..size {
      every i in 0..j {
        rows[i] != rows[j]
          and (scores[i] > scores[j] or (scores[i] == scores[j] and rows[i] < rows[j]))
      }
    }
}

spec fn is_pile_of(pile: [u64], offered: [u32], count: Int) -> Bool {
  min(count, offered.size) <= pile.size <= offered.size
    and pile.all_distinct(key => row_in(key))
    and every key in pile { is_key(key) and offered.has(row_in(key)) }
}

pub fn Shortlist.new(count: Count) -> Shortlist {
  claim result.count == count and result.offered.is_empty()

  Shortlist { count }
}

// Returns the score that would be the bar, if the list were picked from just these sixteen.
pub inline fn Shortlist.bar_among(self, scores: Lanes) -> F32 {
  require @count <= lane_count

  var as_good = [u32(0); lane_count], bars = [lowest; lane_count]
  for other in 0..lane_count {
    for k in 0..lane_count {
      as_good[k] += if scores[(k + other) & 15] >= scores[k] { 1 } else { 0 }
    }
  }

  count = u32(@count)
  for k in 0..lane_count {
    bars[k] = if as_good[k] >= count { scores[k] } else { lowest }
  }

  bars = larger(bars, turned(bars, 8))
  bars = larger(bars, turned(bars, 4))
  bars = larger(bars, turned(bars, 2))
  larger(bars, turned(bars, 1))[0]
}

// Returns the row of the item that set the bar. One that ties from a later row can't get in.
pub inline fn Shortlist.bar_row(self) -> u32 {
  proved require @bar != lowest

  if @count > lane_count { row_in(@pile[@count - 1]) } else { @rows[@count - 1] }
}

pub inline fn Shortlist.may_take_zero(self, row: u32) -> Bool {
  @bar < 0 or (@bar == 0 and row < @bar_row())
}

// No model is known to give a score that isn't finite. Such an item would go last, and not be lost.
pub inline fn Shortlist.offer(edit self, row: u32, any_score: F32) {
  proved require not @offered.has(row)
  claim @offered == old @offered + [row] and @count == old @count

  score = if any_score.is_finite() { without_noise(any_score) } else { -F32.max_value() }
  if @count > lane_count { return @add_to_pile(Candidate { row, score }) }

  (scores, rows) = inserted(@scores, @rows, row, score)
  (@scores, @rows) = (scores, rows)
  @bar = @scores[@count - 1]
  @offered = proof_only(@offered + [row])
}

// Lane k has the new candidate, the one that was above it, or the one that it had.
spec fn is_inserted_at(
  k: Int,
  scores: Lanes,
  rows: [u32; lane_count],
  row: u32,
  score: F32,
  new_scores: Lanes,
  new_rows: [u32; lane_count],
) -> Bool {
  require 0 <= k < lane_count

  if k > 0 and beats(score, row, scores[k - 1], rows[k - 1]) {
    identical(new_scores[k], scores[k - 1]) and new_rows[k] == rows[k - 1]
  } else if beats(score, row, scores[k], rows[k]) {
    identical(new_scores[k], score) and new_rows[k] == row
  } else {
    identical(new_scores[k], scores[k]) and new_rows[k] == rows[k]
  }
}

inline fn inserted(
  old_scores: Lanes,
  old_rows: [u32; lane_count],
  row: u32,
  score: F32,
) -> (Lanes, [u32; lane_count]) {
  proved require score.is_finite()
  claim every k in 0..lane_count {
    is_inserted_at(k, old_scores, old_rows, row, score, result.0, result.1)
  }

  var scores = copy old_scores, rows = copy old_rows
  var scores_above = [F32.infinity(); lane_count], rows_above = [u32(0); lane_count]
  for k in 0..lane_count {
    scores_above[k] = if k == 0 { F32.infinity() } else { scores[(k + 15) & 15] }
  }

  for k in 0..lane_count { rows_above[k] = rows[(k + 15) & 15] }
  for k in 0..lane_count {
    beats_this = beats(score, row, scores[k], rows[k])
    beats_above = beats(score, row, scores_above[k], rows_above[k])
    scores[k] = if beats_above { scores_above[k] } else if beats_this { score } else { scores[k] }
    rows[k] = if beats_above { rows_above[k] } else if beats_this { row } else { rows[k] }
  }

  (scores, rows)
}

fn Shortlist.add_to_pile(edit self, candidate: Candidate) {
  proved require @count > lane_count
    and candidate.score.is_finite()
    and is_clean(candidate.score)
    and not @offered.has(candidate.row)
  claim @offered == old @offered + [candidate.row] and @count == old @count

  @offered = proof_only(@offered + [candidate.row])
  if candidate.score < @bar { return }

  @pile.push(candidate.key())
  if @pile.size == @count or @pile.size - @count == @count {
    cut(edit @pile, @count, @offered)
    @bar = score_in(@pile[@count - 1])
  }
}

fn cut(edit pile: List<u64>, count: Count, offered: ProofOnly<List<u32>>) {
  proved require is_pile_of(pile, offered, count)
  claim is_pile_of(pile, offered, count) and pile.size == min(count, old pile.size)
  claim every j in 0..pile.size {
    every i in 0..j { pile[i] < pile[j] }
  }

  numbers.sort_u64s(edit pile)
  proof permutation_distinct(pile, old pile, key => row_in(key))
  pile.truncate(count)
}

// Replaces `best` with the list, best first, and starts a new one.
pub fn Shortlist.finish(edit self, edit best: List<Candidate>) {
  claim is_pick(best, old @offered, @count)
  claim best.size == min(@count, old @offered.size)
  claim @offered.is_empty() and @count == old @count

  best.clear()
  if @count > lane_count {
    cut(edit @pile, @count, @offered)
    for at, key in @pile {
      invariant best.size == at
        and every i in 0..at { identical(best[i], Candidate.of_key(@pile[i])) }

      best.push(Candidate.of_key(key))
    }

    @pile.clear()
  } else {
    for k in 0..@count {
      invariant best.size == min(k, @offered.size)
      invariant every i, each in best { each.row == @rows[i] and identical(each.score, @scores[i]) }

      if @scores[k] > lowest { best.push(Candidate { row: @rows[k], score: @scores[k] }) }
    }
  }

  proof pigeonhole(best, each => each.row, @offered)
  @scores = [lowest; lane_count]
  @bar = lowest
  @offered = proof_only([])
}
