// Keeps the best few of the items that it's offered.

import sorted/numbers
import ../numeric/lanes { Lanes, lane_count, larger, turned }

// `row` is the item's position in the catalog.
pub data Candidate { row: u32, score: F32 }

// A candidate as one number, which is lower for a better one. A tie goes to the earlier row, which
// is the better seller. Adding 0 turns -0 into 0, so that those tie.
fn Candidate.key(self) -> u64 { (u64(~(@score + 0).ordered_bits()) << 32) | u64(@row) }

fn Candidate.of_key(key: u64) -> Candidate {
  Candidate { row: u32.wrap(key), score: F32.from_ordered_bits(~u32(key >> 32)) }
}

pub const lowest = -F32.infinity()

pub type Shortlist {
  // A list of up to sixteen is kept in order in these, and takes an item without a branch.
  scores: Lanes = [lowest; lane_count],
  rows: [u32; lane_count] = [0; lane_count],

  // A longer one is kept here. It's sorted and cut down whenever it has grown to twice its size.
  pile: List<u64> = [],
  count: Count,

  // An item that scores less than this can't get in.
  pub readonly bar: F32 = lowest,
}

pub type Count = Size where it >= 1

pub fn Shortlist.new(count: Count) -> Shortlist { Shortlist { count } }

// Returns the score that would be the bar, if the list were picked from just these sixteen.
pub inline fn Shortlist.bar_among(self, scores: Lanes) -> F32 {
  if @count > lane_count { return lowest }

  var as_good = [u32(0); lane_count], bars = [lowest; lane_count]
  for other in 0..lane_count {
    for k in 0..lane_count {
      as_good[k] += if scores[(k + other) & 15] >= scores[k] { 1 } else { 0 }
    }
  }

  count = u32(@count)
  for k in 0..lane_count {
    bars[k] = if as_good[k] >= count { scores[k] } else { lowest }
  }

  bars = larger(bars, turned(bars, 8))
  bars = larger(bars, turned(bars, 4))
  bars = larger(bars, turned(bars, 2))
  larger(bars, turned(bars, 1))[0]
}

pub inline fn Shortlist.offer(edit self, row: u32, score: F32) {
  if @count > lane_count { return @add_to_pile(Candidate { row, score }) }

  var scores = copy @scores, rows = copy @rows
  var scores_above = [F32.infinity(); lane_count], rows_above = [u32(0); lane_count]
  for k in 0..lane_count {
    scores_above[k] = if k == 0 { F32.infinity() } else { scores[(k + 15) & 15] }
  }

  for k in 0..lane_count { rows_above[k] = rows[(k + 15) & 15] }
  for k in 0..lane_count {
    beats_this = (score > scores[k]) | ((score == scores[k]) & (row < rows[k]))
    beats_above = (score > scores_above[k]) | ((score == scores_above[k]) & (row < rows_above[k]))
    scores[k] = if beats_above { scores_above[k] } else if beats_this { score } else { scores[k] }
    rows[k] = if beats_above { rows_above[k] } else if beats_this { row } else { rows[k] }
  }

  (@scores, @rows) = (scores, rows)
  @bar = @scores[@count - 1]
}

fn Shortlist.add_to_pile(edit self, candidate: Candidate) {
  if candidate.score < @bar { return }

  @pile.push(candidate.key())
  if @pile.size == @count or @pile.size - @count == @count {
    @cut_pile()
    @bar = Candidate.of_key(@pile[@count - 1]).score
  }
}

fn Shortlist.cut_pile(edit self) {
  numbers.sort_u64s(edit @pile)
  @pile.truncate(@count)
}

// Replaces `best` with the list, best first, and starts a new one.
pub fn Shortlist.finish(edit self, edit best: List<Candidate>) {
  best.clear()
  if @count > lane_count {
    @cut_pile()
    for key in @pile { best.push(Candidate.of_key(key)) }
    @pile.clear()
  } else {
    for k in 0..@count {
      if @scores[k] > lowest { best.push(Candidate { row: @rows[k], score: @scores[k] }) }
    }
  }

  @scores = [lowest; lane_count]
  @bar = lowest
}
