// Scores up to sixteen users against every item, a block of items at a time.

import ./lanes { Lanes, lane_count, tile, zeros }
import ./profiles { Profiles, Rank }

// A block's scores for sixteen users take 16 KB, so they're read back from the first-level cache.
pub const block_panels = 16
pub const block_size = block_panels * lane_count

// `scores[user][panel][k]` is that user's score for item `panel * 16 + k` of the block.
pub type BlockScores = [[Lanes; block_panels]; lane_count]

pub const no_scores: BlockScores = [[zeros; block_panels]; lane_count]

// The items' profiles in panels of sixteen, with an item in each lane, padded with zeros to a whole
// number of blocks.
pub type ItemPanels { rank: Rank, vectors: List<Lanes> }

pub fn ItemPanels.of(items: Profiles) -> ItemPanels {
  rank = items.rank
  var vectors = List.filled(items.count.ceil_div(block_size) * block_panels * rank, zeros)
  for item in 0..items.count {
    for p in 0..rank {
      vectors[item / lane_count * rank + p][item % lane_count] = items.at(item, p)
    }
  }

  ItemPanels { rank, vectors }
}

// Fills in the scores of the first `user_count` users, whose profiles are in the lanes of `users`.
pub simd fn ItemPanels.score_block(
  self,
  block: Size,
  users: [Lanes],
  user_count: Size,
  edit scores: BlockScores,
) {
  require users.size == @rank

  for at in 0..block_panels {
    start = (block * block_panels + at) * @rank
    panel = @vectors[start..start + @rank]
    if user_count == 1 {
      score_users<1>(users, 0, panel, at, edit scores)
    } else {
      score_users<6>(users, 0, panel, at, edit scores)
      score_users<5>(users, 6, panel, at, edit scores)
      score_users<5>(users, 11, panel, at, edit scores)
    }
  }
}

inline fn score_users<height>(
  users: [Lanes],
  first: Size,
  panel: [Lanes],
  at: Size,
  edit scores: BlockScores,
) {
  sums = tile<height, lane_count>(users, first, panel)
  for r in 0..height { scores[first + r][at] = sums[r] }
}
