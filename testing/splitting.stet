// Divides a history into choices to learn from and choices to test on.

import random
import ../choices { Choice }

pub type Share = F64 where 0 <= it <= 1

pub type Split { pub readonly training: List<Choice>, pub readonly held_back: List<Choice> }
  // Training never sees a held-back pair of a user and an item, even as a repeat.
  claim every choice in @held_back { not @training.has(choice) }

// Holds back about `share` of the pairs of a user and an item, each with all of its repeats.
pub fn Split.at_random(history: [Choice], share: Share, seed: Int = 0) -> Split {
  claim result.training == history.filter(choice => not is_drawn(choice, share, seed))
  claim result.held_back == history.filter(choice => is_drawn(choice, share, seed))

  Split {
    training: history.filter(choice => not is_drawn(choice, share, seed)),
    held_back: history.filter(choice => is_drawn(choice, share, seed)),
  }
}

// Each pair has its own draw, so a held-back choice can't even change which others are trained on.
fn is_drawn(choice: Choice, share: Share, seed: Int) -> Bool {
  var for_user = random.stream(seed, Int(choice.user))
  var for_pair = random.stream(for_user.next(), Int(choice.item))
  for_pair.chance(share)
}

// Trains on the earlier choices and tests on the later ones. A later choice that repeats an earlier
// one is left out, since it could never be suggested.
pub fn Split.by_time(earlier: [Choice], later: [Choice]) -> Split {
  claim result.training == earlier
  claim result.held_back == later.filter(choice => not earlier.has(choice))

  known = Set.of(earlier)
  Split { training: copy earlier, held_back: later.filter(choice => not known.has(choice)) }
}

// Wherever a held-back choice is added to a history, what's trained on stays the same.
pub proof fn held_back_changes_nothing(
  before: [Choice],
  extra: Choice,
  after: [Choice],
  share: Share,
  seed: Int,
) {
  require before.size + after.size < 1 << 48

  spec with_extra = Split.at_random(before + [extra] + after, share, seed)
  claim if with_extra.held_back.has(extra) {
    with_extra.training == Split.at_random(before + after, share, seed).training
  }
}
