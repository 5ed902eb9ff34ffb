// Divides a history into choices to learn from and choices to test on.

import parallel
import random
import ../choices { Choice, ItemId, UserId }

pub type Share = F64 where 0 <= it <= 1

pub type Split { pub readonly training: List<Choice>, pub readonly held_back: List<Choice> }
  // Training never sees a held-back pair of a user and an item, even as a repeat.
  claim every choice in @held_back { not @training.has(choice) }

// Holds back about `share` of the pairs of a user and an item, each with all of its repeats.
pub fn Split.at_random(history: [Choice], share: Share, seed: Int = 0) -> Split {
  tested claim result.training == history.filter(choice => not is_drawn(choice, share, seed))
  tested claim result.held_back == history.filter(choice => is_drawn(choice, share, seed))

  drawn = parallel.map(history, choice => is_drawn(choice, share, seed))
  Split {
    training: those_marked(history, drawn, false),
    held_back: those_marked(history, drawn, true),
  }
}

const part_size = 32_768

// Unlike `parallel.filter`, this writes each choice once, straight to its place.
fn those_marked(choices: [Choice], marks: [Bool], wanted: Bool) -> List<Choice> {
  counts = parallel.filled_by(marks.size.ceil_div(part_size), part => {
    marks.chunk_up_to(part, part_size).count(mark => mark == wanted)
  })

  var bounds: List<Int> = [0]
  for part, count in counts { bounds.push(bounds[part] + count) }
  var kept = List.filled(counts.sum(), Choice { user: UserId(0), item: ItemId(0) })
  parallel.parts(edit kept, bounds, (part, edit own) => {
    var from = part * part_size, done = 0
    while done < own.size {
      own[done] = choices[from]
      done += Int(marks[from] == wanted)
      from += 1
    }
  })

  kept
}

// Each pair has its own draw, so a held-back choice can't even change which others are trained on.
fn is_drawn(choice: Choice, share: Share, seed: Int) -> Bool {
  var for_user = random.stream(seed, Int(choice.user))
  var for_pair = random.stream(for_user.next(), Int(choice.item))
  for_pair.chance(share)
}

// Trains on the earlier choices and tests on the later ones. A later choice that repeats an earlier
// one is left out, since it could never be suggested.
pub fn Split.by_time(earlier: [Choice], later: [Choice]) -> Split {
  claim result.training == earlier
  claim result.held_back == later.filter(choice => not earlier.has(choice))

  known = Set.of(earlier)
  Split { training: copy earlier, held_back: later.filter(choice => not known.has(choice)) }
}

// Wherever a held-back choice is added to a history, what's trained on stays the same.
pub proof fn held_back_changes_nothing(
  before: [Choice],
  extra: Choice,
  after: [Choice],
  share: Share,
  seed: Int,
) {
  require before.size + after.size < 1 << 48

  spec with_extra = Split.at_random(before + [extra] + after, share, seed)
  claim if with_extra.held_back.has(extra) {
    with_extra.training == Split.at_random(before + after, share, seed).training
  }
}
