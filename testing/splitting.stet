// Divides a history into choices to learn from and choices to test on.

import parallel
import random
import ../choices { Choice, ItemId, UserId }

pub type Share = F64 where 0 <= it <= 1

pub type Split { pub readonly training: List<Choice>, pub readonly held_back: List<Choice> }
  // Training never sees a held-back pair of a user and an item, even as a repeat.
  claim every choice in @held_back { not @training.has(choice) }

// Holds back about `share` of the pairs of a user and an item, each with all of its repeats.
pub fn Split.at_random(history: [Choice], share: Share, seed: Int = 0) -> Split {
  claim result.training == history.filter(choice => not is_drawn(choice, share, seed))
  claim result.held_back == history.filter(choice => is_drawn(choice, share, seed))
  claim never panics

  drawn = parallel.map(history, choice => is_drawn(choice, share, seed))
  proof marks_filter(history, drawn, share, seed)
  Split {
    training: those_marked(history, drawn, false),
    held_back: those_marked(history, drawn, true),
  }
}

const part_size = 32_768

spec fn marked(choices: [Choice], marks: [Bool], wanted: Bool) -> [Choice] {
  claim if choices.size == marks.size { result.size == marks.count(mark => mark == wanted) }

  if choices.size == 0 or choices.size != marks.size { return [] }
  last = choices.size - 1
  earlier = marked(choices[..last], marks[..last], wanted)
  if marks[last] == wanted { earlier + [choices[last]] } else { earlier }
}

proof fn marks_filter(history: [Choice], drawn: [Bool], share: Share, seed: Int) {
  require drawn.size == history.size
  require every i in 0..history.size { drawn[i] == is_drawn(history[i], share, seed) }

  claim marked(history, drawn, false) == history.filter(choice => not is_drawn(choice, share, seed))
  claim marked(history, drawn, true) == history.filter(choice => is_drawn(choice, share, seed))

  if history.size > 0 {
    marks_filter(history[..history.size - 1], drawn[..history.size - 1], share, seed)
  }
}

proof fn marks_join(choices: [Choice], marks: [Bool], wanted: Bool, middle: Int, end: Int) {
  require marks.size == choices.size, 0 <= middle <= end <= marks.size

  claim marked(choices[..end], marks[..end], wanted)
    == marked(choices[..middle], marks[..middle], wanted)
      + marked(choices[middle..end], marks[middle..end], wanted)

  if middle < end { marks_join(choices, marks, wanted, middle, end - 1) }
}

inline fn part_start(part: Int, size: Size) -> Int { min(part * part_size, size) }

// Unlike `parallel.filter`, this writes each choice once, straight to its place.
fn those_marked(choices: [Choice], marks: [Bool], wanted: Bool) -> List<Choice> {
  require marks.size == choices.size

  claim result == marked(choices, marks, wanted)

  bounds = part_bounds(marks, wanted)
  var kept = List.filled(bounds[bounds.size - 1], Choice { user: UserId(0), item: ItemId(0) })
  parallel.parts(edit kept, bounds, (part, edit own) => {
    invariant kept[..bounds[part]] == marked(
      choices[..part_start(part, marks.size)],
      marks[..part_start(part, marks.size)],
      wanted,
    )

    (start, end) = (part_start(part, marks.size), part_start(part + 1, marks.size))
    proof marks_join(choices, marks, wanted, start, end)
    copy_marked(choices[start..end], marks[start..end], wanted, edit own)
  })

  kept
}

// Returns how many wanted marks come before each part, and then how many there are in all.
fn part_bounds(marks: [Bool], wanted: Bool) -> List<Size> {
  claim result.size == marks.size.ceil_div(part_size) + 1
  claim every part in 0..result.size {
    result[part] == marks[..part_start(part, marks.size)].count(mark => mark == wanted)
  }

  var bounds: List<Size> = [0]
  for part in 0..marks.size.ceil_div(part_size) {
    invariant bounds.size == part + 1

    own = marks[part_start(part, marks.size)..part_start(part + 1, marks.size)]
    bounds.push(bounds[part] + own.count(mark => mark == wanted))
  }

  bounds
}

// A mark is hard to predict, so each choice is written, and the next overwrites an unwanted one.
fn copy_marked(choices: [Choice], marks: [Bool], wanted: Bool, edit out: [Choice]) {
  require marks.size == choices.size
  proved require out.size == marks.count(mark => mark == wanted)

  claim out == marked(choices, marks, wanted)

  var done = 0
  for at, mark in marks {
    invariant 0 <= done <= out.size and out[..done] == marked(choices[..at], marks[..at], wanted)

    if done < out.size { out[done] = choices[at] }
    done += Int(mark == wanted)
  }
}

// Each pair has its own draw, so a held-back choice can't even change which others are trained on.
fn is_drawn(choice: Choice, share: Share, seed: Int) -> Bool {
  var for_user = random.stream(seed, Int(choice.user))
  var for_pair = random.stream(for_user.next(), Int(choice.item))
  for_pair.chance(share)
}

// Trains on the earlier choices and tests on the later ones. A later choice that repeats an earlier
// one is left out, since it could never be suggested.
pub fn Split.by_time(earlier: [Choice], later: [Choice]) -> Split {
  claim result.training == earlier
  claim result.held_back == later.filter(choice => not earlier.has(choice))

  known = Set.of(earlier)
  Split { training: copy earlier, held_back: later.filter(choice => not known.has(choice)) }
}

// Wherever a held-back choice is added to a history, what's trained on stays the same.
pub proof fn held_back_changes_nothing(
  before: [Choice],
  extra: Choice,
  after: [Choice],
  share: Share,
  seed: Int,
) {
  require before.size + after.size < 1 << 48

  spec with_extra = Split.at_random(before + [extra] + after, share, seed)
  claim if with_extra.held_back.has(extra) {
    with_extra.training == Split.at_random(before + after, share, seed).training
  }

  proof filter_join(before, after, choice => not is_drawn(choice, share, seed))
}
