// Picks each person's best items from those that they may be offered.

import ../numeric/lanes { Lanes, lane_count }
import ../numeric/links { Row }
import ../numeric/profiles { length }
import ../numeric/shelf { BlockNumbers, block_zeros }
import ./search { Search, head_size }
import ./shortlist { Candidate, Count, is_pick }
import ./stock { Availability, Stock }

// Picks from one stock for a few people at a time, and keeps its memory for the next.
pub type Picker {
  searches: List<Search>,
  pub readonly lists: List<List<Candidate>>,

  // Each person has `head_size` of these.
  scores: List<BlockNumbers>,
} where lists.size == searches.size, scores.size == searches.size * head_size

// It has nothing left over from earlier people.
pub spec fn Picker.is_ready(self, stock: Stock, count: Int) -> Bool {
  every search in @searches { search.is_ready(stock, count) }
}

pub fn Picker.new(stock: Stock, most_people: Size, count: Count) -> Picker {
  require most_people <= lane_count

  claim result.is_ready(stock, count) and result.lists.size == most_people

  Picker {
    searches: List.filled_by(most_people, _ => Search.new(stock, count)),
    lists: List.filled(most_people, []),
    scores: List.filled(most_people * head_size, block_zeros),
  }
}

// Sets `lists[i]` to the best candidates, best first, for the person who has profile i and
// history i.
pub simd fn Picker.pick(
  edit self,
  stock: Stock,
  availability: Availability,
  profiles: [Lanes],
  histories: [Row],
  _count: Count,
) {
  require 1 <= histories.size <= lane_count, histories.size <= @lists.size
  require profiles.size == histories.size * stock.shelf.width
  proved require @is_ready(stock, _count)
  proved require every row in histories { stock.can_leave_out(row.to) }
  claim @is_ready(stock, _count) and @lists.size == old @lists.size
  claim every person in 0..histories.size {
    is_pick(@lists[person], stock.pool(availability, histories[person].to), _count)
  }

  (people, width) = (histories.size, stock.shelf.width)
  for person in 0..people {
    invariant every done in 0..person {
      @searches[done].has_reached(0, stock, availability)
        and @searches[done].is_for(histories[done].to, _count)
    }

    invariant every later in person..@searches.size { @searches[later].is_ready(stock, _count) }

    profile_length = length(profiles.chunk(person, width))
    @searches[person].start(stock, availability, histories[person].to, profile_length)
  }

  run_searches(edit @searches[..people], stock, availability, profiles, edit @scores)
  for person in 0..people {
    // Finishing one person's list leaves the earlier ones as they were.
    invariant every done in 0..person {
      is_pick(@lists[done], stock.pool(availability, histories[done].to), _count)
    }

    @searches[person].finish(stock, availability, histories[person].to, edit @lists[person])
  }
}

// Every search has reached this block, and is for the same person as it was.
spec fn have_reached(
  searches: [Search],
  were: [Search],
  block: Int,
  stock: Stock,
  availability: Availability,
) -> Bool {
  searches.size == were.size and every person, search in searches {
    search.has_reached(block, stock, availability) and search.is_like(were[person])
  }
}

// Scores each block for the searches that are still open, and shows it to them.
inline fn run_searches(
  edit searches: [Search],
  stock: Stock,
  availability: Availability,
  profiles: [Lanes],
  edit scores: [BlockNumbers],
) {
  require 1 <= searches.size <= lane_count, scores.size >= searches.size * head_size
  require profiles.size == searches.size * stock.shelf.width
  proved require every search in searches { search.has_reached(0, stock, availability) }
  claim have_reached(searches, old searches, stock.shelf.blocks.size, stock, availability)

  block_count = stock.shelf.blocks.size
  head = min(head_size, block_count)
  for at in 0..block_count {
    // The head's blocks are only scored at first. No search moves until the last of them is.
    invariant have_reached(
      searches,
      old searches,
      if at < head { 0 } else { at },
      stock,
      availability,
    )

    var open: [Size; lane_count + 4] = [0; lane_count + 4], open_count: Size = 0
    for person, search in searches {
      invariant open_count <= person and every each in open { each < searches.size }
      invariant open_count > 0 or every done in 0..person { not searches[done].is_open }

      open[open_count] = person
      open_count += Int(search.is_open)
    }

    if open_count == 0 { return }
    slot = min(at, head_size - 1)
    for start in 0..open_count by 4 {
      group = [open[start], open[start + 1], open[start + 2], open[start + 3]]
      if start + 1 == open_count {
        stock.shelf.score<1>(at, profiles, [group[0]], edit scores[slot..], head_size)
      } else {
        stock.shelf.score<4>(at, profiles, group, edit scores[slot..], head_size)
      }
    }

    if at + 1 < head { continue }
    for person in 0..searches.size {
      invariant every other, search in searches {
        search.is_like((old searches)[other])
          and search.has_reached(
            if other < person { at + 1 } else if at < head { 0 } else { at },
            stock,
            availability,
          )
      }

      searches[person].advance(at, scores.chunk(person, head_size), stock, availability)
    }
  }
}
