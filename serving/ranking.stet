// Picks each person's best items from those that they may be offered.

import masks
import ../numeric/cholesky { Quad, zero_quad }
import ../numeric/lanes { Lanes, lane_count, larger }
import ../numeric/links { Links }
import ../numeric/profiles { Profiles }
import ../numeric/shelf { Block, Shelf, block_size }
import ./shortlist { Candidate, Count, Shortlist, lowest }

// A shelf, and where on it each row of the catalog is.
pub type Stock { pub readonly size: Size, shelf: Shelf, places: List<u32> }

const nowhere = u32.max_value()

// `rows` should have the longest profiles first.
pub fn Stock.of(items: Profiles, lengths: [F64], rows: [u32]) -> Stock {
  var places = List.filled(items.count, nowhere)
  for place, row in rows { places[row] = u32(place) }
  Stock { size: rows.size, shelf: Shelf.of(items, lengths, rows), places }
}

// A stock for one person, which must have nothing that they've chosen. Making it takes no time for
// the rest of the catalog.
pub fn Stock.of_unchosen(items: Profiles, lengths: [F64], rows: [u32]) -> Stock {
  Stock { size: rows.size, shelf: Shelf.of(items, lengths, rows), places: [] }
}

pub fn Stock.rows_where(self, keep: fn(u32) -> Bool) -> List<u32> {
  var rows = List<u32>()
  for block in @shelf.blocks {
    for row in block.rows[..block.filled.count_ones()] {
      if keep(row) { rows.push(row) }
    }
  }

  rows
}

type Search {
  shortlist: Shortlist,
  length: F64 = 0,

  // A bit for each place on the shelf whose item this person has chosen.
  chosen: List<u64>,
}

// Ranks one stock for a few people at a time, and keeps its memory for the next.
pub type Ranker {
  searches: List<Search>,
  pub readonly lists: List<List<Candidate>>,

  // Each person has `head_size` of these.
  scores: List<Quad>,
}

// This many blocks are scored before any item is picked.
const head_size = 8

pub fn Ranker.new(stock: Stock, most_people: Size, count: Count) -> Ranker {
  Ranker {
    searches: List.filled_by(most_people, _ => Search {
      shortlist: Shortlist.new(count),
      chosen: List.filled(stock.shelf.blocks.size, 0),
    }),
    lists: List.filled(most_people, []),
    scores: List.filled(most_people * head_size, zero_quad),
  }
}

// Sets `lists[i]` to the best candidates, best first, for the person who has profile i and row
// `first + i` of the links. Only those that `is_available` lets through are considered.
pub simd fn Ranker.rank(
  edit self,
  stock: Stock,
  profiles: [Lanes],
  people: Size,
  links: Links,
  first: Int,
  is_available: fn(u32) -> Bool,
) {
  require people <= lane_count, people <= @searches.size, people >= 1

  width = profiles.size / people
  var open: [Size; lane_count + 4] = [0; lane_count + 4], open_count: Size = 0
  for person in 0..people {
    edit search = @searches[person]
    search.length = shelf.length(profiles.chunk(person, width))
    search.flip_chosen(stock, links.row(first + person).to)
    if search.length == 0 and not stock.places.is_empty() {
      search.offer_bestsellers(stock, is_available)
    } else {
      open[open_count] = person
      open_count += 1
    }
  }

  blocks = stock.shelf.blocks[..]
  head = blocks.first_items(head_size)
  for at in 0..blocks.size {
    if open_count == 0 { break }

    slot = min(at, head_size - 1)
    for start in 0..open_count by 4 {
      group = [open[start], open[start + 1], open[start + 2], open[start + 3]]
      if start + 1 == open_count {
        stock.shelf.score<1>(at, profiles, [group[0]], edit @scores[slot..], head_size)
      } else {
        stock.shelf.score<4>(at, profiles, group, edit @scores[slot..], head_size)
      }
    }

    if at + 1 < head.size { continue }
    var kept: Size = 0
    for i in 0..open_count {
      person = open[i]
      edit search = @searches[person]
      scores = @scores.chunk(person, head_size)
      if at < head_size {
        search.consider_head(scores[..head.size], head, is_available)
      } else {
        search.consider(scores[slot], search.allowed(at, blocks[at]), blocks[at], is_available)
      }

      open[kept] = person
      kept += Int(
        blocks.get(at + 1) is some(next) and next.may_reach(search.length, search.shortlist.bar)
      )
    }

    open_count = kept
  }

  for person in 0..people {
    @searches[person].shortlist.finish(edit @lists[person])
    @searches[person].flip_chosen(stock, links.row(first + person).to)
  }
}

// Sets the bits of these different rows, or clears them again.
inline fn Search.flip_chosen(edit self, stock: Stock, rows: [u32]) {
  if stock.places.is_empty() { return }

  for row in rows {
    place = stock.places[row]
    if place != nowhere {
      @chosen[place / block_size] ^= u64(1) << (place % block_size)
    }
  }
}

// Every score of a profile of zeros is 0, so the first rows win.
inline fn Search.offer_bestsellers(edit self, stock: Stock, is_available: fn(u32) -> Bool) {
  for row, place in stock.places {
    if place == nowhere or (@chosen[place / block_size] >> (place % block_size)) & 1 == 1 {
      continue
    }

    if is_available(u32(row)) { @shortlist.offer(u32(row), 0) }
    if @shortlist.bar == 0 { return }
  }
}

inline fn Search.allowed(self, at: Int, block: Block) -> u64 { block.filled & ~@chosen[at] }

// Taken in turn, dozens of items would get onto the list and be pushed off again. So the bar is
// guessed from each lane's best score, and the items below the guess are seldom looked at.
inline fn Search.consider_head(
  edit self,
  scores: [Quad],
  blocks: [Block],
  is_available: fn(u32) -> Bool,
) {
  require scores.size == blocks.size

  var best = [lowest; lane_count]
  for at, block in blocks {
    allowed = @allowed(at, block)
    for c in 0..4 {
      bits = u32.wrap(allowed >> (c * lane_count))
      var own = copy scores[at][c]
      for k in 0..lane_count {
        own[k] = if bits & (u32(1) << k) != 0 { own[k] } else { lowest }
      }

      best = larger(best, own)
    }
  }

  guess = @shortlist.bar_among(best)
  for at, block in blocks {
    @offer_each(scores[at], @allowed(at, block) & reaching(scores[at], guess), block, is_available)
  }

  if @shortlist.bar >= guess { return }
  for at, block in blocks {
    @consider(scores[at], @allowed(at, block) & ~reaching(scores[at], guess), block, is_available)
  }
}

inline fn Search.consider(
  edit self,
  scores: Quad,
  allowed: u64,
  block: Block,
  is_available: fn(u32) -> Bool,
) {
  @offer_each(scores, allowed & reaching(scores, @shortlist.bar), block, is_available)
}

inline fn Search.offer_each(
  edit self,
  scores: Quad,
  places: u64,
  block: Block,
  is_available: fn(u32) -> Bool,
) {
  var left = places
  while left != 0 {
    k = masks.first_set_bit(left)
    left = masks.clear_first_set_bit(left)
    if is_available(block.rows[k]) {
      @shortlist.offer(block.rows[k], scores[k / lane_count][k % lane_count])
    }
  }
}

// Returns a bit for each score that's at least `bar`.
inline fn reaching(scores: Quad, bar: F32) -> u64 {
  var bits: u64 = 0
  for c in 0..4 {
    bits |= u64(masks.bitmask_x16(k => scores[c][k] >= bar)) << (c * lane_count)
  }

  bits
}
