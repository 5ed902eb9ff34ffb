// Picks each person's best items from those that they may be offered.

import masks
import ../numeric/cholesky { Quad, zero_quad }
import ../numeric/lanes { Lanes, lane_count }
import ../numeric/links { Links }
import ../numeric/profiles { Profiles }
import ../numeric/shelf { Shelf, block_size }
import ./shortlist { Candidate, Count, Shortlist }

// A shelf, and where on it each row of the catalog is.
pub type Stock { shelf: Shelf, places: List<u32> }

const nowhere = u32.max_value()

// `rows` should have the longest profiles first.
pub fn Stock.of(items: Profiles, lengths: [F64], rows: [u32]) -> Stock {
  var places = List.filled(items.count, nowhere)
  for place, row in rows { places[row] = u32(place) }
  Stock { shelf: Shelf.of(items, lengths, rows), places }
}

// A stock for one person, which must have nothing that they've chosen. Making it takes no time for
// the rest of the catalog.
pub fn Stock.of_unchosen(items: Profiles, lengths: [F64], rows: [u32]) -> Stock {
  Stock { shelf: Shelf.of(items, lengths, rows), places: [] }
}

pub fn Stock.rows_where(self, keep: fn(u32) -> Bool) -> List<u32> {
  var rows = List<u32>()
  for block in @shelf.blocks {
    for row in block.rows[..block.filled.count_ones()] {
      if keep(row) { rows.push(row) }
    }
  }

  rows
}

type Search {
  shortlist: Shortlist,
  length: F64 = 0,

  // A bit for each place on the shelf whose item this person has chosen.
  chosen: List<u64>,
}

// Ranks one stock for a few people at a time, and keeps its memory for the next.
pub type Ranker { searches: List<Search>, pub readonly lists: List<List<Candidate>> }

pub fn Ranker.new(stock: Stock, most_people: Size, count: Count) -> Ranker {
  Ranker {
    searches: List.filled_by(most_people, _ => Search {
      shortlist: Shortlist.new(count),
      chosen: List.filled(stock.shelf.blocks.size, 0),
    }),
    lists: List.filled(most_people, []),
  }
}

// Sets `lists[i]` to the best candidates, best first, for the person who has profile i and row
// `first + i` of the links. Only those that `is_available` lets through are considered.
pub simd fn Ranker.rank(
  edit self,
  stock: Stock,
  profiles: [Lanes],
  people: Size,
  links: Links,
  first: Int,
  is_available: fn(u32) -> Bool,
) {
  require people <= lane_count, people <= @searches.size, people >= 1

  width = profiles.size / people
  var open: [Size; lane_count + 4] = [0; lane_count + 4], open_count: Size = 0
  for person in 0..people {
    edit search = @searches[person]
    search.length = shelf.length(profiles.chunk(person, width))
    search.flip_chosen(stock, links.row(first + person).to)
    if search.length == 0 and not stock.places.is_empty() {
      search.offer_bestsellers(stock, is_available)
    } else {
      open[open_count] = person
      open_count += 1
    }
  }

  var scores = [zero_quad; 4]
  for at, block in stock.shelf.blocks {
    if open_count == 0 { break }

    var kept: Size = 0
    for start in 0..open_count by 4 {
      size = min(4, open_count - start)
      group = [open[start], open[start + 1], open[start + 2], open[start + 3]]
      if size == 1 {
        stock.shelf.score<1>(at, profiles, [group[0]], edit scores)
      } else {
        stock.shelf.score<4>(at, profiles, group, edit scores)
      }

      for r in 0..size {
        edit search = @searches[group[r]]
        search.consider(scores[r], block.filled & ~search.chosen[at], block.rows, is_available)
        open[kept] = group[r]
        kept += Int(
          stock.shelf.blocks.get(at + 1) is some(next)
            and next.may_reach(search.length, search.shortlist.bar)
        )
      }
    }

    open_count = kept
  }

  for person in 0..people {
    @searches[person].shortlist.finish(edit @lists[person])
    @searches[person].flip_chosen(stock, links.row(first + person).to)
  }
}

// Sets the bits of these different rows, or clears them again.
inline fn Search.flip_chosen(edit self, stock: Stock, rows: [u32]) {
  if stock.places.is_empty() { return }

  for row in rows {
    place = stock.places[row]
    if place != nowhere {
      @chosen[place / block_size] ^= u64(1) << (place % block_size)
    }
  }
}

// Every score of a profile of zeros is 0, so the first rows win.
inline fn Search.offer_bestsellers(edit self, stock: Stock, is_available: fn(u32) -> Bool) {
  for row, place in stock.places {
    if place == nowhere or (@chosen[place / block_size] >> (place % block_size)) & 1 == 1 {
      continue
    }

    if is_available(u32(row)) { @shortlist.offer(u32(row), 0) }
    if @shortlist.bar == 0 { return }
  }
}

inline fn Search.consider(
  edit self,
  scores: Quad,
  allowed: u64,
  rows: [u32; block_size],
  is_available: fn(u32) -> Bool,
) {
  var left = allowed
  loop {
    bar = @shortlist.bar
    left &= masks.bitmask_x64(k => scores[k / lane_count][k % lane_count] >= bar)
    if left == 0 { return }

    k = masks.first_set_bit(left)
    left = masks.clear_first_set_bit(left)
    if is_available(rows[k]) {
      @shortlist.offer(rows[k], scores[k / lane_count][k % lane_count])
    }
  }
}
