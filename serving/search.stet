// One person's way through a stock. Its claims hold whatever the scores are.

import masks
import ../numeric/lanes { Lanes, lane_count, larger }
import ../numeric/shelf { Block, BlockNumbers, block_size }
import ./evidence { is_noise, least_evidence, standing }
import ./marks { Marks }
import ./shortlist { Candidate, Count, Shortlist, is_pick, lowest }
import ./stock { Availability, Stock, nowhere }

// This many blocks are scored before any item is picked.
pub const head_size = 8

pub type Search {
  shortlist: Shortlist,
  length: F64 = 0,

  // Whether a later block might still change the list.
  pub readonly is_open: Bool = false,

  // The places on the shelf whose items this person has chosen.
  marks: Marks,
  history: ProofOnly<List<u32>> = proof_only([]),
}

// It has nothing left over from an earlier person.
pub spec fn Search.is_ready(self, stock: Stock, count: Int) -> Bool {
  opaque

  @shortlist.count == count
    and @shortlist.offered.is_empty()
    and @marks.block_count() == stock.shelf.blocks.size
    and every place: Int { not @marks.has(place) }
}

pub spec fn Search.is_for(self, history: [u32], count: Int) -> Bool {
  @history == history and @shortlist.count == count
}

pub spec fn Search.is_like(self, other: Search) -> Bool {
  @is_for(other.history, other.shortlist.count)
}

// It has dealt with the blocks before this one, or with all of them if it's closed.
pub spec fn Search.has_reached(self, block: Int, stock: Stock, availability: Availability) -> Bool {
  @is_sound(stock, availability)
    and if @is_open {
      @covers(block * block_size, stock, availability) and @is_fresh_from(block * block_size, stock)
    } else {
      @covers(stock.size(), stock, availability)
    }
}

// It marks just what was chosen, and has only been offered what's allowed.
spec fn Search.is_sound(self, stock: Stock, availability: Availability) -> Bool {
  opaque

  are_marks_of(@marks, @history, stock) and every row in @shortlist.offered {
    stock.shelf.rows.has(row) and availability.allows(row) and not @history.has(row)
  }
}

spec fn are_marks_of(marks: Marks, history: [u32], stock: Stock) -> Bool {
  marks.block_count() == stock.shelf.blocks.size and every place: Int {
    marks.has(place) == (0 <= place < stock.size() and history.has(stock.shelf.rows[place]))
  }
}

spec fn Search.was_offered(self, place: Int, stock: Stock) -> Bool {
  0 <= place < stock.size() and @shortlist.offered.has(stock.shelf.rows[place])
}

spec fn Search.may_offer(self, place: Int, stock: Stock, availability: Availability) -> Bool {
  0 <= place < stock.size()
    and availability.allows(stock.shelf.rows[place])
    and not @history.has(stock.shelf.rows[place])
}

// Unless the list is full, it has been offered all that's allowed before this place.
spec fn Search.covers(self, end: Int, stock: Stock, availability: Availability) -> Bool {
  @shortlist.is_full() or every place in 0..end {
    if @may_offer(place, stock, availability) { @was_offered(place, stock) }
  }
}

spec fn Search.is_fresh_from(self, start: Int, stock: Stock) -> Bool {
  every place in start..stock.size() { not @was_offered(place, stock) }
}

pub fn Search.new(stock: Stock, count: Count) -> Search {
  claim result.is_ready(stock, count)

  Search { shortlist: Shortlist.new(count), marks: Marks.new(stock.shelf.blocks.size) }
}

// Starts on a person who has chosen these rows, and whose profile has this length.
pub inline fn Search.start(
  edit self,
  stock: Stock,
  availability: Availability,
  history: [u32],
  length: F64,
) {
  proved require @is_ready(stock, @shortlist.count) and stock.can_leave_out(history)
  claim @has_reached(0, stock, availability) and @is_for(history, old @shortlist.count)

  set_marks(edit @marks, stock, history, true)
  @history = proof_only(history)
  @length = length
  @move_to(0, stock, availability)
}

// Replaces `best` with the person's list, and gets ready for the next person.
pub inline fn Search.finish(
  edit self,
  stock: Stock,
  _availability: Availability,
  history: [u32],
  edit best: List<Candidate>,
) {
  spec count = old @shortlist.count
  proved require @has_reached(stock.shelf.blocks.size, stock, _availability)
  proved require @history == history and stock.can_leave_out(history)
  claim is_pick(best, stock.pool(_availability, history), count) and @is_ready(stock, count)

  // A search only skips items once its list is full, so stopping early never leaves one short.
  prove @shortlist.is_full()
    or every row in stock.pool(_availability, history) { @shortlist.offered.has(row) }

  @shortlist.finish(edit best)
  set_marks(edit @marks, stock, history, false)
}

// Sets the marks of these rows' places, or clears them again.
inline fn set_marks(edit marks: Marks, stock: Stock, rows: [u32], is_marked: Bool) {
  proved require stock.can_leave_out(rows) and marks.block_count() == stock.shelf.blocks.size
  claim marks.block_count() == (old marks).block_count()
  claim every place: Int {
    marks.has(place)
      == if 0 <= place < stock.size() and rows.has(stock.shelf.rows[place]) {
        is_marked
      } else {
        (old marks).has(place)
      }
  }

  if stock.places.is_empty() { return }
  for row in rows {
    place = stock.places[row]
    if place != nowhere { marks.set(place, is_marked) }
  }
}

// Decides whether this block has to be scored, once those before it have been dealt with.
inline fn Search.move_to(edit self, at: Size, stock: Stock, availability: Availability) {
  proved require @is_sound(stock, availability)
  proved require @covers(at * block_size, stock, availability)
    and @is_fresh_from(at * block_size, stock)
  claim @has_reached(at, stock, availability) and @is_like(old self)

  @is_open = false
  block = stock.shelf.blocks.get(at) else return
  if @shortlist.bar > 0 or stock.places.is_empty() {
    @is_open = block.may_reach(@length, @shortlist.bar)
  } else if block.may_reach(@length, least_evidence) {
    @is_open = true
  } else {
    @offer_bestsellers(at * block_size, stock, availability)
  }
}

// The profiles from this place on are so short that every score is 0, so the first rows win.
inline fn Search.offer_bestsellers(
  edit self,
  start: Size,
  stock: Stock,
  availability: Availability,
) {
  proved require @is_sound(stock, availability) and not stock.places.is_empty()
  proved require @covers(start, stock, availability) and @is_fresh_from(start, stock)
  claim @is_sound(stock, availability) and @covers(stock.size(), stock, availability)
  claim @is_like(old self) and @is_open == old @is_open

  for at, row in stock.by_sales {
    invariant every place in start..stock.size() {
      @was_offered(place, stock)
        == (stock.by_sales[..at].has(stock.shelf.rows[place])
          and @may_offer(place, stock, availability))
    }

    if not @shortlist.may_take_zero(row) { return }
    place = stock.places[row]
    if place >= start and availability.allows(row) and not @marks.is_set(place) {
      @shortlist.offer(row, 0)
    }
  }
}

// Deals with block `at`, or with the whole head if that's its last block. `scores` has the head's
// scores, or has a later block's at its end.
pub inline fn Search.advance(
  edit self,
  at: Size,
  scores: [BlockNumbers],
  stock: Stock,
  availability: Availability,
) {
  require scores.size == head_size, at < stock.shelf.blocks.size
  proved require @has_reached(if at < head_size { 0 } else { at }, stock, availability)
  claim @has_reached(at + 1, stock, availability) and @is_like(old self)

  if not @is_open { return }
  if at < head_size {
    @consider_head(scores[..at + 1], stock, availability)
  } else {
    likely = reaching(scores[head_size - 1], stock.shelf.blocks[at], @bar_standing())
    @offer_each(at, likely, scores[head_size - 1], stock, availability)
  }

  @move_to(at + 1, stock, availability)
}

// Taken in turn, dozens of items would get onto the list and be pushed off again. So the bar is
// guessed from each lane's best score, and the items below the guess are seldom looked at.
inline fn Search.consider_head(
  edit self,
  scores: [BlockNumbers],
  stock: Stock,
  availability: Availability,
) {
  require scores.size <= head_size, scores.size <= stock.shelf.blocks.size
  proved require @is_sound(stock, availability) and @is_fresh_from(0, stock)
  claim @is_sound(stock, availability) and @is_like(old self)
  claim @covers(scores.size * block_size, stock, availability)
  claim @is_fresh_from(scores.size * block_size, stock)

  guess = @guess_bar(scores, stock)
  var likely = [u64(0); head_size]
  for at in 0..scores.size {
    invariant guess > lowest or every done in 0..at { likely[done] == u64.max_value() }
    invariant every place in 0..stock.size() {
      @was_offered(place, stock)
        == (place < at * block_size
          and @may_offer(place, stock, availability)
          and has_bit(likely[place / block_size], place % block_size))
    }

    likely[at] = reaching(scores[at], stock.shelf.blocks[at], guess)
    @offer_each(at, likely[at], scores[at], stock, availability)
  }

  if @bar_standing() >= guess { return }
  for at in 0..scores.size {
    // The guess was too high, so this pass offers what the first one skipped.
    invariant @covers(at * block_size, stock, availability)
    invariant every place in at * block_size..stock.size() {
      @was_offered(place, stock)
        == (place < scores.size * block_size
          and @may_offer(place, stock, availability)
          and has_bit(likely[place / block_size], place % block_size))
    }

    rest = without(reaching(scores[at], stock.shelf.blocks[at], @bar_standing()), likely[at])
    @offer_each(at, rest, scores[at], stock, availability)
  }
}

// An item whose standing is below this can't get onto the list.
inline fn Search.bar_standing(self) -> F32 {
  if @shortlist.bar == 0 { standing(0, @shortlist.bar_row()) } else { @shortlist.bar }
}

inline fn Search.guess_bar(self, scores: [BlockNumbers], stock: Stock) -> F32 {
  proved require scores.size <= stock.shelf.blocks.size
    and @marks.block_count() == stock.shelf.blocks.size

  // Sixteen scores say nothing of a longer list's bar, so its items are left to the second pass.
  if @shortlist.count > lane_count { return F32.infinity() }

  guess = @bar_among(scores.size, stock, (at, c) => scores[at][c])
  if not is_noise(guess) { return guess }
  @bar_among(scores.size, stock, (at, c) => standings(scores[at], stock.shelf.blocks[at], c))
}

// Returns the bar that each lane's best number would set. `quarter` has sixteen numbers of a block.
inline fn Search.bar_among(
  self,
  block_count: Size,
  stock: Stock,
  quarter: fn(Int, Int) -> Lanes,
) -> F32 {
  proved require block_count <= stock.shelf.blocks.size
    and @marks.block_count() == stock.shelf.blocks.size
    and @shortlist.count <= lane_count

  var best = [lowest; lane_count]
  for at in 0..block_count {
    allowed = without(stock.shelf.blocks[at].filled, @marks.in_block(at))
    for c in 0..4 {
      bits = u32.wrap(allowed >> (c * lane_count))
      var own = quarter(at, c)
      for k in 0..lane_count {
        own[k] = if bits & (u32(1) << k) != 0 { own[k] } else { lowest }
      }

      best = larger(best, own)
    }
  }

  @shortlist.bar_among(best)
}

// Offers the allowed items among these places of a block.
inline fn Search.offer_each(
  edit self,
  at: Size,
  places: u64,
  scores: BlockNumbers,
  stock: Stock,
  availability: Availability,
) {
  require at < stock.shelf.blocks.size
  proved require @is_sound(stock, availability)
  proved require every place in 0..stock.size() {
    if is_among(place, at, places) { not @was_offered(place, stock) }
  }

  claim @is_sound(stock, availability) and @is_like(old self)
  claim @shortlist.offered.size >= old @shortlist.offered.size
  claim every place in 0..stock.size() {
    @was_offered(place, stock)
      == ((old self).was_offered(place, stock)
        or (is_among(place, at, places) and @may_offer(place, stock, availability)))
  }

  block = stock.shelf.blocks[at]
  allowed = without(both(places, block.filled), @marks.in_block(at))
  prove every k in 0..block_size {
    has_bit(allowed, k)
      == (has_bit(places, k)
        and at * block_size + k < stock.size()
        and not @history.has(stock.shelf.rows[at * block_size + k]))
  }

  var left = allowed
  while left != 0 {
    invariant @is_sound(stock, availability) and @shortlist.count == old @shortlist.count
    invariant @shortlist.offered.size >= old @shortlist.offered.size
    invariant every k in 0..block_size {
      if has_bit(left, k) { has_bit(allowed, k) }
    }

    invariant every place in 0..stock.size() {
      @was_offered(place, stock)
        == ((old self).was_offered(place, stock)
          or (is_among(place, at, places)
            and not is_among(place, at, left)
            and @may_offer(place, stock, availability)))
    }

    k = masks.first_set_bit(left)
    left = masks.clear_first_set_bit(left)
    prove at * block_size + k < stock.size()
      and block.rows[k] == stock.shelf.rows[at * block_size + k]
    prove not @was_offered(at * block_size + k, stock)
    if availability.allows(block.rows[k]) {
      @shortlist.offer(block.rows[k], scores[k / lane_count][k % lane_count])
    }
  }
}

spec fn is_among(place: Int, block: Int, bits: u64) -> Bool {
  has_bit(bits, place - block * block_size)
}

inline fn both(bits: u64, others: u64) -> u64 {
  claim every k in 0..64 {
    has_bit(result, k) == (has_bit(bits, k) and has_bit(others, k))
  }

  bits & others
}

inline fn without(bits: u64, others: u64) -> u64 {
  claim every k in 0..64 {
    has_bit(result, k) == (has_bit(bits, k) and not has_bit(others, k))
  }

  bits & ~others
}

// Returns the standings of quarter `c` of a block.
inline fn standings(scores: BlockNumbers, block: Block, c: Size) -> Lanes {
  require c < 4

  var own = copy scores[c]
  for k in 0..lane_count { own[k] = standing(own[k], block.rows[c * lane_count + k]) }
  own
}

// Returns a bit for each item whose standing isn't below `bar`. Unless that's noise, a score is on
// the same side of it as its standing.
inline fn reaching(scores: BlockNumbers, block: Block, bar: F32) -> u64 {
  claim bar > lowest or result == u64.max_value()

  if is_noise(bar) {
    not_below(bar, c => standings(scores, block, c))
  } else {
    not_below(bar, c => scores[c])
  }
}

inline fn not_below(bar: F32, quarter: fn(Int) -> Lanes) -> u64 {
  var bits: u64 = 0
  for c in 0..4 {
    numbers = quarter(c)
    bits |= u64(masks.bitmask_x16(k => not (numbers[k] < bar))) << (c * lane_count)
  }

  bits
}
