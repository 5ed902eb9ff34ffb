// Numbers ids from 0, in the order that they're first seen. It does what a Set's positions do, with
// a lookup that's small enough to be inlined and can be prefetched.

// An id is kept in one of this many slots, from the one that its hash picks.
const reach = 8

// At most a quarter of the slots are used, so that the first is nearly always the right one.
const slots_for_each_id = 4

// A number has to fit in a u32, and so does one more than it.
pub const most_ids = (1 << 32) - 1

// No list is longer than this.
const most_expected = 1 << 48

pub type Numbering { pub readonly ids: List<Int> = [], index: Index } where ids.size <= most_ids
  claim @ids.all_distinct(id => id)
  claim @index.is_of(@ids)

// There's room for `expected` ids at first, and it grows as needed.
pub fn Numbering.new(expected: Size = 0) -> Numbering {
  require expected <= most_expected

  claim result.ids.is_empty()

  Numbering { index: Index.new(expected) }
}

pub fn Numbering.of(ids: [Int]) -> Numbering {
  claim if ids.all_distinct(id => id) { result.ids == ids }

  var numbering = Numbering.new(ids.size)
  numbering.ids.reserve_exact(ids.size)
  for at, id in ids {
    if ids.get(at + 16) is some(later) { numbering.index.prefetch(later) }
    _ = numbering.add(id)
  }

  numbering
}

pub inline fn Numbering.find(self, id: Int) -> u32? {
  claim if result is some(number) { number < @ids.size }
  claim if result is some(number) { @ids.get(number) == id } else { not @ids.has(id) }

  first = @index.first_slot(id)
  for at in first..first + reach {
    // An id takes the first free slot, so it can only be past those that hold other ids.
    invariant every k in first..at { @index.slots[k] != 0 and @ids[@index.slots[k] - 1] != id }

    slot = @index.slots[at]
    if slot == 0 { return none }
    if @ids[slot - 1] == id { return slot - 1 }
  }

  @index.crowded.get(id)
}

// Returns the id's number, which is the next one if the id is new.
pub inline fn Numbering.add(edit self, id: Int) -> u32 {
  claim @ids == if (old @ids).has(id) { old @ids } else { old @ids + [id] }
  claim result <= old @ids.size and @ids.size == max(old @ids.size, result + 1)
  claim @ids[result] == id

  @find(id) else @add_new(id)
}

fn Numbering.add_new(edit self, id: Int) -> u32 {
  proved require not @ids.has(id)
  claim result == old @ids.size and @ids.size == result + 1
  claim @ids == old @ids + [id]

  // A Set that's this full stops in the same way.
  if @ids.size == most_ids { out_of_memory() }
  number = u32(@ids.size)
  @ids.push(id)
  if @ids.size * slots_for_each_id <= @index.span {
    @index.place(@ids, number)
  } else {
    @index = Index.of(@ids, 2 * @ids.size)
  }

  number
}

type Index {
  // Each slot has one more than a number, or 0 if it's free. A hash picks one of the first `span`.
  slots: List<u32>,
  span: Size,

  // Ids that found no free slot. So even ids that were made to collide cost little more than a Map.
  crowded: Map<Int, u32> = Map(),
} where slots.size == span + reach

// The index has these ids' numbers, each where a search will come to it, and no others.
spec fn Index.is_of(self, ids: [Int]) -> Bool {
  (every slot in @slots { slot <= ids.size })
    and (every id, number in @crowded { ids.get(number) == id })
    and every number, id in ids { @leads_to(id, number) }
}

spec fn Index.leads_to(self, id: Int, number: Int) -> Bool {
  first = slot_for(id, @span)
  (any at in first..first + reach { @slots.get(at) == number + 1 and @is_taken(first, at) })
    or (@is_taken(first, first + reach) and @crowded.get(id) == number)
}

spec fn Index.is_taken(self, start: Int, end: Int) -> Bool {
  every at in start..end { @slots.get(at) != 0 }
}

fn Index.new(expected: Size) -> Index {
  require expected <= most_expected

  claim result.is_of([])

  span = slots_for_each_id * max(expected, 4)
  Index { slots: List.filled(span + reach, 0), span }
}

fn Index.of(ids: [Int], expected: Size) -> Index {
  require ids.size <= most_ids, expected <= most_expected
  proved require ids.all_distinct(id => id)
  claim result.is_of(ids)

  var index = Index.new(expected)
  for number in 0..ids.size { index.place(ids[..number + 1], u32(number)) }

  index
}

inline fn Index.first_slot(self, id: Int) -> Size { slot_for(id, @span) }

inline fn Index.prefetch(self, id: Int) { @slots.prefetch(@first_slot(id)) }

inline fn slot_for(id: Int, span: Size) -> Size {
  claim result <= span

  Size((i128(u64.wrap(id) *% 0x9e37_79b9_7f4a_7c15) * span) >> 64)
}

// Adds the last of the ids.
fn Index.place(edit self, ids: [Int], number: u32) {
  require ids.size == number + 1, ids.size <= most_ids
  proved require @is_of(ids[..number]) and not ids[..number].has(ids[number])
  claim @is_of(ids)

  first = @first_slot(ids[number])
  for at in first..first + reach {
    invariant @is_taken(first, at)

    if @slots[at] == 0 {
      @slots[at] = number + 1
      return
    }
  }

  @crowded[ids[number]] = number
}
