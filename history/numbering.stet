// Numbers ids from 0, in the order that they're first seen. It does what a Set's positions do, with
// a lookup that's small enough to be inlined and can be prefetched.

// An id is kept in one of this many slots, from the one that its hash picks.
const reach = 8

// At most a quarter of the slots are used, so that the first is nearly always the right one.
const slots_for_each_id = 4

pub type Numbering {
  pub readonly ids: List<Int> = [],

  // Each slot has one more than a number, or 0 if it's free. A hash picks one of the first `span`.
  slots: List<u32>,
  span: Size,

  // Ids that found no free slot. So even ids that were made to collide cost little more than a Map.
  crowded: Map<Int, u32> = Map(),
}

// There's room for `expected` ids at first, and it grows as needed.
pub fn Numbering.new(expected: Size = 0) -> Numbering {
  span = slots_for_each_id * max(expected, 4)
  Numbering { slots: List.filled(span + reach, 0), span }
}

pub fn Numbering.of(ids: [Int]) -> Numbering {
  var numbering = Numbering.new(ids.size)
  numbering.ids.reserve_exact(ids.size)
  for at, id in ids {
    if ids.get(at + 16) is some(later) { numbering.prefetch(later) }
    _ = numbering.add(id)
  }

  numbering
}

inline fn Numbering.first_slot(self, id: Int) -> Int {
  Int((i128(u64.wrap(id) *% 0x9e37_79b9_7f4a_7c15) * @span) >> 64)
}

pub inline fn Numbering.prefetch(self, id: Int) { @slots.prefetch(@first_slot(id)) }

pub inline fn Numbering.find(self, id: Int) -> u32? {
  first = @first_slot(id)
  for at in first..first + reach {
    slot = @slots[at]
    if slot == 0 { return none }
    if @ids[slot - 1] == id { return slot - 1 }
  }

  @crowded.get(id)
}

// Returns the id's number, which is the next one if the id is new.
pub inline fn Numbering.add(edit self, id: Int) -> u32 { @find(id) else @add_new(id) }

fn Numbering.add_new(edit self, id: Int) -> u32 {
  number = u32(@ids.size)
  @ids.push(id)
  if @ids.size * slots_for_each_id <= @span {
    @place(number)
  } else {
    self = Numbering { ..Numbering.new(2 * @ids.size), ids: @ids.take() }
    for each in 0..@ids.size { @place(u32(each)) }
  }

  number
}

fn Numbering.place(edit self, number: u32) {
  first = @first_slot(@ids[number])
  for at in first..first + reach {
    if @slots[at] == 0 {
      @slots[at] = number + 1
      return
    }
  }

  @crowded[@ids[number]] = number
}
