// A bit for each place on a shelf.

import ../numeric/shelf { block_size }

pub type Marks { words: List<u64> }

pub spec fn Marks.block_count(self) -> Int { @words.size }

pub spec fn Marks.has(self, place: Int) -> Bool {
  opaque

  0 <= place and @words.get(place / block_size) is some(word) and has_bit(word, place % block_size)
}

pub fn Marks.new(block_count: Size) -> Marks {
  claim result.block_count() == block_count and every place: Int { not result.has(place) }

  Marks { words: List.filled(block_count, 0) }
}

// Returns the marks of one block's places.
pub inline fn Marks.in_block(self, at: Size) -> u64 {
  proved require at < @block_count()
  claim every k in 0..block_size { has_bit(result, k) == @has(at * block_size + k) }

  @words[at]
}

pub inline fn Marks.is_set(self, place: Size) -> Bool {
  proved require place < @block_count() * block_size
  claim result == @has(place)

  (@in_block(place / block_size) >> (place % block_size)) & 1 == 1
}

pub inline fn Marks.set(edit self, place: Size, is_marked: Bool) {
  proved require place < @block_count() * block_size
  claim @block_count() == (old self).block_count()
  claim every other: Int {
    @has(other) == if other == place { is_marked } else { (old self).has(other) }
  }

  @words[place / block_size] = with_bit(@words[place / block_size], place % block_size, is_marked)
}

inline fn with_bit(word: u64, k: Size, is_set: Bool) -> u64 {
  require k < 64

  claim every j in 0..64 {
    has_bit(result, j) == if j == k { is_set } else { has_bit(word, j) }
  }

  if is_set { word | (u64(1) << k) } else { word & ~(u64(1) << k) }
}
