// Divides the users among shards by a hash, and finds where each shard's choices are. Each chunk of
// the choices is sorted by shard on one core.

import parallel
import ../choices { Choice, UserId }
import ./buckets { are_bounds, bucket }

const most_shards = 256

pub type ShardCount = Int where 1 <= it <= most_shards

// A place in a chunk fits in a u16.
pub type ChunkSize = Int where 1 <= it <= 65_536

// The multiplier isn't Numbering's, or one shard's users would all pick the same few slots there.
pub inline fn shard_of(user: UserId, count: ShardCount) -> u32 {
  claim result < count

  u32((((u64.wrap(Int(user)) *% 0xd6e8_feb8_6659_fd93) >> 32) * u64(count)) >> 32)
}

pub spec fn in_shard(choices: [Choice], shard: Int, count: ShardCount) -> [Choice] {
  choices.filter(choice => shard_of(choice.user, count) == shard)
}

// The choices at these places, counting from `first`, are `own`.
pub spec fn lead_to(places: [Int], first: Int, choices: [Choice], own: [Choice]) -> Bool {
  places.size == own.size and every at in 0..own.size { choices.get(first + places[at]) == own[at] }
}

pub type Shards {
  pub readonly count: ShardCount,
  pub readonly choices: ProofOnly<List<Choice>>,
  chunks: List<Chunk>,
}
  // Each chunk starts where the one before ends, and together they have all of the choices.
  claim end_of(@chunks, @chunks.size) == @choices.size and @choices.size <= 1 << 48
  claim every at, chunk in @chunks {
    chunk.first == end_of(@chunks, at) and chunk.is_of(@choices, @count)
  }

spec fn end_of(chunks: [Chunk], count: Int) -> Int {
  chunk = chunks.get(count - 1) else return 0
  chunk.first + chunk.places.size
}

pub fn Shards.of(choices: [Choice], chunk_size: ChunkSize) -> Shards {
  claim result.choices == choices

  chunk_count = choices.size.ceil_div(chunk_size)
  count = chunk_count.clamp(1, most_shards)
  chunks = parallel.filled_by(chunk_count, at => {
    Chunk.of(choices, at * chunk_size, min(at * chunk_size + chunk_size, choices.size), count)
  })

  Shards { count, choices: proof_only(choices), chunks }
}

// Returns how many choices come before each shard's, and then how many there are in all.
pub fn Shards.bounds(self) -> List<Size> {
  claim are_bounds(result, @count, @choices.size)
  claim every shard in 0..@count {
    result[shard + 1] - result[shard] == in_shard(@choices, shard, @count).size
  }

  prove every shard in 0..@count + 1 {
    every later in shard..@count + 1 { are_counts_of(self, @chunks.size, shard, later) }
  } by {
    chunks_add_up(self, @chunks.size, shard, later)
  }

  List.filled_by(@count + 1, shard => @bound(shard))
}

fn Shards.bound(self, shard: Size) -> Size {
  require shard <= @count

  claim result == count_before(self, @chunks.size, shard)

  var count: Size = 0
  for at, chunk in @chunks {
    invariant count == count_before(self, at, shard) and 0 <= count <= end_of(@chunks, at)

    count += chunk.bounds[shard]
  }

  count
}

spec fn count_before(shards: Shards, done: Int, shard: Int) -> Int {
  require 0 <= done <= shards.chunks.size, 0 <= shard <= shards.count

  shards.chunks[..done].sum(chunk => chunk.bounds[shard])
}

// Adding up the bounds of the first `done` chunks counts their choices.
spec fn are_counts_of(shards: Shards, done: Int, shard: Int, later: Int) -> Bool {
  require 0 <= done <= shards.chunks.size, 0 <= shard <= later <= shards.count

  size = end_of(shards.chunks, done)
  start = count_before(shards, done, shard)
  end = count_before(shards, done, later)
  0 <= start <= end <= size <= shards.choices.size
    and (shard > 0 or start == 0)
    and (later < shards.count or end == size)
    and (later != shard + 1
      or end - start == in_shard(shards.choices[..size], shard, shards.count).size)
}

proof fn chunks_add_up(shards: Shards, done: Int, shard: Int, later: Int) {
  require 0 <= done <= shards.chunks.size, 0 <= shard <= later <= shards.count

  claim are_counts_of(shards, done, shard, later)

  if done > 0 { chunks_add_up(shards, done - 1, shard, later) }
}

// Returns where a shard's choices are, in a list with room for `size`.
pub fn Shards.positions(self, shard: Int, size: Size) -> List<Int> {
  require 0 <= shard < @count

  claim lead_to(result, 0, @choices, in_shard(@choices, shard, @count))

  var positions = List<Int>()
  positions.reserve_exact(size)
  for at, chunk in @chunks {
    spec done = end_of(@chunks, at)

    invariant lead_to(positions, 0, @choices, in_shard(@choices[..done], shard, @count))

    add_places(
      edit positions,
      chunk.places[chunk.bounds[shard]..chunk.bounds[shard + 1]],
      chunk.first,
    )
  }

  positions
}

inline fn add_places(edit positions: List<Int>, places: [u16], first: Size) {
  claim positions == old positions + places.map(place => first + place)

  for place in places { positions.push(first + place) }
}

// Where a chunk's choices are: shard s has those at `places[bounds[s]..bounds[s + 1]]`.
data Chunk { first: Size, places: List<u16>, bounds: List<Size> }

spec fn Chunk.is_of(self, choices: [Choice], count: ShardCount) -> Bool {
  end = @first + @places.size
  end <= choices.size and are_bounds(@bounds, count, @places.size) and every shard in 0..count {
    lead_to(
      @places[@bounds[shard]..@bounds[shard + 1]],
      @first,
      choices,
      in_shard(choices[@first..end], shard, count),
    )
  }
}

fn Chunk.of(choices: [Choice], first: Size, end: Size, count: ShardCount) -> Chunk {
  require first <= end <= choices.size, end - first <= 65_536

  claim result.first == first and result.places.size == end - first
  claim result.is_of(choices, count)

  shards = choices[first..end].map(choice => shard_of(choice.user, count))
  in_order = List.filled_by(end - first, place => u16(place))
  var places = List<u16>.filled(end - first, 0)
  bounds = buckets.sort_into(in_order, shards, count, edit places)
  prove every shard in 0..count {
    lead_to(
      bucket(in_order, shards, shard),
      first,
      choices,
      in_shard(choices[first..end], shard, count),
    )
  } by {
    bucket_of_places(choices, first, in_order, shards, shard, count)
  }

  Chunk { first, places, bounds }
}

proof fn bucket_of_places(
  choices: [Choice],
  first: Int,
  places: [u16],
  shards: [u32],
  shard: Int,
  count: ShardCount,
) {
  require 0 <= first, first + places.size <= choices.size, shards.size == places.size
  require every at in 0..places.size {
    places[at] == at and shards[at] == shard_of(choices[first + at].user, count)
  }

  spec own = in_shard(choices[first..first + places.size], shard, count)
  claim lead_to(bucket(places, shards, shard), first, choices, own)

  last = places.size - 1
  if last >= 0 {
    bucket_of_places(choices, first, places[..last], shards[..last], shard, count)
  }
}
