// Groups choices by their users, on all cores.
//
// The users are divided among shards by a hash. Each chunk of the choices notes where its shards'
// choices are, and then each shard gathers and groups its own, which are few enough for the cache.

import parallel
import ../choices { Choice, ItemId, UserId }
import ./numbering { Numbering }

const most_shards = 256

// A place in a chunk fits in a u16.
type ChunkSize = Int where 1 <= it <= 65_536

data Span { start: Size, end: Size }

// Users are numbered in the order of their first choices.
pub type Histories { pub readonly users: Numbering, spans: List<Span>, items: List<ItemId> }

pub inline fn Histories.count(self) -> Size { @spans.size }

pub fn Histories.into_users(take self) -> Numbering { take @users }

pub fn Histories.choice_count(self) -> Size { @items.size }

pub inline fn Histories.user_at(self, number: Int) -> UserId { UserId(@users.ids[number]) }

// Returns what a user chose, in the order that it was given.
pub inline fn Histories.at(self, number: Int) -> [ItemId] {
  span = @spans[number]
  @items[span.start..span.end]
}

// Starts loading the histories that are soon to be read, by a loop that's at step `at` of `count`.
pub inline fn Histories.prefetch(self, at: Int, count: Size, number_at: fn(Int) -> Int) {
  if at + 16 >= count { return }

  @spans.prefetch(number_at(at + 16))
  span = @spans[number_at(at + 4)]
  for line in 0..4 { @items.prefetch(min(span.start + 8 * line, span.end - 1)) }
}

// It's empty for a stranger.
pub fn Histories.of_user(self, user: UserId) -> [ItemId] {
  if @users.find(Int(user)) is some(number) { @at(number) } else { [] }
}

// Where a chunk's choices are: shard s has those at `places[bounds[s]..bounds[s + 1]]`.
data Chunk { first: Size, places: List<u16>, bounds: List<Int> }

// A user, and the position of their first choice.
data Member { first: Size, user: Int, span: Span }

pub fn Histories.of(choices: [Choice], chunk_size: ChunkSize = 65_536) -> Histories {
  chunk_count = choices.size.ceil_div(chunk_size)
  shard_count = min(chunk_count, most_shards)
  chunks = parallel.filled_by(chunk_count, at => {
    Chunk.of(choices.chunk_up_to(at, chunk_size), at * chunk_size, shard_count)
  })

  bounds = List.filled_by(shard_count + 1, shard => chunks.sum(chunk => chunk.bounds[shard]))
  var items = List.filled(choices.size, ItemId(0))
  var members = parallel
    .map_parts(edit items, bounds, (shard, edit part) => {
      group(choices, chunks, shard, bounds[shard], edit part)
    })
    .flatten()

  parallel.sort_by_int(edit members, member => member.first)
  Histories {
    users: Numbering.of(members.map(member => member.user)),
    spans: members.map(member => member.span),
    items,
  }
}

// The multiplier isn't Numbering's, or one shard's users would all pick the same few slots there.
inline fn shard_of(user: UserId, shard_count: Size) -> u8 {
  require shard_count <= most_shards

  u8((((u64.wrap(Int(user)) *% 0xd6e8_feb8_6659_fd93) >> 32) * u64(shard_count)) >> 32)
}

fn Chunk.of(choices: [Choice], first: Size, shard_count: Size) -> Chunk {
  shards = choices.map(choice => shard_of(choice.user, shard_count))
  var next = [0; most_shards], bounds: List<Int> = [0]
  for shard in shards { next[shard] += 1 }
  for shard in 0..shard_count {
    bounds.push(bounds[shard] + next[shard])
    next[shard] = bounds[shard]
  }

  var places = List<u16>.filled(choices.size, 0)
  for place, shard in shards {
    places[next[shard]] = u16(place)
    next[shard] += 1
  }

  Chunk { first, places, bounds }
}

inline fn Chunk.places_of(self, shard: Int) -> [u16] { @places[@bounds[shard]..@bounds[shard + 1]] }

// Writes one shard's histories to `items`, which is at `start` in the whole list.
fn group(
  choices: [Choice],
  chunks: [Chunk],
  shard: Int,
  start: Size,
  edit items: [ItemId],
) -> List<Member> {
  var positions = List<Size>.filled(items.size, 0), count = 0
  for chunk in chunks {
    for place in chunk.places_of(shard) {
      positions[count] = chunk.first + place
      count += 1
    }
  }

  var users = Numbering.new(), members = List<Member>(), next = List<Size>()
  var numbers = List<u32>.filled(items.size, 0), ungrouped = List.filled(items.size, ItemId(0))
  for at, position in positions {
    if positions.get(at + 24) is some(later) { choices.prefetch(later) }
    choice = choices[position]
    number = users.add(Int(choice.user))
    if number == next.size {
      members.push(Member { first: position, user: Int(choice.user), span: Span { start, end: 0 } })
      next.push(0)
    }

    next[number] += 1
    (numbers[at], ungrouped[at]) = (number, choice.item)
  }

  var used: Size = 0
  for number, edit member in members {
    size = replace(edit next[number], used)
    member.span = Span { start: start + used, end: start + used + size }
    used += size
  }

  for at, number in numbers {
    items[next[number]] = ungrouped[at]
    next[number] += 1
  }

  members
}
