// Groups choices by their users, on all cores.
//
// Each shard of the users gathers and groups its own choices, which are few enough for the cache.

import parallel
import ../choices { Choice, ItemId, UserId, chosen_by }
import ./buckets { bucket }
import ./numbering { Numbering }
import ./shards { ChunkSize, ShardCount, Shards, in_shard, shard_of }

data Span { start: Size, end: Size }

// Users are numbered in the order of their first choices.
pub type Histories { pub readonly users: Numbering, spans: List<Span>, items: List<ItemId> }
  where spans.size == users.ids.size
  claim every span in @spans { span.start <= span.end <= @items.size }

// What the user with this number chose.
pub spec fn Histories.numbered(self, number: Int) -> [ItemId] {
  span = @spans.get(number) else return []
  if span.start <= span.end <= @items.size { @items[span.start..span.end] } else { [] }
}

pub spec fn Histories.has_chosen(self, number: Int, id: Int) -> Bool {
  any item in @numbered(number) { Int(item) == id }
}

pub spec fn Histories.history(self, user: UserId) -> [ItemId] {
  @numbered(@users.ids.find(Int(user)) else -1)
}

pub spec fn Histories.are_of(self, choices: [Choice]) -> Bool {
  every user: UserId { @history(user) == chosen_by(choices, user) }
}

pub inline fn Histories.count(self) -> Size { @spans.size }

pub fn Histories.into_users(take self) -> Numbering {
  claim result.ids == @users.ids

  take @users
}

pub fn Histories.choice_count(self) -> Size { @items.size }

pub inline fn Histories.user_at(self, number: Int) -> UserId {
  proved require 0 <= number < @count()

  UserId(@users.ids[number])
}

// Returns what a user chose, in the order that it was given.
pub inline fn Histories.at(self, number: Int) -> [ItemId] {
  proved require 0 <= number < @count()
  claim result == @numbered(number)

  span = @spans[number]
  @items[span.start..span.end]
}

// Starts loading the histories that are soon to be read, by a loop that's at step `at` of `count`.
pub inline fn Histories.prefetch(self, at: Size, count: Size, number_at: fn(Int) -> Int) {
  if at + 16 >= count { return }

  @spans.prefetch(number_at(at + 16))
  span = @spans.get(number_at(at + 4)) else return
  for line in 0..4 { @items.prefetch(min(span.start + 8 * line, span.end - 1)) }
}

// It's empty for a stranger.
pub fn Histories.of_user(self, user: UserId) -> [ItemId] {
  claim result == @history(user)

  if @users.find(Int(user)) is some(number) { @at(number) } else { [] }
}

pub fn Histories.of(choices: [Choice], chunk_size: ChunkSize = 65_536) -> Histories {
  claim result.are_of(choices)

  var items = List.filled(choices.size, ItemId(0))
  var members = group_all(choices, Shards.of(choices, chunk_size), edit items)
  parallel.sort_by_int(edit members, member => member.first)

  Histories {
    users: Numbering.of(members.map(member => member.user)),
    spans: members.map(member => member.span),
    items,
  }
}

// A user, and the position of their first choice.
data Member { first: Size, user: Int, span: Span }

// The member's span has all of their choices, given the items from `start` on.
spec fn Member.is_in(self, items: [ItemId], start: Int, choices: [Choice]) -> Bool {
  start <= @span.start <= @span.end <= start + items.size
    and items[@span.start - start..@span.end - start] == chosen_by(choices, UserId(@user))
}

// These are the users of the shards from `first` up to `end`, each once.
spec fn are_users(
  members: [Member],
  choices: [Choice],
  first: Int,
  end: Int,
  count: ShardCount,
) -> Bool {
  members.all_distinct(member => member.user)
    and (every member in members { first <= shard_of(UserId(member.user), count) < end })
    and every choice in choices {
      if first <= shard_of(choice.user, count) < end {
        any member in members { member.user == Int(choice.user) }
      }
    }
}

// Writes everyone's histories to `items`, a shard at a time.
fn group_all(choices: [Choice], shards: Shards, edit items: [ItemId]) -> List<Member> {
  proved require shards.choices == choices and items.size == choices.size
  claim are_users(result, choices, 0, shards.count, shards.count)
  claim every member in result { member.is_in(items, 0, choices) }

  bounds = shards.bounds()
  groups = parallel.map_parts(edit items, bounds, (shard, edit part) => {
    group(choices, shards, shard, bounds[shard], edit part)
  })

  prove every own in groups {
    every member in own { member.is_in(items, 0, choices) }
  }

  var members = List<Member>()
  members.reserve_exact(groups.sum(own => own.size))
  for shard, own in groups {
    invariant are_users(members, choices, 0, shard, shards.count)

    members.extend(own)
  }

  members
}

// Writes one shard's histories to `items`, which is at `start` in the whole list.
fn group(
  choices: [Choice],
  shards: Shards,
  shard: Int,
  start: Size,
  edit items: [ItemId],
) -> List<Member> {
  require 0 <= shard < shards.count
  proved require shards.choices == choices
  proved require items.size == in_shard(choices, shard, shards.count).size and start <= choices.size
  claim are_users(result, choices, shard, shard + 1, shards.count)
  claim every member in result { member.is_in(items, start, choices) }

  spec own = in_shard(choices, shard, shards.count)
  positions = shards.positions(shard, items.size)
  var users = Numbering.new(), firsts = List<Size>()
  var numbers = List<u32>.filled(positions.size, 0)
  var ungrouped = List.filled(positions.size, ItemId(0))
  for at, position in positions {
    invariant firsts.size == users.ids.size
    invariant every id in users.ids { shard_of(UserId(id), shards.count) == shard }
    invariant every k in 0..at {
      users.ids.get(numbers[k]) == Int(own[k].user) and ungrouped[k] == own[k].item
    }

    if positions.get(at + 24) is some(later) { choices.prefetch(later) }
    choice = choices[position]
    number = users.add(Int(choice.user))
    if number == firsts.size { firsts.push(position) }
    (numbers[at], ungrouped[at]) = (number, choice.item)
  }

  bounds = buckets.sort_into(ungrouped, numbers, firsts.size, edit items)
  prove every number, id in users.ids {
    items[bounds[number]..bounds[number + 1]] == chosen_by(choices, UserId(id))
  } by {
    bucket_of_items(own, ungrouped, numbers, number, UserId(id))
    shard_has_all(choices, UserId(id), shards.count)
  }

  prove every choice in choices {
    if shard_of(choice.user, shards.count) == shard { users.ids.has(Int(choice.user)) }
  }

  List.filled_by(firsts.size, number => Member {
    first: firsts[number],
    user: users.ids[number],
    span: Span { start: start + bounds[number], end: start + bounds[number + 1] },
  })
}

proof fn bucket_of_items(
  own: [Choice],
  items: [ItemId],
  numbers: [u32],
  number: Int,
  user: UserId,
) {
  require items.size == own.size, numbers.size == own.size
  require every at, choice in own {
    items[at] == choice.item and (numbers[at] == number) == (choice.user == user)
  }

  claim bucket(items, numbers, number) == chosen_by(own, user)

  last = own.size - 1
  if last >= 0 {
    bucket_of_items(own[..last], items[..last], numbers[..last], number, user)
  }
}

proof fn shard_has_all(choices: [Choice], user: UserId, count: ShardCount) {
  claim chosen_by(in_shard(choices, shard_of(user, count), count), user) == chosen_by(choices, user)
}
