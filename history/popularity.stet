// Ranks the items by how many different users chose them, on all cores.

import parallel
import ../choices { Choice, ItemId, UserId, are_bestsellers_of, chooser_count }
import ../numeric/links
import ./histories { Histories }
import ./numbering { Numbering, most_ids }

// Each part of the users has its own counts for the items, which one core then has to add up.
const most_parts = 16

// How many of the users who are numbered from `first` up to `end` chose this item.
spec fn choosers_among(histories: Histories, first: Int, end: Int, id: Int) -> Int {
  decreases max(end - first, 0)
  claim 0 <= result <= max(end - first, 0)
  claim (result > 0) == any number in first..end { histories.has_chosen(number, id) }

  if end <= first { return 0 }
  choosers_among(histories, first, end - 1, id) + Int(histories.has_chosen(end - 1, id))
}

pub spec fn choosers(histories: Histories, id: Int) -> Int {
  choosers_among(histories, 0, histories.count(), id)
}

// These are the items that anyone chose. Those with more choosers come first, and then lower ids.
pub spec fn is_ranking(ids: [Int], histories: Histories) -> Bool {
  (every id: Int { ids.has(id) == (choosers(histories, id) > 0) }) and every j in 0..ids.size {
    every i in 0..j {
      choosers(histories, ids[i]) > choosers(histories, ids[j])
        or (choosers(histories, ids[i]) == choosers(histories, ids[j]) and ids[i] < ids[j])
    }
  }
}

// Returns the ranking, and sets `sizes` to how many different items each user chose.
pub fn rank_items(histories: Histories, part_size: Size, edit sizes: [Size]) -> Numbering {
  require sizes.size == histories.count()

  claim is_ranking(result.ids, histories)

  works = List<Size>.filled_by(histories.count(), number => histories.at(number).size)
  bounds = links.cut_rows(works, max(part_size, histories.choice_count().ceil_div(most_parts)))
  tallies = parallel.map_parts(edit sizes, bounds, (part, edit own) => {
    Tally.of(histories, bounds[part], edit own)
  })

  var total = Tally.new()
  for part, tally in tallies {
    invariant total.is_of(histories, 0, bounds[part])

    prove tally.is_of(histories, bounds[part], bounds[part + 1])
    total.add(tally)
  }

  total.ranking(histories)
}

// How many users chose an item, and one more than the number of the last to be counted.
data Choosers { count: u32, until: u32 }

type Tally { items: Numbering, choosers: List<Choosers> } where choosers.size == items.ids.size
  claim every each in @choosers { each.count > 0 }

spec fn Tally.count(self, id: Int) -> Int { count_in(@items.ids, @choosers, id) }

spec fn count_in(ids: [Int], choosers: [Choosers], id: Int) -> Int {
  if choosers.get(ids.find(id) else -1) is some(found) { found.count } else { 0 }
}

spec fn Tally.is_of(self, histories: Histories, first: Int, end: Int) -> Bool {
  every id: Int { @count(id) == choosers_among(histories, first, end, id) }
}

fn Tally.new() -> Tally {
  claim result.items.ids.is_empty()

  Tally { items: Numbering.new(), choosers: [] }
}

// Counts the users from number `first`, and sets `sizes` to how many different items each chose.
fn Tally.of(histories: Histories, first: Size, edit sizes: [Size]) -> Tally {
  require first + sizes.size <= histories.count()

  claim result.is_of(histories, first, first + sizes.size)

  var tally = Tally.new()
  for at in 0..sizes.size {
    histories.prefetch(first + at, histories.count(), later => later)
    sizes[at] = tally.add_user(histories.at(first + at), u32(first + at + 1))
  }

  tally
}

// Counts one user, whose mark is `until`. Returns how many different items they chose.
inline fn Tally.add_user(edit self, history: [ItemId], until: u32) -> Size {
  proved require until > 0 and every each in @choosers { each.count <= each.until < until }
  claim every each in @choosers { each.count <= each.until <= until }
  claim every id: Int {
    @count(id) == (old self).count(id) + Int(history.has(ItemId(id)))
  }

  var size: Size = 0
  for at, item in history {
    invariant every id: Int {
      @items.ids.has(id) == ((old @items.ids).has(id) or history[..at].has(ItemId(id)))
    }

    invariant every number, id in @items.ids {
      (@choosers[number].until == until) == history[..at].has(ItemId(id))
        and @choosers[number].count == (old self).count(id) + Int(history[..at].has(ItemId(id)))
    }

    number = @items.add(Int(item))
    if number == @choosers.size { @choosers.push(Choosers { count: 0, until: 0 }) }
    is_new = u32(Int(@choosers[number].until != until))
    @choosers[number] = Choosers { count: @choosers[number].count + is_new, until }
    size += is_new
  }

  size
}

fn Tally.add(edit self, other: Tally) {
  proved require every id: Int { @count(id) + other.count(id) <= most_ids }
  claim every id: Int { @count(id) == (old self).count(id) + other.count(id) }

  for at, id in other.items.ids {
    invariant every each: Int {
      @items.ids.has(each) == ((old @items.ids).has(each) or other.items.ids[..at].has(each))
    }

    invariant every number, each in @items.ids {
      @choosers[number].count
        == (old self).count(each)
          + if other.items.ids[..at].has(each) { other.count(each) } else { 0 }
    }

    number = @items.add(id)
    if number == @choosers.size { @choosers.push(Choosers { count: 0, until: 0 }) }
    @choosers[number].count += other.choosers[at].count
  }
}

data Seller { id: Int, choosers: u32 }

fn Tally.ranking(self, _histories: Histories) -> Numbering {
  proved require @is_of(_histories, 0, _histories.count())
  claim is_ranking(result.ids, _histories)

  var sellers = List.filled_by(@choosers.size, number => Seller {
    id: @items.ids[number],
    choosers: @choosers[number].count,
  })

  spec unsorted = sellers
  parallel.sort_with(
    edit sellers,
    (a, b) => a.choosers > b.choosers or (a.choosers == b.choosers and a.id < b.id),
  )
  proof permutation_distinct(sellers, unsorted, seller => seller.id)
  prove every seller in sellers { seller.choosers == choosers(_histories, seller.id) }
  ids = sellers.map(seller => seller.id)
  prove every id: Int { ids.has(id) == @items.ids.has(id) }
  Numbering.of(ids)
}

// Counting the histories that have an item is the same as counting its choosers in the choices.
pub proof fn ranking_is_of_choices(ids: [Int], histories: Histories, choices: [Choice]) {
  require is_ranking(ids, histories), histories.are_of(choices)

  claim are_bestsellers_of(ids.map(id => ItemId(id)), choices)

  users = histories.users.ids
  prove every choice in choices { histories.history(choice.user).has(choice.item) }
  prove every id: Int {
    choosers(histories, id) == chooser_count(choices, ItemId(id))
  } by {
    choosers_are_users(histories, choices, histories.count(), id)
    users_count_once(users, choices, ItemId(id))
  }

  prove every item: ItemId {
    (chooser_count(choices, item) > 0) == any choice in choices { choice.item == item }
  }
}

spec fn users_who_chose(users: [Int], choices: [Choice], item: ItemId) -> Int {
  users.count(user => choices.has(Choice { user: UserId(user), item }))
}

proof fn choosers_are_users(histories: Histories, choices: [Choice], end: Int, id: Int) {
  require histories.are_of(choices), 0 <= end <= histories.count()

  claim choosers_among(histories, 0, end, id)
    == users_who_chose(histories.users.ids[..end], choices, ItemId(id))

  if end > 0 {
    user = UserId(histories.users.ids[end - 1])
    prove histories.numbered(end - 1) == histories.history(user)
    prove histories.has_chosen(end - 1, id) == choices.has(Choice { user, item: ItemId(id) })
    choosers_are_users(histories, choices, end - 1, id)
  }
}

proof fn users_count_once(users: [Int], choices: [Choice], item: ItemId) {
  require users.all_distinct(user => user), every choice in choices { users.has(Int(choice.user)) }

  claim users_who_chose(users, choices, item) == chooser_count(choices, item)

  if choices.last() is some(last) {
    earlier = choices[..choices.size - 1]
    users_count_once(users, earlier, item)
  }
}
