// Turns histories into the sparse table that training works on. The table is the same for any order
// of the choices, so that their order can't even change the rounding.

import parallel
import ../choices { ItemId }
import ../numeric/links { Links }
import ./histories { Histories }
import ./numbering { Numbering, most_ids }
import ./orders { is_order }
import ./popularity { is_ranking }

pub data Table {
  // Ordered by how many different users chose them, and then by their ids.
  items: Numbering,

  // The users with the most links come first, and then those with the lower ids. User number n has
  // row `rows[n]`.
  by_user: Links,
  rows: List<u32>,
}

// The links are to the items in the history, apart from any that have no number.
pub spec fn are_links_of(to: [u32], history: [ItemId], ids: [Int]) -> Bool {
  (every number in to { number < ids.size }) and every number in 0..ids.size {
    (any target in to { target == number }) == history.has(ItemId(ids[number]))
  }
}

// Adds a row of links for a history. An item that has no number says nothing about anyone's taste,
// so it's left out.
pub fn link(history: [ItemId], items: Numbering, edit links: Links) {
  spec count = (old links).count()
  claim links.count() == count + 1 and are_links_of(links.targets(count), history, items.ids)
  claim every row in 0..count { links.targets(row) == (old links).targets(row) }
  claim if (old links).are_ordered() { links.are_ordered() }

  var numbers = List<u32>()
  numbers.reserve_exact(history.size)
  for at, item in history {
    invariant are_links_of(numbers, history[..at], items.ids)

    if items.find(Int(item)) is some(number) { numbers.push(number) }
  }

  links.add_choices(numbers)
}

// User number n has row `rows[n]`, which links to what they chose.
pub spec fn are_rows_for(histories: Histories, links: Links, rows: [u32], ids: [Int]) -> Bool {
  links.are_ordered()
    and links.count() == rows.size
    and links.are_below(ids.size)
    and rows.size == histories.count()
    and every number, row in rows {
      row < links.count() and are_links_of(links.targets(row), histories.numbered(number), ids)
    }
}

pub spec fn Table.is_of(self, histories: Histories) -> Bool {
  is_ranking(@items.ids, histories) and are_rows_for(histories, @by_user, @rows, @items.ids)
}

pub fn Table.of(histories: Histories, part_size: Size = 65_536) -> Table {
  claim result.is_of(histories)

  var sizes = List<Size>.filled(histories.count(), 0)
  items = popularity.rank_items(histories, part_size, edit sizes)
  order = user_order(histories, sizes)
  Table { by_user: links_of(histories, items, order), items, rows: inverse(order) }
}

data Person { number: u32, id: Int, size: Size }

fn user_order(histories: Histories, sizes: [Size]) -> List<u32> {
  require sizes.size == histories.count()

  claim result.size == sizes.size and is_order(result)

  var people = List.filled_by(sizes.size, number => Person {
    number: u32(number),
    id: Int(histories.user_at(number)),
    size: sizes[number],
  })

  spec numbered = people
  parallel.sort_by_int(edit people, person => person.id)
  parallel.sort_by_int(edit people, person => -person.size)
  prove is_permutation(people, numbered)
  prove every number in 0..sizes.size {
    any person in people { person.number == number }
  }

  people.map(person => person.number)
}

fn inverse(order: [u32]) -> List<u32> {
  require order.size <= most_ids
  proved require is_order(order)
  claim result.size == order.size
    and every number, row in result { row < order.size and order[row] == number }

  var rows = List<u32>.filled(order.size, 0)
  for row, number in order { rows[number] = u32(row) }

  rows
}

// The links have a row for each of these users.
spec fn are_in_order_of(links: Links, numbers: [u32], histories: Histories, ids: [Int]) -> Bool {
  links.count() == numbers.size and links.are_ordered() and every row, number in numbers {
    are_links_of(links.targets(row), histories.numbered(number), ids)
  }
}

fn links_of(histories: Histories, items: Numbering, order: [u32]) -> Links {
  proved require every number in order { number < histories.count() }
  claim are_in_order_of(result, order, histories, items.ids)

  bounds = links.cut_rows(order.map(number => Size(4 + histories.at(number).size)), 32_768)
  parts = parallel.filled_by(bounds.size - 1, part => {
    part_of(histories, items, order[bounds[part]..bounds[part + 1]])
  })

  var all = Links.new()
  all.reserve(histories.choice_count())
  for part, own in parts {
    invariant are_in_order_of(all, order[..bounds[part]], histories, items.ids)

    all.extend(own)
  }

  all
}

fn part_of(histories: Histories, items: Numbering, numbers: [u32]) -> Links {
  proved require every number in numbers { number < histories.count() }
  claim are_in_order_of(result, numbers, histories, items.ids)

  var part = Links.new()
  for row, number in numbers {
    histories.prefetch(row, numbers.size, later => numbers[later])
    link(histories.at(number), items, edit part)
  }

  part
}
