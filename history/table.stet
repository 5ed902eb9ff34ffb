// Turns histories into the sparse table that training works on. The table is the same for any order
// of the choices, so that their order can't even change the rounding.

import parallel
import ../choices { ItemId }
import ../numeric/links { Links }
import ./histories { Histories }
import ./numbering { Numbering }

// Each part of the users has its own counts for the items, which one core then has to add up.
const most_parts = 16

pub data Table {
  // Ordered by how many different users chose them, and then by their ids.
  items: List<ItemId>,

  // The users with the most links come first, and then those with the lower ids. User number n has
  // row `rows[n]`.
  by_user: Links,
  rows: List<u32>,
}

pub fn Table.of(histories: Histories, part_size: Size = 65_536) -> Table {
  total = histories.choice_count()
  bounds = links.cut_rows(
    histories.count(),
    max(part_size, total.ceil_div(most_parts)),
    number => histories.at(number).size,
  )

  var sizes = List<Size>.filled(histories.count(), 0)
  items = by_popularity(parallel.map_parts(edit sizes, bounds, (part, edit own) => {
    Tally.of(histories, bounds[part], edit own)
  }))

  var order = List.filled_by(histories.count(), number => u32(number))
  parallel.sort_by_int(edit order, number => Int(histories.user_at(number)))
  parallel.sort_by_int(edit order, number => -sizes[number])
  var rows = List<u32>.filled(order.size, 0)
  for row, number in order { rows[number] = u32(row) }

  by_user = links_of(histories, items, order, sizes)
  Table { items: items.ids.map(id => ItemId(id)), by_user, rows }
}

// How many users chose an item, and the last of them to be counted.
data Choosers { count: u32, last: u32 }

type Tally { items: Numbering, choosers: List<Choosers> }

// Counts the users from number `first`, and sets `sizes` to how many different items each chose.
fn Tally.of(histories: Histories, first: Int, edit sizes: [Size]) -> Tally {
  var items = Numbering.new(), choosers = List<Choosers>()
  for at in 0..sizes.size {
    histories.prefetch(first + at, histories.count(), later => later)
    user = u32(first + at)
    var size: Size = 0
    for item in histories.at(user) {
      number = items.add(Int(item))
      if number == choosers.size { choosers.push(Choosers { count: 0, last: u32.max_value() }) }
      is_new = u32(Int(choosers[number].last != user))
      choosers[number] = Choosers { count: choosers[number].count + is_new, last: user }
      size += is_new
    }

    sizes[at] = size
  }

  Tally { items, choosers }
}

fn by_popularity(tallies: [Tally]) -> Numbering {
  var items = Numbering.new(), counts = List<(Int, Int)>()
  for tally in tallies {
    for at, id in tally.items.ids {
      number = items.add(id)
      if number == counts.size { counts.push((id, 0)) }
      counts[number].1 += tally.choosers[at].count
    }
  }

  parallel.sort_by_int(edit counts, ((id, _)) => id)
  parallel.sort_by_int(edit counts, ((_, count)) => -count)
  Numbering.of(counts.map(((id, _)) => id))
}

fn links_of(histories: Histories, items: Numbering, order: [u32], sizes: [Size]) -> Links {
  bounds = links.cut_rows(order.size, 32_768, row => 4 + sizes[order[row]])
  parts = parallel.filled_by(bounds.size - 1, part => {
    var own = Links.new()
    for row in bounds[part]..bounds[part + 1] {
      histories.prefetch(row, order.size, later => order[later])
      own.add_choices(histories.at(order[row]).filter_map(item => items.find(Int(item))))
    }

    own
  })

  var all = Links.new()
  all.reserve(sizes.sum())
  for part in take parts { all.extend(part) }
  all
}
