// The items that a search goes through.

import ../choices { ItemId }
import ../history/numbering { most_ids }
import ../numeric/links { is_rising }
import ../numeric/profiles { Profiles }
import ../numeric/shelf { Shelf }

pub const nowhere = u32.max_value()

// A shelf, and where on it each row of the catalog is.
pub type Stock {
  pub readonly shelf: Shelf,
  pub readonly places: List<u32>,

  // The shelf's rows, bestsellers first. It's empty if `places` is.
  pub readonly by_sales: List<u32>,
} where places.size <= most_ids
  claim @shelf.rows.all_distinct(row => row)
  claim @places.is_empty() or are_places_of(@places, @shelf.rows)
  claim is_rising(@by_sales)
  claim every row: u32 {
    @by_sales.has(row) == (row < @places.size and @places[row] != nowhere)
  }

spec fn are_places_of(places: [u32], rows: [u32]) -> Bool {
  rows.size <= most_ids
    and places.size <= most_ids
    and (every place, row in rows { row < places.size and places[row] == place })
    and every row, place in places {
      place == nowhere or (place < rows.size and rows[place] == row)
    }
}

// `rows` should have the longest profiles first.
pub fn Stock.of(items: Profiles, lengths: [F64], take rows: List<u32>) -> Stock {
  require lengths.size == items.count, rows.size <= items.count <= most_ids
  proved require rows.all_distinct(row => row) and every row in rows { row < items.count }
  claim result.is_of(items) and result.places.size == items.count
  claim result.shelf.rows == rows and result.can_leave_out_any()

  var places = List.filled(items.count, nowhere)
  for place, row in rows {
    invariant places.size == items.count and are_places_of(places, rows[..place])

    places[row] = u32(place)
  }

  Stock { shelf: Shelf.of(items, lengths, rows), by_sales: shelved_rows(places), places }
}

fn shelved_rows(places: [u32]) -> List<u32> {
  require places.size <= most_ids

  claim is_rising(result)
  claim every row: u32 {
    result.has(row) == (row < places.size and places[row] != nowhere)
  }

  var rows = List<u32>()
  for at, place in places {
    if place != nowhere { rows.push(u32(at)) }
  }

  rows
}

// A stock for one person, which must have nothing that they've chosen. Making it takes no time for
// the rest of the catalog.
pub fn Stock.of_unchosen(items: Profiles, lengths: [F64], take rows: List<u32>) -> Stock {
  require lengths.size == items.count
  proved require rows.all_distinct(row => row) and every row in rows { row < items.count }
  claim result.shelf.rows == rows and result.is_of(items)

  Stock { shelf: Shelf.of(items, lengths, rows), places: [], by_sales: [] }
}

pub inline fn Stock.size(self) -> Size { @shelf.rows.size }

// Its tables fit these items.
pub spec fn Stock.is_of(self, items: Profiles) -> Bool {
  @shelf.width == items.width
    and (@places.is_empty() or @places.size == items.count)
    and every row in @shelf.rows { row < items.count }
}

pub spec fn Stock.can_leave_out_any(self) -> Bool { not @places.is_empty() or @size() == 0 }

// Either it can find these rows on its shelf, or none of them is there.
pub spec fn Stock.can_leave_out(self, history: [u32]) -> Bool {
  if @places.is_empty() {
    every row in @shelf.rows { not history.has(row) }
  } else {
    every row in history { row < @places.size }
  }
}

// The rows that may be offered to someone who has made these choices.
pub spec fn Stock.pool(self, availability: Availability, history: [u32]) -> [u32] {
  @shelf.rows.filter(row => availability.allows(row) and not history.has(row))
}

// Which of a stock's rows are available. `ids` has each row's item.
pub type Availability = all | only(Listed)

pub data Listed { ids: [Int], available: read Set<ItemId> }

pub inline fn Availability.allows(self, row: u32) -> Bool {
  match self {
    :all => true
    :only(listed) => listed.ids.get(row) is some(id) and listed.available.has(ItemId(id))
  }
}
