// Sorts the positions of a list, and not the list itself.

import ./numbering { most_ids }

// Each number below the list's size is in it once.
pub spec fn is_order(order: [u32]) -> Bool {
  order.all_distinct(number => number)
    and order.size <= most_ids
    and every number: u32 { order.has(number) == (number < order.size) }
}

data Keyed { position: u32, key: Int }

// Returns the keys' positions, from the lowest key to the highest. Equal ones stay in order.
pub fn by_key(keys: [Int]) -> List<u32> {
  require keys.size <= most_ids

  claim result.size == keys.size and is_order(result)

  var keyed = List.filled_by(keys.size, at => Keyed { position: u32(at), key: keys[at] })
  keyed.sort_by_int(each => each.key)
  keyed.map(each => each.position)
}
