// A counting sort, which both levels of the grouping in histories.stet use.

// The values that have this key, in their order.
pub spec fn bucket<T: Exact>(values: [T], keys: [u32], key: Int) -> [T] {
  claim if values.size == keys.size { result.size == keys.count(each => each == key) }

  if values.size == 0 or values.size != keys.size { return [] }
  last = values.size - 1
  earlier = bucket(values[..last], keys[..last], key)
  if keys[last] == key { earlier + [values[last]] } else { earlier }
}

// The bounds cut a list of this size into `count` parts.
pub spec fn are_bounds(bounds: [Int], count: Int, size: Int) -> Bool {
  count >= 0
    and bounds.size == count + 1
    and bounds[0] == 0
    and bounds[count] == size
    and (every bound in bounds { 0 <= bound <= size })
    and every j in 0..count + 1 {
      every i in 0..j { bounds[i] <= bounds[j] }
    }
}

// Writes the values to `out` in the order of their keys. Returns where each key's values start, and
// then where the last one's end.
pub fn sort_into<T: Plain>(values: [T], keys: [u32], key_count: Size, edit out: [T]) -> List<Size> {
  require values.size == keys.size, out.size == keys.size
  proved require every key in keys { key < key_count }
  claim result.size == key_count + 1
  claim are_bounds(result, key_count, out.size)
  claim every key in 0..key_count {
    identical(out[result[key]..result[key + 1]], bucket(values, keys, key))
  }

  bounds = bounds_of(keys, key_count)
  var next = copy bounds
  for at, key in keys {
    // A bucket has taken one place for each of its keys so far, so it can't run into the next.
    invariant every k in 0..key_count { next[k] == bounds[k] + keys[..at].count(each => each == k) }
    invariant every k in 0..key_count { bounds[k] <= next[k] <= bounds[k + 1] }
    invariant every k in 0..key_count {
      identical(out[bounds[k]..next[k]], bucket(values[..at], keys[..at], k))
    }

    prove next[key] < bounds[key + 1]
    out[next[key]] = values[at]
    next[key] += 1
  }

  bounds
}

fn bounds_of(keys: [u32], key_count: Size) -> List<Size> {
  proved require every key in keys { key < key_count }
  claim result.size == key_count + 1
  claim are_bounds(result, key_count, keys.size)
  claim every k in 0..key_count { result[k + 1] == result[k] + keys.count(each => each == k) }

  var bounds = List<Size>.filled(key_count + 1, 0)
  for key in keys {
    invariant bounds.size == key_count + 1 and bounds[0] == 0

    bounds[Int(key) + 1] += 1
  }

  for key in 0..key_count {
    invariant every k in 0..key + 1 { bounds[k] == count_below(keys, k) }
    invariant every k in key..key_count { bounds[k + 1] == keys.count(each => each == k) }

    bounds[key + 1] += bounds[key]
  }

  bounds
}

spec fn count_below(keys: [u32], end: Int) -> Int { keys.count(each => each < end) }
