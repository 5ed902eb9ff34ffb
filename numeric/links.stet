// A sparse table of who chose what, seen from one side. Its rows are users and it links them to
// items, or the other way around.
//
// Each link has a strength, which is 1 for a single choice, and grows with the logarithm of the
// number of repeats. A chosen pair counts `1 + boost * strength` times as much as any other.

import parallel
import sorted/numbers

// One row's links. Most are for single choices, so those come first and store no strength. The
// last `strengths.size` are for repeated ones. Each of the two runs is in rising order.
pub data Row { to: [u32], strengths: [F32] }

pub inline fn Row.single_count(self) -> Int { @to.size - @strengths.size }

pub inline fn Row.strength(self, link: Int) -> F32 {
  if link < @single_count() { 1 } else { @strengths[link - @single_count()] }
}

pub fn Row.has(self, target: u32) -> Bool {
  is_in(@to[..@single_count()], target) or is_in(@to[@single_count()..], target)
}

fn is_in(rising: [u32], target: u32) -> Bool {
  rising.get(rising.partition_point(each => each < target)) == target
}

// Where a row begins in each of the two lists.
data Start { link: Size, strength: Size }

pub type Links {
  starts: List<Start> = [Start { link: 0, strength: 0 }],
  to: List<u32> = [],
  strengths: List<F32> = [],
} where starts.size >= 1

pub fn Links.new() -> Links { Links {} }

// Each row has a link to each different number in its list.
pub fn Links.of(rows: [List<u32>]) -> Links {
  var links = Links {}
  for row in rows { links.add_choices(copy row) }
  links
}

// Does what `Links.of` does, on all cores. `choose` pushes a row's numbers to an empty list, and
// `sizes` says how many different ones each row has.
pub inline fn Links.filled_by(sizes: [Size], choose: pure fn(Int, edit List<u32>)) -> Links {
  var starts = List.filled(sizes.size + 1, Start { link: 0, strength: 0 })
  for row, size in sizes { starts[row + 1].link = starts[row].link + size }

  bounds = cut_rows(sizes.size, 32_768, row => 4 + sizes[row])
  var to = List<u32>.filled(starts[sizes.size].link, 0)
  parts = parallel.map_parts(edit to, bounds.map(row => starts[row].link), (part, edit own) => {
    var chosen = List<u32>(), repeats = List<Repeat>(), done = 0
    var strengths = List<F32>(), ends = List<Size>()
    for row in bounds[part]..bounds[part + 1] {
      chosen.clear()
      choose(row, edit chosen)
      done += write_row(edit chosen, edit repeats, edit own[done..], edit strengths)
      ends.push(strengths.size)
    }

    (strengths, ends)
  })

  var strengths = List<F32>()
  strengths.reserve_exact(parts.sum(part => part.0.size))
  for part, (own, ends) in parts {
    for at, end in ends {
      starts[bounds[part] + at + 1].strength = strengths.size + end
    }

    strengths.extend(own)
  }

  Links { starts, to, strengths }
}

// Returns the bounds that cut `count` rows into parts, each with about `enough` work.
pub inline fn cut_rows(count: Size, enough: Int, work_of: fn(Int) -> Int) -> List<Int> {
  var bounds: List<Int> = [0], work = 0
  for row in 0..count {
    work += work_of(row)
    if work >= enough or row + 1 == count {
      bounds.push(row + 1)
      work = 0
    }
  }

  bounds
}

pub fn Links.add_choices(edit self, take chosen: List<u32>) {
  first = @to.size
  @to.grow_by(chosen.size, 0)
  var repeats = List<Repeat>()
  size = write_row(edit chosen, edit repeats, edit @to[first..], edit @strengths)
  @to.truncate(first + size)
  @starts.push(Start { link: @to.size, strength: @strengths.size })
}

pub fn Links.add_row(edit self, row: Row) {
  @to.extend(row.to)
  @strengths.extend(row.strengths)
  @starts.push(Start { link: @to.size, strength: @strengths.size })
}

data Repeat { number: u32, times: Size }

fn strength_of(times: Size) -> F32 { F32(1 + times).log2() }

const usual_strengths: List<F32> = List.filled_by(64, times => strength_of(times))

// Writes a link to each different number in `chosen`, and returns how many there are. `repeats` is
// scratch space. Where a run ends is hard to predict, so the first loop doesn't branch on it.
fn write_row(
  edit chosen: [u32],
  edit repeats: List<Repeat>,
  edit to: [u32],
  edit strengths: List<F32>,
) -> Size {
  numbers.sort_u32s(edit chosen)
  repeats.grow_to(chosen.size / 2 + 1, Repeat { number: 0, times: 0 })
  var single_count = 0, repeated_count = 0, times: Size = 1
  for at, number in chosen {
    goes_on = Int(chosen.get(at + 1) == number)
    to[single_count] = number
    repeats[repeated_count] = Repeat { number, times }
    single_count += (1 - goes_on) & Int(times == 1)
    repeated_count += (1 - goes_on) & Int(times > 1)
    times = times * goes_on + 1
  }

  for at, repeat in repeats[..repeated_count] {
    to[single_count + at] = repeat.number
    strengths.push(usual_strengths.get(repeat.times) else strength_of(repeat.times))
  }

  single_count + repeated_count
}

pub inline fn Links.count(self) -> Size { @starts.size - 1 }

// How many links the rows before this one have.
pub inline fn Links.before(self, row: Int) -> Size { @starts[row].link }

pub inline fn Links.size_of(self, row: Int) -> Int { @before(row + 1) - @before(row) }

pub inline fn Links.row(self, row: Int) -> Row {
  (start, end) = (@starts[row], @starts[row + 1])
  Row { to: @to[start.link..end.link], strengths: @strengths[start.strength..end.strength] }
}

// Returns `size` links from the whole table, at `first` or as near as they fit, to be prefetched.
pub inline fn Links.near(self, first: Int, size: Size) -> [u32] {
  start = min(first, @to.size - size)
  @to[start..start + size]
}

// Returns the same links as seen from the other side, which has `count` rows.
pub fn Links.transposed(self, count: Size) -> Links {
  var singles = List<Size>.filled(count, 0), repeats = List<Size>.filled(count, 0)
  for at in 0..@count() {
    row = @row(at)
    for to in row.to[..row.single_count()] { singles[to] += 1 }
    for to in row.to[row.single_count()..] { repeats[to] += 1 }
  }

  var other = Links { to: List.filled(@to.size, 0), strengths: List.filled(@strengths.size, 0) }
  for row in 0..count {
    start = other.starts[row]
    other.starts.push(Start {
      link: start.link + singles[row] + repeats[row],
      strength: start.strength + repeats[row],
    })
  }

  for at in reverse 0..@count() {
    row = @row(at)
    for to in row.to[..row.single_count()] {
      singles[to] -= 1
      other.to[other.starts[to].link + singles[to]] = u32(at)
    }

    for i, to in row.to[row.single_count()..] {
      (start, end) = (other.starts[to], other.starts[Int(to) + 1])
      repeats[to] -= 1
      strength_at = start.strength + repeats[to]
      other.strengths[strength_at] = row.strengths[i]
      other.to[end.link - (end.strength - strength_at)] = u32(at)
    }
  }

  other
}
