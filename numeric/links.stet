// A sparse table of who chose what, seen from one side. Its rows are users and it links them to
// items, or the other way around.
//
// Each link has a strength, which is 1 for a single choice, and grows with the logarithm of the
// number of repeats. A chosen pair counts `1 + boost * strength` times as much as any other.

import sorted/numbers

// One row's links. Most are for single choices, so those come first and store no strength. The
// last `strengths.size` are for repeated ones. Each of the two runs is in rising order.
pub data Row { to: [u32], strengths: [F32] }

pub inline fn Row.single_count(self) -> Int { @to.size - @strengths.size }

pub inline fn Row.strength(self, link: Int) -> F32 {
  if link < @single_count() { 1 } else { @strengths[link - @single_count()] }
}

pub fn Row.has(self, target: u32) -> Bool {
  is_in(@to[..@single_count()], target) or is_in(@to[@single_count()..], target)
}

fn is_in(rising: [u32], target: u32) -> Bool {
  rising.get(rising.partition_point(each => each < target)) == target
}

// Where a row begins in each of the two lists.
data Start { link: Size, strength: Size }

pub type Links {
  starts: List<Start> = [Start { link: 0, strength: 0 }],
  to: List<u32> = [],
  strengths: List<F32> = [],
} where starts.size >= 1

pub fn Links.new() -> Links { Links {} }

// Each row has a link to each different number in its list.
pub fn Links.of(rows: [List<u32>]) -> Links {
  var links = Links {}
  for row in rows { links.add_choices(copy row) }
  links
}

pub fn Links.add_choices(edit self, take chosen: List<u32>) {
  first = @to.size
  @to.grow_by(chosen.size, 0)
  size = write_row(edit chosen, edit @to[first..], edit @strengths)
  @to.truncate(first + size)
  @starts.push(Start { link: @to.size, strength: @strengths.size })
}

pub fn Links.add_row(edit self, row: Row) {
  @to.extend(row.to)
  @strengths.extend(row.strengths)
  @starts.push(Start { link: @to.size, strength: @strengths.size })
}

// Writes a link to each different number in `chosen`, which it spoils. Returns how many there are.
fn write_row(edit chosen: [u32], edit to: [u32], edit strengths: List<F32>) -> Size {
  numbers.sort_u32s(edit chosen)
  var single_count = 0, repeated_count = 0, at = 0
  while at < chosen.size {
    (first, number) = (at, chosen[at])
    while at < chosen.size and chosen[at] == number { at += 1 }
    if at - first == 1 {
      to[single_count] = number
      single_count += 1
    } else {
      chosen[repeated_count] = number
      repeated_count += 1
      strengths.push(F32(1 + at - first).log2())
    }
  }

  to[single_count..single_count + repeated_count].copy_from(chosen[..repeated_count])
  single_count + repeated_count
}

pub inline fn Links.count(self) -> Size { @starts.size - 1 }

// How many links the rows before this one have.
pub inline fn Links.before(self, row: Int) -> Size { @starts[row].link }

pub inline fn Links.size_of(self, row: Int) -> Int { @before(row + 1) - @before(row) }

pub inline fn Links.row(self, row: Int) -> Row {
  (start, end) = (@starts[row], @starts[row + 1])
  Row { to: @to[start.link..end.link], strengths: @strengths[start.strength..end.strength] }
}

// Returns `size` links from the whole table, at `first` or as near as they fit, to be prefetched.
pub inline fn Links.near(self, first: Int, size: Size) -> [u32] {
  start = min(first, @to.size - size)
  @to[start..start + size]
}

// Returns the same links as seen from the other side, which has `count` rows.
pub fn Links.transposed(self, count: Size) -> Links {
  var singles = List<Size>.filled(count, 0), repeats = List<Size>.filled(count, 0)
  for at in 0..@count() {
    row = @row(at)
    for to in row.to[..row.single_count()] { singles[to] += 1 }
    for to in row.to[row.single_count()..] { repeats[to] += 1 }
  }

  var other = Links { to: List.filled(@to.size, 0), strengths: List.filled(@strengths.size, 0) }
  for row in 0..count {
    start = other.starts[row]
    other.starts.push(Start {
      link: start.link + singles[row] + repeats[row],
      strength: start.strength + repeats[row],
    })
  }

  for at in reverse 0..@count() {
    row = @row(at)
    for to in row.to[..row.single_count()] {
      singles[to] -= 1
      other.to[other.starts[to].link + singles[to]] = u32(at)
    }

    for i, to in row.to[row.single_count()..] {
      (start, end) = (other.starts[to], other.starts[Int(to) + 1])
      repeats[to] -= 1
      strength_at = start.strength + repeats[to]
      other.strengths[strength_at] = row.strengths[i]
      other.to[end.link - (end.strength - strength_at)] = u32(at)
    }
  }

  other
}
