// A sparse table of who chose what, seen from one side. Its rows are users and it links them to
// items, or the other way around.
//
// Each link has a strength, which is 1 for a single choice, and grows with the logarithm of the
// number of repeats. A chosen pair counts `1 + boost * strength` times as much as any other.

import parallel
import sorted/numbers

// One row's links. Most are for single choices, so those come first and store no strength. The
// last `strengths.size` are for repeated ones. Each of the two runs is in rising order.
pub data Row { to: [u32], strengths: [F32] }

pub inline fn Row.single_count(self) -> Int { @to.size - @strengths.size }

pub inline fn Row.singles(self) -> [u32] { @to[..@single_count()] }

pub inline fn Row.repeats(self) -> [u32] { @to[@single_count()..] }

pub inline fn Row.strength(self, link: Int) -> F32 {
  if link < @single_count() { 1 } else { @strengths[link - @single_count()] }
}

pub fn Row.has(self, target: u32) -> Bool { is_in(@singles(), target) or is_in(@repeats(), target) }

fn is_in(rising: [u32], target: u32) -> Bool {
  rising.get(rising.partition_point(each => each < target)) == target
}

// Where a row begins in each of the two lists.
data Start { link: Size, strength: Size }

pub type Links {
  starts: List<Start> = [Start { link: 0, strength: 0 }],
  to: List<u32> = [],
  strengths: List<F32> = [],
} where starts.size >= 1

pub fn Links.new() -> Links { Links {} }

// Each row has a link to each different number in its list.
pub fn Links.of(rows: [List<u32>]) -> Links {
  var links = Links {}
  for row in rows { links.add_choices(copy row) }
  links
}

// Does what `Links.of` does, on all cores. `choose` pushes a row's numbers to an empty list, and
// `sizes` says how many different ones each row has.
pub inline fn Links.filled_by(sizes: [Size], choose: pure fn(Int, edit List<u32>)) -> Links {
  var starts = List.filled(sizes.size + 1, Start { link: 0, strength: 0 })
  for row, size in sizes { starts[row + 1].link = starts[row].link + size }

  bounds = cut_rows(sizes.size, 32_768, row => 4 + sizes[row])
  var to = List<u32>.filled(starts[sizes.size].link, 0)
  parts = parallel.map_parts(edit to, bounds.map(row => starts[row].link), (part, edit own) => {
    var chosen = List<u32>(), repeats = List<Repeat>(), done = 0
    var strengths = List<F32>(), ends = List<Size>()
    for row in bounds[part]..bounds[part + 1] {
      chosen.clear()
      choose(row, edit chosen)
      done += write_row(edit chosen, edit repeats, edit own[done..], edit strengths)
      ends.push(strengths.size)
    }

    (strengths, ends)
  })

  var strengths = List<F32>()
  strengths.reserve_exact(parts.sum(part => part.0.size))
  for part, (own, ends) in parts {
    for at, end in ends {
      starts[bounds[part] + at + 1].strength = strengths.size + end
    }

    strengths.extend(own)
  }

  Links { starts, to, strengths }
}

// Returns the bounds that cut `count` rows into parts, each with about `enough` work.
pub inline fn cut_rows(count: Size, enough: Int, work_of: fn(Int) -> Int) -> List<Int> {
  var bounds: List<Int> = [0], work = 0
  for row in 0..count {
    work += work_of(row)
    if work >= enough or row + 1 == count {
      bounds.push(row + 1)
      work = 0
    }
  }

  bounds
}

pub fn Links.add_choices(edit self, take chosen: List<u32>) {
  first = @to.size
  @to.grow_by(chosen.size, 0)
  var repeats = List<Repeat>()
  size = write_row(edit chosen, edit repeats, edit @to[first..], edit @strengths)
  @to.truncate(first + size)
  @starts.push(Start { link: @to.size, strength: @strengths.size })
}

pub fn Links.of_rows(rows: [Row]) -> Links {
  var links = Links {}
  links.to.reserve_exact(rows.sum(row => row.to.size))
  for at, row in rows {
    if rows.get(at + 8) is some(later) {
      later.to.prefetch(0)
      later.strengths.prefetch(0)
    }

    links.to.extend(row.to)
    links.strengths.extend(row.strengths)
    links.starts.push(Start { link: links.to.size, strength: links.strengths.size })
  }

  links
}

data Repeat { number: u32, times: Size }

fn strength_of(times: Size) -> F32 { F32(1 + times).log2() }

const usual_strengths: List<F32> = List.filled_by(64, times => strength_of(times))

// Writes a link to each different number in `chosen`, and returns how many there are. `repeats` is
// scratch space. Where a run ends is hard to predict, so the first loop doesn't branch on it.
fn write_row(
  edit chosen: [u32],
  edit repeats: List<Repeat>,
  edit to: [u32],
  edit strengths: List<F32>,
) -> Size {
  numbers.sort_u32s(edit chosen)
  repeats.grow_to(chosen.size / 2 + 1, Repeat { number: 0, times: 0 })
  var single_count = 0, repeated_count = 0, times: Size = 1
  for at, number in chosen {
    goes_on = Int(chosen.get(at + 1) == number)
    to[single_count] = number
    repeats[repeated_count] = Repeat { number, times }
    single_count += (1 - goes_on) & Int(times == 1)
    repeated_count += (1 - goes_on) & Int(times > 1)
    times = times * goes_on + 1
  }

  for at, repeat in repeats[..repeated_count] {
    to[single_count + at] = repeat.number
    strengths.push(usual_strengths.get(repeat.times) else strength_of(repeat.times))
  }

  single_count + repeated_count
}

pub inline fn Links.count(self) -> Size { @starts.size - 1 }

// How many links the rows before this one have.
pub inline fn Links.before(self, row: Int) -> Size { @starts[row].link }

pub inline fn Links.size_of(self, row: Int) -> Int { @before(row + 1) - @before(row) }

pub inline fn Links.row(self, row: Int) -> Row {
  (start, end) = (@starts[row], @starts[row + 1])
  Row { to: @to[start.link..end.link], strengths: @strengths[start.strength..end.strength] }
}

// Returns `size` links from the whole table, at `first` or as near as they fit, to be prefetched.
pub inline fn Links.near(self, first: Int, size: Size) -> [u32] {
  start = min(first, @to.size - size)
  @to[start..start + size]
}

// Returns the same links as seen from the other side, which has `count` rows. Bands of rows are
// turned around on all cores, and then joined. Each has enough links to be worth its own counts.
pub fn Links.transposed(self, count: Size) -> Links {
  bounds = cut_rows(@count(), max(@to.size / 16, 4 * count), row => @size_of(row))
  bands =
    parallel.filled_by(bounds.size - 1, at => @transposed_band(bounds[at], bounds[at + 1], count))
  starts = parallel.filled_by(count + 1, row => Start {
    link: bands.sum(band => band.starts[row].link),
    strength: bands.sum(band => band.starts[row].strength),
  })

  var to = List<u32>.filled(@to.size, 0), strengths = List<F32>.filled(@strengths.size, 0)
  parts = cut_rows(count, 65_536, row => 64 + starts[row + 1].link - starts[row].link)
  parallel.parts(edit to, parts.map(row => starts[row].link), (part, edit own) => {
    var done = 0
    for at in parts[part]..parts[part + 1] {
      for band in bands { done += put(band.row(at).singles(), edit own[done..]) }
      for band in bands { done += put(band.row(at).repeats(), edit own[done..]) }
    }
  })

  parallel.parts(edit strengths, parts.map(row => starts[row].strength), (part, edit own) => {
    var done = 0
    for at in parts[part]..parts[part + 1] {
      for band in bands { done += put(band.row(at).strengths, edit own[done..]) }
    }
  })

  Links { starts, to, strengths }
}

inline fn put<T: Plain>(run: [T], edit room: [T]) -> Size {
  room[..run.size].copy_from(run)
  run.size
}

// Where the next link of each kind goes, or at first how many there are.
data Cursor { single: Size = 0, repeat: Size = 0, strength: Size = 0 }

fn Links.transposed_band(self, first: Int, end: Int, count: Size) -> Links {
  var cursors = List.filled(count, Cursor {})
  for at in first..end {
    for to in @row(at).singles() { cursors[to].single += 1 }
    for to in @row(at).repeats() { cursors[to].repeat += 1 }
  }

  var starts = List.filled(count + 1, Start { link: 0, strength: 0 })
  for row, edit cursor in cursors {
    Start { link, strength } = starts[row]
    starts[row + 1] = Start {
      link: link + cursor.single + cursor.repeat,
      strength: strength + cursor.repeat,
    }

    cursor = Cursor { single: link, repeat: link + cursor.single, strength }
  }

  var back = List<u32>.filled(starts[count].link, 0)
  var strengths = List<F32>.filled(starts[count].strength, 0)
  for at in first..end {
    row = @row(at)
    for to in row.singles() {
      back[cursors[to].single] = u32(at)
      cursors[to].single += 1
    }

    for i, to in row.repeats() {
      edit cursor = cursors[to]
      back[cursor.repeat] = u32(at)
      strengths[cursor.strength] = row.strengths[i]
      cursor.repeat += 1
      cursor.strength += 1
    }
  }

  Links { starts, to: back, strengths }
}
