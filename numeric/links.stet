// A sparse table of who chose what, seen from one side. Its rows are users and it links them to
// items, or the other way around.
//
// Each link has a strength, which is 1 for a single choice, and grows with the logarithm of the
// number of repeats. A chosen pair counts `1 + boost * strength` times as much as any other.

part transposing

import parallel
import sorted/numbers
import ../history/buckets { are_bounds }

// One row's links. Most are for single choices, so those come first and store no strength. The
// last `strengths.size` are for repeated ones. Each of the two runs is in rising order.
pub data Row { to: [u32], strengths: [F32] } where strengths.size <= to.size

pub inline fn Row.single_count(self) -> Int { @to.size - @strengths.size }

pub inline fn Row.singles(self) -> [u32] { @to[..@single_count()] }

pub inline fn Row.repeats(self) -> [u32] { @to[@single_count()..] }

pub inline fn Row.strength(self, link: Int) -> F32 {
  if link < @single_count() { 1 } else { @strengths[link - @single_count()] }
}

pub spec fn Row.is_ordered(self) -> Bool { is_two_runs(@to, @strengths.size) }

pub spec fn Row.is_below(self, count: Int) -> Bool {
  every target in @to { target < count }
}

spec fn is_two_runs(to: [u32], repeat_count: Int) -> Bool {
  split = to.size - repeat_count
  0 <= split <= to.size and is_rising(to[..split]) and is_rising(to[split..])
}

pub spec fn is_rising(numbers: [u32]) -> Bool {
  every j in 0..numbers.size {
    every i in 0..j { numbers[i] < numbers[j] }
  }
}

pub spec fn have_same_members(a: [u32], b: [u32]) -> Bool {
  (every number in a { b.has(number) }) and every number in b { a.has(number) }
}

pub fn Row.has(self, target: u32) -> Bool {
  claim if @is_ordered() { result == @to.has(target) }

  is_in(@singles(), target) or is_in(@repeats(), target)
}

fn is_in(rising: [u32], target: u32) -> Bool {
  claim if is_rising(rising) { result == rising.has(target) }

  rising.get(rising.partition_point(each => each < target)) == target
}

// Where a row begins in each of the two lists.
data Start { link: Size, strength: Size }

pub type Links {
  starts: List<Start> = [Start { link: 0, strength: 0 }],
  to: List<u32> = [],
  strengths: List<F32> = [],
} where starts.size >= 1
  claim are_starts(@starts, @to.size, @strengths.size)

// The rows fill both lists, one after another, and none has more strengths than links.
spec fn are_starts(starts: [Start], link_count: Int, strength_count: Int) -> Bool {
  starts.size >= 1
    and starts[0].link == 0
    and starts[0].strength == 0
    and starts[starts.size - 1].link == link_count
    and starts[starts.size - 1].strength == strength_count
    and every j in 0..starts.size {
      every i in 0..j { is_before(starts[i], starts[j]) }
    }
}

spec fn is_before(start: Start, end: Start) -> Bool {
  0 <= end.strength - start.strength <= end.link - start.link
}

// What a row links to.
pub spec fn Links.targets(self, row: Int) -> [u32] {
  if 0 <= row < @count() { @to[@starts[row].link..@starts[row + 1].link] } else { [] }
}

spec fn Links.repeat_count(self, row: Int) -> Int {
  if 0 <= row < @count() { @starts[row + 1].strength - @starts[row].strength } else { 0 }
}

// Every row is in the order that `Row.has` needs.
pub spec fn Links.are_ordered(self) -> Bool {
  every row in 0..@count() { is_two_runs(@targets(row), @repeat_count(row)) }
}

// Every link leads to one of so many rows on the other side.
pub spec fn Links.are_below(self, count: Int) -> Bool {
  every row in 0..@count() {
    every target in @targets(row) { target < count }
  }
}

// These links have the other's rows, from row `first`.
spec fn Links.have_rows(self, first: Int, other: Links) -> Bool {
  every row in 0..other.count() {
    @targets(first + row) == other.targets(row)
      and @repeat_count(first + row) == other.repeat_count(row)
  }
}

pub fn Links.new() -> Links {
  claim result.count() == 0

  Links {}
}

// Makes room for so many more links.
pub fn Links.reserve(edit self, link_count: Size) {
  claim identical(self, old self)

  @to.reserve_exact(link_count)
}

// Adds the other's rows after these.
pub fn Links.extend(edit self, other: Links) {
  spec count = old @count()
  claim @count() == count + other.count()
  claim every row in 0..count { @targets(row) == (old self).targets(row) }
  claim every row in 0..other.count() { @targets(count + row) == other.targets(row) }
  claim if (old self).are_ordered() and other.are_ordered() { @are_ordered() }

  (link, strength) = (@to.size, @strengths.size)
  @to.extend(other.to)
  @strengths.extend(other.strengths)
  @starts.append(other.starts[1..].map(start => Start {
    link: link + start.link,
    strength: strength + start.strength,
  }))
}

// Returns the bounds that cut some rows into parts, each with about `enough` work.
pub fn cut_rows(works: [Size], enough: Size) -> List<Size> {
  claim result.size >= 1
  claim are_bounds(result, result.size - 1, works.size)

  var bounds: List<Size> = [0], work = 0
  for row, more in works {
    invariant bounds[bounds.size - 1] <= row
      and if row == works.size { bounds[bounds.size - 1] == works.size }

    work += more
    if work >= enough or row + 1 == works.size {
      bounds.push(row + 1)
      work = 0
    }
  }

  bounds
}

// Returns each row's work, which is one for each link and `overhead` for the row.
pub fn Links.works(self, overhead: u8) -> List<Size> {
  claim result.size == @count()

  works_of(@starts, overhead)
}

fn works_of(starts: [Start], overhead: u8) -> List<Size> {
  require starts.size >= 1
  proved require are_starts(starts, starts[starts.size - 1].link, starts[starts.size - 1].strength)
    and starts[starts.size - 1].link <= 1 << 48
  claim result.size == starts.size - 1

  List.filled_by(starts.size - 1, row => overhead + starts[row + 1].link - starts[row].link)
}

// Adds a row that has a link to each different number in `chosen`.
pub fn Links.add_choices(edit self, take chosen: List<u32>) {
  spec count = old @count()
  claim @count() == count + 1 and have_same_members(@targets(count), chosen)
  claim every row in 0..count { @targets(row) == (old self).targets(row) }
  claim if (old self).are_ordered() { @are_ordered() }

  numbers.sort_u32s(edit chosen)
  first = @to.size
  @to.grow_by(chosen.size, 0)
  size = write_row(chosen, edit @to[first..], edit @strengths)
  @to.truncate(first + size)
  @starts.push(Start { link: @to.size, strength: @strengths.size })
  prove @have_rows(0, old self)
  prove is_two_runs(@targets(count), @repeat_count(count))
}

pub fn Links.of_rows(rows: [Row]) -> Links {
  claim result.count() == rows.size
  claim every at, row in rows { result.targets(at) == row.to }

  var links = Links {}
  for at, row in rows {
    if rows.get(at + 8) is some(later) {
      later.to.prefetch(0)
      later.strengths.prefetch(0)
    }

    links.add_row(row)
  }

  links
}

inline fn Links.add_row(edit self, row: Row) {
  spec count = old @count()
  claim @count() == count + 1 and @targets(count) == row.to
  claim every earlier in 0..count { @targets(earlier) == (old self).targets(earlier) }

  @to.extend(row.to)
  @strengths.extend(row.strengths)
  @starts.push(Start { link: @to.size, strength: @strengths.size })
}

data Repeat { number: u32, times: Size }

fn strength_of(times: Size) -> F32 { F32(1 + times).log2() }

const usual_strengths: List<F32> = List.filled_by(64, times => strength_of(times))

// Writes a link to each different number in `chosen`, and returns how many there are.
fn write_row(chosen: [u32], edit to: [u32], edit strengths: List<F32>) -> Size {
  require to.size == chosen.size
  proved require chosen.sorted((a, b) => a < b)
  claim result <= to.size and have_same_members(to[..result], chosen)
  claim is_two_runs(to[..result], strengths.size - old strengths.size)

  (single_count, repeats) = find_runs(chosen, edit to)
  for at, repeat in repeats {
    to[single_count + at] = repeat.number
    strengths.push(usual_strengths.get(repeat.times) else strength_of(repeat.times))
  }

  single_count + repeats.size
}

// Writes the numbers that come once to `singles`. Returns how many those are, and the others. Where
// a run ends is hard to predict, so the loop doesn't branch on it.
inline fn find_runs(chosen: [u32], edit singles: [u32]) -> (Size, List<Repeat>) {
  require singles.size == chosen.size
  proved require chosen.sorted((a, b) => a < b)
  claim result.0 + result.1.size <= chosen.size
  claim is_rising(singles[..result.0]) and is_rising(result.1.map(repeat => repeat.number))
  claim have_same_members(singles[..result.0] + result.1.map(repeat => repeat.number), chosen)

  var repeats = List.filled(chosen.size / 2 + 1, Repeat { number: 0, times: 0 })
  var single_count = 0, repeated_count = 0, times: Size = 1
  for at, number in chosen {
    // The runs before this place have been written.
    spec done = at + 1 - times

    invariant times >= 1
      and 0 <= single_count
      and 0 <= repeated_count
      and single_count + 2 * repeated_count <= done
    invariant if at == chosen.size {
      times == 1
    } else {
      chosen[done] == chosen[at] and (done == 0 or chosen[done - 1] < chosen[at])
    }

    invariant every i in 0..single_count { chosen[..done].has(singles[i]) }
    invariant every i in 0..repeated_count { chosen[..done].has(repeats[i].number) }

    invariant every k in 0..done {
      (any i in 0..single_count { singles[i] == chosen[k] })
        or any i in 0..repeated_count { repeats[i].number == chosen[k] }
    }

    goes_on = Int(chosen.get(at + 1) == number)
    singles[single_count] = number
    repeats[repeated_count] = Repeat { number, times }
    single_count += (1 - goes_on) & Int(times == 1)
    repeated_count += (1 - goes_on) & Int(times > 1)
    times = times * goes_on + 1
  }

  repeats.truncate(repeated_count)
  (single_count, repeats)
}

pub inline fn Links.count(self) -> Size { @starts.size - 1 }

// How many links the rows before this one have.
pub inline fn Links.before(self, row: Int) -> Size { @starts[row].link }

pub inline fn Links.size_of(self, row: Int) -> Int { @before(row + 1) - @before(row) }

pub inline fn Links.row(self, row: Int) -> Row {
  proved require 0 <= row < @count()
  claim result.to == @targets(row)
  claim if @are_ordered() { result.is_ordered() }

  (start, end) = (@starts[row], @starts[row + 1])
  Row { to: @to[start.link..end.link], strengths: @strengths[start.strength..end.strength] }
}

// Returns `size` links from the whole table, at `first` or as near as they fit, to be prefetched.
pub inline fn Links.near(self, first: Int, size: Size) -> [u32] {
  proved require 0 <= first and size <= @to.size

  start = min(first, @to.size - size)
  @to[start..start + size]
}
