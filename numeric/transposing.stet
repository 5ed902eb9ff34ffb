// Turns a table of links around. Bands of rows are turned on all cores, and then joined.

part of links

// A row's number has to fit in a u32.
pub type RowCount = Size where it <= 1 << 32

// Returns the same links as seen from the other side, which has `count` rows.
pub fn Links.transposed(self, count: RowCount) -> Links {
  proved require @are_below(count) and @count() <= 1 << 32
  claim result.count() == count and result.are_below(@count())

  // Each band has enough links to be worth its own counts.
  bounds = cut_rows(@works(0), max(@to.size / 16, 4 * count))
  bands =
    parallel.filled_by(bounds.size - 1, at => @transposed_band(bounds[at], bounds[at + 1], count))
  prove every done in 0..bounds.size {
    bands[..done].sum(band => band.to.size) == @starts[bounds[done]].link
  }

  joined(bands, count, @count())
}

spec fn are_all_below(to: [u32], end: Int) -> Bool {
  every target in to { target < end }
}

// Each band has `count` rows, which link to rows before `end`.
spec fn are_bands(bands: [Links], count: Int, end: Int) -> Bool {
  count >= 0
    and bands.sum(band => band.to.size) <= 1 << 48
    and every band in bands { band.count() == count and are_all_below(band.to, end) }
}

// Each row has that row of every band: first all their single links, and then the repeated ones.
fn joined(bands: [Links], count: RowCount, _end: Size) -> Links {
  proved require are_bands(bands, count, _end)
    and (_end > 0 or bands.sum(band => band.to.size) == 0)
  claim result.count() == count and result.are_below(_end)

  starts = joined_starts(bands, count)
  parts = cut_rows(works_of(starts, 64), 65_536)
  var to = List<u32>.filled(starts[count].link, 0)
  parallel.parts(edit to, parts.map(row => starts[row].link), (part, edit own) => {
    join_links(bands, parts[part], parts[part + 1], edit own)
  })

  var strengths = List<F32>.filled(starts[count].strength, 0)
  parallel.parts(edit strengths, parts.map(row => starts[row].strength), (part, edit own) => {
    join_strengths(bands, parts[part], parts[part + 1], edit own)
  })

  prove are_all_below(to, _end)
  Links { starts, to, strengths }
}

spec fn have_start(bands: [Links], row: Int) -> Bool {
  0 <= row and every band in bands { row < band.starts.size }
}

// Where a row starts in each list, once the bands are joined.
spec fn links_before(bands: [Links], row: Int) -> Int {
  require have_start(bands, row)

  bands.sum(band => band.starts[row].link)
}

spec fn strengths_before(bands: [Links], row: Int) -> Int {
  require have_start(bands, row)

  bands.sum(band => band.starts[row].strength)
}

proof fn sums_keep_order(bands: [Links], row: Int, later: Int) {
  require 0 <= row <= later, have_start(bands, later)

  claim 0
    <= strengths_before(bands, later) - strengths_before(bands, row)
    <= links_before(bands, later) - links_before(bands, row)
  claim 0
    <= strengths_before(bands, later)
    <= links_before(bands, later)
    <= bands.sum(band => band.to.size)
  claim links_before(bands, 0) == 0 and strengths_before(bands, 0) == 0

  if bands.size > 0 { sums_keep_order(bands[..bands.size - 1], row, later) }
}

fn joined_starts(bands: [Links], count: RowCount) -> List<Start> {
  proved require have_start(bands, count) and bands.sum(band => band.to.size) <= 1 << 48
  claim result.size == count + 1
  claim are_starts(result, result[count].link, result[count].strength)
  claim result[count].link <= bands.sum(band => band.to.size)
  claim every row, start in result {
    start.link == links_before(bands, row) and start.strength == strengths_before(bands, row)
  }

  starts = parallel.filled_by(count + 1, row => joined_start(bands, row))
  proof sums_keep_order(bands, 0, count)
  prove every j in 0..count + 1 {
    every i in 0..j { is_before(starts[i], starts[j]) }
  } by {
    sums_keep_order(bands, i, j)
  }

  starts
}

inline fn joined_start(bands: [Links], row: Size) -> Start {
  proved require have_start(bands, row) and bands.sum(band => band.to.size) <= 1 << 48
  claim result.link == links_before(bands, row) and result.strength == strengths_before(bands, row)

  var start = Start { link: 0, strength: 0 }
  for band in bands {
    own = band.starts[row]
    start = Start { link: start.link + own.link, strength: start.strength + own.strength }
  }

  start
}

// Writes the links of the rows from `first` up to `end`.
fn join_links(bands: [Links], first: Size, end: Size, edit to: [u32]) {
  proved require 0 <= first <= end and have_start(bands, end)
  proved require to.size == links_before(bands, end) - links_before(bands, first)
  claim every target in to {
    any band in bands { band.to.has(target) }
  }

  var done: Size = 0
  for row in first..end {
    invariant done == links_before(bands, row) - links_before(bands, first)
    invariant every target in to[..done] {
      any band in bands { band.to.has(target) }
    }

    proof sums_keep_order(bands, row + 1, end)
    proof sums_keep_order(bands, row, row + 1)
    done = join_runs(bands, row, false, done, edit to)
    done = join_runs(bands, row, true, done, edit to)
  }
}

// How many links of one kind a row has, in all of these bands.
spec fn run_sizes(bands: [Links], row: Int, is_repeated: Bool) -> Int {
  require have_start(bands, row + 1), row >= 0

  repeated = strengths_before(bands, row + 1) - strengths_before(bands, row)
  if is_repeated {
    repeated
  } else {
    links_before(bands, row + 1) - links_before(bands, row) - repeated
  }
}

proof fn run_sizes_grow(bands: [Links], done: Int, row: Int, is_repeated: Bool) {
  require have_start(bands, row + 1), row >= 0, 0 <= done <= bands.size

  claim run_sizes(bands[..done], row, is_repeated) <= run_sizes(bands, row, is_repeated)

  if done < bands.size {
    run_sizes_grow(bands[..bands.size - 1], done, row, is_repeated)
  }
}

// Writes one kind of a row's links from `start`, and returns where they end.
inline fn join_runs(
  bands: [Links],
  row: Size,
  is_repeated: Bool,
  start: Size,
  edit to: [u32],
) -> Size {
  proved require have_start(bands, row + 1)
    and start + run_sizes(bands, row, is_repeated) <= to.size
  claim result == start + run_sizes(bands, row, is_repeated) and start <= result <= to.size
  claim to[..start] == (old to)[..start]
  claim every target in to[start..result] {
    any band in bands { band.to.has(target) }
  }

  proof run_sizes_grow(bands, 0, row, is_repeated)
  var done = start
  for at, band in bands {
    invariant done == start + run_sizes(bands[..at], row, is_repeated) and start <= done <= to.size

    done = put(band.run(row, is_repeated), done, edit to)
  }

  done
}

fn join_strengths(bands: [Links], first: Size, end: Size, edit strengths: [F32]) {
  proved require 0 <= first <= end and have_start(bands, end)
  proved require strengths.size == strengths_before(bands, end) - strengths_before(bands, first)

  var done: Size = 0
  for row in first..end {
    spec start = strengths_before(bands, row) - strengths_before(bands, first)

    invariant done == start

    proof sums_keep_order(bands, row + 1, end)
    for at, band in bands {
      invariant done == start + run_sizes(bands[..at], row, true)

      proof run_sizes_grow(bands, at + 1, row, true)
      done = put(band.row(row).strengths, done, edit strengths)
    }
  }
}

inline fn put<T: Plain>(run: [T], start: Size, edit room: [T]) -> Size {
  room[start..start + run.size].copy_from(run)
  start + run.size
}

spec fn Links.links_of_kind(self, row: Int, is_repeated: Bool) -> [u32] {
  single_count = @targets(row).size - @repeat_count(row)
  if is_repeated { @targets(row)[single_count..] } else { @targets(row)[..single_count] }
}

// Returns a row's single links, or its repeated ones.
inline fn Links.run(self, at: Size, is_repeated: Bool) -> [u32] {
  proved require at < @count()
  claim result == @links_of_kind(at, is_repeated)

  row = @row(at)
  if is_repeated { row.repeats() } else { row.singles() }
}

// The links of one kind that the rows from `first` up to `end` have.
spec fn Links.runs(self, first: Int, end: Int, is_repeated: Bool) -> [u32] {
  require 0 <= first <= end <= @count()
  decreases end - first

  spec repeated = @starts[end].strength - @starts[first].strength
  claim result.size
    == if is_repeated { repeated } else { @starts[end].link - @starts[first].link - repeated }

  if first == end {
    []
  } else {
    @links_of_kind(first, is_repeated) + @runs(first + 1, end, is_repeated)
  }
}

fn Links.transposed_band(self, first: Int, end: Int, count: RowCount) -> Links {
  require 0 <= first <= end <= @count() <= 1 << 32
  proved require @are_below(count)
  claim result.count() == count and are_all_below(result.to, @count())
  claim result.to.size == @starts[end].link - @starts[first].link

  singles = @count_links(first, end, false, count)
  repeats = @count_links(first, end, true, count)
  starts = starts_of(singles, repeats)

  var to = List<u32>.filled(starts[count].link, 0)
  var next = List<Size>.filled_by(count, row => starts[row].link)
  @write_links(first, end, false, edit next, edit to)
  @write_links(first, end, true, edit next, edit to)

  var strengths = List<F32>.filled(starts[count].strength, 0)
  next = List.filled_by(count, row => starts[row].strength)
  @write_strengths(first, end, edit next, edit strengths)
  Links { starts, to, strengths }
}

// Returns how many links of one kind lead to each row of the other side.
inline fn Links.count_links(
  self,
  first: Size,
  end: Size,
  is_repeated: Bool,
  count: RowCount,
) -> List<Size> {
  proved require first <= end <= @count() and @are_below(count)
  spec all = @runs(first, end, is_repeated)
  claim result.size == count and result.sum() == all.size
  claim every row, number in result { number == all.count(target => target == row) }

  var counts = List<Size>.filled(count, 0)
  for at in first..end {
    invariant counts.size == count and are_counted(counts, @runs(at, end, is_repeated), all)

    run = @run(at, is_repeated)
    for i, target in run {
      invariant counts.size == count
        and are_counted(counts, run[i..] + @runs(at + 1, end, is_repeated), all)

      counts[target] += 1
    }
  }

  counts
}

// The counts are of all the links but the rest.
spec fn are_counted(counts: [Size], rest: [u32], all: [u32]) -> Bool {
  counts.sum() + rest.size == all.size and every row, number in counts {
    number + rest.count(target => target == row) == all.count(target => target == row)
  }
}

fn starts_of(singles: [Size], repeats: [Size]) -> List<Start> {
  require singles.size == repeats.size
  proved require singles.sum() + repeats.sum() <= 1 << 48
  claim result.size == singles.size + 1
  claim are_starts(result, singles.sum() + repeats.sum(), repeats.sum())
  claim every row in 0..singles.size {
    is_followed(result[row], result[row + 1], singles[row], repeats[row])
  }

  var starts: List<Start> = [Start { link: 0, strength: 0 }]
  starts.reserve_exact(singles.size)
  for row in 0..singles.size {
    invariant starts.size == row + 1

    Start { link, strength } = starts[row]
    starts.push(Start {
      link: link + singles[row] + repeats[row],
      strength: strength + repeats[row],
    })
  }

  starts
}

spec fn is_followed(start: Start, next: Start, singles: Int, repeats: Int) -> Bool {
  next.link == start.link + singles + repeats and next.strength == start.strength + repeats
}

// With the rest of the links written, each row's next place will be at its end.
spec fn will_end_at(next: [Size], rest: [u32], were: [Size], all: [u32]) -> Bool {
  next.size == were.size and every row, place in next {
    place + rest.count(target => target == row) == were[row] + all.count(target => target == row)
  }
}

spec fn have_room(next: [Size], all: [u32], size: Int) -> Bool {
  every row, place in next { place + all.count(target => target == row) <= size }
}

// Turns one kind of link around. `next` says where each row's next one goes.
inline fn Links.write_links(
  self,
  first: Size,
  end: Size,
  is_repeated: Bool,
  edit next: [Size],
  edit to: [u32],
) {
  proved require first <= end <= @count() <= 1 << 32 and @are_below(next.size)
  spec all = @runs(first, end, is_repeated)
  proved require have_room(next, all, to.size) and are_all_below(to, @count())
  claim will_end_at(next, [], old next, all) and are_all_below(to, @count())

  for at in first..end {
    invariant will_end_at(next, @runs(at, end, is_repeated), old next, all)
      and are_all_below(to, @count())

    run = @run(at, is_repeated)
    for i, target in run {
      invariant will_end_at(next, run[i..] + @runs(at + 1, end, is_repeated), old next, all)
        and are_all_below(to, @count())

      edit place = next[target]
      to[place] = u32(at)
      place += 1
    }
  }
}

inline fn Links.write_strengths(
  self,
  first: Size,
  end: Size,
  edit next: [Size],
  edit strengths: [F32],
) {
  proved require first <= end <= @count() and @are_below(next.size)
  spec all = @runs(first, end, true)
  proved require have_room(next, all, strengths.size)

  for at in first..end {
    invariant will_end_at(next, @runs(at, end, true), old next, all)

    row = @row(at)
    for i, target in row.repeats() {
      invariant will_end_at(next, row.repeats()[i..] + @runs(at + 1, end, true), old next, all)

      edit place = next[target]
      strengths[place] = row.strengths[i]
      place += 1
    }
  }
}
