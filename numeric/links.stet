// A sparse table of who chose what, seen from one side. Its rows are users and it links them to
// items, or the other way around.

// A chosen pair counts `1 + weight` times as much as a pair that wasn't chosen.
pub data Link { to: u32, weight: F32 }

// Returns one link for each different number in `chosen`, in rising order. A link's weight is
// `boost` for one choice, and grows with the logarithm of the number of repeats.
pub fn links_to(take chosen: List<u32>, boost: F32) -> List<Link> {
  chosen.sort()
  chosen.chunks_by(to => to).map(repeats => {
    weight = if repeats.size == 1 { boost } else { boost * F32(1 + repeats.size).log2() }
    Link { to: repeats[0], weight }
  })
}

// Row i's links are `links[starts[i]..starts[i + 1]]`.
pub type Links { starts: List<Size>, links: List<Link> } where starts.size >= 1

pub fn Links.of(rows: [List<Link>]) -> Links {
  var starts: List<Size> = [0], links = List<Link>()
  links.reserve(rows.sum(row => row.size))
  for row in rows {
    links.extend(row)
    starts.push(links.size)
  }

  Links { starts, links }
}

pub fn Links.count(self) -> Size { @starts.size - 1 }

pub fn Links.row(self, row: Int) -> [Link] { @links[@starts[row]..@starts[row + 1]] }

// Returns the same links as seen from the other side, which has `count` rows.
pub fn Links.transposed(self, count: Size) -> Links {
  var starts = List<Size>.filled(count + 1, 0)
  for link in @links { starts[Int(link.to) + 1] += 1 }
  for row in 0..count { starts[row + 1] += starts[row] }

  var next = copy starts, links = List.filled(@links.size, Link { to: 0, weight: 0 })
  for row in 0..@count() {
    for link in @row(row) {
      links[next[link.to]] = Link { to: u32(row), weight: link.weight }
      next[link.to] += 1
    }
  }

  Links { starts, links }
}
