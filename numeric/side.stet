// The users or the items, as training solves for them.

import ../history/buckets { are_bounds }
import ./links { Links }

// One side's links, and the bounds of the parts in which its rows are shared among the cores.
pub type Side { pub readonly links: read Links, pub readonly parts: List<Size> }
  claim are_bounds(@parts, @parts.size - 1, @links.count())

// With the usual work, a part takes about a third of a millisecond.
pub fn Side.of(table: Links, part_work: Size = 32_768) -> Side {
  claim identical(result.links, table)

  Side { links: table, parts: links.cut_rows(table.works(8), part_work) }
}

// Each side's links lead to the other's rows.
pub spec fn are_facing(users: Side, items: Side) -> Bool {
  users.links.are_below(items.links.count()) and items.links.are_below(users.links.count())
}
