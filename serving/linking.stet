// Turns a person's two lists of choices into links to the catalog's rows.

import ../history/numbering { Numbering }
import ../history/table { are_links_of }
import ../numeric/links { Links, Row }
import ./pasts { Past }

pub data PastLinks { history: Row, counted: Row }

// The links of someone who has disregarded nothing.
pub inline fn PastLinks.of(history: Row) -> PastLinks { PastLinks { history, counted: history } }

// `ids` has each row's item.
pub spec fn PastLinks.are_of(self, past: Past, ids: [Int]) -> Bool {
  are_links_of(@history.to, past.history, ids) and are_links_of(@counted.to, past.counted, ids)
}

// Which rows of a table have a person's links. One row serves for both if the lists are the same.
pub data PastRows { history: Size, counted: Size }

pub spec fn PastRows.are_of(self, past: Past, links: Links, ids: [Int]) -> Bool {
  @history < links.count()
    and @counted < links.count()
    and are_links_of(links.targets(@history), past.history, ids)
    and are_links_of(links.targets(@counted), past.counted, ids)
}

pub inline fn PastRows.read_from(self, links: Links) -> PastLinks {
  proved require @history < links.count() and @counted < links.count()

  PastLinks { history: links.row(@history), counted: links.row(@counted) }
}

// Adds a person's links to a table, and returns where they are.
pub fn add_past(past: Past, items: Numbering, edit links: Links) -> PastRows {
  spec count = (old links).count()
  claim result.are_of(past, links, items.ids) and links.count() > count
  claim every row in 0..count { links.targets(row) == (old links).targets(row) }
  claim if (old links).are_ordered() { links.are_ordered() }
  claim if (old links).are_below(items.ids.size) { links.are_below(items.ids.size) }

  counted = links.count()
  table.link(past.counted, items, edit links)
  if past.history == past.counted { return PastRows { history: counted, counted } }

  history = links.count()
  table.link(past.history, items, edit links)
  PastRows { history, counted }
}
