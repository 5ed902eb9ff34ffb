// What training learned about the items, and how it's used to serve one person or many.

import ../choices { ItemId }
import ../history/numbering { Numbering }
import ../history/orders
import ../history/table
import ../numeric/lanes { Lanes, lane_count, zeros }
import ../numeric/links { Links, Row }
import ../numeric/profiles { Profiles }
import ../numeric/solver { Solver }
import ../numeric/settings { Boost }
import ./linking { PastLinks }
import ./pasts { Past }
import ./picking { Picker }
import ./reasons { Explainer, Reason, are_linked }
import ./rules { is_right }
import ./shortlist { Candidate, Count, is_pick }
import ./stock { Availability, Listed, Stock }

// A score is near 1 for an item that people with this taste nearly all choose, and near 0 for one
// that they don't. It isn't a probability, and can be outside that range. One that would be nearer
// to zero than 0.000001 is 0. The reasons are the past choices that added most to it, largest
// first.
pub data Suggestion { item: ItemId, score: F32, reasons: List<Reason> }

pub type Catalog {
  // The items that training saw, bestsellers first. An item's position is its row in the tables.
  pub readonly numbering: Numbering,
  pub readonly items: Profiles,
  lengths: List<F64>,
  everything: Stock,
  pub readonly boost: Boost,
} where items.count == numbering.ids.size, lengths.size == items.count
  claim @everything.is_of(@items)
    and has_rows(@everything, @items.count)
    and @everything.can_leave_out_any()

spec fn has_rows(stock: Stock, count: Int) -> Bool {
  stock.size() == count and every row: u32 { stock.shelf.rows.has(row) == (row < count) }
}

pub spec fn Catalog.ranking(self) -> [ItemId] { @numbering.ids.map(id => ItemId(id)) }

pub spec fn Catalog.is_available(self, row: Int, available: Set<ItemId>) -> Bool {
  @numbering.ids.get(row) is some(id) and available.has(ItemId(id))
}

// The stock has just the available items.
pub spec fn Catalog.is_stock(self, stock: Stock, available: Set<ItemId>) -> Bool {
  stock.is_of(@items)
    and stock.can_leave_out_any()
    and every row: u32 { stock.shelf.rows.has(row) == @is_available(row, available) }
}

// The rows that may be offered to someone who has these links.
pub spec fn Catalog.pool(self, available: Set<ItemId>, to: [u32]) -> [u32] {
  opaque

  claim every row: u32 {
    result.has(row) == (@is_available(row, available) and not to.has(row))
  }

  @everything.shelf.rows.filter(row => @is_available(row, available) and not to.has(row))
}

// The suggestions have these candidates' items and scores.
pub spec fn Catalog.are_made_of(self, list: [Suggestion], candidates: [Candidate]) -> Bool {
  list.size == candidates.size and every at, each in list {
    @numbering.ids.get(candidates[at].row) == Int(each.item)
      and identical(each.score, candidates[at].score)
  }
}

// Every suggestion's reasons come from these links.
pub spec fn Catalog.are_explained_by(self, list: [Suggestion], to: [u32]) -> Bool {
  every each in list { are_linked(each.reasons, to, @numbering.ids) }
}

pub proof fn a_pick_is_right(
  catalog: Catalog,
  list: [Suggestion],
  candidates: [Candidate],
  linked: PastLinks,
  count: Int,
  available: Set<ItemId>,
  past: Past,
) {
  require linked.are_of(past, catalog.numbering.ids)
  require is_pick(candidates, catalog.pool(available, linked.history.to), count)
  require catalog.are_made_of(list, candidates), catalog.are_explained_by(list, linked.counted.to)

  claim is_right(list, count, available, past, catalog.ranking())

  (ranking, pool) = (catalog.ranking(), catalog.pool(available, linked.history.to))

  // A row is its item's place among the bestsellers, so rows and items break ties alike.
  prove every at, each in list { rules.place_of(each.item, ranking) == candidates[at].row }

  // The pool has every item that's left, so a list that has used it up is full.
  prove every row, item in ranking {
    if available.has(item) and not past.history.has(item) { pool.has(u32(row)) }
  }
}

pub fn Catalog.new(take numbering: Numbering, take items: Profiles, boost: Boost) -> Catalog {
  require items.count == numbering.ids.size

  claim result.numbering.ids == numbering.ids and identical(result.boost, boost)

  lengths = List.filled_by(items.count, row => profiles.length(items.row(row)))
  rows = orders.by_key(lengths.map(length => -Int(F32(length).ordered_bits())))
  Catalog { numbering, everything: Stock.of(items, lengths, rows), items, lengths, boost }
}

pub fn Catalog.size(self) -> Size { @items.count }

pub inline fn Catalog.item_at(self, row: Int) -> ItemId {
  proved require 0 <= row < @size()

  ItemId(@numbering.ids[row])
}

pub inline fn Catalog.row_of(self, item: ItemId) -> u32? { @numbering.find(Int(item)) }

pub fn Catalog.item_profile(self, item: ItemId) -> List<F32>? { @items.numbers(try @row_of(item)) }

pub fn Catalog.user_profile(self, counted: [ItemId]) -> List<F32> {
  var links = Links.new()
  var solving = Solver.for_serving(@boost)
  var profile = Profiles.zeros(1, @items.rank)
  table.link(counted, @numbering, edit links)
  solving.solve(@items, links, 0, 1, edit profile.row(0))
  profile.numbers(0)
}

// Serves one person.
pub fn Catalog.suggest(
  self,
  past: Past,
  available: Set<ItemId>,
  count: Count,
  reason_count: Size,
) -> List<Suggestion> {
  claim is_right(result, count, available, past, @ranking())

  var links = Links.new()
  var solving = Solver.for_serving(@boost)
  var profile = List.filled(@items.width, zeros)
  rows = linking.add_past(past, @numbering, edit links)
  solving.solve(@items, links, rows.counted, 1, edit profile)

  linked = rows.read_from(links)
  candidates = @best_for_one(profile, linked.history, available, count)
  var list = blank_list(candidates.size, linked.counted, reason_count)
  var explainer = Explainer.new(reason_count)
  @write_list(candidates, linked.counted, solving, 0, edit explainer, edit list)
  proof a_pick_is_right(self, list, candidates, linked, count, available, past)
  list
}

// If much is available, only the items that could make the list are looked up.
fn Catalog.best_for_one(
  self,
  profile: [Lanes],
  history: Row,
  available: Set<ItemId>,
  count: Count,
) -> List<Candidate> {
  require profile.size == @items.width
  proved require history.is_ordered() and history.is_below(@size())
  claim is_pick(result, @pool(available, history.to), count)

  if available.size > @size() / 16 {
    listed = Listed { ids: @numbering.ids, available }
    return pick_for_one(@everything, :only(listed), profile, history, count)
  }

  stock = Stock.of_unchosen(@items, @lengths, @unchosen_rows(available, history))
  pick_for_one(stock, :all, profile, history, count)
}

fn pick_for_one(
  stock: Stock,
  availability: Availability,
  profile: [Lanes],
  history: Row,
  count: Count,
) -> List<Candidate> {
  require profile.size == stock.shelf.width
  proved require stock.can_leave_out(history.to)
  claim is_pick(result, stock.pool(availability, history.to), count)

  var picker = Picker.new(stock, 1, count)
  picker.pick(stock, availability, profile, [history], count)
  picker.lists[0]
}

// Takes time for what's available, and none for the rest of the catalog.
fn Catalog.unchosen_rows(self, available: Set<ItemId>, history: Row) -> List<u32> {
  proved require history.is_ordered()
  claim result.all_distinct(row => row)
  claim every row: u32 {
    result.has(row) == (@is_available(row, available) and not history.to.has(row))
  }

  var rows = List<u32>()
  for item in available {
    invariant every row: u32 {
      rows.has(row)
        == (@is_available(row, available)
          and not history.to.has(row)
          and not _rest.has(ItemId(@numbering.ids[row])))
    }

    if @row_of(item) is some(row) and not history.has(row) { rows.push(row) }
  }

  // If the better sellers came last, then among scores of 0 each would push another off the list.
  if rows.size > 1 and rows[0] > rows[rows.size - 1] { rows.reverse() }
  rows
}

// Shelves the available items by themselves, which pays if many people are to be served.
pub fn Catalog.stock(self, available: Set<ItemId>) -> Stock {
  claim @is_stock(result, available)

  availability: Availability = :only(Listed { ids: @numbering.ids, available })
  Stock.of(@items, @lengths, @everything.shelf.rows.filter(row => availability.allows(row)))
}

// Returns the rows of the available items, bestsellers first.
pub fn Catalog.available_rows(self, available: Set<ItemId>) -> List<u32> {
  claim links.is_rising(result)
  claim every row: u32 { result.has(row) == @is_available(row, available) }

  var rows = List<u32>()
  for at, id in @numbering.ids {
    invariant every row: u32 {
      rows.has(row) == (row < at and @is_available(row, available))
    }

    if available.has(ItemId(id)) { rows.push(u32(at)) }
  }

  rows
}

// Returns a list with room for `size` suggestions and the usual number of reasons.
pub fn blank_list(size: Size, counted: Row, reason_count: Size) -> List<Suggestion> {
  room = min(min(reason_count, reasons.usual_limit), counted.to.size)
  List.filled_by(size, _ => {
    var blank = Suggestion { item: ItemId(0), score: 0, reasons: [] }
    blank.reasons.reserve_exact(room)
    blank
  })
}

// Fills in a blank list with the candidates of the person in the solver's `lane`, and their
// reasons.
pub fn Catalog.write_list(
  self,
  candidates: [Candidate],
  counted: Row,
  solving: Solver,
  lane: Size,
  edit explainer: Explainer,
  edit list: List<Suggestion>,
) {
  require lane < lane_count
  proved require solving.has_room(@items, counted.to.size) and counted.is_below(@size())
  proved require every candidate in candidates { candidate.row < @size() }

  claim @are_made_of(list, candidates) and @are_explained_by(list, counted.to)

  list.truncate(candidates.size)
  list.grow_to(candidates.size, Suggestion { item: ItemId(0), score: 0, reasons: [] })
  for at, candidate in candidates {
    if at % lane_count == 0 {
      explainer.split(@items, solving, lane, counted, candidates[at..].first_items(lane_count))
    }

    edit suggestion = list[at]
    suggestion.item = @item_at(candidate.row)
    suggestion.score = candidate.score
    explainer.write_reasons(at % lane_count, counted, @numbering.ids, edit suggestion.reasons)
  }
}
