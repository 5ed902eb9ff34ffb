// What training learned about the items, and how it's used to serve one person or many.

import ../choices { ItemId }
import ../history/numbering { Numbering }
import ../history/table
import ../numeric/lanes { Lanes, lane_count, zeros }
import ../numeric/links { Links, Row }
import ../numeric/profiles { Profiles }
import ../numeric/shelf
import ../numeric/solver { Solver }
import ../numeric/training { Boost }
import ./ranking { Ranker }
import ./reasons { Explainer, Reason }
import ./shortlist { Candidate, Count }
import ./stock { Listed, Stock }

// A score is near 1 for an item that people with this taste nearly all choose, and near 0 for one
// that they don't. It isn't a probability, and can be outside that range. The reasons are the past
// choices that added most to it, largest first.
pub data Suggestion { item: ItemId, score: F32, reasons: List<Reason> }

pub type Catalog {
  // The items that training saw, bestsellers first. An item's position is its row in the tables.
  numbering: Numbering,
  items: Profiles,
  lengths: List<F64>,
  everything: Stock,
  boost: Boost,
}

pub fn Catalog.new(take numbering: Numbering, take items: Profiles, boost: Boost) -> Catalog {
  lengths = List.filled_by(items.count, row => shelf.length(items.row(row)))
  var rows = List.filled_by(items.count, row => u32(row))
  rows.sort_by_int(row => -Int(F32(lengths[row]).ordered_bits()))
  Catalog { numbering, everything: Stock.of(items, lengths, rows), items, lengths, boost }
}

pub fn Catalog.size(self) -> Size { @items.count }

pub inline fn Catalog.item_at(self, row: Int) -> ItemId { ItemId(@numbering.ids[row]) }

pub inline fn Catalog.row_of(self, item: ItemId) -> u32? { @numbering.find(Int(item)) }

// Adds a row of links for a history. An item that training didn't see says nothing about anyone's
// taste, so it's left out.
pub fn Catalog.link(self, history: [ItemId], edit links: Links) {
  table.link(history, @numbering, edit links)
}

pub fn Catalog.item_profile(self, item: ItemId) -> List<F32>? { @items.numbers(try @row_of(item)) }

pub fn Catalog.user_profile(self, history: [ItemId]) -> List<F32> {
  var links = Links.new(), solving = Solver.new(@boost), profile = Profiles.zeros(1, @items.rank)
  @link(history, edit links)
  solving.solve(@items, links, 0, edit profile.row(0))
  profile.numbers(0)
}

// Serves one person.
pub fn Catalog.suggest(
  self,
  history: [ItemId],
  available: Set<ItemId>,
  count: Count,
  reason_count: Size,
) -> List<Suggestion> {
  var links = Links.new(), solving = Solver.new(@boost), profile = List.filled(@items.width, zeros)
  @link(history, edit links)
  solving.solve(@items, links, 0, edit profile)

  candidates = @best_for_one(profile, links, available, count)
  var list = blank_list(candidates.size, links.row(0), reason_count)
  var explainer = Explainer.new(reason_count)
  @write_list(candidates, links.row(0), solving, 0, edit explainer, edit list)
  list
}

// If much is available, only the items that could make the list are looked up.
fn Catalog.best_for_one(
  self,
  profile: [Lanes],
  links: Links,
  available: Set<ItemId>,
  count: Count,
) -> List<Candidate> {
  if available.size > @size() / 16 {
    var ranker = Ranker.new(@everything, 1, count)
    ranker.rank(
      @everything,
      :only(Listed { ids: @numbering.ids, available }),
      profile,
      1,
      links,
      0,
      count,
    )
    return ranker.lists[0]
  }

  rows = available.filter_map(item => @row_of(item)).into_filtered(row => not links.row(0).has(row))
  stock = Stock.of_unchosen(@items, @lengths, rows)
  var ranker = Ranker.new(stock, 1, count)
  ranker.rank(stock, :all, profile, 1, links, 0, count)
  ranker.lists[0]
}

// Shelves the available items by themselves, which pays if many people are to be served.
pub fn Catalog.stock(self, available: Set<ItemId>) -> Stock {
  Stock.of(@items, @lengths, @everything.shelf.rows.filter(row => available.has(@item_at(row))))
}

// Returns the rows of the available items, bestsellers first.
pub fn Catalog.available_rows(self, available: Set<ItemId>) -> List<u32> {
  List.filled_by(@size(), row => u32(row)).into_filtered(row => available.has(@item_at(row)))
}

// Returns how many of so many people should be given to `rank_each` at a time.
pub fn group_size(people: Size) -> Size { (people / 16).clamp(16, 1024) }

// Calls `found` with each person's position, their best candidates, and the solver and lane that
// have their equations. People with like numbers of links are solved for together.
pub inline fn Catalog.rank_each(
  self,
  group: [Row],
  stock: Stock,
  count: Count,
  found: fn(Size, [Candidate], Solver, Size),
) {
  var order = List<Size>.filled_by(group.size, at => at)
  order.sort_by_int(at => group[at].to.size)
  links = Links.of_rows(order.map(at => group[at]))
  var solving = Solver.new(@boost), ranker = Ranker.new(stock, lane_count, count)
  var profiles = List.filled(lane_count * @items.width, zeros), first: Size = 0
  while first < links.count() {
    people = solver.batch_size(@items, links, first, links.count())
    edit batch = profiles[..people * @items.width]
    solving.solve(@items, links, first, edit batch)
    ranker.rank(stock, :all, batch, people, links, first, count)
    for lane in 0..people {
      found(order[first + lane], ranker.lists[lane], solving, lane)
    }

    first += people
  }
}

// Returns a list with room for `size` suggestions and the usual number of reasons.
pub fn blank_list(size: Size, links: Row, reason_count: Size) -> List<Suggestion> {
  room = min(min(reason_count, reasons.usual_limit), links.to.size)
  List.filled_by(size, _ => {
    var blank = Suggestion { item: ItemId(0), score: 0, reasons: [] }
    blank.reasons.reserve_exact(room)
    blank
  })
}

// Fills in a blank list with the candidates of the person in the solver's `lane`, and their
// reasons.
pub fn Catalog.write_list(
  self,
  candidates: [Candidate],
  links: Row,
  solving: Solver,
  lane: Size,
  edit explainer: Explainer,
  edit list: List<Suggestion>,
) {
  require candidates.size <= list.size

  list.truncate(candidates.size)
  for start in 0..candidates.size by lane_count {
    group = candidates[start..].first_items(lane_count)
    explainer.split(@items, solving, lane, links, group)
    for k, candidate in group {
      edit suggestion = list[start + k]
      suggestion.item = @item_at(candidate.row)
      suggestion.score = candidate.score
      explainer.add_reasons(k, links, row => @item_at(row), edit suggestion.reasons)
    }
  }
}
