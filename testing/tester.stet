// Makes both kinds of list for each user who has held-back choices, and counts what they find.

import sorted/numbers
import ../choices { ItemId, UserId, chosen_by }
import ../history/histories { Histories }
import ../numeric/links { Links, Row, is_rising }
import ../serving/lineup { Lineup }
import ../serving/linking { PastLinks }
import ../serving/model { Model }
import ../serving/shortlist { Candidate, is_pick }
import ../serving/stock { Stock }
import ./splitting { Split }

pub type Tester {
  pub readonly model: read Model,
  split: read Split,
  stock: Stock,
  bestsellers: List<u32>,
  available: read Set<ItemId>,
  count: Size,
}
  claim @model.trained_on.are_of(@split.training)
  claim @model.catalog.is_stock(@stock, @available)
  claim is_rising(@bestsellers)
  claim every row: u32 {
    @bestsellers.has(row) == @model.catalog.is_available(row, @available)
  }

// Its lists are held to this split's training part, this stock and this size.
pub spec fn Tester.is_for(self, split: Split, available: Set<ItemId>, count: Int) -> Bool {
  @split.training == split.training and identical(@available, available) and @count == count
}

pub fn Tester.new(model: Model, split: Split, available: Set<ItemId>, count: Size) -> Tester {
  proved require model.trained_on.are_of(split.training)
  claim identical(result.model, model) and result.is_for(split, available, count)

  Tester {
    model,
    split,
    stock: model.catalog.stock(available),
    bestsellers: model.catalog.available_rows(available),
    available,
    count,
  }
}

// The item in this row of the catalog is available, and the user didn't choose it in training.
spec fn Tester.may_offer(self, row: u32, user: UserId) -> Bool {
  @model.catalog.numbering.ids.get(row) is some(id)
    and @available.has(ItemId(id))
    and not chosen_by(@split.training, user).has(ItemId(id))
}

spec fn Tester.is_fair_and_full(self, list: [u32], user: UserId) -> Bool {
  list.all_distinct(row => row)
    and (every row in list { @may_offer(row, user) })
    and list.size <= @count
    and (list.size == @count or every row: u32 {
      if @may_offer(row, user) { list.has(row) }
    })
}

// Tests a group of people, who are numbered from `first` in `held_back`, and had these links in
// training.
pub fn Tester.run(
  self,
  people: [UserId],
  rows: [Row],
  held_back: Histories,
  first: Size,
  edit results: Results,
) {
  require first + people.size <= held_back.count(), rows.size == people.size
  proved require every at, row in rows { @model.is_row_of(row, people[at]) }

  var tested = List<UserId>(), known = List<Row>(), wanted = Links.new(), items = List<Int>()
  for at, user in people {
    invariant known.size == tested.size and wanted.count() == known.size and known.size <= at
    invariant every i, row in known { @model.is_row_of(row, tested[i]) }

    held_back.prefetch(first + at, held_back.count(), number => number)
    items.clear()
    for item in held_back.at(first + at) {
      if @available.has(item) { items.push(Int(item)) }
    }

    if items.is_empty() { continue }
    numbers.sort_ints(edit items)
    items.dedup()
    results.users += 1
    for _ in items { results.choices += 1 }
    tested.push(user)
    known.push(rows[at])
    wanted.add_choices(items.filter_map(item => @model.catalog.row_of(ItemId(item))))
  }

  if @count == 0 { return }
  linked = known.map(row => PastLinks.of(row))
  var line = Lineup.new(@model.catalog, @stock, linked, @count), list = List<u32>()
  for turn in 0..known.size {
    invariant line.is_of(linked) and line.is_next(turn)

    (at, lane) = (line.order[turn], line.lane_for(turn))
    @list_candidates(line.picker.lists[lane], known[at], tested[at], edit list)
    results.personal.add_list(list, wanted.row(at), self, tested[at])
    @list_bestsellers(known[at], tested[at], edit list)
    results.bestsellers.add_list(list, wanted.row(at), self, tested[at])
  }
}

inline fn Tester.list_candidates(
  self,
  candidates: [Candidate],
  _links: Row,
  _user: UserId,
  edit list: List<u32>,
) {
  proved require @model.is_row_of(_links, _user)
  proved require is_pick(candidates, @stock.pool(:all, _links.to), @count)
  claim @is_fair_and_full(list, _user)

  list.clear()
  for candidate in candidates { list.push(candidate.row) }
  prove list == candidates.map(each => each.row)
  prove every row: u32 {
    @stock.pool(:all, _links.to).has(row) == @may_offer(row, _user)
  }
}

inline fn Tester.list_bestsellers(self, links: Row, _user: UserId, edit list: List<u32>) {
  proved require @model.is_row_of(links, _user)
  claim @is_fair_and_full(list, _user)

  // No better seller is passed over.
  claim every listed in list {
    every row: u32 {
      if row < listed and @may_offer(row, _user) { list.has(row) }
    }
  }

  prove every row: u32 {
    @may_offer(row, _user) == (@bestsellers.has(row) and not links.to.has(row))
  }

  list.clear()
  for at, row in @bestsellers {
    invariant every each: u32 {
      list.has(each) == (@bestsellers[..at].has(each) and not links.to.has(each))
    }

    if list.size == @count { break }
    if not links.has(row) { list.push(row) }
  }
}

// What one kind of list has found. `offered` has a flag for each row of the catalog, once a list
// has been added.
pub data Findings { hits: Int = 0, users_with_hit: Int = 0, offered: List<Bool> = [] }

pub data Results {
  users: Int = 0,
  choices: Int = 0,
  personal: Findings = Findings {},
  bestsellers: Findings = Findings {},
}

fn Findings.add_list(edit self, list: [u32], wanted: Row, tester: Tester, _user: UserId) {
  // Every list that's counted, of either kind, is one that could really be offered.
  proved require tester.is_fair_and_full(list, _user)

  @offered.grow_to(tester.model.catalog.size(), false)
  hits_before = @hits
  for row in list {
    @offered[row] = true
    if wanted.has(row) { @hits += 1 }
  }

  if @hits > hits_before { @users_with_hit += 1 }
}
