// Measures whether the suggestions beat simply recommending bestsellers.

import parallel
import unicode
import sorted/numbers
import ../choices { ItemId, UserId, chosen_by }
import ../history/histories { Histories }
import ../numeric/links { Links, Row, is_rising }
import ../numeric/training { Settings }
import ../serving/lineup { Lineup }
import ../serving/model { Model }
import ../serving/shortlist { Candidate, is_pick }
import ../serving/stock { Stock }
import ./splitting { Split }

// How well one kind of list foresaw the held-back choices.
pub data Accuracy {
  // How many held-back choices were on their user's list, and what share of them that is.
  hits: Int,
  recall: F64,

  // The share of users whose list had at least one.
  hit_rate: F64,

  // How many different items were on anyone's list.
  items_offered: Int,
}

// `users` and `choices` count what was tested on. A repeated choice counts once.
pub data Comparison { users: Int, choices: Int, personal: Accuracy, bestsellers: Accuracy }

pub Comparison is Shown {
  fn text(self) -> Text {
    heading: List<Text> = ["", "choices found", "users with a hit", "items offered"]
    rows = [heading, @personal.cells("personal"), @bestsellers.cells("bestsellers")]
    "Held back: {@choices.with_noun("choice", "choices")} by {@users.with_noun("user", "users")}\n"
      + unicode.format_table(rows, [:left, :right, :right, :right]).trim_end()
  }
}

fn Accuracy.cells(self, name: Str) -> List<Text> {
  [name, percent(@recall), percent(@hit_rate), @items_offered.with_commas()]
}

fn percent(share: F64) -> Text { "{(100 * share).to_fixed(1)}%" }

pub data NothingToTest {}

pub NothingToTest is Shown {
  fn text(self) -> Text { "no held-back choice is of an available item" }
}

// A held-back choice of an unavailable item isn't counted, since neither list may have it. One of
// an item that training never saw is a miss for both.
pub fn compare(
  split: Split,
  available: Set<ItemId>,
  count: Size,
  settings: Settings,
) -> Comparison {
  // The model is trained on the training part alone. It has no way to be told more afterward.
  claim before model.learn(choices, _) { choices == split.training }
  claim Model.of.calls.size <= 1

  if not split.held_back.any(choice => available.has(choice.item)) { fail NothingToTest {} }

  (users, learned) = model.learn(split.training, settings)
  held_back = Histories.of(split.held_back)
  trial = Trial {
    model: learned,
    split,
    stock: learned.catalog.stock(available),
    bestsellers: learned.catalog.available_rows(available),
    available,
    count,
  }

  size = lineup.group_size(held_back.count())
  group_count = held_back.count().ceil_div(size)
  results = parallel.fold(
    group_count,
    min(group_count, 64),
    Results.new(learned.catalog.size()),
    (edit results, group) => {
      people = held_back.users.ids.chunk_up_to(group, size).map(id => UserId(id))
      trial.run(people, learned.links_of(people, users), held_back, group * size, edit results)
    },
    (edit results, take later) => results.add(later),
  )

  Comparison {
    users: results.users,
    choices: results.choices,
    personal: results.accuracy(results.personal),
    bestsellers: results.accuracy(results.bestsellers),
  }
}

type Trial {
  model: read Model,
  split: read Split,
  stock: Stock,
  bestsellers: List<u32>,
  available: read Set<ItemId>,
  count: Size,
}
  claim @model.trained_on.are_of(@split.training)
  claim @model.catalog.is_stock(@stock, @available)
  claim is_rising(@bestsellers)
  claim every row: u32 {
    @bestsellers.has(row) == @model.catalog.is_available(row, @available)
  }

// The item in this row of the catalog is available, and the user didn't choose it in training.
spec fn Trial.may_offer(self, row: u32, user: UserId) -> Bool {
  @model.catalog.numbering.ids.get(row) is some(id)
    and @available.has(ItemId(id))
    and not chosen_by(@split.training, user).has(ItemId(id))
}

spec fn Trial.is_fair_and_full(self, list: [u32], user: UserId) -> Bool {
  list.all_distinct(row => row)
    and (every row in list { @may_offer(row, user) })
    and list.size <= @count
    and (list.size == @count or every row: u32 {
      if @may_offer(row, user) { list.has(row) }
    })
}

// Tests a group of people, who are numbered from `first` in `held_back`, and had these links in
// training.
fn Trial.run(
  self,
  people: [UserId],
  rows: [Row],
  held_back: Histories,
  first: Size,
  edit results: Results,
) {
  require first + people.size <= held_back.count()
  proved require rows.size == people.size
    and every at, row in rows { @model.is_row_of(row, people[at]) }

  var tested = List<UserId>(), known = List<Row>(), wanted = Links.new(), items = List<Int>()
  for at, user in people {
    invariant known.size == tested.size
      and every i, row in known { @model.is_row_of(row, tested[i]) }

    held_back.prefetch(first + at, held_back.count(), number => number)
    items.clear()
    for item in held_back.at(first + at) {
      if @available.has(item) { items.push(Int(item)) }
    }

    if items.is_empty() { continue }
    numbers.sort_ints(edit items)
    items.dedup()
    results.users += 1
    results.choices += items.size
    tested.push(user)
    known.push(rows[at])
    wanted.add_choices(items.filter_map(item => @model.catalog.row_of(ItemId(item))))
  }

  if @count == 0 { return }
  var line = Lineup.new(@model.catalog, @stock, known, @count), list = List<u32>()
  for turn in 0..known.size {
    invariant line.is_of(known) and line.is_next(turn)

    (at, lane) = (line.order[turn], line.lane_for(turn))
    @list_candidates(line.ranker.lists[lane], known[at], tested[at], edit list)
    results.personal.add_list(list, wanted.row(at), self, tested[at])
    @list_bestsellers(known[at], tested[at], edit list)
    results.bestsellers.add_list(list, wanted.row(at), self, tested[at])
  }
}

inline fn Trial.list_candidates(
  self,
  candidates: [Candidate],
  _links: Row,
  _user: UserId,
  edit list: List<u32>,
) {
  proved require @model.is_row_of(_links, _user)
  proved require is_pick(candidates, @stock.pool(:all, _links.to), @count)
  claim @is_fair_and_full(list, _user)

  list.clear()
  for candidate in candidates { list.push(candidate.row) }
  prove list == candidates.map(each => each.row)
  prove every row: u32 {
    @stock.pool(:all, _links.to).has(row) == @may_offer(row, _user)
  }
}

inline fn Trial.list_bestsellers(self, links: Row, _user: UserId, edit list: List<u32>) {
  proved require @model.is_row_of(links, _user)
  claim @is_fair_and_full(list, _user)

  // No better seller is passed over.
  claim every listed in list {
    every row: u32 {
      if row < listed and @may_offer(row, _user) { list.has(row) }
    }
  }

  prove every row: u32 {
    @may_offer(row, _user) == (@bestsellers.has(row) and not links.to.has(row))
  }

  list.clear()
  for at, row in @bestsellers {
    invariant list.size <= @count and is_rising(list)
    invariant every each: u32 {
      list.has(each) == (@bestsellers[..at].has(each) and not links.to.has(each))
    }

    if list.size == @count { break }
    if not links.has(row) { list.push(row) }
  }
}

// What one kind of list has found. `offered` has a flag for each row of the catalog.
type Tally { hits: Int = 0, users_with_hit: Int = 0, offered: List<Bool> }

fn Tally.add_list(edit self, list: [u32], wanted: Row, _trial: Trial, _user: UserId) {
  // Every list that's counted, of either kind, is one that could really be offered.
  proved require _trial.is_fair_and_full(list, _user)

  found = list.count(row => wanted.has(row))
  @hits += found
  @users_with_hit += Int(found > 0)
  for row in list { @offered[row] = true }
}

fn Tally.add(edit self, other: Tally) {
  @hits += other.hits
  @users_with_hit += other.users_with_hit
  for row, edit is_offered in @offered { is_offered = is_offered | other.offered[row] }
}

type Results { users: Int = 0, choices: Int = 0, personal: Tally, bestsellers: Tally }

fn Results.new(item_count: Size) -> Results {
  empty = Tally { offered: List.filled(item_count, false) }
  Results { personal: empty, bestsellers: empty }
}

fn Results.add(edit self, other: Results) {
  @users += other.users
  @choices += other.choices
  @personal.add(other.personal)
  @bestsellers.add(other.bestsellers)
}

fn Results.accuracy(self, tally: Tally) -> Accuracy {
  Accuracy {
    hits: tally.hits,
    recall: F64(tally.hits) / F64(@choices),
    hit_rate: F64(tally.users_with_hit) / F64(@users),
    items_offered: tally.offered.count(is_offered => is_offered),
  }
}
