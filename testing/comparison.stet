// Measures whether the suggestions beat simply recommending bestsellers.

import parallel
import unicode
import sorted/numbers
import ../choices { ItemId, UserId }
import ../history/histories { Histories }
import ../numeric/links { Links, Row }
import ../numeric/training { Settings }
import ../serving/catalog { Catalog }
import ../serving/lineup { Lineup }
import ../serving/model { Model }
import ../serving/stock { Stock }
import ./splitting { Split }

// How well one kind of list foresaw the held-back choices.
pub data Accuracy {
  // How many held-back choices were on their user's list, and what share of them that is.
  hits: Int,
  recall: F64,

  // The share of users whose list had at least one.
  hit_rate: F64,

  // How many different items were on anyone's list.
  items_offered: Int,
}

// `users` and `choices` count what was tested on. A repeated choice counts once.
pub data Comparison { users: Int, choices: Int, personal: Accuracy, bestsellers: Accuracy }

pub Comparison is Shown {
  fn text(self) -> Text {
    heading: List<Text> = ["", "choices found", "users with a hit", "items offered"]
    rows = [heading, @personal.cells("personal"), @bestsellers.cells("bestsellers")]
    "Held back: {@choices.with_noun("choice", "choices")} by {@users.with_noun("user", "users")}\n"
      + unicode.format_table(rows, [:left, :right, :right, :right]).trim_end()
  }
}

fn Accuracy.cells(self, name: Str) -> List<Text> {
  [name, percent(@recall), percent(@hit_rate), @items_offered.with_commas()]
}

fn percent(share: F64) -> Text { "{(100 * share).to_fixed(1)}%" }

pub data NothingToTest {}

pub NothingToTest is Shown {
  fn text(self) -> Text { "no held-back choice is of an available item" }
}

// A held-back choice of an unavailable item isn't counted, since neither list may have it. One of
// an item that training never saw is a miss for both.
pub fn compare(
  split: Split,
  available: Set<ItemId>,
  count: Size,
  settings: Settings,
) -> Comparison {
  // The model is trained on the training part alone. It has no way to be told more afterward.
  claim before model.learn(choices, _) { choices == split.training }
  claim Model.of.calls.size <= 1

  if not split.held_back.any(choice => available.has(choice.item)) { fail NothingToTest {} }

  (users, learned) = model.learn(split.training, settings)
  held_back = Histories.of(split.held_back)
  trial = Trial {
    catalog: learned.catalog,
    stock: learned.catalog.stock(available),
    bestsellers: learned.catalog.available_rows(available),
    available,
    count,
  }

  size = lineup.group_size(held_back.count())
  group_count = held_back.count().ceil_div(size)
  results = parallel.fold(
    group_count,
    min(group_count, 64),
    Results.new(learned.catalog.size()),
    (edit results, group) => {
      ids = held_back.users.ids.chunk_up_to(group, size)
      people = learned.links_of(ids.map(id => UserId(id)), users)
      trial.run(people, held_back, group * size, edit results)
    },
    (edit results, take later) => results.add(later),
  )

  Comparison {
    users: results.users,
    choices: results.choices,
    personal: results.accuracy(results.personal),
    bestsellers: results.accuracy(results.bestsellers),
  }
}

type Trial {
  catalog: read Catalog,
  stock: Stock,
  bestsellers: List<u32>,
  available: read Set<ItemId>,
  count: Size,
}
  claim @catalog.is_stock(@stock, @available)

// Tests a group of people, who are numbered from `first` in `held_back`.
fn Trial.run(self, people: [Row], held_back: Histories, first: Int, edit results: Results) {
  var tested = List<Row>(), wanted = Links.new(), items = List<Int>(), list = List<u32>()
  for at, person in people {
    held_back.prefetch(first + at, held_back.count(), number => number)
    items.clear()
    for item in held_back.at(first + at) {
      if @available.has(item) { items.push(Int(item)) }
    }

    if items.is_empty() { continue }
    numbers.sort_ints(edit items)
    items.dedup()
    results.users += 1
    results.choices += items.size
    tested.push(person)
    wanted.add_choices(items.filter_map(item => @catalog.row_of(ItemId(item))))
  }

  if @count == 0 { return }
  var line = Lineup.new(@catalog, @stock, tested, @count)
  for turn in 0..tested.size {
    invariant line.is_of(tested) and line.is_next(turn)

    (at, lane) = (line.order[turn], line.lane_for(turn))
    list.clear()
    for candidate in line.ranker.lists[lane] { list.push(candidate.row) }
    results.personal.add_list(list, wanted.row(at))

    list.clear()
    for row in @bestsellers {
      if list.size == @count { break }
      if not tested[at].has(row) { list.push(row) }
    }

    results.bestsellers.add_list(list, wanted.row(at))
  }
}

// What one kind of list has found. `offered` has a flag for each row of the catalog.
type Tally { hits: Int = 0, users_with_hit: Int = 0, offered: List<Bool> }

fn Tally.add_list(edit self, list: [u32], wanted: Row) {
  found = list.count(row => wanted.has(row))
  @hits += found
  @users_with_hit += Int(found > 0)
  for row in list { @offered[row] = true }
}

fn Tally.add(edit self, other: Tally) {
  @hits += other.hits
  @users_with_hit += other.users_with_hit
  for row, edit is_offered in @offered { is_offered = is_offered | other.offered[row] }
}

type Results { users: Int = 0, choices: Int = 0, personal: Tally, bestsellers: Tally }

fn Results.new(item_count: Size) -> Results {
  empty = Tally { offered: List.filled(item_count, false) }
  Results { personal: empty, bestsellers: empty }
}

fn Results.add(edit self, other: Results) {
  @users += other.users
  @choices += other.choices
  @personal.add(other.personal)
  @bestsellers.add(other.bestsellers)
}

fn Results.accuracy(self, tally: Tally) -> Accuracy {
  Accuracy {
    hits: tally.hits,
    recall: F64(tally.hits) / F64(@choices),
    hit_rate: F64(tally.users_with_hit) / F64(@users),
    items_offered: tally.offered.count(is_offered => is_offered),
  }
}
