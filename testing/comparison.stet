// Measures whether the suggestions beat simply recommending bestsellers.

import parallel
import unicode
import ../choices { ItemId, UserId }
import ../history/histories { Histories }
import ../history/numbering { Numbering }
import ../numeric/settings { Settings }
import ../numeric/whitening { TooLittleRegularization }
import ../serving/lineup
import ../serving/model { Model }
import ./splitting { Split }
import ./tester { Findings, Results, Tester }

// How well one kind of list foresaw the held-back choices.
pub data Accuracy {
  // How many held-back choices were on their user's list, and what share of them that is.
  hits: Int,
  recall: F64,

  // The share of users whose list had at least one.
  hit_rate: F64,

  // How many different items were on anyone's list.
  items_offered: Int,
}

// `users` and `choices` count what was tested on. A repeated choice counts once.
pub data Comparison { users: Int, choices: Int, personal: Accuracy, bestsellers: Accuracy }

pub Comparison is Shown {
  fn text(self) -> Text {
    heading: List<Text> = ["", "choices found", "users with a hit", "items offered"]
    rows = [heading, @personal.cells(["personal"]), @bestsellers.cells(["bestsellers"])]
    "Held back: {@choices.with_noun("choice", "choices")} by {@users.with_noun("user", "users")}\n"
      + unicode.format_table(rows, [:left, :right, :right, :right]).trim_end()
  }
}

internal fn Accuracy.cells(self, take first: List<Text>) -> List<Text> {
  first + [percent(@recall), percent(@hit_rate), @items_offered.with_commas()]
}

fn percent(share: F64) -> Text { "{(100 * share).to_fixed(1)}%" }

pub data NothingToTest {}

pub NothingToTest is Shown {
  fn text(self) -> Text { "no held-back choice is of an available item" }
}

pub fn can_test(split: Split, available: Set<ItemId>) -> Bool {
  split.held_back.any(choice => available.has(choice.item))
}

// A held-back choice of an unavailable item isn't counted, since neither list may have it. One of
// an item that training never saw is a miss for both. Without settings, the personal lists are the
// bestsellers too.
pub fn compare(
  split: Split,
  available: Set<ItemId>,
  count: Size,
  settings: Settings?,
) -> Comparison {
  // The model is trained on the training part alone. It has no way to be told more afterward.
  claim before model.learn(choices, used) {
    choices == split.training and identical(used, settings)
  }

  claim Model.of.calls.size <= 1

  // A tester only counts lists that are fair and full, and it's given the caller's own terms.
  claim before Tester.new(_, parts, stock, size) {
    parts.training == split.training and identical(stock, available) and size == count
  }

  if not can_test(split, available) { fail NothingToTest {} }

  (users, learned) = model.learn(split.training, settings)
  measure(learned, users, split, Histories.of(split.held_back), available, count)
}

// Returns what `compare` would for each candidate, or none for one that can't be trained. The
// choices are only grouped once, and each model is dropped before the next is made.
pub fn compare_each(
  split: Split,
  available: Set<ItemId>,
  count: Size,
  candidates: [Settings],
) -> List<Comparison?> {
  proved require can_test(split, available)
  claim result.size == candidates.size
  claim before Tester.new(_, parts, stock, size) {
    parts.training == split.training and identical(stock, available) and size == count
  }

  (users, table, trained_on) = model.prepare(split.training)
  held_back = Histories.of(split.held_back)
  var results = List<Comparison?>()
  for settings in candidates {
    learned = Model.of(copy table, trained_on, settings) catch TooLittleRegularization(_) {
      results.push(none)
      continue
    }

    results.push(measure(learned, users, split, held_back, available, count))
  }

  results
}

fn measure(
  learned: Model,
  users: Numbering,
  split: Split,
  held_back: Histories,
  available: Set<ItemId>,
  count: Size,
) -> Comparison {
  proved require learned.trained_on.are_of(split.training)
  proved require users.ids == learned.trained_on.users.ids

  tester = Tester.new(learned, split, available, count)
  size = lineup.group_size(held_back.count())
  group_count = held_back.count().ceil_div(size)
  results = parallel.fold(
    group_count,
    group_count.clamp(1, 64),
    Results {},
    (edit results, group) => {
      people = held_back.users.ids.chunk_up_to(group, size).map(id => UserId(id))
      tester.run(people, learned.links_of(people, users), held_back, group * size, edit results)
    },
    (edit results, take later) => add_results(edit results, later),
  )

  Comparison {
    users: results.users,
    choices: results.choices,
    personal: accuracy(results, results.personal),
    bestsellers: accuracy(results, results.bestsellers),
  }
}

fn add_results(edit results: Results, other: Results) {
  results.users += other.users
  results.choices += other.choices
  add_findings(edit results.personal, other.personal)
  add_findings(edit results.bestsellers, other.bestsellers)
}

fn add_findings(edit findings: Findings, other: Findings) {
  findings.hits += other.hits
  findings.users_with_hit += other.users_with_hit
  findings.offered.grow_to(other.offered.size, false)
  for row, is_offered in other.offered {
    findings.offered[row] = findings.offered[row] | is_offered
  }
}

fn accuracy(results: Results, findings: Findings) -> Accuracy {
  Accuracy {
    hits: findings.hits,
    recall: F64(findings.hits) / F64(results.choices),
    hit_rate: F64(findings.users_with_hit) / F64(results.users),
    items_offered: findings.offered.count(is_offered => is_offered),
  }
}
