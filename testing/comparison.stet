// Measures whether the suggestions beat simply recommending bestsellers.

import parallel
import unicode
import ../choices { ItemId, UserId }
import ../numeric/training { Settings }
import ../serving/recommender { Recommender }
import ./splitting { Split }

// How well one kind of list foresaw the held-back choices.
pub data Accuracy {
  // How many held-back choices were on their user's list, and what share of them that is.
  hits: Int,
  recall: F64,

  // The share of users whose list had at least one.
  hit_rate: F64,

  // How many different items were on anyone's list.
  items_offered: Int,
}

// `users` and `choices` count what was tested on. A repeated choice counts once.
pub data Comparison { users: Int, choices: Int, personal: Accuracy, bestsellers: Accuracy }

pub Comparison is Shown {
  fn text(self) -> Text {
    heading: List<Text> = ["", "choices found", "users with a hit", "items offered"]
    rows = [heading, @personal.cells("personal"), @bestsellers.cells("bestsellers")]
    "Held back: {@choices.with_noun("choice", "choices")} by {@users.with_noun("user", "users")}\n"
      + unicode.format_table(rows, [:left, :right, :right, :right]).trim_end()
  }
}

fn Accuracy.cells(self, name: Str) -> List<Text> {
  [name, percent(@recall), percent(@hit_rate), @items_offered.with_commas()]
}

fn percent(share: F64) -> Text { "{(100 * share).to_fixed(1)}%" }

pub data NothingToTest {}

pub NothingToTest is Shown {
  fn text(self) -> Text { "no held-back choice is of an available item" }
}

// A held-back choice of an unavailable item isn't counted, since neither list may have it. One of
// an item that training never saw is a miss for both.
pub fn compare(
  split: Split,
  available: Set<ItemId>,
  count: Size,
  settings: Settings,
) -> Comparison {
  // The model is trained on the training part alone, and is told nothing afterward.
  claim before recommender.train(choices, _) { choices == split.training }
  claim Recommender.record never called

  var wanted = Map<UserId, Set<ItemId>>()
  for choice in split.held_back {
    if available.has(choice.item) { wanted.get_or_insert(choice.user, Set()).add(choice.item) }
  }

  if wanted.is_empty() { fail NothingToTest {} }

  model = recommender.train(split.training, settings)
  (users, answers) = (wanted.keys(), wanted.values())
  personal = model.suggest_for_each(users, available, count, reason_count: 0)
  bestsellers = parallel.map(users, user => model.bestsellers(user, available, count))
  Comparison {
    users: users.size,
    choices: total_size(answers),
    personal: accuracy(personal.map(list => list.map(each => each.item)), answers),
    bestsellers: accuracy(bestsellers, answers),
  }
}

fn total_size(sets: [Set<ItemId>]) -> Int { sets.sum(set => set.size) }

fn accuracy(lists: [List<ItemId>], answers: [Set<ItemId>]) -> Accuracy {
  var hits = 0, users_with_hit = 0, offered = Set<ItemId>()
  for user, list in lists {
    found = list.count(item => answers[user].has(item))
    hits += found
    users_with_hit += Int(found > 0)
    offered.extend(list)
  }

  Accuracy {
    hits,
    recall: F64(hits) / F64(total_size(answers)),
    hit_rate: F64(users_with_hit) / F64(lists.size),
    items_offered: offered.size,
  }
}
