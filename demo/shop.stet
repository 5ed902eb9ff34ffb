// A made-up shop with 50,000 items. With 300,000 users, who make about ten million choices, it's
// the "large shop" of README.md.

import random
import tastes { Choice, ItemId, Recommender, Suggestion, UserId }

const department_count = 100
const department_size = 500
pub const list_size = 10

// Item i is in department `i % department_count`, and the earlier ones sell best.
pub type Shop { users: List<UserId>, items: List<ItemId>, rng: random.Rng }

pub fn Shop.new(user_count: Int) -> Shop {
  var rng = random.new(1)
  users = List.filled_by(user_count, _ => UserId(Int(rng.next() >> 1)))
  items = List.filled_by(department_count * department_size, _ => ItemId(Int(rng.next() >> 1)))
  Shop { users, items, rng }
}

// Nine items in ten.
pub fn Shop.in_stock(self) -> Set<ItemId> { Set.of(@items.filter(item => Int(item) % 10 != 0)) }

pub fn Shop.department(self, number: Int) -> Set<ItemId> {
  Set.of(List.filled_by(department_size, at => @items[at * department_count + number]))
}

fn Shop.any_department(edit self) -> Int {
  (F64(department_count) * @rng.float().powi(2)).to_int_clamped()
}

// An item's share of its department's sales falls as one over its place there.
fn Shop.any_item(edit self, department: Int) -> ItemId {
  place = F64(department_size + 1).pow(@rng.float()).to_int_clamped(1, department_size) - 1
  @items[place * department_count + department]
}

// Half of the users make ten choices or fewer, and a few make thousands. Each likes three
// departments, and a tenth of their choices repeat the one before.
pub fn Shop.made_up_history(edit self) -> List<Choice> {
  counts =
    List.filled_by(@users.size, _ => 1 + (10 * (1.54 * @rng.normal()).exp()).to_int_clamped())
  var history = List<Choice>()
  history.reserve_exact(counts.sum())
  for at, count in counts {
    likes = [@any_department(), @any_department(), @any_department()]
    var item = @any_item(likes[0])
    for _ in 0..count {
      history.push(Choice { user: @users[at], item })
      if @rng.chance(0.1) { continue }
      department = if @rng.chance(0.7) { likes[@rng.below(3)] } else { @any_department() }
      item = @any_item(department)
    }
  }

  @rng.shuffle(edit history)
  history
}

pub type Request = newcomer(List<ItemId>) | regular(Choice)

pub fn Shop.any_request(edit self, number: Int) -> Request {
  department = @any_department()
  if number % 2 == 0 {
    :newcomer(List.filled_by(@rng.between(1, 5), _ => @any_item(department)))
  } else {
    :regular(Choice { user: @users[@rng.below(@users.size)], item: @any_item(department) })
  }
}

pub data Summary { suggestions: Int = 0, scores: F64 = 0, reasons: Int = 0, contributions: F64 = 0 }

pub fn Summary.add(edit self, list: [Suggestion]) {
  for suggestion in list {
    @suggestions += 1
    @scores += suggestion.score
    @reasons += suggestion.reasons.size
    for reason in suggestion.reasons { @contributions += reason.contribution }
  }
}

pub fn list_for_everyone(model: Recommender, available: Set<ItemId>) -> Summary {
  var summary = Summary {}
  for list in model.suggest_for_each(model.users(), available, list_size) { summary.add(list) }
  summary
}
