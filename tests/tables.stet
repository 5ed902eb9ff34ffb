// Histories as full tables, which is the form that the plain version trains on.

import random
import tastes { Choice, ItemId, UserId }

// `times[user][item]` says how often a pair was chosen.
pub type Times = List<List<Int>>

pub fn table(user_count: Int, item_count: Int, is_chosen: fn(Int, Int) -> Bool) -> Times {
  List.filled_by(user_count, user => {
    List.filled_by(item_count, item => if is_chosen(user, item) { 1 } else { 0 })
  })
}

// Each user chose one or two whole sets.
pub fn boxed_sets(user_count: Int, set_count: Int = 7, set_size: Int = 10) -> Times {
  table(user_count, set_count * set_size, (user, item) => {
    item / set_size == user % set_count or item / set_size == user / set_count % set_count
  })
}

// Every user and every item has a choice, and the rest are skewed, so that each side has rows both
// shorter and far longer than the rank.
pub fn made_up_times(user_count: Int, item_count: Int) -> Times {
  var rng = random.new(1), times = List.filled(user_count, List.filled(item_count, 0))
  for user in 0..user_count {
    times[user][user % item_count] = 1
    for _ in 0..(20 * (1.2 * rng.normal()).exp()).to_int_clamped() {
      genre = if rng.chance(0.7) { user % 20 } else { rng.below(20) }
      place = (F64(item_count / 20) * rng.float().powi(3)).to_int_clamped()
      times[user][place * 20 + genre] += 1
    }
  }

  times
}

// The users and the items change places.
pub fn transposed(times: Times) -> Times {
  List.filled_by(times[0].size, item => times.map(row => row[item]))
}

// Leaves out the users and the items that have no choice, since training would never see them.
pub fn without_unseen(times: Times) -> Times {
  without_empty_rows(transposed(without_empty_rows(transposed(times))))
}

fn without_empty_rows(times: Times) -> Times { times.filter(row => row.any(n => n > 0)) }

pub fn history_of(times: Times) -> List<Choice> {
  var history = List<Choice>(), rng = random.new(2)
  for user, row in times {
    for item, n in row {
      history.grow_by(n, Choice { user: UserId(user), item: ItemId(item) })
    }
  }

  rng.shuffle(edit history)
  history
}
