// What's claimed of every list of suggestions. `ranking` has the items that training saw,
// bestsellers first. `history` and `counted` are a person's two lists, as in pasts.stet.

import ../choices { ItemId }
import ./catalog { Suggestion }
import ./pasts { Past }

// Every suggestion is available and wasn't chosen, and no item comes twice.
pub spec fn is_fair(list: [Suggestion], available: Set<ItemId>, history: [ItemId]) -> Bool {
  list.all_distinct(each => each.item)
    and every each in list { available.has(each.item) and not history.has(each.item) }
}

// There are `count` suggestions, or else there's one for every item that's left.
pub spec fn is_full(
  list: [Suggestion],
  count: Int,
  available: Set<ItemId>,
  history: [ItemId],
  ranking: [ItemId],
) -> Bool {
  list.size == count
    or (list.size < count and every item in ranking {
      if available.has(item) and not history.has(item) {
        any each in list { each.item == item }
      }
    })
}

// The scores fall, and a tie goes to the better seller.
pub spec fn is_in_order(list: [Suggestion], ranking: [ItemId]) -> Bool {
  (every each in list { ranking.has(each.item) }) and every j in 0..list.size {
    every i in 0..j {
      list[i].score > list[j].score
        or (list[i].score == list[j].score
          and place_of(list[i].item, ranking) < place_of(list[j].item, ranking))
    }
  }
}

pub spec fn place_of(item: ItemId, ranking: [ItemId]) -> Int {
  ranking.find(item) else ranking.size
}

// Every reason is one of the person's counted choices, and added at least 0.000001 to the score.
pub spec fn has_own_reasons(list: [Suggestion], counted: [ItemId]) -> Bool {
  every each in list {
    every reason in each.reasons {
      counted.has(reason.item) and F64(reason.contribution) >= 0.000001
    }
  }
}

// No score but 0 is nearer to zero than 0.000001.
pub spec fn has_no_tiny_score(list: [Suggestion]) -> Bool {
  every each in list {
    each.score == 0 or F64(each.score) >= 0.000001 or F64(each.score) <= -0.000001
  }
}

// All five of those.
pub spec fn is_right(
  list: [Suggestion],
  count: Int,
  available: Set<ItemId>,
  past: Past,
  ranking: [ItemId],
) -> Bool {
  opaque

  is_fair(list, available, past.history)
    and is_full(list, count, available, past.history, ranking)
    and is_in_order(list, ranking)
    and has_own_reasons(list, past.counted)
    and has_no_tiny_score(list)
}

// The items that are available and weren't chosen, in the same order.
pub spec fn still_open(ranking: [ItemId], available: Set<ItemId>, history: [ItemId]) -> [ItemId] {
  ranking.filter(item => available.has(item) and not history.has(item))
}

pub proof fn open_items_start_alike(
  ranking: [ItemId],
  end: Int,
  available: Set<ItemId>,
  history: [ItemId],
) {
  require 0 <= end <= ranking.size

  claim still_open(ranking[..end], available, history)
    .is_prefix_of(still_open(ranking, available, history))
}
