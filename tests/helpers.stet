// Short ways to call the package and read its answers. This isn't a .tests file, so that the
// programs that the scripts build can import it too.

import tastes { Choice, ItemId, Rank, Recommender, Suggestion, UserId }
import ./plain { Vector }

pub fn choice(user: Int, item: Int) -> Choice { Choice { user: UserId(user), item: ItemId(item) } }

pub fn items_from(first: Int, end: Int) -> Set<ItemId> {
  Set.of(List.filled_by(end - first, at => ItemId(first + at)))
}

pub fn items_below(end: Int) -> Set<ItemId> { items_from(0, end) }

pub fn ids(suggestions: [Suggestion]) -> List<Int> { suggestions.map(each => Int(each.item)) }

pub fn reasons_of(suggestion: Suggestion) -> List<Int> {
  suggestion.reasons.map(reason => Int(reason.item))
}

// These items, with scores of 0 and no reasons.
pub fn unscored(items: [Int]) -> List<Suggestion> {
  items.map(item => Suggestion { item: ItemId(item), score: 0, reasons: [] })
}

pub fn plain_vector(profile: [F32]) -> Vector { profile.map(x => F64(x)) }

// Returns the profiles of the items below `end`, for the plain version. Each must have one.
pub fn item_table(model: Recommender, end: Int) -> List<Vector> {
  items_below(end)
    .map(item => plain_vector(model.item_profile(item) else panic("every item was chosen")))
}

// The same, with zeros for an item that training didn't see.
pub fn item_table_with_gaps(model: Recommender, end: Int, rank: Rank) -> List<Vector> {
  items_below(end)
    .map(item => plain_vector(model.item_profile(item) else List.filled(rank, F32(0))))
}
