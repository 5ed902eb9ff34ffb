// A trained model, and everyone's choices so far.

import parallel
import ../choices { Choice, ItemId, UserId, are_bestsellers_of, chosen_by }
import ../history/histories { Histories }
import ../history/popularity
import ../history/table { Table, are_links_of }
import ../numeric/solver { Solver }
import ../numeric/settings { Settings }
import ./batch
import ./catalog { Catalog, Suggestion }
import ./model { Model }
import ./pasts { Past, Pasts }
import ./rules { has_no_tiny_score, has_own_reasons, is_fair, is_full, is_in_order, still_open }

// A user's profile isn't stored. It's solved for from their choices on each call, so it's never
// stale, and a newcomer is served in the same way as anyone else.
pub type Recommender { model: Model, pasts: Pasts }
  // The model's table, which `suggest_for_each` reads, was made from these histories.
  claim identical(@model.trained_on, @pasts.trained)

// The items that training saw, bestsellers first.
pub spec fn Recommender.ranking(self) -> [ItemId] { @model.catalog.ranking() }

// Learns from a history, in any order. Fails only if the regularization is far too small for it.
// Without settings, everyone gets the bestsellers.
pub fn train(choices: [Choice], settings: Settings?) -> Recommender {
  claim if succeeds {
    every choice in choices { result.history(choice.user).has(choice.item) }
  }

  claim if succeeds {
    every user: UserId { result.history(user) == chosen_by(choices, user) }
  }

  claim if succeeds {
    every user: UserId { result.counted(user) == result.history(user) }
  }

  claim if succeeds { are_bestsellers_of(result.ranking(), choices) }

  trained = Histories.of(choices)
  learned = Model.of(Table.of(trained), proof_only(trained), settings)
  proof popularity.ranking_is_of_choices(learned.catalog.numbering.ids, trained, choices)
  Recommender { model: learned, pasts: Pasts.new(trained) }
}

// Returns what a user has chosen, in the order that it was given, even if it's disregarded. It's
// empty for a stranger.
pub fn Recommender.history(self, user: UserId) -> [ItemId] {
  claim result == @pasts.history(user)

  // So a reason, which is always a counted choice, is one that the user really made.
  claim every item in @counted(user) { result.has(item) }

  @pasts.of_user(user).history
}

// The choices in a user's history that aren't disregarded.
pub spec fn Recommender.counted(self, user: UserId) -> [ItemId] { @pasts.counted(user) }

// Returns everyone who has chosen anything, in the order of their first choices.
pub fn Recommender.users(self) -> List<UserId> { @pasts.users() }

// Adds a choice that was made since training, by anyone. It counts toward that user's next
// suggestions. The items' profiles and the bestsellers stay as they were trained.
pub fn Recommender.record(edit self, choice: Choice) {
  claim @history(choice.user) == (old self).history(choice.user) + [choice.item]
  claim every other: UserId {
    other == choice.user or @history(other) == (old self).history(other)
  }

  // It counts once, whatever was disregarded before it.
  claim @counted(choice.user) == (old self).counted(choice.user) + [choice.item]
  claim every other: UserId {
    other == choice.user or @counted(other) == (old self).counted(other)
  }

  claim @ranking() == (old self).ranking()

  @pasts.record(choice)
}

// Takes every time that the user has chosen the item so far out of their taste, at once. The item
// stays in their history, so it still isn't offered to them. It does nothing if there's no such
// choice. It affects only this model: README.md says what to do when you retrain.
pub fn Recommender.disregard(edit self, choice: Choice) {
  claim @counted(choice.user) == (old self).counted(choice.user).filter(item => item != choice.item)
  claim (old self).counted(choice.user).has(choice.item) or identical(self, old self)

  // Nothing that anyone chose is forgotten, so it can't be offered back to them.
  claim every user: UserId { @history(user) == (old self).history(user) }

  // Nothing else that anyone is served from changes.
  claim identical(@model, old @model) and @ranking() == (old self).ranking()
  claim every other: UserId {
    other == choice.user or @counted(other) == (old self).counted(other)
  }

  @pasts.disregard(choice)
}

// Returns the `count` best items that are available and that the user hasn't chosen, best first.
// A tie goes to the better seller, so someone with no history, or whose scores are all 0, gets the
// bestsellers.
pub fn Recommender.suggest(
  self,
  user: UserId,
  available: Set<ItemId>,
  count: Size,
  reason_count: Size = 3,
) -> List<Suggestion> {
  claim is_fair(result, available, @history(user))
  claim is_full(result, count, available, @history(user), @ranking())
  claim is_in_order(result, @ranking())
  claim has_own_reasons(result, @counted(user))
  claim has_no_tiny_score(result)

  // The scores come from a profile that's solved for from the counted choices alone.
  claim before Solver.solve(_, _, solved, first, _, _) {
    are_links_of(solved.targets(first), @counted(user), @model.catalog.numbering.ids)
  }

  if count == 0 { return [] }
  @model.catalog.suggest(@pasts.of_user(user), available, count, reason_count)
}

// Like `suggest`, for someone who has chosen these items and has no id. Nothing is stored.
pub fn Recommender.suggest_for_newcomer(
  self,
  chosen: [ItemId],
  available: Set<ItemId>,
  count: Size,
  reason_count: Size = 3,
) -> List<Suggestion> {
  claim is_fair(result, available, chosen)
  claim is_full(result, count, available, chosen, @ranking())
  claim is_in_order(result, @ranking())
  claim has_own_reasons(result, chosen)
  claim has_no_tiny_score(result)

  if count == 0 { return [] }
  @model.catalog.suggest(Past.of(chosen), available, count, reason_count)
}

// Returns what `suggest` would for each user, in their order. It's several times faster on one
// core, and uses all of them.
pub fn Recommender.suggest_for_each(
  self,
  users: [UserId],
  available: Set<ItemId>,
  count: Size,
  reason_count: Size = 3,
) -> List<List<Suggestion>> {
  claim result.size == users.size
  claim every at, list in result {
    is_fair(list, available, @history(users[at]))
      and is_full(list, count, available, @history(users[at]), @ranking())
      and is_in_order(list, @ranking())
      and has_own_reasons(list, @counted(users[at]))
      and has_no_tiny_score(list)
  }

  // For a few people, shelving the available items would take longer than serving them.
  if count == 0 or users.size < @model.catalog.size() / 256 {
    return parallel.map(users, user => @suggest(user, available, count, reason_count))
  }

  batch.serve(@model, @pasts, users, available, count, reason_count)
}

// Returns the available items that the most people chose in training, apart from this user's own.
pub fn Recommender.bestsellers(
  self,
  user: UserId,
  available: Set<ItemId>,
  count: Size,
) -> List<ItemId> {
  claim result.all_distinct(item => item)
  claim every item in result { available.has(item) and not @history(user).has(item) }
  claim result == still_open(@ranking(), available, @history(user)).first_items(count)

  history = Set.of(@history(user))
  var items = List<ItemId>()
  for row in 0..@model.catalog.size() {
    invariant every item in items {
      available.has(item)
        and not history.has(item)
        and @model.catalog.row_of(item) is some(at)
        and at < row
    }

    invariant items == still_open(@ranking()[..row], available, @pasts.history(user))
      and items.size <= count

    proof rules.open_items_start_alike(@ranking(), row, available, @pasts.history(user))
    if items.size == count { break }
    item = @model.catalog.item_at(row)
    if available.has(item) and not history.has(item) { items.push(item) }
  }

  items
}

// Returns the numbers that describe a user's taste. A score is their dot product with an item's, or
// 0 if that's nearer to zero than 0.000001.
pub fn Recommender.user_profile(self, user: UserId) -> List<F32> {
  claim before Catalog.user_profile(_, solved) { solved == @counted(user) }

  @model.catalog.user_profile(@pasts.of_user(user).counted)
}

// Returns none for an item that training didn't see.
pub fn Recommender.item_profile(self, item: ItemId) -> List<F32>? {
  @model.catalog.item_profile(item)
}
