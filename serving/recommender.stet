// A trained model, and everyone's choices so far.

import parallel
import ../choices { Choice, ItemId, UserId }
import ../numeric/lanes { lane_count, zeros }
import ../numeric/links { Links }
import ../numeric/profiles { Profiles }
import ../numeric/scoring { ItemPanels }
import ../numeric/solver { Solver }
import ../numeric/training { Boost, Settings }
import ./ranking { Candidate }
import ./reasons { Reason }

// A score is near 1 for an item that people with this taste nearly all choose, and near 0 for one
// that they don't. It isn't a probability, and can be outside that range. The reasons are the past
// choices that added most to it, largest first.
pub data Suggestion { item: ItemId, score: F32, reasons: List<Reason> }

// Every suggestion is available and wasn't chosen, and no item comes twice.
pub spec fn is_fair(list: [Suggestion], available: Set<ItemId>, chosen: [ItemId]) -> Bool {
  list.all_distinct(each => each.item)
    and every each in list { available.has(each.item) and not chosen.has(each.item) }
}

// A user's profile isn't stored. It's solved for from their choices on each call, so it's never
// stale, and a newcomer is served in the same way as anyone else.
pub type Recommender {
  // The items that training saw, bestsellers first. An item's position is its row in the tables.
  catalog: Set<ItemId>,
  items: Profiles,
  panels: ItemPanels,
  boost: Boost,
  histories: Map<UserId, List<ItemId>>,
}

// Learns from a history, in any order. Fails only if the regularization is far too small for it.
pub fn train(choices: [Choice], settings: Settings = Settings {}) -> Recommender {
  claim if succeeds {
    every choice in choices { result.history(choice.user).has(choice.item) }
  }

  histories = grouped_by_user(choices)

  // The users are sorted so that the order of the choices can't even change the rounding.
  users = histories.keys().sorted_by(user => (-Set.of(histories[user]).size, user))
  catalog = by_popularity(users, histories)
  by_user = Links.of(parallel.map(users, user => catalog_rows(histories[user], catalog)))
  items = training.learn_items(by_user, catalog.size, settings)
  Recommender { catalog, panels: ItemPanels.of(items), items, boost: settings.boost, histories }
}

fn grouped_by_user(choices: [Choice]) -> Map<UserId, List<ItemId>> {
  claim every choice in choices {
    result.get(choice.user) is some(items) and items.has(choice.item)
  }

  var histories = Map<UserId, List<ItemId>>()
  for at, choice in choices {
    invariant every done in choices[..at] {
      histories.get(done.user) is some(items) and items.has(done.item)
    }

    histories.get_or_insert(choice.user, []).push(choice.item)
  }

  histories
}

// Orders the items by how many different users chose them, and then by their ids.
fn by_popularity(users: [UserId], histories: Map<UserId, List<ItemId>>) -> Set<ItemId> {
  choosers = parallel.fold(
    users.size,
    8,
    Map<ItemId, Int>(),
    (edit counts, at) => {
      for item in Set.of(histories[users[at]]) { counts.increment(item) }
    },
    (edit counts, take later) => {
      for item, count in later { counts.get_or_insert(item, 0) += count }
    },
  )

  Set.of(choosers.keys().sorted_by(item => (-choosers[item], item)))
}

// An item that training didn't see has no row, and says nothing about anyone's taste.
fn catalog_rows(history: [ItemId], catalog: Set<ItemId>) -> List<u32> {
  history.filter_map(item => u32(try catalog.position(item)))
}

// Returns what a user has chosen, in the order that it was given. It's empty for a stranger.
pub fn Recommender.history(self, user: UserId) -> [ItemId] {
  if @histories.get(user) is some(history) { history } else { [] }
}

// Returns everyone who has chosen anything, in the order of their first choices.
pub fn Recommender.users(self) -> List<UserId> { @histories.keys() }

// Adds a choice that was made since training, by anyone. It counts toward that user's next
// suggestions. The items' profiles and the bestsellers stay as they were trained.
pub fn Recommender.record(edit self, choice: Choice) {
  claim @history(choice.user) == (old self).history(choice.user) + [choice.item]
  claim every other: UserId {
    other == choice.user or @history(other) == (old self).history(other)
  }

  @histories.get_or_insert(choice.user, []).push(choice.item)
}

// Returns the `count` best items that are available and that the user hasn't chosen, best first.
// A tie goes to the better seller, so someone with no history gets the bestsellers.
pub fn Recommender.suggest(
  self,
  user: UserId,
  available: Set<ItemId>,
  count: Size,
  reason_count: Size = 3,
) -> List<Suggestion> {
  claim is_fair(result, available, @history(user))

  @suggest_for_newcomer(@history(user), available, count, reason_count)
}

// Like `suggest`, for someone who has chosen these items and has no id. Nothing is stored.
pub fn Recommender.suggest_for_newcomer(
  self,
  chosen: [ItemId],
  available: Set<ItemId>,
  count: Size,
  reason_count: Size = 3,
) -> List<Suggestion> {
  claim is_fair(result, available, chosen)

  @suggest_for_batch([copy chosen], available, count, reason_count)[0]
}

// Returns what `suggest` would for each user, in their order. It's several times faster on one
// core, and uses all of them.
pub fn Recommender.suggest_for_each(
  self,
  users: [UserId],
  available: Set<ItemId>,
  count: Size,
  reason_count: Size = 3,
) -> List<List<Suggestion>> {
  claim result.size == users.size
  claim every i in 0..users.size { is_fair(result[i], available, @history(users[i])) }

  batches = parallel.filled_by(users.size.ceil_div(lane_count), batch => {
    members = users[batch * lane_count..].first_items(lane_count)
    @suggest_for_batch(members.map(user => copy @history(user)), available, count, reason_count)
  })

  var lists = List<List<Suggestion>>()
  for at, batch in take batches {
    invariant lists.size == min(at * lane_count, users.size)
    invariant every i in 0..lists.size { is_fair(lists[i], available, @history(users[i])) }

    lists.append(batch)
  }

  lists
}

// Returns the available items that the most people chose in training, apart from this user's own.
pub fn Recommender.bestsellers(
  self,
  user: UserId,
  available: Set<ItemId>,
  count: Size,
) -> List<ItemId> {
  claim result.all_distinct(item => item)
  claim every item in result { available.has(item) and not @history(user).has(item) }

  chosen = Set.of(@history(user))
  var items = List<ItemId>()
  for row in 0..@catalog.size {
    invariant every item in items {
      available.has(item)
        and not chosen.has(item)
        and @catalog.position(item) is some(at)
        and at < row
    }

    if items.size == count { break }
    item = @catalog.key_at(row)
    if available.has(item) and not chosen.has(item) { items.push(item) }
  }

  items
}

// Serves up to sixteen people together.
fn Recommender.suggest_for_batch(
  self,
  histories: [List<ItemId>],
  available: Set<ItemId>,
  count: Size,
  reason_count: Size,
) -> List<List<Suggestion>> {
  claim result.size == histories.size
  claim every i in 0..histories.size { is_fair(result[i], available, histories[i]) }

  links = @links_of(histories)
  if solver.batch_size(@items, links, 0, histories.size) < histories.size {
    return histories.map(history => @suggest_for_newcomer(history, available, count, reason_count))
  }

  var solving = Solver.new(@boost), rows = List.filled(histories.size * @items.width, zeros)
  solving.solve(@items, links, 0, edit rows)
  var profiles = List.filled(@items.rank, zeros)
  for person in 0..histories.size {
    for p in 0..@items.rank {
      profiles[p][person] = rows[person * @items.width + p / lane_count][p % lane_count]
    }
  }

  best = ranking.best_candidates(@panels, profiles, @catalog, available, histories, count)
  found = reasons.explain(@items, @catalog, links, solving, best, reason_count)
  var lists = List<List<Suggestion>>()
  for person, why in take found { lists.push(with_reasons(best[person], why)) }
  lists
}

fn with_reasons(candidates: [Candidate], take found: List<List<Reason>>) -> List<Suggestion> {
  require found.size == candidates.size

  claim result.size == candidates.size
  claim every i in 0..result.size { result[i].item == candidates[i].item }

  var list = List<Suggestion>()
  for at, why in take found {
    list.push(Suggestion { item: candidates[at].item, score: candidates[at].score, reasons: why })
  }

  list
}

fn Recommender.links_of(self, histories: [List<ItemId>]) -> Links {
  Links.of(histories.map(history => catalog_rows(history, @catalog)))
}

// Returns the numbers that describe a user's taste. A score is their dot product with an item's.
pub fn Recommender.user_profile(self, user: UserId) -> List<F32> {
  var solving = Solver.new(@boost), profile = Profiles.zeros(1, @items.rank)
  solving.solve(@items, @links_of([copy @history(user)]), 0, edit profile.row(0))
  profile.numbers(0)
}

// Returns none for an item that training didn't see.
pub fn Recommender.item_profile(self, item: ItemId) -> List<F32>? {
  @items.numbers(try @catalog.position(item))
}
