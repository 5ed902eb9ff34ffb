// Keeps everyone's past choices.

import ../choices { Choice, ItemId, UserId }
import ../history/histories { Histories }

// One person's two lists of choices, which have these names everywhere. `history` is all that they
// chose, and none of it is offered to them. `counted` leaves out what they've disregarded, and
// their profile, scores and reasons come from it alone.
pub type Past { pub readonly history: [ItemId], pub readonly counted: [ItemId] }
  claim every item in @counted { @history.has(item) }

// The past of someone who has disregarded nothing.
pub inline fn Past.of(history: [ItemId]) -> Past {
  claim result.history == history and result.counted == history

  Past { history, counted: history }
}

pub type Pasts {
  pub readonly trained: Histories,

  // Each user who has made or disregarded a choice since training.
  changed: Map<UserId, ChangedPast> = Map(),
}

// Until a choice is disregarded, the two lists are the same, so only the history is stored.
type ChangedPast { history: List<ItemId>, counted_apart: List<ItemId>? = none }
  claim every item in @counted() { @history.has(item) }

fn ChangedPast.counted(self) -> [ItemId] {
  if @counted_apart is some(items) { items } else { @history }
}

pub spec fn Pasts.history(self, user: UserId) -> [ItemId] {
  if @changed.get(user) is some(past) { past.history } else { @trained.history(user) }
}

pub spec fn Pasts.counted(self, user: UserId) -> [ItemId] {
  if @changed.get(user) is some(past) { past.counted() } else { @trained.history(user) }
}

pub spec fn Pasts.is_as_trained(self, user: UserId) -> Bool {
  @history(user) == @trained.history(user) and @counted(user) == @trained.history(user)
}

pub fn Pasts.new(take trained: Histories) -> Pasts {
  claim identical(result.trained, trained) and every user: UserId { result.is_as_trained(user) }

  Pasts { trained }
}

// A stranger's is empty.
pub inline fn Pasts.of_user(self, user: UserId) -> Past {
  claim result.history == @history(user) and result.counted == @counted(user)

  @if_changed(user) else Past.of(@trained.of_user(user))
}

// Returns none unless the user has made or disregarded a choice since training.
pub inline fn Pasts.if_changed(self, user: UserId) -> Past? {
  claim if result is some(past) {
    past.history == @history(user) and past.counted == @counted(user)
  } else {
    @is_as_trained(user)
  }

  past = try @changed.get(user)
  Past { history: past.history, counted: past.counted() }
}

// Returns everyone who has chosen anything, in the order of their first choices.
pub fn Pasts.users(self) -> List<UserId> {
  @trained.users.ids.map(id => UserId(id))
    + @changed.keys().into_filtered(user => @trained.users.find(Int(user)) is none)
}

pub fn Pasts.record(edit self, choice: Choice) {
  edit past = @changed.get_or_insert_by(choice.user, () => ChangedPast {
    history: @trained.of_user(choice.user),
  })

  past.add(choice.item)
}

fn ChangedPast.add(edit self, item: ItemId) {
  @history.push(item)
  if edit @counted_apart is some(items) { items.push(item) }
}

pub fn Pasts.disregard(edit self, choice: Choice) {
  if not @of_user(choice.user).counted.has(choice.item) { return }

  edit past = @changed.get_or_insert_by(choice.user, () => ChangedPast {
    history: @trained.of_user(choice.user),
  })

  past.counted_apart = past.counted().filter(item => item != choice.item)
}
