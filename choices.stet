// The ids are the caller's own, and can be any numbers. Using one kind for the other doesn't
// compile.

pub type UserId = distinct Int
pub type ItemId = distinct Int

// One purchase, play or click. The same pair may come any number of times.
pub data Choice { user: UserId, item: ItemId }

// What one user chose, in the order given and with any repeats.
pub spec fn chosen_by(choices: [Choice], user: UserId) -> [ItemId] {
  choices.filter(choice => choice.user == user).map(choice => choice.item)
}
