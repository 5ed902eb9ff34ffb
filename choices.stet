// The ids are the caller's own, and can be any numbers. Using one kind for the other doesn't
// compile.

pub type UserId = distinct Int
pub type ItemId = distinct Int

// One purchase, play or click. The same pair may come any number of times.
pub data Choice { user: UserId, item: ItemId }

// What one user chose, in the order given and with any repeats.
pub spec fn chosen_by(choices: [Choice], user: UserId) -> [ItemId] {
  choices.filter(choice => choice.user == user).map(choice => choice.item)
}

// How many different users chose an item. A repeat doesn't count.
pub spec fn chooser_count(choices: [Choice], item: ItemId) -> Int {
  last = choices.last() else return 0
  earlier = choices[..choices.size - 1]
  chooser_count(earlier, item) + Int(last.item == item and not earlier.has(last))
}

// These are the items that anyone chose. Those with more choosers come first, and then lower ids.
pub spec fn are_bestsellers_of(items: [ItemId], choices: [Choice]) -> Bool {
  (every item: ItemId {
    items.has(item) == any choice in choices { choice.item == item }
  })
    and every j in 0..items.size {
      every i in 0..j {
        chooser_count(choices, items[i]) > chooser_count(choices, items[j])
          or (chooser_count(choices, items[i]) == chooser_count(choices, items[j])
            and items[i] < items[j])
      }
    }
}
