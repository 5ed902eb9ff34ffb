import ../choices { Choice, ItemId, UserId }
import ../numeric/links { links_from }

type Few = Int where -4 <= it < 4

test "the table is the one that sets and sorts would make" (pairs: [(Few, Few)]) {
  choices = pairs.map(((user, item)) => Choice { user: UserId(user), item: ItemId(item) })
  histories = Histories.of(choices)
  table = Table.of(histories, each(1, 65_536))

  different = Set.of(choices)
  expect table.items.ids.map(id => ItemId(id))
    == Set.of(choices.map(choice => choice.item))
      .keys()
      .sorted_by(item => (-different.count(choice => choice.item == item), item))

  users = Set.of(choices.map(choice => choice.user)).keys()
  in_order = users.sorted_by(user => (-different.count(choice => choice.user == user), user))
  expect table.rows.map(row => in_order[row]) == users
  expect table.by_user == links_from(in_order.map(user => {
    histories.of_user(user).filter_map(item => table.items.find(Int(item)))
  }))
}
