import ../tests/helpers { items_below, unscored }
import ../tests/samples { three_tastes }

test "without settings, every list is the bestsellers, with no scores or reasons" (seed: Int) {
  model = train(three_tastes(seed, 40, 90), none)
  available = items_below(90).filter(item => Int(item) % 4 != 0)
  users = model.users() + [UserId(-1)]
  count = each(1, 5, 17, 100)
  lists = model.suggest_for_each(users, available, count)
  for at, user in users {
    expected = unscored(model.bestsellers(user, available, count).map(item => Int(item)))
    expect lists[at] == expected and model.suggest(user, available, count) == expected
    expect model.user_profile(user) == [0]
    for item in model.history(user) { expect model.item_profile(item) == some([0]) }
  }
}
