import random

fn check_against_a_map(choices: [Choice], chunk_size: ChunkSize) {
  histories = Histories.of(choices, chunk_size)
  plain = choices.group_by(choice => choice.user)
  expect List.filled_by(histories.count(), number => histories.user_at(number)) == plain.keys()
  for user, own in plain {
    expect histories.of_user(user) == own.map(choice => choice.item)
  }
}

test "each user has their own choices, in order" (choices: [Choice]) {
  check_against_a_map(choices + choices.reversed(), each(1, 3, 65_536))
}

test "there can be more chunks than shards" {
  var rng = random.new(1)
  choices = List.filled_by(1500, at => Choice { user: UserId(rng.below(90)), item: ItemId(at) })
  check_against_a_map(choices, 5)
  expect Histories.of(choices).of_user(UserId(90)).is_empty()
}
