import random
import tastes { ItemId, Settings, UserId }
import ./helpers { choice, item_table, items_below }
import ./plain
import ./samples { nine_choices, three_tastes, two_groups }

// Ordinary histories are held to a tenth of the tolerance that README.md states.
const tolerance = 1e-4

test "the reasons come from the group that the suggestion belongs to" {
  model = tastes.train(two_groups(), Settings { rank: 2 })
  for suggestion in model.suggest_for_newcomer([ItemId(0), ItemId(5)], items_below(8), 6) {
    expect suggestion.reasons[0].item == ItemId(if Int(suggestion.item) < 4 { 0 } else { 5 })
  }
}

test "a bestseller that's offered to a stranger has no reasons" {
  list = tastes.train(two_groups()).suggest(UserId(99), items_below(8), 3)
  expect list.size == 3 and list.all(each => each.score == 0 and each.reasons.is_empty())
}

test "scores and reasons match the plain version" (seed: Int) {
  var rng = random.new(seed)
  settings = Settings {
    rank: [1, 2, 7, 17][rng.below(4)],
    sweeps: 2,
    boost: [F32(0), 4, 100][rng.below(3)],
    regularization: [0.01, 2.0, 30.0][rng.below(3)],
  }

  limit = [0, 1, 3, 4, 5, 100][rng.below(6)]

  // The last user has chosen every item, so that each has a profile.
  model = tastes.train(
    three_tastes(seed, 12, 27) + List.filled_by(27, item => choice(12, item)),
    settings,
  )
  items = item_table(model, 27)
  users = [UserId(0), UserId(12), UserId(5)]
  for at, list in model.suggest_for_each(users, items_below(27), 18, limit) {
    times = items_below(27).map(item => model.history(users[at]).count(each => each == item))
    for suggestion in list {
      parts = plain.contributions(items, times, settings.boost, Int(suggestion.item))
      var score = 0.0
      for part in parts { score += part }
      expect score.is_near(suggestion.score, tolerance)

      reasons = suggestion.reasons
      expect reasons.size <= limit and Set.of(reasons.map(each => each.item)).size == reasons.size
      for i, reason in reasons {
        expect times[Int(reason.item)] > 0 and reason.contribution >= plain.cutoff
        expect parts[Int(reason.item)].is_near(reason.contribution, tolerance)
        expect i == 0 or reasons[i - 1].contribution >= reason.contribution
      }

      // No choice that was left out added more than one that was named.
      bar = if reasons.size < limit {
        plain.cutoff
      } else {
        F64(reasons.last()?.contribution else continue)
      }

      for item, part in parts {
        expect part <= bar + tolerance or reasons.any(each => each.item == ItemId(item))
      }
    }
  }
}

test "of two choices that added the same, the better seller is the first reason" {
  // Items 0 to 4 were chosen by the same people, so they have the same profile.
  var history = List.filled_by(15, i => choice(i / 5, i % 5))
  history.extend([choice(0, 5), choice(1, 5), choice(3, 6)])
  model = tastes.train(history, Settings { rank: each(2, 5, 32) })
  reasons = model.suggest(UserId(2), items_below(6), 1, 9)[0].reasons
  expect reasons.map(each => Int(each.item)) == [0, 1, 2, 3, 4]
}

test "fewer reasons are the first of them all" {
  model = tastes.train(three_tastes(1, 60, 90), Settings { rank: 4, sweeps: 2 })
  chosen = List.filled_by(80, item => ItemId(item))
  limit = each(1, 3, 4, 7, 20)
  all = model.suggest_for_newcomer(chosen, items_below(90), 3, 80)
  expect all[0].reasons.size > 2 * 20
  for at, suggestion in model.suggest_for_newcomer(chosen, items_below(90), 3, limit) {
    expect suggestion.reasons == all[at].reasons.first_items(limit)
  }
}

// The figures are the textbook method's, to five places.
test "a repeated choice is the larger reason, unless the boost is 0" {
  (boost, repeats, score, from_10, from_11) = each(
    (F32(4), 1, 0.56070, 0.28035, 0.28035),
    (F32(4), 3, 0.60364, 0.21559, 0.38806),
    (F32(0), 1, 0.00955, 0.00477, 0.00477),
    (F32(0), 3, 0.00955, 0.00477, 0.00477),
  )
  model = tastes.train(nine_choices(), Settings { rank: 2, boost })
  chosen = [ItemId(10)] + List.filled(repeats, ItemId(11))
  [offered] = model.suggest_for_newcomer(chosen, Set.of([ItemId(12)]), 3) else panic("one is left")
  expect offered.item == ItemId(12) and score.is_near(offered.score, tolerance)

  expected = if from_11 > from_10 {
    [(11, from_11), (10, from_10)]
  } else {
    [(10, from_10), (11, from_11)]
  }

  expect offered.reasons.size == 2
  for at, (item, contribution) in expected {
    expect offered.reasons[at].item == ItemId(item)
    expect contribution.is_near(offered.reasons[at].contribution, tolerance)
  }
}
