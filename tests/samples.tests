// Histories that several tests use.

import random
import tastes { Choice }
import ./helpers { choice }

pub fn nine_choices() -> List<Choice> {
  pairs = [(1, 10), (1, 11), (1, 12), (2, 10), (2, 11), (3, 20), (3, 21), (4, 20), (4, 21)]
  pairs.map(((user, item)) => choice(user, item))
}

// Users 0 to 7 choose among items 0 to 3, and users 8 to 19 among items 4 to 7. Each has chosen all
// of their group's items but one, which is number `user % 4` in the group.
pub fn two_groups() -> List<Choice> {
  var choices = List<Choice>()
  for user in 0..20 {
    for at in 0..4 {
      if at != user % 4 {
        choices.push(choice(user, if user < 8 { at } else { 4 + at }))
      }
    }
  }

  choices
}

// Each user makes up to 15 choices with some repeats, mostly from their own third of the items.
pub fn three_tastes(seed: Int, user_count: Int, item_count: Int) -> List<Choice> {
  var rng = random.new(seed), choices = List<Choice>()
  for user in 0..user_count {
    for _ in 0..rng.between(1, 15) {
      taste = if rng.chance(0.9) { user % 3 } else { rng.below(3) }
      choices.push(choice(user, rng.below(item_count / 3) * 3 + taste))
    }
  }

  choices
}

// Items 0 to 39 are in four clubs of ten. Each club has a user for each way of choosing five of its
// items, in dictionary order, so user 0 chose items 0 to 4.
pub fn clubs() -> List<Choice> {
  var choices = List<Choice>()
  for club in 0..4 {
    for bits in reverse 0..1024 {
      places = List.filled_by(10, place => place).filter(place => (bits >> (9 - place)) & 1 == 1)
      user = choices.size / 5
      if places.size == 5 {
        choices.extend(places.map(place => choice(user, 10 * club + place)))
      }
    }
  }

  choices
}

// Each user from 1 to 5,000 chose the primes under 100 that divide their number.
pub fn primes() -> List<Choice> {
  var choices = List<Choice>()
  for item in 2..100 {
    if List.filled_by(item - 2, at => at + 2).any(factor => item % factor == 0) { continue }
    for user in item..=5000 by item { choices.push(choice(user, item)) }
  }

  choices
}

// Each of 1,000 users makes six choices among 30 items, and leans toward one of three menus. The
// first items on each menu sell best.
pub fn cafe() -> List<Choice> {
  var rng = random.new(1)
  List.filled_by(6000, at => {
    menu = if rng.chance(0.5) { at / 6 % 3 } else { rng.below(3) }
    choice(at / 6, (10 * rng.float().powi(3)).to_int_clamped() * 3 + menu)
  })
}
