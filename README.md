# tastes
This Stet package suggests what each person might choose next, from a history of who chose what. It learns a short profile for each item and user by alternating least squares, serves newcomers without retraining, and says which past choices led to each suggestion.

## From a history to suggestions
Add the package to your project with `stet add PATH/TO/tastes shop/tastes`. Put this in src/main.stet, and run `stet build -o example && ./example`.

```stet
import random
import shop/tastes { Choice, ItemId, UserId }

// Each of a café's 1,000 customers has ordered six times from 30 items, and leans toward one of
// three menus. Yours would come from your own records.
fn made_up_history() -> List<Choice> {
  var rng = random.new(1)
  List.filled_by(6000, at => {
    user = at / 6
    menu = if rng.chance(0.5) { user % 3 } else { rng.below(3) }
    place = (10 * rng.float().powi(3)).to_int_clamped()
    Choice { user: UserId(user), item: ItemId(place * 3 + menu) }
  })
}

fn main() {
  in_stock = Set.of(List.filled_by(30, item => ItemId(item)))
  (model, report) = tastes.train_tuned(made_up_history(), in_stock, 3)
  Console.print("{report}\n")

  Console.print("User 7 chose {model.history(UserId(7))}, and is offered:")
  for each in model.suggest(UserId(7), in_stock, 3) {
    reasons = each.reasons.map(reason => reason.item)
    Console.print("{each.item}, at {each.score.to_fixed(2)}, because of {reasons}")
  }
}
```
```text
Set aside: 882 pairs by 618 users
             rank  sweeps  boost  regularization  seed  hits  pairs found  users with a hit  items offered
personal       32      10      4               2     0   287        32.5%             43.5%             30
personal        4      10      4              10     0   302        34.2%             45.3%             29
personal        4      10     20              50     0   359        40.7%             52.4%             28
personal        8      10      4              50     0   420        47.6%             62.1%             13  winner
personal        8      10     20              50     0   359        40.7%             53.9%             30
personal        8      10     20             300     0   394        44.7%             58.9%              7
personal       16      10      4              50     0   419        47.5%             62.1%             13
personal       16      10     20             300     0   394        44.7%             58.9%              7
personal       32      10     20             300     0   394        44.7%             58.9%              7
personal       64       6      4              50     0   419        47.5%             61.8%             13
personal       64       6     20              50     0   391        44.3%             57.8%             25
bestsellers                                              394        44.7%             58.9%              7

User 7 chose [1, 1, 1, 11, 12, 1], and is offered:
0, at 0.58, because of [1, 12, 11]
2, at 0.58, because of [1, 11, 12]
4, at 0.38, because of [1, 11, 12]
```

`train_tuned` is the recommended way to train, because the best settings depend on your data. It holds a *trial*, in which each of the package's own candidate settings tries to foresee some choices that were set aside, and it learns from the whole history with the winner. The first row of its report has the defaults, which often do worse than the bestsellers, as they do here. A trial needs a history of about 500 or more different pairs of a user and an item, so for a tiny one, call `train` with settings of your own.

## Calls
Ids are your own numbers. `available` is a `Set<ItemId>` that you pass on each call, so a change in stock needs no retraining. `count` is the length of a list.

| Call | What it does |
|-|-|
| `tastes.train_tuned(history, available, count)` | Returns a model and the report of the trial that [chose its settings](#choosing-settings). |
| `tastes.train(history, settings)` | Returns a model with the settings that you give. It fails only if the regularization is far too small for the history. |
| `model.suggest(user, available, count)` | Returns the best items, each with a score and its three main reasons. Pass `reason_count` for more or fewer. |
| `model.suggest_for_each(users, available, count)` | Does that for many users, on all cores. Pass `model.users()` for everyone. |
| `model.suggest_for_newcomer(chosen, available, count)` | Does it for someone who has chosen these items, and has no id. |
| `model.record(choice)` | Adds a choice that was made since training, by an old user or a new one. It counts at once. |
| `model.disregard(choice)` | Takes that item [out of that user's taste](#disregarding-a-choice), at once. |
| `model.bestsellers(user, available, count)` | Returns the items that most people chose in training, apart from the user's own. |
| `model.history(user)`, `user_profile(user)`, `item_profile(item)` | Show what the model holds. |
| `Split.at_random(history, share)`, `Split.by_time(earlier, later)` | Hold choices back for testing. |
| `tastes.compare(split, available, count, settings)` | Trains on the rest, and says how many held-back choices the suggestions find, and how many the bestsellers do. The result prints as a table. |
| `tastes.compare_tuned(split, available, count)` | Chooses settings from the training part alone, and returns the report and the comparison with them. This is the recommended way to compare. |

An item that nobody had chosen when the model was trained isn't offered until it's trained again. An argument that's out of range, such as a rank of 0, panics in your own code, so check any that come from outside.

A score is the dot product of two profiles, and is usually between 0 and 1. **A score that's nearer to zero than 0.000001, on either side, counts as no evidence, and is exactly 0** in every personal list, even one that a comparison counts. So someone whose scores are all that small gets the bestsellers, as someone with no history does. A past choice that added less than that isn't given as a reason, even if that leaves a suggestion with none. No cutoff can tell all noise from evidence, and noise can stay above this one, as it does after few sweeps.

## What's proved
These hold for every history and every setting. None of them says that the scores are right, that a list has the best items, or that training follows its settings.

**Lists from `suggest`, `suggest_for_newcomer` and `suggest_for_each`**
- A list has no unavailable item, no item that the person has chosen (even if they disregarded it), and no item twice.
- It's as long as was asked for, unless the items run out. Then it has every available one that training saw and the person hasn't chosen.
- It's in order of the scores that it shows, and a tie goes to the better seller.
- Any reason that it gives is one of that person's own choices, and not a disregarded one.
- No reason, and no score but 0, is under the cutoff of 0.000001.

**Histories and bestsellers**
- After `train` or `train_tuned`, each user's history is exactly their choices, in the order given. `record` adds a choice to its user's history, and changes nobody else's.
- `model.bestsellers` returns the first items that are available and not in the person's history, ranked by how many different people chose them in training, and then by the lower id.

**Disregarding a choice**
- Every choice counts toward its user's taste until it's disregarded, and `record` adds just one.
- `disregard` takes out all of that user's choices of the item, and no others. If there are none, the model is exactly as it was.
- `suggest` and `suggest_for_each` leave a disregarded choice out of those that they work out a profile from.
- `suggest` gives everyone else exactly the list that it gave before. Everyone's history, the items' profiles and the ranking of the bestsellers stay as they were.

**Testing on held-back choices**
- A split's training part has no held-back pair of a user and an item, even as a repeat. With `Split.at_random`, adding a held-back choice anywhere in a history leaves the training part as it was.
- `compare` makes one model, and gives its training just the training part and your settings.
- Each list that `compare` counts has no unavailable item, none that its user chose in the training part, and none twice. It's as long as was asked for while items are left. The lists of bestsellers pass over no better seller.

**Choosing settings**
- A report's rows are your candidates, in your order. Its winner has at least as many hits as each of them. If that's a candidate, it has more than the bestsellers, and more than each earlier one.
- `train_tuned`'s model is what training returned when it was given the whole history and the winner's settings.
- `compare_tuned`'s report comes from a trial that was given the training part, and nothing that was held back. Its comparison is made as `compare`'s is, with the winner's settings.

**Panics.** No index, slice, sum or conversion in the package can fail, apart from a few 64-bit counts of users, choices and hits, which are checked at run time. The package calls no `panic`. It can still run out of memory, and stops in the same way past 2³² − 1 users or items. `stet add` reports about 140 unproved guards even so, because its quick search doesn't use the package's proofs, and they stay in your build as run-time checks.

## What's only tested
- **Scores and the reasons' contributions are within 0.001 of a plain version's,** which works from the same item profiles in 64 bits. The largest difference that was seen is under 0.000001 on five million ordinary choices, and under 0.0003 on histories that were made to be hard, with up to 300,000 items for one person.
- **A whole run, from the choices to the scores, is within 0.0001 of the textbook method,** which shares only the random profiles that it starts from. That's tested with up to 2,200 items, ranks up to 70 and crowds of up to 100,000 like users, and on 400 drawn runs in which many profiles are nearly alike. The largest difference there is under 0.00003. There are two limits, where the method itself magnifies rounding:
  - **It doesn't hold with a rank above the number of items** and a small regularization. A difference of 0.12 has been seen.
  - **It doesn't hold where the textbook method's own scores move by over 0.00001** when it keeps its profiles in 32 bits. A difference of 0.019 has been seen, at a boost of 100 and a regularization of 0.000001. Of some 39,000 more drawn runs with no rank above their items, 11 missed the tolerance, and all were of this kind.
- **A list has the best items, and no better one is left out,** though a search stops once the remaining profiles are too short to matter. A short list is the start of a longer one, and only the scores and reasons under the cutoff are lost to it.
- The reasons are the past choices that added most, largest first, and no more than were asked for.
- `suggest_for_each` gives just what `suggest` would. No model, list or report depends on the order of the choices or the number of cores.
- After any mix of recording and disregarding, a person's profile, scores and reasons are those of a newcomer with their other choices. So a disregarded choice adds nothing to their scores.
- `model.users()` has everyone who has chosen anything, and `train` succeeds at any sensible regularization.
- A comparison's figures match those worked out from `suggest` and `bestsellers`. That covers which users it tests, which row each list is counted in, and how it counts their hits.
- A trial sets aside the right share of the pairs, refuses just when it should, and has in each row the figures that `compare` gives for those settings. If the bestsellers win, every list is theirs.

## Choosing settings
A `Settings` has these fields, and so does each candidate of a trial.

| Setting | Default | Meaning |
|-|-|-|
| `rank` | 32 | How many numbers a profile has, up to 1,024. Keep it well below the number of items. |
| `sweeps` | 10 | How many times each side is solved for. |
| `boost` | 4 | How much more a choice counts than the lack of one, from 0 to 100. |
| `regularization` | 2 | How strongly profiles are pulled toward zero. |
| `seed` | 0 | Picks the first profiles. |

A trial sets aside about a fifth of the pairs of a user and an item, with their repeats. Each candidate learns from the rest, and all are tested on the same pairs, with lists of `count`, which is at least 1. You can also pass a `seed` in place of 0, and your own `candidates` in place of `tastes.usual_candidates`.

**If no candidate has more hits than the bestsellers, the bestsellers win.** The model then gives them to everyone, with scores of exactly 0, no reasons and profiles of zeros, and its other calls work as usual. Both rows of `compare_tuned`'s comparison are then the same.

- **A narrow win may be chance.** In the café above, one hit separates the best three, and another seed could pick another of them.
- **A trial's figures flatter the winner,** because it was picked for doing well on those very pairs. The same goes for picking settings by trying a few with `compare`. Quote `compare_tuned`'s comparison instead, whose held-back choices had no say.

```stet
fn how_well_it_works(history: [Choice], in_stock: Set<ItemId>) {
  (_, comparison) = tastes.compare_tuned(tastes.Split.at_random(history, 0.2), in_stock, 3)
  Console.print("{comparison}")
}
```

A program can read `report.users`, `pairs`, `bestsellers` and `candidates`. Each candidate has its `settings` and an `accuracy`, which is none if it couldn't be trained. The trial then goes on without it. `report.winner` is `:bestsellers` or `:candidate(at)`, counting from 0, and `report.settings()` returns the winner's settings, or none for the bestsellers.

To repeat a row, give its settings to `compare`, with `Split.at_random(history, 0.2, report.split_seed)`. For a report from `compare_tuned`, that history is your split's `training`. The split's seed is made from yours and the number of choices, so a trial is independent of any random split that the history came from.

`train_tuned` and `compare_tuned` fail with a `CannotTune` if there are `:no_candidates`, if the trial has `:too_few_pairs(n)` to count (it needs 100), or if there's `:none_trained`, checked in that order. They fail as `train` does if the winner can't be trained on the whole history, or on the whole training part. Before any of those, `compare_tuned` fails as `compare` does if there's nothing to test on.

## Disregarding a choice
`model.disregard(Choice { user, item })` is for a "don't use this for my suggestions" button, after a present or a mistaken tap. It covers every time that the user has chosen the item so far, before training or since, and choosing the item again counts as a first choice of it. Someone who has no other choices gets bestsellers, with scores of 0.

- **The item still isn't offered to that user,** since they did choose it, even if that was a mistaken tap. It also stays in `model.history(user)`, so passing that to `suggest_for_newcomer` would count it again.
- **What training learned from the choice stays** in that model's item profiles. So if the user's other choices are of items that few others chose, their list can still lean toward things like the present, until you retrain without it.

### Retraining afterward
The call affects one model only, so keep your own record of what was disregarded. Don't train on those choices and repeat the calls, since the new model would then have learned from them. Instead:
1. **Leave the disregarded choices out of the history for the next training.** Keep any choice of the same item that was made afterward.
2. **Where that leaves the user no choice of the item, record one on the new model and disregard it,** so that the item still isn't offered to them.

```stet
import shop/tastes { Choice, ItemId, Recommender, Settings, UserId }

// What the shop keeps from one training to the next.
data Ledger { counted: List<Choice> = [], disregarded: List<Choice> = [] }

fn Ledger.disregard(edit self, edit model: Recommender, choice: Choice) {
  if not @counted.has(choice) { return }
  model.disregard(choice)
  @counted.retain(each => each != choice)
  @disregarded.push_unique(choice)
}

fn Ledger.train(self) -> Recommender {
  var model = tastes.train(@counted, Settings { rank: 2 })
  for choice in @disregarded {
    if model.history(choice.user).has(choice.item) { continue }
    model.record(choice)
    model.disregard(choice)
  }

  model
}

fn show(model: Recommender, user: UserId) {
  for each in model.suggest(user, Set.of([ItemId(12), ItemId(20), ItemId(21)]), 3) {
    Console.print("{each.item}, because of {each.reasons.map(reason => reason.item)}")
  }
}

fn main() {
  pairs = [(1, 10), (1, 11), (1, 12), (2, 10), (2, 11), (3, 20), (3, 21), (4, 20), (4, 21)]
  history = pairs.map(((user, item)) => Choice { user: UserId(user), item: ItemId(item) })
  present = Choice { user: UserId(2), item: ItemId(20) }
  var ledger = Ledger { counted: history + [present] }
  var model = ledger.train()

  // The new model never saw the present, and still doesn't offer it.
  ledger.disregard(edit model, present)
  show(ledger.train(), UserId(2))

  Console.print("Then they choose it for themselves:")
  ledger.counted.push(present)
  show(ledger.train(), UserId(2))
}
```
```text
12, because of [10, 11]
21, because of []
Then they choose it for themselves:
12, because of [10, 11]
21, because of [20]
```

## Speed
The *large shop* has 10 million made-up choices by 300,000 users among 50,000 items. These times are for lists of ten with three reasons each, and the default settings unless a trial chose others. They all come from one run of slow/speeds.sh, on a shared AMD EPYC with AVX-512. Time an optimized build, since a development build is dozens of times slower.

| In the large shop | Four cores | One core | Four cores, with only AVX2 |
|-|-:|-:|-:|
| `train` | 0.69 s | 2.0 s | 1.3 s |
| Everyone's suggestions, with nine items in ten available | 0.26 s | 0.82 s | 0.30 s |
| The same, with 500 items available | 0.17 s | 0.53 s | 0.24 s |
| Splitting and comparing | 0.68 s | 2.2 s | 1.2 s |
| One request | 0.005 ms | 0.006 ms | 0.007 ms |

Those steps take 620 MB at most, of which the caller's own history and split are about half. On four cores, `train_tuned` takes 6.7 s and 550 MB, and hardly any more memory with 150 candidates of rank 32. `compare_tuned` takes 5.7 s.

- **Choosing settings is slower if the same number of choices is spread over far more users.** It took 10 s for a million users, 14 s for three million, and 36 s for a million among equally popular items, so a slower machine can take over a minute. Pass fewer candidates if that's too long. The two of rank 64 cost most.
- **Lists are slower where the items are all equally popular,** since fewer can be ruled out without a score. Everyone's took 1.7 s, which is about seven times as long. Someone whose scores are all 0 takes no longer than other people do, in the shops that test/pace.sh tries.
- **`disregard` takes time in proportion to that user's own choices,** and under 0.001 ms on average. As with `record`, a rare call also has to grow the table of users who have changed, and the slowest of 300,000 took over 1 ms. If everyone has disregarded something, their lists take about a quarter longer.
- **Some histories are trained twice, which takes several times as long,** and twice the memory for their profiles. Training works in 32 bits, and starts again in 64 if it estimates that its rounding errors are magnified too far. That happens where items are chosen in whole sets, or most people chose most items, and to a few other histories, mostly small ones with a high boost or many sweeps. For example, 49,000 users of 70 items in boxed sets take 0.20 s at rank 16, and would take 0.03 s in 32 bits alone. It doesn't happen in the large shop, with any of the package's own candidates.

## Working on the package
A change has to pass `stet prove --thorough` and `stet test --thorough --scripts`. NOTES.md has the rules that must always hold, and the finer ones that this page leaves out.

| Where | What's there |
|-|-|
| tastes.stet | It has the public names, and the calls that train and compare. choices.stet has the ids. |
| proved.stet | It keeps the proof about panics true as the code changes, except in testing/comparison.stet and the modules that import it. |
| history/ | These modules group and count the choices. |
| numeric/ | These have the training and the vector code. Start at training.stet. |
| serving/ | These pick and explain the suggestions. Start at recommender.stet. rules.stet says what's proved of every list. |
| testing/ | These have the splits, the comparison and the trial. They're part of the package, and aren't its tests. |
| tests/ | It has the tests of the public calls, their helpers, the plain version (plain.stet), and the checks that need an optimized build. A module's own tests are beside it. |
| test/ | Its scripts build and run those checks, and this page's examples. |
| slow/ | Its scripts measure speed, and take too long for `stet test`. Run them by hand. |
| demo/ | It has a bookshop and the large shop. Try `stet build demo/bookshop.stet -o tmp/bookshop && tmp/bookshop`. |
| proofs/ | `stet prove` saves its long proofs here. |
