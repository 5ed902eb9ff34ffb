# tastes
A Stet package that suggests what each person might choose next, from a history of who chose what. It learns a short profile for each item and user by alternating least squares, serves newcomers without retraining, and says which past choices led to each suggestion.

Add it to your project with `stet add PATH/TO/tastes shop/tastes`, and then:

```stet
import shop/tastes { Choice, ItemId, Settings, UserId }

fn main() {
  // Users 1 and 2 like items 10 to 12, and users 3 and 4 like items 20 and 21.
  pairs = [(1, 10), (1, 11), (1, 12), (2, 10), (2, 11), (3, 20), (3, 21), (4, 20), (4, 21)]
  history = pairs.map(((user, item)) => Choice { user: UserId(user), item: ItemId(item) })
  model = tastes.train(history, Settings { rank: 2 })

  in_stock = Set.of([ItemId(10), ItemId(12), ItemId(20), ItemId(21)])
  for each in model.suggest(UserId(2), in_stock, 1) {
    Console.print("{each.item}, because of {each.reasons.map(reason => reason.item)}")
  }
}
```
```text
12, because of [10, 11]
```

That history is tiny, so its settings are picked by hand. **For a real one, use `train_tuned`,** which [chooses its own](#choosing-settings). For a fuller example, run `stet build demo/bookshop.stet -o tmp/bookshop && tmp/bookshop`.

## Calls
Ids are your own numbers. `available` is a `Set<ItemId>` that you pass on each call, so a change in stock needs no retraining.

| Call | What it does |
|-|-|
| `tastes.train_tuned(history, available, count)` | Chooses settings by a trial, and returns a model and a report. This is the recommended way to train. |
| `tastes.train(history, settings)` | Returns a model with the settings that you give. It fails only if the regularization is far too small for the history. |
| `model.suggest(user, available, count)` | Returns the best items, each with a score and its three main reasons. Pass `reason_count` for more or fewer. |
| `model.suggest_for_each(users, available, count)` | Does that for many users, on all cores. Pass `model.users()` for everyone. |
| `model.suggest_for_newcomer(chosen, available, count)` | Does it for someone who has chosen these items, and has no id. |
| `model.record(choice)` | Adds a choice that was made since training, by an old user or a new one. It counts at once. |
| `model.disregard(choice)` | Takes that item out of that user's taste, at once. See [below](#disregarding-a-choice). |
| `model.bestsellers(user, available, count)` | Returns the items that most people chose, apart from the user's own. |
| `model.history(user)`, `user_profile(user)`, `item_profile(item)` | Show what the model holds. A score is the dot product of two profiles, unless that's tiny (see below). |
| `Split.at_random(history, share)`, `Split.by_time(earlier, later)` | Hold choices back for testing. |
| `tastes.compare(split, available, count, settings)` | Trains on the rest, and says how many held-back choices the suggestions find, and how many the bestsellers do. The result prints as a table. |
| `tastes.compare_tuned(split, available, count)` | Chooses settings from the training part alone, and returns the report and the comparison with them. This is the recommended way to compare. |

Someone with no history gets the bestsellers. An item that nobody had chosen when the model was trained isn't offered until it's trained again.

**Tiny scores count as no evidence.** A score that's nearer to zero than 0.000001, on either side, is exactly 0. Such items come after every positive score and before every negative one, with the better seller first, so someone whose scores are all that small gets the bestsellers. A past choice that added less than 0.000001 isn't given as a reason, even if that leaves a suggestion with none. This holds for every personal list, including those that `compare` counts. No cutoff can tell all noise from evidence: noise can stay above this one, as it does after few sweeps.

| Setting | Default | Meaning |
|-|-|-|
| `rank` | 32 | How many numbers a profile has, up to 1,024. Keep it well below the number of items. |
| `sweeps` | 10 | How many times each side is solved for. |
| `boost` | 4 | How much more a choice counts than the lack of one, from 0 to 100. |
| `regularization` | 2 | How strongly profiles are pulled toward zero. |
| `seed` | 0 | Picks the first profiles. |

## Disregarding a choice
This is for a "don't use this for my suggestions" button, after a present or a mistaken tap.

```stet
fn not_my_taste(edit model: tastes.Recommender, user: UserId, item: ItemId) {
  model.disregard(Choice { user, item })
}
```

It covers every time that the user has chosen the item so far, before training or since. Their profile, scores and reasons are then what their other choices alone give, and someone with no others gets bestsellers, with scores of 0. Choosing the item again counts as a first choice of it. The call does nothing for a stranger, for an item that the user hasn't chosen, or when it's repeated. Other people's lists, the items' profiles and the ranking of the bestsellers stay as they were.

- **The item still isn't offered to that user,** since they did choose it, even if that was a mistaken tap. It also stays in `model.history(user)`, so passing that to `suggest_for_newcomer` would count it again.
- **What training learned from the choice stays** in that model's item profiles. So if the user's other choices are of items that few others chose, their list can still lean toward things like the present, until you retrain without it.

### Retraining afterward
The call affects one model only, so keep your own record of what was disregarded. Don't train on those choices and repeat the calls, since the new model would then have learned from them. Instead:
1. **Leave the disregarded choices out of the history for the next training.** Keep any choice of the same item that was made afterward.
2. **Where that leaves the user no choice of the item, record one on the new model and disregard it,** so that the item still isn't offered to them.

```stet
import shop/tastes { Choice, ItemId, Recommender, Settings, UserId }

// What the shop keeps from one training to the next.
data Ledger { counted: List<Choice> = [], disregarded: List<Choice> = [] }

fn Ledger.disregard(edit self, edit model: Recommender, choice: Choice) {
  if not @counted.has(choice) { return }
  model.disregard(choice)
  @counted.retain(each => each != choice)
  @disregarded.push_unique(choice)
}

fn Ledger.train(self) -> Recommender {
  var model = tastes.train(@counted, Settings { rank: 2 })
  for choice in @disregarded {
    if model.history(choice.user).has(choice.item) { continue }
    model.record(choice)
    model.disregard(choice)
  }

  model
}

fn show(model: Recommender, user: UserId) {
  for each in model.suggest(user, Set.of([ItemId(12), ItemId(20), ItemId(21)]), 3) {
    Console.print("{each.item}, because of {each.reasons.map(reason => reason.item)}")
  }
}

fn main() {
  pairs = [(1, 10), (1, 11), (1, 12), (2, 10), (2, 11), (3, 20), (3, 21), (4, 20), (4, 21)]
  history = pairs.map(((user, item)) => Choice { user: UserId(user), item: ItemId(item) })
  present = Choice { user: UserId(2), item: ItemId(20) }
  var ledger = Ledger { counted: history + [present] }
  var model = ledger.train()

  // The new model never saw the present, and still doesn't offer it.
  ledger.disregard(edit model, present)
  show(ledger.train(), UserId(2))

  Console.print("Then they choose it for themselves:")
  ledger.counted.push(present)
  show(ledger.train(), UserId(2))
}
```
```text
12, because of [10, 11]
21, because of []
Then they choose it for themselves:
12, because of [10, 11]
21, because of [20]
```

## Choosing settings
The best settings depend on your data, and the defaults often do worse than the bestsellers. So let `train_tuned` choose them, and ask `compare_tuned` how well that works. Don't pick settings by trying a few with `compare`, since the held-back choices would then pick them, which flatters the result.

```stet
fn nightly(history: [Choice], in_stock: Set<ItemId>) -> tastes.Recommender {
  (_, comparison) = tastes.compare_tuned(tastes.Split.at_random(history, 0.2), in_stock, 3)
  (model, report) = tastes.train_tuned(history, in_stock, 3)
  Console.print("{comparison}\n{report}")
  model
}
```

`count` is the length of the lists that you'll show, and is at least 1. Both calls also take a `seed`, which is 0 unless you give one, and a list of `candidates`.

A trial sets aside about a fifth of the pairs of a user and an item, with their repeats. Each candidate learns from the rest, and all are tested on the same pairs, as `compare` would test them. The one with the most hits wins, or the earlier one in a tie, and the model is what `train` gives for the whole history with its settings.

**If no candidate has more hits than the bestsellers, the bestsellers win.** The model then gives them to everyone, with scores of exactly 0, no reasons and profiles of zeros, and its other calls work as usual. Both rows of `compare_tuned`'s comparison are then the same.

This is the report for a made-up café with 30 items. **Its eleven rows are the package's own candidates,** `tastes.usual_candidates`, and the first is the defaults.

```
Set aside: 882 pairs by 618 users
             rank  sweeps  boost  regularization  seed  hits  pairs found  users with a hit  items offered
personal       32      10      4               2     0   287        32.5%             43.5%             30
personal        4      10      4              10     0   302        34.2%             45.3%             29
personal        4      10     20              50     0   359        40.7%             52.4%             28
personal        8      10      4              50     0   420        47.6%             62.1%             13  winner
personal        8      10     20              50     0   359        40.7%             53.9%             30
personal        8      10     20             300     0   394        44.7%             58.9%              7
personal       16      10      4              50     0   419        47.5%             62.1%             13
personal       16      10     20             300     0   394        44.7%             58.9%              7
personal       32      10     20             300     0   394        44.7%             58.9%              7
personal       64       6      4              50     0   419        47.5%             61.8%             13
personal       64       6     20              50     0   391        44.3%             57.8%             25
bestsellers                                              394        44.7%             58.9%              7
```

- **A narrow win may be chance.** Here one hit separates the best three, and another seed could pick another of them.
- **The trial's figures flatter the winner,** because it was picked for doing well on those very pairs. Quote `compare_tuned`'s comparison instead, whose held-back choices had no say.

A program can read `report.users`, `pairs`, `bestsellers` and `candidates`, each of which has its `settings` and an `accuracy`. That's none for one that couldn't be trained, and the others go on without it. `report.winner` is `:bestsellers` or `:candidate(at)`, counting from 0, and `report.settings()` returns the winner's settings, or none for the bestsellers.

**To repeat a row,** split by the report's `split_seed`, and compare. For a report from `compare_tuned`, the history is your split's `training`.

```stet
fn repeat_row(history: [Choice], in_stock: Set<ItemId>, report: tastes.Report, at: Size) {
  trial = tastes.Split.at_random(history, 0.2, report.split_seed)
  Console.print("{tastes.compare(trial, in_stock, 3, report.candidates[at].settings)}")
}
```

That seed is made from yours and the number of choices, so the trial is independent of any random split that the history came from.

Both calls fail with a `CannotTune` if there are `:no_candidates`, if the trial has `:too_few_pairs(n)` to count (it needs 100), or if there's `:none_trained`, checked in that order. They fail as `train` does if the winner can't be trained on the whole history, or on the whole training part. Before any of those, `compare_tuned` fails as `compare` does if there's nothing to test on.

## What's proved
These hold for every history and every setting. None of them says that the scores are right, that a list has the best items, or that training follows its settings. Those are [only tested](#whats-only-tested).

**Every list from `suggest`, `suggest_for_newcomer` and `suggest_for_each`** (serving/rules.stet)
- It has no unavailable item, no item that the person has chosen, and no item twice.
- It's as long as was asked for, unless the items run out. Then it has every available one that training saw and the person hasn't chosen.
- It's in order of the scores that it shows, and a tie goes to the better seller.
- No score but 0 is nearer to zero than 0.000001.
- Any reason that it gives is one of that person's own choices, with a contribution of at least 0.000001.

**Histories and bestsellers**
- After `train`, each user's history is exactly their choices, in the order given. `record` adds a choice to its user's history, and changes nobody else's.
- `model.bestsellers` returns the first items that are available and not in the person's history, ranked by how many different people chose them in training, and then by the lower id.

**Disregarding a choice**
- Every choice counts toward its user's taste until it's disregarded, and `record` adds just one.
- `disregard` takes out all of that user's choices of the item, and no others. If there are none, the model is exactly as it was.
- A disregarded choice is never a reason, and its item is never offered to that user.
- `suggest` and `suggest_for_each` leave it out of the choices that they work out a profile from. That it then adds nothing to the user's scores is only tested.
- `suggest` gives everyone else exactly the list that it gave before. Everyone's history, the items' profiles and the ranking of the bestsellers stay as they were.

**Testing on held-back choices**
- A split's training part has no held-back pair of a user and an item, even as a repeat. With `Split.at_random`, adding a held-back choice anywhere in a history leaves the training part as it was.
- `compare` makes one model, and gives its training just the training part and your settings.
- Each list that `compare` counts has no unavailable item, none that its user chose in the training part, and none twice. It's as long as was asked for while items are left.
- The lists of bestsellers that it makes pass over no better seller. That each kind of list is counted in its own row, and counted rightly, is only tested.

**Choosing settings**
- A report's winner has at least as many hits as every candidate in it. If that's a candidate, it has more than the bestsellers, and more than each earlier one. The rows are your candidates, in your order.
- `train_tuned`'s model is what training returned when it was given the whole history and the winner's settings. What's said above of lists, histories and bestsellers holds for it too, even if the bestsellers won.
- `compare_tuned`'s report comes from a trial that was given the training part, and nothing that was held back. Its comparison is made as `compare`'s is, with the winner's settings.

**Panics.** No index, slice, sum or conversion in the package can fail, apart from a few 64-bit counts of users, choices and hits, which are checked at run time. The package calls no `panic`. It can still run out of memory, and stops in the same way past 2³² − 1 users or items. An argument that's out of range, such as a rank of 0, panics in your own code, so check any that come from outside.

`stet add` still reports about 145 unproved guards, because its quick search doesn't use the package's proofs. They stay in your build as run-time checks, but `stet prove` in this folder shows that only those counts can fail. proved.stet keeps that true as the code changes, except in testing/comparison.stet and the modules that import it.

## What's only tested
- **Scores and the reasons' contributions are within 0.001 of a plain version's,** which works from the same item profiles in 64 bits (tests/plain.stet). A score is usually between 0 and 1. The largest difference that was seen is under 0.000001 on five million ordinary choices, and under 0.0003 on histories that were made to be hard, with up to 300,000 items for one person.
- **A whole run, from the choices to the scores, is within 0.0001 of the textbook method,** which shares only the random profiles that it starts from. That's tested on 4,000 users and 2,200 items at the default settings, on 600 users and 400 items at ranks 8, 40 and 70, and with crowds of up to 100,000 who all choose the same few items. The largest difference there is under 0.00001. It's also tested on 400 drawn runs with [like profiles](#histories-with-like-profiles), where it's under 0.00003. There are two limits, where the method itself magnifies rounding:
  - **It doesn't hold with a rank above the number of items** and a small regularization. A difference of 0.12 has been seen.
  - **It doesn't hold where the textbook method's own scores move by over 0.00001** when it keeps its profiles in 32 bits. The largest difference that was seen is 0.019, at a boost of 100 and a regularization of 0.000001. Of some 39,000 more drawn runs with no rank above their items, 11 missed the tolerance, and all were of this kind.
- **A list has the best items, and no better one is left out.** A search stops once the remaining profiles are too short to matter. If they can only score 0, it takes the bestsellers among them. Tests compare that with a plain sort and with a search of everything, and try its margins for rounding and underflow.
- Only the scores and reasons under the cutoff are lost to it, and a short list is the start of a longer one.
- The reasons are the past choices that added most, largest first, and no more than were asked for.
- `suggest_for_each` gives just what `suggest` would, and the answers don't depend on the order of the choices or the number of cores.
- After any mix of recording and disregarding, a person's profile, scores and reasons are those of a newcomer with their other choices. That covers how much a repeated choice weighs, and other people's lists from `suggest_for_each`.
- `model.users()` has everyone who has chosen anything, and `train` succeeds at any sensible regularization.
- A comparison's figures match those worked out from `suggest` and `bestsellers`. That covers which users it tests, which row each list is counted in, and how it counts their hits.
- Each row of a report has the figures that `compare` gives for its settings. A trial sets aside about a fifth of the pairs, even of a split's training part, and refuses just when it should.
- If the bestsellers win, every list is theirs, with scores of 0 and no reasons.
- A report and its model don't depend on the order of the choices or the number of cores.

## Speed
`stet build demo/large_shop.stet -o tmp/shop && tmp/shop` makes up 10 million choices by 300,000 users among 50,000 items. With the default settings, lists of ten and three reasons each, on a shared Xeon with AVX-512:

| | Four cores | One core |
|-|-:|-:|
| Training | 1.4 s | 4.7 s |
| Everyone's suggestions, with nine items in ten available | 0.4 s | 1.5 s |
| The same, with 500 items available | 0.3 s | 1.2 s |
| Splitting and comparing | 1.5 s | 5.2 s |
| One request | 0.011 ms | 0.011 ms |

It takes 620 MB at most, of which the caller's own history and split are about half. With only AVX2, training and listing take about twice as long. Lists take about ten times as long where the items are all equally popular, since fewer can be ruled out without a score. Someone whose scores are all 0 takes no longer than other people do, in the shops that test/pace.sh tries. Time an optimized build, since a development build is dozens of times slower.

`disregard` takes time in proportion to that user's own choices, and about 0.001 ms on average in that shop. As with `record`, a rare call also has to grow the table of users who have changed, and the slowest of 300,000 took 16 ms. If everyone has disregarded something, their lists take about a quarter longer.

With the package's own candidates, `train_tuned` takes 29 s for that shop on four cores, and `compare_tuned` 25 s (slow/tuning.sh). That was on a busier machine, where training took 1.9 s. The same steps by hand take about an eighth longer, since a trial groups the choices only once. `train_tuned` takes about 560 MB at most, and no more with 150 candidates of rank 32. **Ten million choices can take over a minute if they're spread over far more users.** A million users took 47 s, three million 71 s, and a million among equally popular items 94 s. Pass fewer candidates if that's too long. The two of rank 64 cost most.

### Histories with like profiles
Training works in 32 bits, and estimates as it goes how far its rounding errors are magnified. If that's too far, it trains again in 64 bits. That happens where items are chosen in whole sets, or most people chose most items, and to a few other histories, mostly small ones with a high boost or many sweeps. It doesn't happen in the large shop, with the defaults or any of the package's own candidates.

**Such a history takes three to six times as long to train** as it would in 32 bits alone, and its profiles take twice the memory meanwhile. For example, 49,000 users of 70 items in boxed sets take 0.25 s at rank 16, and not 0.05 s.

history/ groups and counts the choices, numeric/ has the training and the vector code, serving/ picks and explains the suggestions, and testing/ has the splits, the comparison and the choice of settings.
