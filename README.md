# tastes
A Stet package that suggests what each person might choose next, from a history of who chose what. It learns a short profile for each item and user by alternating least squares, serves newcomers without retraining, and says which past choices led to each suggestion.

Add it to your project with `stet add PATH/TO/tastes shop/tastes`, and then:

```stet
import shop/tastes { Choice, ItemId, Settings, UserId }

fn main() {
  // Users 1 and 2 like items 10 to 12, and users 3 and 4 like items 20 and 21.
  pairs = [(1, 10), (1, 11), (1, 12), (2, 10), (2, 11), (3, 20), (3, 21), (4, 20), (4, 21)]
  history = pairs.map(((user, item)) => Choice { user: UserId(user), item: ItemId(item) })
  model = tastes.train(history, Settings { rank: 2 })

  in_stock = Set.of([ItemId(10), ItemId(12), ItemId(20), ItemId(21)])
  for each in model.suggest(UserId(2), in_stock, 1) {
    Console.print("{each.item}, because of {each.reasons.map(reason => reason.item)}")
  }
}
```
```text
12, because of [10, 11]
```

For a fuller example, run `stet build demo/bookshop.stet -o tmp/bookshop && tmp/bookshop`.

## Calls
Ids are your own numbers. `available` is a `Set<ItemId>` that you pass on each call, so a change in stock needs no retraining.

| Call | What it does |
|-|-|
| `tastes.train(history, settings)` | Returns a model. It fails only if the regularization is far too small for the history. |
| `model.suggest(user, available, count)` | Returns the best items, each with a score and its three main reasons. Pass `reason_count` for more or fewer. |
| `model.suggest_for_each(users, available, count)` | Does that for many users, on all cores. Pass `model.users()` for everyone. |
| `model.suggest_for_newcomer(chosen, available, count)` | Does it for someone who has chosen these items, and has no id. |
| `model.record(choice)` | Adds a choice that was made since training, by an old user or a new one. It counts at once. |
| `model.bestsellers(user, available, count)` | Returns the items that most people chose, apart from the user's own. |
| `model.history(user)`, `user_profile(user)`, `item_profile(item)` | Show what the model holds. A score is the dot product of two profiles, unless that's tiny (see below). |
| `Split.at_random(history, share)`, `Split.by_time(earlier, later)` | Hold choices back for testing. |
| `tastes.compare(split, available, count, settings)` | Trains on the rest, and says how many held-back choices the suggestions find, and how many the bestsellers do. The result prints as a table. |

Someone with no history gets the bestsellers. An item that nobody had chosen when the model was trained isn't offered until it's trained again.

**Tiny scores count as no evidence.** A score that's nearer to zero than 0.000001, on either side, is exactly 0. Such items come after every positive score and before every negative one, with the better seller first, so someone whose scores are all that small gets the bestsellers. A past choice that added less than 0.000001 isn't given as a reason, even if that leaves a suggestion with none. This holds for every personal list, including those that `compare` counts. No cutoff can tell all noise from evidence: noise can stay above this one, as it does after few sweeps.

| Setting | Default | Meaning |
|-|-|-|
| `rank` | 32 | How many numbers a profile has, up to 1,024. Keep it well below the number of items. |
| `sweeps` | 10 | How many times each side is solved for. |
| `boost` | 4 | How much more a choice counts than the lack of one, from 0 to 100. |
| `regularization` | 2 | How strongly profiles are pulled toward zero. |
| `seed` | 0 | Picks the first profiles. |

The best settings depend on your data, so try a few with `compare`.

## What's proved
These hold for every history and every setting, whatever the scores come to.

**Every list from `suggest`, `suggest_for_newcomer` and `suggest_for_each`** (serving/rules.stet)
- It has no unavailable item, no item that the person has chosen, and no item twice.
- It's as long as was asked for, or else it has every available item that training saw and the person hasn't chosen.
- It's in order of the scores that it shows, and a tie goes to the better seller.
- No score but 0 is nearer to zero than 0.000001.
- Each reason is one of that person's own choices, with a contribution of at least 0.000001.

**Histories and bestsellers**
- After `train`, each user's history is exactly their choices, in the order given. `record` adds a choice to its user's history, and changes nobody else's.
- `model.bestsellers` returns the first items that are available and not in the person's history, ranked by how many different people chose them in training, and then by the lower id.

**Testing on held-back choices**
- A split's training part has no held-back pair of a user and an item, even as a repeat. With `Split.at_random`, adding a held-back choice anywhere in a history leaves the training part as it was.
- `compare` makes one model, and trains it on the training part alone, with your settings.
- Each list that `compare` counts, of either kind, has no unavailable item, none that its user chose in the training part, and none twice. It's as long as was asked for while items are left. A list of bestsellers passes over no better seller.

**Panics.** No index, slice, sum or conversion in the package can fail, apart from a few 64-bit counts of users, choices and hits, which are checked at run time. The package calls no `panic`. It can still run out of memory, and stops in the same way past 2³² − 1 users or items.

`stet add` says that the package has about 140 unproved guards, because it makes a quick search that doesn't use the claims. They stay in your build as run-time checks. `stet prove` in this folder shows that none but those counts can fail. proved.stet requires that of every module but testing/comparison.stet, which adds the counts up.

## What's only tested
The proofs say nothing about what the scores are, so they stop short of these.
- **Scores and the reasons' contributions are within 0.001 of a plain version's,** which works from the same item profiles in 64 bits (tests/plain.stet). A score is usually between 0 and 1. The largest difference that was seen is under 0.000001 on the benchmark, and under 0.0003 on histories that were made to be hard, with up to 300,000 items for one person.
- **A whole run, from the choices to the scores, is within 0.0001 of the textbook method,** which shares only the random profiles that it starts from. That's tested on 4,000 users and 2,200 items at the default settings, on 600 users and 400 items at ranks 8, 40 and 70, and with crowds of up to 100,000 who all choose the same few items. The largest difference there is under 0.00001. **It doesn't hold with a rank above the number of items and a small regularization.** There the method itself magnifies rounding, and a difference of 0.02 has been seen.
- **A list has the best items, and no better one is left out.** A search stops once the remaining profiles are too short to matter. If they can only score 0, it takes the bestsellers among them. Tests compare that with a plain sort and with a search of everything, and try its margins for rounding and underflow.
- Only the scores and reasons under the cutoff are lost to it, and a short list is the start of a longer one.
- The reasons are the past choices that added most, largest first, and no more than were asked for.
- `suggest_for_each` gives just what `suggest` would, and the answers don't depend on the order of the choices or the number of cores.
- `model.users()` has everyone who has chosen anything, and `train` succeeds at any sensible regularization.
- A comparison's figures match those worked out from `suggest` and `bestsellers`. That covers which users it tests, and how it counts their hits.

## Speed
`stet build demo/large_shop.stet -o tmp/shop && tmp/shop` makes up 10 million choices by 300,000 users among 50,000 items. With the default settings, lists of ten and three reasons each, on a shared Xeon with AVX-512:

| | Four cores | One core |
|-|-:|-:|
| Training | 1.4 s | 4.7 s |
| Everyone's suggestions, with nine items in ten available | 0.4 s | 1.5 s |
| The same, with 500 items available | 0.3 s | 1.2 s |
| Splitting and comparing | 1.5 s | 5.2 s |
| One request | 0.011 ms | 0.011 ms |

It takes 620 MB at most, of which the caller's own history and split are about half. With only AVX2, training and listing take about twice as long. Lists take about ten times as long where the items are all equally popular, since fewer can be ruled out without a score. Someone whose scores are all 0 takes no longer than other people do, in the shops that test/pace.sh tries. Time an optimized build, since a development build is dozens of times slower.

history/ groups and counts the choices, numeric/ has the training and the vector code, serving/ picks and explains the suggestions, and testing/ has the splits and the comparison.
