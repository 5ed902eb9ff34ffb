# Reviews

## 2027-01-07, after disregarding was added
**No bug was found.**

### What was tried
- 6,000 drawn shops of up to 2,000 users and 5,000 items, with ties, repeats, ids at both ends of Int, ranks from 1 to 81, boosts from 0 to 100 and regularizations from 0.0001 to 1e300. Each had random runs of recording and disregarding, and lists of 1 to 2⁵⁶. Single lists, lists made at once, newcomers' lists and the start of the full list all agreed. So did `compare` and a count by hand, and training on the history in reverse. Scores and reasons were within 0.00005 of the plain version's.
- Choices repeated 50,000 times at a boost of 100 (within 0.00006), and whole runs against the textbook method with each of the package's candidates, and with up to 200 sweeps.
- Times on eleven histories of two million choices, such as one user, one item, one pair, no item chosen twice, and ids that are multiples of 2⁴⁴. Training took 3 s at most. The slowest single request took 0.2 s, by the user of two million items.
- An empty history, shares of 0 and 1, a rank of 1,024, splitting a split with a nearby seed, repeating each row of a report, and a report with an untrained row.

### For the owner to decide
None of these breaks the spec or the ticket. The clubs are the ticket's, with rank 4 and otherwise the defaults.

1. **A present that training saw can still fill the list after it's disregarded.** Add user 5,000 to the clubs, who chose items 100 and 101, which nobody else did, and item 30 as a present. Train, and disregard item 30. With items 0 to 39 available, they get 33, 34 and 37, all from the present's club, at 0.009 each and "because of" 100 and 101. Trained without the present, they get the bestsellers 0, 1 and 2. The ticket keeps the items' profiles as they were, and repeating the call after retraining leaves the same trace. So for someone whose other choices are rare, the button may seem not to work. Should a disregarded choice be kept out of the next training?
2. **A mistaken tap hides an item for good** (the open question in NOTES.md). User 0's best items are 5 to 9, at 0.81. Record that they chose item 5, and disregard it. Their five are now 6, 8, 9, 7 and then 22, at 0.002.
3. **`model.history` brings a present back,** as README.md warns. Record and disregard item 30 for user 0, and pass their history to `suggest_for_newcomer`, with items 31 to 39 available. The first reason is item 30. No call returns just the choices that count, or the ones that were disregarded.
4. **Noise is given as a reason after few sweeps,** as README.md warns. Users 1 to 20 chose items 10 and 11, 21 to 40 chose 11 and 12, 41 to 65 chose 12 and 13, and user 99 chose only item 30. At rank 2 with 3 sweeps, user 99 gets item 13 at 0.017, "because of" 30. With the defaults, they get the bestsellers.

README.md also says that a whole run can miss its tolerance with a rank above the number of items. With 3,000 users, 20 items, rank 32, a boost of 100 and a regularization of 0.01, it was off by 0.0007, which shouldn't hurt anyone.

### What README.md calls proved
Two slips were made in a copy, and every claim that tastes.stet reaches was still proved: `train` and `train_tuned` ignoring the boost that they're given, and `compare` counting the personal lists in the bestsellers' row. The program does neither. README.md now says that those jobs are only tested.

## 2027-01-07, a second look, where the first didn't go
**One bug was found.**

### Bug: training misses its tolerance by up to 0.17, with a rank far below the number of items
README.md says that a whole run is within 0.0001 of the textbook method, and only excepts a rank above the number of items. SPEC.md asks for that match, and so does rule 5 of NOTES.md.

**Input: boxed sets.** Items 0 to 69 are seven sets of ten. Each user u from 0 to 4,899 chose, once, every item i for which `i / 10` is `u % 7` or `u / 7 % 7`. That's 91,000 choices. Train with `Settings { rank: 8, boost: 100, regularization: 0.1 }`, and call `suggest` with all items available. A set's items score alike, so the table has the first of each.

| User 10's score for item | 20 | 60 | 40 | 0 | 50 |
|-|-:|-:|-:|-:|-:|
| The right answer | 0.0669 | 0.0258 | 0.0243 | −0.1251 | −0.1517 |
| The package's | 0.0086 | 0.0081 | 0.0106 | 0.0289 | −0.0294 |

So user 10 is first offered items 0 to 9, which should come fourth of the five sets. For 2,400 of the 4,900 users, the first suggestion is more than 0.001 worse than their best. The largest difference is for user 17 and item 50, which should score −0.1809 and gets −0.0136. Nothing fails or warns.

**Why that's the right answer.** It's what `trained_items` and `best_profiles` in tests/plain.stet give from the package's first profiles, as in tests/whole_run.stet. A separate version with 50 digits gave the same figures. The method isn't unstable here: if the plain version stores its profiles in 32 bits, as `rounding_drift` does, no unchosen item's score moves by more than about 0.000003.

**Other inputs that miss it.** Settings that aren't named are the defaults. In "nearly all", user u chose item i, from 0 to 99, if `(u * u + 7 * i * i + u * i + 3 * i) % 101` is at least k.

| History | Settings | Largest difference |
|-|-|-:|
| The boxed sets | rank 8, boost 40, regularization 0.1 | 0.048 |
| Nearly all, with users 0 to 499 and k = 5 | rank 16, boost 40 | 0.013 |
| Nearly all, with users 0 to 3,999 and k = 1 | the defaults | 0.0002 |

It was seen only where items are chosen in whole sets, or most people chose most items. With the package's own candidates, the last row was the worst.

### What else was tried, with no bug found
- The bug came from 1,400 drawn whole runs against the textbook method, of which 11 missed. None did with only 3 to 25 users, series watched in order, sparse histories, heavy repeats or a ring of overlapping tastes.
- Seven ranks from 97 to 1,024, with histories just under, at and over the rank. Scores and reasons were within 0.00004 of the plain version's, given the same item profiles.
- A caller in another project, after `stet add`: six trainings inside a parallel loop, training in a canceled task and after a stopped one, and 2,000 users recording and disregarding on all cores behind a lock. Each gave the lists that one caller gets alone. A build without AVX-512 gave the same scores, bit for bit.
- Whether training wrongly refuses five million users of 3 or 20 items, or one user of most of a million, at regularizations down to 0.001. It never did.
- Times for 500 markets that share no users, with up to 50 sweeps and regularizations up to 300. No sweep or list slowed down as profiles shrank.
- Splits of four million choices, with evenly spaced ids and seeds at both ends of Int. The shares were even among users and items, and independent for neighboring seeds.
- Printing a report with extreme settings, and comparing with no training part or with lists of 0.

The first review's four points for the owner still stand, and this one adds none.
