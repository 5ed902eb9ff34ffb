# Reviews

## 2027-01-07, after disregarding was added
**No bug was found.**

### What was tried
- 6,000 drawn shops of up to 2,000 users and 5,000 items, with ties, repeats, ids at both ends of Int, ranks from 1 to 81, boosts from 0 to 100 and regularizations from 0.0001 to 1e300. Each had random runs of recording and disregarding, and lists of 1 to 2⁵⁶. Single lists, lists made at once, newcomers' lists and the start of the full list all agreed. So did `compare` and a count by hand, and training on the history in reverse. Scores and reasons were within 0.00005 of the plain version's.
- Choices repeated 50,000 times at a boost of 100 (within 0.00006), and whole runs against the textbook method with each of the package's candidates, and with up to 200 sweeps.
- Times on eleven histories of two million choices, such as one user, one item, one pair, no item chosen twice, and ids that are multiples of 2⁴⁴. Training took 3 s at most. The slowest single request took 0.2 s, by the user of two million items.
- An empty history, shares of 0 and 1, a rank of 1,024, splitting a split with a nearby seed, repeating each row of a report, and a report with an untrained row.

### For the owner to decide
None of these breaks the spec or the ticket. The clubs are the ticket's, with rank 4 and otherwise the defaults.

1. **A present that training saw can still fill the list after it's disregarded.** Add user 5,000 to the clubs, who chose items 100 and 101, which nobody else did, and item 30 as a present. Train, and disregard item 30. With items 0 to 39 available, they get 33, 34 and 37, all from the present's club, at 0.009 each and "because of" 100 and 101. Trained without the present, they get the bestsellers 0, 1 and 2. The ticket keeps the items' profiles as they were, and repeating the call after retraining leaves the same trace. So for someone whose other choices are rare, the button may seem not to work. Should a disregarded choice be kept out of the next training?
2. **A mistaken tap hides an item for good** (the open question in NOTES.md). User 0's best items are 5 to 9, at 0.81. Record that they chose item 5, and disregard it. Their five are now 6, 8, 9, 7 and then 22, at 0.002.
3. **`model.history` brings a present back,** as README.md warns. Record and disregard item 30 for user 0, and pass their history to `suggest_for_newcomer`, with items 31 to 39 available. The first reason is item 30. No call returns just the choices that count, or the ones that were disregarded.
4. **Noise is given as a reason after few sweeps,** as README.md warns. Users 1 to 20 chose items 10 and 11, 21 to 40 chose 11 and 12, 41 to 65 chose 12 and 13, and user 99 chose only item 30. At rank 2 with 3 sweeps, user 99 gets item 13 at 0.017, "because of" 30. With the defaults, they get the bestsellers.

README.md also says that a whole run can miss its tolerance with a rank above the number of items. With 3,000 users, 20 items, rank 32, a boost of 100 and a regularization of 0.01, it was off by 0.0007, which shouldn't hurt anyone.

### What README.md calls proved
Two slips were made in a copy, and every claim that tastes.stet reaches was still proved: `train` and `train_tuned` ignoring the boost that they're given, and `compare` counting the personal lists in the bestsellers' row. The program does neither. README.md now says that those jobs are only tested.
