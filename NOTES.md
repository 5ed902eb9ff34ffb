# Notes

## Open questions about the spec
None.

## Rules that must always hold
1. Nobody is offered an item that's unavailable.
2. Nobody is offered an item that they've already chosen, even since training, and even if that choice is disregarded or was a mistaken tap.
3. No list has the same item twice.
4. Everyone gets their best items, best first, and as many as were asked for while any are left. A short list is the start of the longer one.
5. Scores match those of a plain version, within the tolerance that README.md states. A whole run's are within 0.0001 of the textbook method's, from the same first profiles, apart from the two limits that README.md gives.
6. The reasons for a suggestion are the person's own past choices that added most to its score.
7. Choices that are held back for testing never influence training, or the bestsellers that it's compared with. Nor do they influence a trial's report, or the settings that it chooses.
8. No score but 0 is nearer to zero than 0.000001, and no reason added less than that.
9. A trial's winner had at least as many hits as every candidate, and a candidate only wins with more than the bestsellers.
10. The same choices and arguments give the same report and model, in any order of the history and on any number of cores.
11. A disregarded choice adds nothing to that person's scores, and is never given as a reason.
12. Disregarding one person's choice changes nothing for anyone else.

## Other rules
- A pair that was chosen n times has a confidence of 1 + boost × log2(1 + n). One that wasn't has 1. Disregarded choices aren't among the n, so the next choice of that item is a first one.
- Bestsellers are ranked by how many different people chose them in training, and then by the lower id. Recorded and disregarded choices don't change that.
- Of two items with the same score, the better seller comes first.
- A score that's nearer to zero than 0.000001, on either side, is exactly 0, and every personal list is picked and ordered by that, even one that a comparison counts. So someone whose scores are all that small gets the bestsellers.
- No F32 is exactly 0.000001. The nearest is a little less, so it counts as 0, and the next one up is the least that's shown.
- A list is filled even with items whose scores are zero or negative.
- A choice that added less than 0.000001 to a score, or took from it, isn't given as a reason, however many were asked for. So even a good suggestion may have none. One with a score of 0 may have some, if other choices took as much away.
- Of two reasons that added the same, the better seller comes first.
- An item whose score isn't a finite number goes last, with the lowest score that an F32 has. No model is known to give one.
- A number in a profile that has shrunk below 10⁻¹⁸ becomes 0.
- Only the 32-bit run decides whether a regularization is too small, even for a history that's then trained in 64 bits. If 64 bits should fail on it, the 32-bit model is kept. No history is known to do that.
- A rank above the number of items is accepted as given.
- A comparison counts each held-back pair once. It leaves out those of unavailable items, and fails if none is left. One of an item that training never saw is a miss for both kinds of list.
- `Split.by_time` drops a later choice that repeats an earlier one.
- A trial's seed only picks the pairs that are set aside. Each candidate is trained with the seed in its own settings.
- A trial's split is a random one, whose seed is made from the trial's seed and the number of choices. So existing calls can repeat it, and it's still independent of a split that the history came from, even an earlier trial's. One more choice gives a new draw.
- If the bestsellers win, every profile is a single 0.
- Comparing with chosen settings refuses a split with nothing to test on at once, ahead of a trial's own three refusals.
- A disregarded choice stays in the person's history, and someone whose choices are all disregarded is still a user. They get the bestsellers that they haven't chosen.
