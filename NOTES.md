# Notes

## Open questions about the spec
None.

## Rules that must always hold
1. Nobody is offered an item that's unavailable, or one that they've already chosen, even since training, and even if that choice is disregarded or was a mistaken tap. No list has the same item twice.
2. Everyone gets their best items, best first, and as many as were asked for while any are left, even if those score zero or less. A short list is the start of the longer one.
3. Scores match those of a plain version, and a whole run's match the textbook method's, within the tolerances and limits that README.md states.
4. The reasons for a suggestion are the person's own past choices that added most to its score.
5. No score but 0 is nearer to zero than 0.000001, and no reason added less than that.
6. A disregarded choice adds nothing to that person's scores, and is never given as a reason. Disregarding it changes nothing for anyone else.
7. Choices that are held back for testing never influence training, the bestsellers that it's compared with, a trial's report or the settings that it chooses.
8. A trial's winner had at least as many hits as every candidate, and a candidate only wins with more than the bestsellers.
9. The same choices and arguments give the same report and model, in any order of the history and on any number of cores.

## Other rules
**Training**
- A pair that was chosen n times has a confidence of 1 + boost × log2(1 + n). One that wasn't has 1.
- A rank above the number of items is accepted as given.
- A number in a profile that has shrunk below 10⁻¹⁸ becomes 0.
- Only the 32-bit run decides whether a regularization is too small, even for a history that's then trained in 64 bits. If 64 bits should fail on it, the 32-bit model is kept. No history is known to do that.

**Lists**
- No F32 is exactly 0.000001. The nearest is a little less, so it counts as 0, and the next one up is the least that's shown.
- A suggestion with a score of 0 may have reasons, if other choices took as much away.
- Of two reasons that added the same, the better seller comes first.
- An item whose score isn't a finite number goes last, with the lowest score that an F32 has. No model is known to give one.

**Comparisons and trials**
- A comparison counts each held-back pair once. It leaves out those of unavailable items, and fails if none is left. One of an item that training never saw is a miss for both kinds of list.
- `Split.by_time` drops a later choice that repeats an earlier one.
- A trial's seed only picks the pairs that are set aside, and one more choice in the history gives a new draw. Each candidate is trained with the seed in its own settings.
- If the bestsellers win, a profile has just one number.
