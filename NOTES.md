# Notes

## Open questions about the spec
- **Is a repeated choice a stronger one?** The spec doesn't say. Here it is, with diminishing returns, so that one heavy buyer can't drown out the rest.
- **Which choices are held back?** The spec doesn't say. The caller either has a share of them drawn, or cuts the history at a date.
- **How large is the data?** The spec gives no size. The package is tuned for 10 million choices, by 300,000 users among 50,000 items.
- **Should a rank above the number of items be refused, or lowered?** It's accepted, so that the defaults work on any history. But with a small regularization, a whole run can then differ from the textbook method's by more than README.md's tolerance, with no warning.
- **Should a tiny score count as no evidence?** Someone who has only chosen items that nobody else has may get scores such as 10⁻¹², whose order and reasons mean little. Here they're served like any others. A cutoff would give those people the bestsellers.

## Rules that must always hold
1. Nobody is offered an item that's unavailable.
2. Nobody is offered an item that they've already chosen, even since training.
3. No list has the same item twice.
4. Everyone gets their best items, best first, and as many as were asked for while any are left.
5. Scores match those of a plain version, within the tolerance that README.md states.
6. The reasons for a suggestion are the person's own past choices that added most to its score.
7. Choices that are held back for testing never influence training, or the bestsellers that it's compared with.

## Other rules
- A pair that was chosen n times has a confidence of 1 + boost × log2(1 + n). One that wasn't has 1.
- Bestsellers are ranked by how many different people chose them in training, and then by the lower id. Recorded choices don't change that.
- Of two items with the same score, the better seller comes first.
- A list is filled even with items whose scores are zero or negative.
- A choice that added nothing to a score, or took from it, isn't given as a reason. So a suggestion may have none.
- Of two reasons that added the same, the better seller comes first.
- An item whose score isn't a finite number goes last, with the lowest score that an F32 has. No model is known to give one.
- A number in a profile that has shrunk below 10⁻¹⁸ becomes 0. So someone whose choices have only such profiles gets the bestsellers, with no reasons.
- The same choices and settings give the same model, in any order and on any number of cores.
- A comparison counts each held-back pair once. It leaves out those of unavailable items, and fails if none is left. One of an item that training never saw is a miss for both kinds of list.
- `Split.by_time` drops a later choice that repeats an earlier one.
