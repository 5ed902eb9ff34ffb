// Has `stet prove` show that no index, sum or conversion can fail, in these modules or the ones
// that they import. That's all of the package but testing/comparison.stet, which adds up counts,
// and testing/report.stet and testing/tuning.stet, which import it.
//
// The line below isn't in tastes.stet, because there it would make each user's `stet add` spend
// minutes on the same proofs.

must only panic explicitly

import ./choices { Choice, ItemId, UserId }
import ./serving/recommender { Recommender }
import ./testing/splitting
import ./testing/tester

// Disregarding one person's choice changes nothing for anyone else, down to the last bit of a
// score.
pub fn others_are_served_as_before(
  take model: Recommender,
  choice: Choice,
  other: UserId,
  available: Set<ItemId>,
  count: Size,
  reason_count: Size,
) -> ProofOnly<Bool> {
  require other != choice.user
  claim result

  list = model.suggest(other, available, count, reason_count)
  model.disregard(choice)
  later = model.suggest(other, available, count, reason_count)
  proof_only(identical(later, list))
}
