// Has `stet prove` show that no index, sum or conversion can fail, in these modules or the ones
// that they import. That's all of the package but testing/comparison.stet, which adds up counts,
// and testing/report.stet and testing/tuning.stet, which import it.
//
// The line below isn't in tastes.stet, because there it would make each user's `stet add` spend
// minutes on the same proofs.

must only panic explicitly

import ./serving/recommender
import ./testing/splitting
import ./testing/trial
