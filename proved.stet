// Has `stet prove` show that no index, sum or conversion in these modules can fail.
//
// The line below isn't in tastes.stet, because there it would make each user's `stet add` spend
// minutes on the same proofs.

must only panic explicitly

import ./serving/recommender
import ./testing/splitting
