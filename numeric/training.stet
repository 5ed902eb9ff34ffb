// Alternating least squares for choices without ratings, after Hu, Koren and Volinsky (2008).
//
// Training looks for user profiles x and item profiles y that minimize
//
//     Σ confidence · (chosen − x·y)² + regularization · (Σ |x|² + Σ |y|²)
//
// over every pair of a user and an item. For a pair that was chosen, `chosen` is 1 and the
// confidence is 1 + the boost times its link's strength. For any other pair they're 0 and 1.
//
// Profiles are kept in 32 bits (quick.stet), which is enough for most histories. Where it may not
// be (risk.stet), training starts again in 64 bits (precise.stet).

import ./links { Links, RowCount }
import ./precise
import ./profiles { Profiles }
import ./quick
import ./risk
import ./settings { Settings }
import ./side { Side }
import ./whitening { TooLittleRegularization }

// Returns the items' whitened profiles. Those are all that's needed to find any user's.
pub fn learn_items(by_user: Links, item_count: RowCount, settings: Settings) -> Profiles {
  proved require by_user.are_below(item_count) and by_user.count() <= 1 << 32
  claim if succeeds { result.count == item_count }

  by_item = by_user.transposed(item_count)
  (users, items) = (Side.of(by_user), Side.of(by_item))
  (profiles, largest_risk) = quick.learn(users, items, settings)
  if risk.is_acceptable(largest_risk, settings.sweeps, profiles, by_item) { return profiles }

  // It's the first run that decides whether a history is refused.
  precise.learn(users, items, settings) catch TooLittleRegularization(_) { profiles }
}
