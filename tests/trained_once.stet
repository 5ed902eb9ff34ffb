// Checks that an ordinary history isn't trained again in 64 bits, which would take several times as
// long. It's the large shop with a tenth of its users.

import tastes { ItemId, Settings }
import ../demo/shop { Shop }
import ../history/histories { Histories }
import ../history/table { Table }
import ../numeric/quick
import ../numeric/risk
import ../numeric/side { Side }

type Wrong = history_size(Size) | too_risky(F64) | not_from_32_bits(ItemId)

fn main() {
  var shop = Shop.new(30_000)
  (history, settings) = (shop.made_up_history(), Settings {})
  if history.size != 1_012_763 { fail Wrong.history_size(history.size) }

  Table { items, by_user, .. } = Table.of(Histories.of(history))
  by_item = by_user.transposed(items.ids.size)
  (profiles, largest_risk) = quick.learn(Side.of(by_user), Side.of(by_item), settings)
  if not risk.is_acceptable(largest_risk, settings.sweeps, profiles, by_item) {
    fail Wrong.too_risky(largest_risk)
  }

  model = tastes.train(history, settings)
  for row, id in items.ids {
    if model.item_profile(ItemId(id)) != profiles.numbers(row) {
      fail Wrong.not_from_32_bits(ItemId(id))
    }
  }

  Console.print("trained once, with a risk of {largest_risk}")
}
