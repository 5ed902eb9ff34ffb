// The large shop lets the package choose its settings. It prints how long each call takes, and its
// answers. Its optional argument divides the number of users.

import tastes { Split }
import ./shop { Shop, list_for_everyone }
import ./timing { timed }

fn main() {
  divisor = Env.args().first()?.to_int() else 1
  var shop = Shop.new(300_000 / divisor)
  history = shop.made_up_history()
  in_stock = shop.in_stock()
  Console.print("{history.size} choices")

  (model, report) = timed("train_tuned", () => tastes.train_tuned(history, in_stock, 10))
  Console.print("{report}\n{list_for_everyone(model, in_stock)}")

  split = Split.at_random(history, 0.2)
  (_, comparison) = timed("compare_tuned", () => tastes.compare_tuned(split, in_stock, 10))
  Console.print("{comparison}")
}
