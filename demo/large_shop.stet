// The large shop trains, makes everyone's lists, compares and then serves single requests. It
// prints how long each part takes, and a summary of its answers, by which two builds can be
// compared. Its optional argument divides the numbers of users and requests.

import tastes { ItemId, Recommender, Split, Suggestion }
import ./shop { Request, Shop, Summary, list_for_everyone, list_size }
import ./timing { timed }

fn serve(edit model: Recommender, request: Request, available: Set<ItemId>) -> List<Suggestion> {
  match request {
    :newcomer(chosen) => model.suggest_for_newcomer(chosen, available, list_size)
    :regular(choice) => {
      model.record(choice)
      model.suggest(choice.user, available, list_size)
    }
  }
}

fn main() {
  divisor = Env.args().first()?.to_int() else 1
  var shop = Shop.new(300_000 / divisor)
  history = shop.made_up_history()
  requests = List.filled_by(20_000 / divisor, number => shop.any_request(number))
  (in_stock, department) = (shop.in_stock(), shop.department(30))
  Console.print("{history.size} choices")

  timed("in all", () => {
    var model = timed("train", () => tastes.train(history))
    Console.print("{timed("lists, nine in ten", () => list_for_everyone(model, in_stock))}")
    Console.print("{timed("lists, one department", () => list_for_everyone(model, department))}")

    split = timed("split", () => Split.at_random(history, 0.2))
    Console.print("{timed("compare", () => tastes.compare(split, in_stock, list_size))}")

    var served = Summary {}
    timed("requests", () => {
      for request in requests { served.add(serve(edit model, request, in_stock)) }
    })

    Console.print("{served}")
  })
}
