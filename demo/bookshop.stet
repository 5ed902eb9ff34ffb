// A small bookshop trains on its sales, serves a regular and a newcomer, and checks whether that
// beats its table of bestsellers.

import random
import tastes { Choice, ItemId, Settings, Split, Suggestion, UserId }

// A book's id is its position. There are four shelves of six, which the recommender isn't told.
const titles: List<Text> = [
  "Pride and Prejudice",
  "Jane Eyre",
  "Emma",
  "Wuthering Heights",
  "Persuasion",
  "North and South",
  "The Time Machine",
  "Frankenstein",
  "The War of the Worlds",
  "Flatland",
  "We",
  "The Lost World",
  "The Moonstone",
  "A Study in Scarlet",
  "The Big Sleep",
  "Whose Body?",
  "The Maltese Falcon",
  "The Lodger",
  "Treasure Island",
  "Kidnapped",
  "Moby-Dick",
  "Robinson Crusoe",
  "Lord Jim",
  "The Sea-Wolf",
]

const shelf_size = 6

fn title(book: ItemId) -> Str { titles[Int(book)] }

fn book_named(name: Str) -> ItemId {
  ItemId(titles.find_where(each => each == name) else panic("the demo only names its own books"))
}

// Each customer mostly buys from one shelf, and the first books on a shelf sell best.
fn made_up_sales() -> List<Choice> {
  var rng = random.new(7), sales = List<Choice>()
  for customer in 0..400 {
    favorite = rng.below(4)
    for _ in 0..rng.between(3, 6) {
      shelf = if rng.chance(0.85) { favorite } else { rng.below(4) }
      place = min(rng.below(shelf_size), rng.below(shelf_size + 3))
      sales.push(Choice { user: UserId(customer), item: ItemId(shelf * shelf_size + place) })
    }
  }

  sales
}

fn show(who: Str, bought: [ItemId], suggestions: [Suggestion]) {
  names = Set.of(bought).map(book => title(book))
  Console.print("{who} who bought {if names.is_empty() { "nothing" } else { names.join(", ") }}:")
  for suggestion in suggestions {
    reasons = suggestion.reasons.map(each => "{title(each.item)} +{each.contribution.to_fixed(2)}")
    why = if reasons.is_empty() { "a bestseller" } else { "because of {reasons.join(", ")}" }
    Console.print("  {suggestion.score.to_fixed(2)}  {title(suggestion.item).pad_end(22)}  {why}")
  }

  Console.print("")
}

fn main() {
  sales = made_up_sales()
  var in_stock = Set.of(List.filled_by(titles.size, at => ItemId(at)))
  in_stock.swap_remove(book_named("Frankenstein"))

  // With so few books, a profile of four numbers is enough.
  settings = Settings { rank: 4 }
  model = tastes.train(sales, settings)

  regular = UserId(1)
  show("A regular", model.history(regular), model.suggest(regular, in_stock, 3, reason_count: 2))

  basket = [book_named("The Time Machine"), book_named("Kidnapped")]
  show("A newcomer", basket, model.suggest_for_newcomer(basket, in_stock, 3, reason_count: 2))
  show("A visitor", [], model.suggest_for_newcomer([], in_stock, 3))

  Console.print("{tastes.compare(Split.at_random(sales, 0.2), in_stock, 3, settings)}")
}
