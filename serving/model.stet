// What training leaves behind. Its table is kept, so that serving everyone needn't look up and sort
// their choices again.

import ../choices { Choice, UserId }
import ../history/histories { Histories }
import ../history/numbering { Numbering }
import ../history/popularity { is_ranking }
import ../history/table { Table, are_links_of, are_rows_for }
import ../numeric/links { Links, Row }
import ../numeric/profiles { Profiles }
import ../numeric/settings { Settings }
import ../numeric/training
import ./catalog { Catalog }

pub type Model {
  pub readonly catalog: Catalog,
  by_user: Links,
  rows: List<u32>,
  pub readonly trained_on: ProofOnly<Histories>,
}
  // The table is a true copy of the histories.
  claim are_rows_for(@trained_on, @by_user, @rows, @catalog.numbering.ids)
  claim is_ranking(@catalog.numbering.ids, @trained_on)

// Without settings, it learns nothing but the bestsellers. Every profile is then a single 0, so all
// of the items tie, and the better sellers come first.
pub fn Model.of(take table: Table, trained_on: ProofOnly<Histories>, settings: Settings?) -> Model {
  proved require table.is_of(trained_on)
  claim if succeeds { identical(result.trained_on, trained_on) }

  // It's trained with the caller's settings, and serves with the boost that it was trained with.
  claim before training.learn_items(_, _, used) { identical(some(used), settings) }
  claim if succeeds and settings is some(given) { identical(result.catalog.boost, given.boost) }

  Table { items, by_user, rows } = take table
  profiles = if settings is some(given) {
    training.learn_items(by_user, items.ids.size, given)
  } else {
    Profiles.zeros(items.ids.size, 1)
  }

  Model { catalog: Catalog.new(items, profiles, settings?.boost else 0), by_user, rows, trained_on }
}

// Trains without keeping the histories, which would take more memory than training does. Returns
// the users' numbers too.
pub fn learn(choices: [Choice], settings: Settings?) -> (Numbering, Model) {
  claim if succeeds { result.0.ids == result.1.trained_on.users.ids }
  claim if succeeds { result.1.trained_on.are_of(choices) }
  claim before Model.of(_, _, used) { identical(used, settings) }

  (users, table, trained_on) = prepare(choices)
  (users, Model.of(table, trained_on, settings))
}

// The part of `learn` that's the same for any settings.
pub fn prepare(choices: [Choice]) -> (Numbering, Table, ProofOnly<Histories>) {
  claim result.0.ids == result.2.users.ids
  claim result.1.is_of(result.2) and result.2.are_of(choices)

  grouped = Histories.of(choices)
  table = Table.of(grouped)
  trained_on: ProofOnly<Histories> = proof_only(grouped)
  (grouped.into_users(), table, trained_on)
}

// The row has what this user had chosen by the time of training.
pub spec fn Model.is_row_of(self, row: Row, user: UserId) -> Bool {
  row.is_ordered() and are_links_of(row.to, @trained_on.history(user), @catalog.numbering.ids)
}

// Returns the links of each user. One that training didn't see has none. With a loop for each step,
// the processor can wait for many users' memory at once.
pub fn Model.links_of(self, users: [UserId], numbering: Numbering) -> List<Row> {
  proved require numbering.ids == @trained_on.users.ids
  claim result.size == users.size and every at, row in result { @is_row_of(row, users[at]) }

  numbers = users.map(user => numbering.find(Int(user)))
  rows = numbers.map(number => number.map(at => @rows[at]))
  rows.map(row => if row is some(at) { @by_user.row(at) } else { Row { to: [], strengths: [] } })
}
