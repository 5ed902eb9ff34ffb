// What training leaves behind. Its table is kept, so that serving everyone needn't look up and sort
// their choices again.

import ../choices { Choice }
import ../history/histories { Histories }
import ../history/numbering { Numbering }
import ../history/table { Table }
import ../numeric/links { Links, Row }
import ../numeric/training { Settings }
import ./catalog { Catalog }

pub type Model { pub readonly catalog: Catalog, by_user: Links, rows: List<u32> }

pub fn Model.of(take table: Table, settings: Settings) -> Model {
  Table { items, by_user, rows } = take table
  profiles = training.learn_items(by_user, items.ids.size, settings)
  Model { catalog: Catalog.new(items, profiles, settings.boost), by_user, rows }
}

// Trains without keeping the histories, which would take more memory than training does. Returns
// the users' numbers too.
pub fn learn(choices: [Choice], settings: Settings) -> (Numbering, Model) {
  grouped = Histories.of(choices)
  table = Table.of(grouped)
  users = grouped.into_users()
  (users, Model.of(table, settings))
}

// Returns the links of each user, given their numbers. One that training didn't see has none. With
// a loop for each step, the processor can wait for many users' memory at once.
pub fn Model.links_of(self, numbers: [u32?]) -> List<Row> {
  rows = numbers.map(number => number.map(at => @rows[at]))
  rows.map(row => if row is some(at) { @by_user.row(at) } else { Row { to: [], strengths: [] } })
}
