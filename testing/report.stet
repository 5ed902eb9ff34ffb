// What a trial of several settings found, and which of them won.

import unicode
import ../numeric/training { Settings }
import ./comparison { Accuracy, Comparison }

// One candidate's row. It has no accuracy if it couldn't be trained.
pub data Entry { settings: Settings, accuracy: Accuracy? }

// A candidate is given by its position, from 0.
pub type Winner = candidate(Size) | bestsellers

pub type Report {
  // What was tested on. A pair is a user and an item, however often it was chosen.
  pub readonly users: Int,
  pub readonly pairs: Int,

  // With this seed and a share of 0.2, `Split.at_random` sets aside the same pairs.
  pub readonly split_seed: Int,

  pub readonly candidates: List<Entry>,
  pub readonly bestsellers: Accuracy,
  pub readonly winner: Winner,
}

// Takes each candidate's comparison. Returns none if no candidate has one.
internal fn Report.of(candidates: [Settings], results: [Comparison?], split_seed: Int) -> Report? {
  require results.size == candidates.size

  // The comparisons only differ in their personal rows.
  shared = try results.filter_map(each => each).first()
  entries = List.filled_by(candidates.size, at => Entry {
    settings: candidates[at],
    accuracy: results[at]?.personal,
  })

  Report {
    users: shared.users,
    pairs: shared.choices,
    split_seed,
    winner: winner_among(entries, shared.bestsellers),
    candidates: entries,
    bestsellers: shared.bestsellers,
  }
}

fn winner_among(entries: [Entry], bestsellers: Accuracy) -> Winner {
  var winner = Winner.bestsellers, most = bestsellers.hits
  for at, entry in entries {
    if entry.accuracy is some(accuracy) and accuracy.hits > most {
      (winner, most) = (:candidate(at), accuracy.hits)
    }
  }

  winner
}

// Returns the winner's settings, or none if the bestsellers won.
pub fn Report.settings(self) -> Settings? {
  match @winner {
    :candidate(at) => @candidates[at].settings
    :bestsellers => none
  }
}

pub Report is Shown {
  fn text(self) -> Text {
    var rows: List<List<Text>> = [heading]
    for at, entry in @candidates {
      given = entry.settings
      label: List<Text> = [
        "personal",
        "{given.rank}",
        "{given.sweeps}",
        "{given.boost}",
        "{given.regularization}",
        "{given.seed}",
      ]
      rows.push(row(label, entry.accuracy, @winner == :candidate(at)))
    }

    rows.push(row(["bestsellers", "", "", "", "", ""], @bestsellers, @winner == :bestsellers))
    alignments = [unicode.Align.left] + List.filled(heading.size - 1, unicode.Align.right)
    "Set aside: {@pairs.with_noun("pair", "pairs")} by {@users.with_noun("user", "users")}\n"
      + unicode.format_table(rows, alignments).trim_end()
  }
}

const heading: List<Text> = [
  "",
  "rank",
  "sweeps",
  "boost",
  "regularization",
  "seed",
  "hits",
  "pairs found",
  "users with a hit",
  "items offered",
]

fn row(take label: List<Text>, accuracy: Accuracy?, has_won: Bool) -> List<Text> {
  figures = accuracy else return label + ["", "not trained"]
  var cells = figures.cells(label + [figures.hits.with_commas()])
  if has_won { cells.push("winner") }
  cells
}
