// What a trial of several settings found, and which of them won.

import unicode
import ../numeric/settings { Settings }
import ./comparison { Accuracy, Comparison }

// One candidate's row. It has no accuracy if it couldn't be trained.
pub data Entry { settings: Settings, accuracy: Accuracy? }

// A candidate is given by its position, from 0.
pub type Winner = candidate(Size) | bestsellers

pub type Report {
  // What was tested on. A pair is a user and an item, however often it was chosen.
  pub readonly users: Int,
  pub readonly pairs: Int,

  // With this seed and a share of 0.2, `Split.at_random` sets aside the same pairs.
  pub readonly split_seed: Int,

  pub readonly candidates: List<Entry>,
  pub readonly bestsellers: Accuracy,
  pub readonly winner: Winner,
}
  claim has_won(@winner, @candidates, @bestsellers)

// No candidate had more hits than the winner. If a candidate won, it had more than the bestsellers,
// and more than each earlier one.
spec fn has_won(winner: Winner, entries: [Entry], bestsellers: Accuracy) -> Bool {
  match winner {
    :bestsellers => have_at_most(entries, bestsellers.hits)
    :candidate(at) => at < entries.size
      and entries[at].accuracy is some(best)
      and best.hits > bestsellers.hits
      and have_at_most(entries, best.hits)
      and have_at_most(entries[..at], best.hits - 1)
  }
}

spec fn have_at_most(entries: [Entry], hits: Int) -> Bool {
  every entry in entries {
    if entry.accuracy is some(accuracy) { accuracy.hits <= hits }
  }
}

// It has a row for each of these candidates, in their order.
pub spec fn Report.is_of(self, candidates: [Settings]) -> Bool {
  @candidates.size == candidates.size
    and every at, entry in @candidates { identical(entry.settings, candidates[at]) }
}

// Takes each candidate's comparison. Returns none if no candidate has one.
internal fn Report.of(candidates: [Settings], results: [Comparison?], split_seed: Int) -> Report? {
  require results.size == candidates.size

  claim (result is none) == every each in results { each is none }
  claim if result is some(report) {
    report.is_of(candidates)
      and every at, entry in report.candidates { identical(entry.accuracy, results[at]?.personal) }
  }

  // The comparisons only differ in their personal rows.
  shared = try results.filter_map(each => each).first()
  entries = List.filled_by(candidates.size, at => Entry {
    settings: candidates[at],
    accuracy: results[at]?.personal,
  })

  Report {
    users: shared.users,
    pairs: shared.choices,
    split_seed,
    winner: winner_among(entries, shared.bestsellers),
    candidates: entries,
    bestsellers: shared.bestsellers,
  }
}

fn winner_among(entries: [Entry], bestsellers: Accuracy) -> Winner {
  claim has_won(result, entries, bestsellers)

  var winner = Winner.bestsellers, most = bestsellers.hits
  for at, entry in entries {
    // The winner so far has won among the entries so far, with `most` hits.
    invariant has_won(winner, entries[..at], bestsellers)
    invariant most == match winner {
      :candidate(best) => entries[best].accuracy?.hits else 0
      :bestsellers => bestsellers.hits
    }

    if entry.accuracy is some(accuracy) and accuracy.hits > most {
      (winner, most) = (:candidate(at), accuracy.hits)
    }
  }

  winner
}

// Returns the winner's settings, or none if the bestsellers won.
pub fn Report.settings(self) -> Settings? {
  claim (result is none) == (@winner is :bestsellers)
  claim if @winner is :candidate(at) { identical(result, some(@candidates[at].settings)) }
  claim never panics

  match @winner {
    :candidate(at) => @candidates[at].settings
    :bestsellers => none
  }
}

pub Report is Shown {
  fn text(self) -> Text {
    var rows: List<List<Text>> = [heading]
    for at, entry in @candidates {
      given = entry.settings
      label: List<Text> = [
        "personal",
        "{given.rank}",
        "{given.sweeps}",
        "{given.boost}",
        "{given.regularization}",
        "{given.seed}",
      ]
      rows.push(row(label, entry.accuracy, @winner == :candidate(at)))
    }

    rows.push(row(["bestsellers", "", "", "", "", ""], @bestsellers, @winner == :bestsellers))
    alignments = [unicode.Align.left] + List.filled(heading.size - 1, unicode.Align.right)
    "Set aside: {@pairs.with_noun("pair", "pairs")} by {@users.with_noun("user", "users")}\n"
      + unicode.format_table(rows, alignments).trim_end()
  }
}

const heading: List<Text> = [
  "",
  "rank",
  "sweeps",
  "boost",
  "regularization",
  "seed",
  "hits",
  "pairs found",
  "users with a hit",
  "items offered",
]

fn row(take label: List<Text>, accuracy: Accuracy?, is_winner: Bool) -> List<Text> {
  figures = accuracy else return label + ["", "not trained"]
  var cells = figures.cells(label + [figures.hits.with_commas()])
  if is_winner { cells.push("winner") }
  cells
}
