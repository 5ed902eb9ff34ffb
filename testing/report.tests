fn finding(hits: Int) -> Accuracy {
  Accuracy { hits, recall: F64(hits) / 2000, hit_rate: F64(hits) / 1600, items_offered: 30 }
}

// Candidate n has the rank n + 1.
fn report_of(hits: [Int?], bestsellers: Int) -> Report? {
  results = hits.map(each => each.map(found => Comparison {
    users: 1600,
    choices: 2000,
    personal: finding(found),
    bestsellers: finding(bestsellers),
  }))

  Report.of(List.filled_by(hits.size, at => Settings { rank: at + 1 }), results, 7)
}

test "the most hits win, and a tie goes to the bestsellers and then to the earlier candidate" {
  expect report_of([5, 9, 7], 6)?.winner == some(:candidate(1))
  expect report_of([none, 9, 7, 9], 8)?.winner == some(:candidate(1))
  expect report_of([5, 9, 7], 9)?.winner == some(:bestsellers)
  expect report_of([none, 0], 0)?.winner == some(:bestsellers)
}

test "the chosen settings are the winner's" {
  expect report_of([5, none, 7], 6)?.settings() == some(Settings { rank: 3 })
  expect report_of([5, none, 7], 7)?.settings() is none
}

test "there's no report unless a candidate was trained" {
  expect report_of([none, none], 3) is none
}

test "a report prints as a table" {
  report = report_of([500, none, 1200], 640) else panic("two were trained")
  expect "{report}" == """
    Set aside: 2,000 pairs by 1,600 users
                 rank  sweeps  boost  regularization  seed   hits  pairs found  users with a hit  items offered
    personal        1      10      4               2     0    500        25.0%             31.3%             30
    personal        2      10      4               2     0         not trained
    personal        3      10      4               2     0  1,200        60.0%             75.0%             30  winner
    bestsellers                                               640        32.0%             40.0%             30
    """

  beaten = report_of([500], 640) else panic("one was trained")
  expect "{beaten}".lines().map(line => line.ends_with("winner")) == [false, false, false, true]
}
