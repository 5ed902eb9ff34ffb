import random
import ../tests/plain
import ./links { links_from }

fn plain_rows(profiles: WideProfiles) -> List<plain.Vector> {
  List.filled_by(profiles.count, row => {
    List.filled_by(profiles.rank, p => profiles.row(row)[p / lane_count][p % lane_count])
  })
}

// The rows are empty, short and long, with and without repeats, and one takes several chunks.
test "whitening and fitting give the scores of the textbook method, to 64 bits" {
  (rank, boost) = (each(1, 5, 16, 19), each(F32(0), 100))
  var rng = random.new(1)
  var items = WideProfiles.of(Profiles.filled_by(150, rank, (_, _) => F32(1 + rng.normal() / 10)))
  plain_items = plain_rows(items)

  // Three choices have a strength of exactly 2, even in 32 bits.
  times = [0, 1, 4, 5, 6, 16, 17, 19, 20, 140].map(size => {
    List.filled_by(150, item => if item >= size { 0 } else if item % 5 == 3 { 3 } else { 1 })
  })

  links = links_from(times.map(row => {
    List.filled_by(150, item => List.filled(row[item], u32(item))).flat_map(each => each)
  }))

  _ = whiten(edit items, Coordinates.original(rank), 0.1)
  var users = WideProfiles.of(Profiles.filled_by(times.size, rank, (_, _) => 7))

  // The rows are fitted in several parts, or all in one.
  fit(edit users, items, Side.of(links, each(29, 32_768)), boost)

  whitened = plain_rows(items)
  for user, profile in plain_rows(users) {
    plain_profile = plain.best_profile(plain_items, times[user], boost, 0.1)
    for item in 0..150 {
      expect plain.dot(profile, whitened[item])
        .is_near(plain.dot(plain_profile, plain_items[item]), 1e-9)
    }
  }
}
