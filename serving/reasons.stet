// Splits a score into one part for each past choice.
//
// A profile is A⁻¹ Σ (1 + weight) · z over the chosen items, where A is the solver's matrix. So the
// score of an item s is the sum of (1 + weight) · z · (A⁻¹ s) over those same items, exactly.

import ../choices { ItemId }
import ../numeric/lanes { Lanes, lane_count, tile, zeros }
import ../numeric/links { Link, Links }
import ../numeric/profiles { Profiles, vectors_for }
import ../numeric/solver { Solved }
import ./ranking { Candidate }

// A past choice, and how much of the score is due to it.
pub data Reason { item: ItemId, contribution: F32 }

// Returns up to `limit` reasons for each candidate of each person that `solved` is for, largest
// first. A choice that added nothing to a score, or took from it, isn't a reason.
pub fn explain(
  items: Profiles,
  catalog: Set<ItemId>,
  links: Links,
  solved: Solved,
  lists: [List<Candidate>],
  limit: Size,
) -> List<List<List<Reason>>> {
  claim result.size == lists.size

  if limit == 0 {
    return lists.map(list => List.filled(list.size, List<Reason>()))
  }

  panels = directions(items, solved, lists)
  List.filled_by(lists.size, person => {
    main_reasons(items, catalog, links.row(person), panels[person], lists[person].size, limit)
  })
}

// Returns A⁻¹ s for each person's candidates. In `result[person]`, candidates are in the lanes, in
// panels of sixteen that each have `rank` vectors.
fn directions(items: Profiles, solved: Solved, lists: [List<Candidate>]) -> List<List<Lanes>> {
  rank = items.rank
  var panels = lists.map(list => List.filled(list.size.ceil_div(lane_count) * rank, zeros))
  for place in 0..(lists.map(list => list.size).max() else 0) {
    // The solver has a person in each lane, so it takes everyone's candidate in this place at once.
    var sides = List.filled(rank, zeros)
    for person, list in lists {
      candidate = list.get(place) else continue
      vectors = items.row(candidate.row)
      for p in 0..rank { sides[p][person] = vectors[p / lane_count][p % lane_count] }
    }

    solved.solve_for(edit sides)
    for person, list in lists {
      if place >= list.size { continue }
      edit panel = panels[person][place / lane_count * rank..]
      for p in 0..rank { panel[p][place % lane_count] = sides[p][person] }
    }
  }

  panels
}

// Returns the reasons for each of one person's `count` candidates.
fn main_reasons(
  items: Profiles,
  catalog: Set<ItemId>,
  links: [Link],
  panels: [Lanes],
  count: Size,
  limit: Size,
) -> List<List<Reason>> {
  var reasons = List<List<Reason>>()
  for panel in panels.chunks(items.rank) {
    parts = contributions(items, links, panel)
    for lane in 0..min(lane_count, count - reasons.size) {
      reasons.push(largest(parts, lane, links, catalog, limit))
    }
  }

  reasons
}

// Returns each link's contribution to the score of the candidate in each lane.
simd fn contributions(items: Profiles, links: [Link], panel: [Lanes]) -> List<Lanes> {
  var parts = List.filled(links.size, zeros)
  for i, link in links {
    vectors = items.row(link.to)
    var sum = zeros
    for p, direction in panel {
      sum = lanes.plus_scaled(sum, direction, vectors[p / lane_count][p % lane_count])
    }

    parts[i] = lanes.scaled(sum, 1 + link.weight)
  }

  parts
}

fn largest(
  parts: [Lanes],
  lane: Size,
  links: [Link],
  catalog: Set<ItemId>,
  limit: Size,
) -> List<Reason> {
  var best = List<Reason>(), bar = F32(0)
  for i, part in parts {
    contribution = part[lane]
    if contribution <= bar { continue }

    at = best.partition_point(reason => reason.contribution >= contribution)
    best.insert(at, Reason { item: catalog.key_at(links[i].to), contribution })
    best.truncate(limit)
    if best.size == limit and best.last() is some(least) { bar = least.contribution }
  }

  best
}
