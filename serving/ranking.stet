// Picks each person's best items from those that they may be offered.
//
// The claims here hold for any scores at all, so they don't depend on the numeric code being right.

import masks
import ../choices { ItemId }
import ../numeric/lanes { Lanes, lane_count }
import ../numeric/scoring { ItemPanels, block_panels, block_size, no_scores }

// `row` is the item's position in the catalog.
pub data Candidate { item: ItemId, row: Size, score: F32 }

// Every candidate is available and wasn't chosen, and no item comes twice.
pub spec fn are_fair(candidates: [Candidate], available: Set<ItemId>, chosen: [ItemId]) -> Bool {
  candidates.all_distinct(each => each.item)
    and every each in candidates { available.has(each.item) and not chosen.has(each.item) }
}

// Returns up to `count` candidates for each of up to sixteen people, best first. Person i has
// chosen `chosen[i]`, and has the profile in lane i of `users`. A tie goes to the earlier row.
pub fn best_candidates(
  panels: ItemPanels,
  users: [Lanes],
  catalog: Set<ItemId>,
  available: Set<ItemId>,
  chosen: [List<ItemId>],
  count: Size,
) -> List<List<Candidate>> {
  require chosen.size <= lane_count

  claim result.size == chosen.size
  claim every i in 0..chosen.size { are_fair(result[i], available, chosen[i]) }

  excluded = chosen.map(items => Set.of(items))
  var shortlists = List.filled(chosen.size, Shortlist { count }), scores = no_scores
  for block in 0..catalog.size.ceil_div(block_size) {
    invariant every j in 0..chosen.size {
      shortlists[j].is_sound(block * block_size, catalog, available, excluded[j])
    }

    panels.score_block(block, users, chosen.size, edit scores)
    for i in 0..chosen.size {
      invariant every j in 0..chosen.size {
        shortlists[j].is_sound(
          (if j < i { block + 1 } else { block }) * block_size,
          catalog,
          available,
          excluded[j],
        )
      }

      shortlists[i].consider(scores[i], block * block_size, catalog, available, excluded[i])
    }
  }

  shortlists.map(shortlist => shortlist.best_first())
}

// The best candidates so far, with the worst of them on top. An item has to beat `bar` to get in.
type Shortlist { count: Size, best: Heap<Candidate> = Heap(), bar: F32 = -F32.infinity() }

// The candidates are different items from the catalog's rows before `end`, and each may be offered.
spec fn Shortlist.is_sound(
  self,
  end: Int,
  catalog: Set<ItemId>,
  available: Set<ItemId>,
  chosen: Set<ItemId>,
) -> Bool {
  @best.items().all_distinct(each => each.item) and every each in @best.items() {
    each.row < end
      and catalog.position(each.item) == each.row
      and available.has(each.item)
      and not chosen.has(each.item)
  }
}

fn is_worse(a: Candidate, b: Candidate) -> Bool {
  a.score < b.score or (a.score == b.score and a.row > b.row)
}

// Once the list is full few items beat the bar, so only those are looked up in the two sets.
simd fn Shortlist.consider(
  edit self,
  scores: [Lanes; block_panels],
  first_row: Size,
  catalog: Set<ItemId>,
  available: Set<ItemId>,
  chosen: Set<ItemId>,
) {
  proved require @is_sound(first_row, catalog, available, chosen)
  claim @is_sound(first_row + block_size, catalog, available, chosen)

  for panel in 0..block_panels {
    bar = @bar
    if masks.bitmask_x16(k => scores[panel][k] > bar) == 0 { continue }

    for k in 0..lane_count {
      invariant @is_sound(first_row + panel * lane_count + k, catalog, available, chosen)

      (row, score) = (first_row + panel * lane_count + k, scores[panel][k])
      if score > @bar and row < catalog.size {
        item = catalog.key_at(row)
        if not chosen.has(item) and available.has(item) { @add(Candidate { item, row, score }) }
      }
    }
  }
}

fn Shortlist.add(edit self, candidate: Candidate) {
  proved require (@best.items() + [candidate]).all_distinct(each => each.item)
  claim @best.items().all_distinct(each => each.item)
  claim every each in @best.items() {
    identical(each, candidate) or any earlier in (old @best).items() { identical(each, earlier) }
  }

  if @best.size < @count {
    @best.push(candidate, is_worse)
  } else if @best.size > 0 {
    @best.replace_first(candidate, is_worse)
  }

  if @best.size == @count and @best.peek() is some(worst) { @bar = worst.score }
}

fn Shortlist.best_first(self) -> List<Candidate> {
  claim is_permutation(result, @best.items())

  var candidates = copy @best.unordered()
  candidates.sort_with((a, b) => is_worse(b, a))
  candidates
}
