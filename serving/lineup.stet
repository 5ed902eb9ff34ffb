// Ranks a stock for many people. Those with like numbers of links are solved for together, so they
// take their turns in an order of its own.

import ../history/numbering { most_ids }
import ../history/orders { is_order }
import ../numeric/lanes { Lanes, lane_count, zeros }
import ../numeric/links { Links, Row }
import ../numeric/solver { Solver }
import ./catalog { Catalog }
import ./ranking { Ranker }
import ./shortlist { Count, is_pick }
import ./stock { Stock }

pub type Lane = Int where 0 <= it < lane_count

pub type GroupSize = Int where 16 <= it <= 1024

// Returns how many of so many people should be in one lineup.
pub fn group_size(people: Size) -> GroupSize { (people / 16).clamp(16, 1024) }

pub type Lineup {
  pub readonly catalog: read Catalog,
  pub readonly stock: read Stock,
  pub readonly count: Count,

  // The position in the group of the person who has each turn. Their profile is solved for from
  // `links`, and they aren't offered what's in `chosen`.
  pub readonly order: List<u32>,
  links: Links,
  chosen: List<Row>,

  // The turns from `first` up to `end` have been worked out, each in a lane of these two.
  first: Size = 0,
  end: Size = 0,
  pub readonly solver: Solver,
  pub readonly ranker: Ranker,
  profiles: List<Lanes>,
}
  where profiles.size == lane_count * catalog.items.width,
    ranker.lists.size == lane_count,
    links.count() == order.size,
    chosen.size == order.size
  claim @first <= @end <= @order.size and @end - @first <= lane_count
  claim @stock.can_leave_out_any() and @stock.is_of(@catalog.items)
  claim @links.are_below(@catalog.items.count)
  claim every row in @chosen { row.is_below(@catalog.items.count) }
  claim every turn in @first..@end { @solver.has_room(@catalog.items, @links.targets(turn).size) }
  claim @ranker.is_ready(@stock, @count)
  claim every turn in @first..@end {
    is_pick(@ranker.lists[turn - @first], @stock.pool(:all, @chosen[turn].to), @count)
  }

// Everyone in the group has a turn, with their own links.
pub spec fn Lineup.is_of(self, group: [Row], chosen: [Row]) -> Bool {
  @order.size == group.size
    and chosen.size == group.size
    and (every at in 0..group.size {
      any each in @order { each == at }
    })
    and every turn, at in @order {
      at < group.size and @links.targets(turn) == group[at].to and @chosen[turn].to == chosen[at].to
    }
}

pub spec fn Lineup.is_next(self, turn: Int) -> Bool { @first <= turn <= @end }

// `group` has the links that make up each person's taste, and `chosen` has all that they've chosen.
pub fn Lineup.new(
  catalog: Catalog,
  stock: Stock,
  group: [Row],
  chosen: [Row],
  count: Count,
) -> Lineup {
  require group.size <= most_ids, chosen.size == group.size
  proved require stock.can_leave_out_any() and stock.is_of(catalog.items)
  proved require every row in group { row.is_below(catalog.size()) }
  proved require every row in chosen { row.is_below(catalog.size()) }
  claim result.is_of(group, chosen) and result.is_next(0)
  claim identical(result.catalog, catalog)
    and identical(result.stock, stock)
    and result.count == count

  order = orders.by_key(group.map(row => row.to.size))
  Lineup {
    catalog,
    stock,
    count,
    links: Links.of_rows(order.map(at => group[at])),
    chosen: order.map(at => chosen[at]),
    order,
    solver: Solver.new(catalog.boost),
    ranker: Ranker.new(stock, lane_count, count),
    profiles: List.filled(lane_count * catalog.items.width, zeros),
  }
}

// Returns the lane in which the solver has this turn's equations, and the ranker has its list.
pub inline fn Lineup.lane_for(edit self, turn: Size) -> Lane {
  proved require @is_next(turn) and turn < @order.size
  claim @is_next(turn + 1)
  claim @solver.has_room(@catalog.items, @links.targets(turn).size)
  claim is_pick(@ranker.lists[result], @stock.pool(:all, @chosen[turn].to), @count)

  if turn == @end { @rank_batch() }
  turn - @first
}

fn Lineup.rank_batch(edit self) {
  proved require @end < @order.size
  claim @first == old @end and @first < @end

  // What someone has chosen only moves their profile if it's part of their taste.
  claim before Solver.solve(_, _, solved, _, _, _) { identical(solved, old @links) }

  (first, items) = (@end, @catalog.items)
  people = solver.batch_size(items, @links, first, @links.count())
  edit batch = @profiles[..people * items.width]
  @solver.solve(items, @links, first, people, edit batch)
  @ranker.rank(@stock, :all, batch, @chosen[first..first + people], @count)
  (@first, @end) = (first, first + people)
}
