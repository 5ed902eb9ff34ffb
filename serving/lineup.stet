// Picks lists for many people. Those with like numbers of links are solved for together, so they
// take their turns in an order of its own.

import ../history/numbering { most_ids }
import ../history/orders
import ../numeric/lanes { Lanes, lane_count, zeros }
import ../numeric/links { Links, Row }
import ../numeric/solver { Solver }
import ./catalog { Catalog }
import ./linking { PastLinks }
import ./picking { Picker }
import ./shortlist { Count, is_pick }
import ./stock { Stock }

pub type Lane = Int where 0 <= it < lane_count

pub type GroupSize = Int where 16 <= it <= 1024

// Returns how many of so many people should be in one lineup.
pub fn group_size(people: Size) -> GroupSize { (people / 16).clamp(16, 1024) }

pub type Lineup {
  pub readonly catalog: read Catalog,
  pub readonly stock: read Stock,
  pub readonly count: Count,

  // The position in the group of the person who has each turn. Their profile is solved for from
  // their row of `counted`, and they aren't offered what's in their history.
  pub readonly order: List<u32>,
  counted: Links,
  histories: List<Row>,

  // The turns from `first` up to `end` have been worked out, each in a lane of these two.
  first: Size = 0,
  end: Size = 0,
  pub readonly solver: Solver,
  pub readonly picker: Picker,
  profiles: List<Lanes>,
}
  where profiles.size == lane_count * catalog.items.width,
    picker.lists.size == lane_count,
    counted.count() == order.size,
    histories.size == order.size
  claim @first <= @end <= @order.size and @end - @first <= lane_count
  claim @stock.can_leave_out_any() and @stock.is_of(@catalog.items)
  claim @counted.are_below(@catalog.items.count)
  claim every row in @histories { row.is_below(@catalog.items.count) }
  claim every turn in @first..@end {
    @solver.has_room(@catalog.items, @counted.targets(turn).size)
  }
  claim @picker.is_ready(@stock, @count)
  claim every turn in @first..@end {
    is_pick(@picker.lists[turn - @first], @stock.pool(:all, @histories[turn].to), @count)
  }

// Everyone in the group has a turn, with their own links.
pub spec fn Lineup.is_of(self, people: [PastLinks]) -> Bool {
  @order.size == people.size
    and (every at in 0..people.size {
      any each in @order { each == at }
    })
    and every turn, at in @order {
      at < people.size
        and @counted.targets(turn) == people[at].counted.to
        and @histories[turn].to == people[at].history.to
    }
}

pub spec fn Lineup.is_next(self, turn: Int) -> Bool { @first <= turn <= @end }

pub fn Lineup.new(catalog: Catalog, stock: Stock, people: [PastLinks], count: Count) -> Lineup {
  require people.size <= most_ids
  proved require stock.can_leave_out_any() and stock.is_of(catalog.items)
  proved require every person in people { person.counted.is_below(catalog.size()) }
  proved require every person in people { person.history.is_below(catalog.size()) }
  claim result.is_of(people) and result.is_next(0)
  claim identical(result.catalog, catalog)
    and identical(result.stock, stock)
    and result.count == count

  order = orders.by_key(people.map(person => person.counted.to.size))
  Lineup {
    catalog,
    stock,
    count,
    counted: Links.of_rows(order.map(at => people[at].counted)),
    histories: order.map(at => people[at].history),
    order,
    solver: Solver.for_serving(catalog.boost),
    picker: Picker.new(stock, lane_count, count),
    profiles: List.filled(lane_count * catalog.items.width, zeros),
  }
}

// Returns the lane in which the solver has this turn's equations, and the picker has its list.
pub inline fn Lineup.lane_for(edit self, turn: Size) -> Lane {
  proved require @is_next(turn) and turn < @order.size
  claim @is_next(turn + 1)
  claim @solver.has_room(@catalog.items, @counted.targets(turn).size)
  claim is_pick(@picker.lists[result], @stock.pool(:all, @histories[turn].to), @count)

  if turn == @end { @pick_next_turns() }
  turn - @first
}

fn Lineup.pick_next_turns(edit self) {
  proved require @end < @order.size
  claim @first == old @end and @first < @end

  // What someone has chosen only moves their profile if it still counts.
  claim before Solver.solve(_, _, solved, _, _, _) { identical(solved, old @counted) }

  (first, items) = (@end, @catalog.items)
  people = solver.batch_size(items, @counted, first, @counted.count())
  edit batch = @profiles[..people * items.width]
  @solver.solve(items, @counted, first, people, edit batch)
  @picker.pick(@stock, :all, batch, @histories[first..first + people], @count)
  (@first, @end) = (first, first + people)
}
