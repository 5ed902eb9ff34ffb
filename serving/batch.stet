// Serves many users at once, a group at a time on each core.

import ../choices { ItemId, UserId }
import ../history/numbering { most_ids }
import ../history/table { are_links_of }
import ../numeric/links { Links }
import ./catalog { Suggestion }
import ./lineup { Lineup }
import ./linking { PastLinks, PastRows }
import ./model { Model }
import ./pasts { Pasts }
import ./reasons { Explainer }
import ./rules { is_right }
import ./shortlist { Count, is_pick }
import ./stock { Stock }

// What all of the groups share.
type Batch {
  model: read Model,
  pasts: read Pasts,
  available: read Set<ItemId>,
  stock: Stock,
  count: Count,
  reason_count: Size,
}
  claim identical(@model.trained_on, @pasts.trained)
  claim @model.catalog.is_stock(@stock, @available)

// Returns each user's list, in their order.
pub fn serve(
  model: Model,
  pasts: Pasts,
  users: [UserId],
  available: Set<ItemId>,
  count: Count,
  reason_count: Size,
) -> List<List<Suggestion>> {
  proved require identical(model.trained_on, pasts.trained)
  claim result.size == users.size
  claim every at, list in result {
    is_right(list, count, available, pasts.of_user(users[at]), model.catalog.ranking())
  }

  batch = Batch {
    model,
    pasts,
    available,
    stock: model.catalog.stock(available),
    count,
    reason_count,
  }

  var lists = List.filled(users.size, List<Suggestion>())
  lists.parallel_chunks(lineup.group_size(users.size), (start, edit group) => {
    batch.serve_group(users[start..start + group.size], edit group)
  })

  lists
}

spec fn Batch.is_list_for(self, user: UserId, list: [Suggestion]) -> Bool {
  is_right(list, @count, @available, @pasts.of_user(user), @model.catalog.ranking())
}

fn Batch.serve_group(self, users: [UserId], edit lists: [List<Suggestion>]) {
  require lists.size == users.size, users.size <= most_ids
  claim every at, user in users { @is_list_for(user, lists[at]) }

  // Each profile is solved for from the user's counted choices alone.
  claim before Lineup.new(_, _, solved, _) {
    solved.size == users.size and every at, user in users {
      are_links_of(solved[at].counted.to, @pasts.counted(user), @model.catalog.numbering.ids)
    }
  }

  items = @model.catalog
  changes = @link_changes(users)
  people = @links_of(users, changes)

  // Lists that are allocated in the users' order are a third faster for the caller to read and
  // drop.
  for at, person in people {
    lists[at] = catalog.blank_list(min(@count, @stock.size()), person.counted, @reason_count)
  }

  var line = Lineup.new(items, @stock, people, @count)
  var explainer = Explainer.new(@reason_count)
  for turn in 0..users.size {
    invariant line.is_of(people) and line.is_next(turn)
    invariant every done in 0..turn {
      @is_list_for(users[line.order[done]], lists[line.order[done]])
    }

    (at, lane) = (line.order[turn], line.lane_for(turn))
    candidates = line.picker.lists[lane]
    prove is_pick(candidates, items.pool(@available, people[at].history.to), @count)
    items.write_list(
      candidates,
      people[at].counted,
      line.solver,
      lane,
      edit explainer,
      edit lists[at],
    )
    proof catalog.a_pick_is_right(
      items,
      lists[at],
      candidates,
      people[at],
      @count,
      @available,
      @pasts.of_user(users[at]),
    )
  }
}

// The model's own table is out of date for a user who has made or disregarded a choice since
// training. So for each of those in a group, `rows` says where in `links` their new links are.
data Changes { links: Links, rows: List<PastRows?> }

spec fn Batch.are_changes_of(self, users: [UserId], changes: Changes) -> Bool {
  changes.rows.size == users.size and every at, user in users {
    if changes.rows[at] is some(rows) {
      rows.are_of(@pasts.of_user(user), changes.links, @model.catalog.numbering.ids)
    } else {
      @pasts.is_as_trained(user)
    }
  }
}

fn Batch.link_changes(self, users: [UserId]) -> Changes {
  claim result.rows.size == users.size
  claim @are_changes_of(users, result)

  var changes = Changes { links: Links.new(), rows: [] }
  for user in users {
    if @pasts.if_changed(user) is some(past) {
      changes.rows.push(linking.add_past(past, @model.catalog.numbering, edit changes.links))
    } else {
      changes.rows.push(none)
    }
  }

  changes
}

fn Batch.links_of(self, users: [UserId], changes: Changes) -> List<PastLinks> {
  require changes.rows.size == users.size
  proved require @are_changes_of(users, changes)
  claim result.size == users.size
  claim every at, user in users {
    result[at].are_of(@pasts.of_user(user), @model.catalog.numbering.ids)
  }

  trained = @model.links_of(users, @pasts.trained.users)
  List.filled_by(users.size, at => if changes.rows[at] is some(rows) {
    rows.read_from(changes.links)
  } else {
    PastLinks.of(trained[at])
  })
}
