import ./proposal { Request }
import ./samples { clerk, move_open_items }

// Proposes the scripts in order, and returns who would spoil whom.
fn spoils(sources: [Text]) -> List<(Int, Int)> {
  var state = samples.council_engine()
  for source in sources {
    _ = state.record(state.propose(Request { title: "A change", source, author: clerk("Ann") }))
  }

  involving(state.pending.keys(), state).map(found => (found.spoiler, found.spoiled))
}

test "two proposals for the same cell spoil each other" {
  expect spoils([move_open_items, "update items set committee = 'arts' where id = 1"])
    == [(1, 2), (2, 1)]
}

test "a proposal that adds a match spoils the other, but isn't spoiled by it" {
  expect spoils([move_open_items, "insert into items values (5, 'parks', 'open', 0)"]) == [(2, 1)]
}

test "different columns of one row don't conflict" {
  expect spoils([move_open_items, "update items set cost = 0"]).is_empty()
}

test "proposals that share no row can still break each other's requirement" {
  within_budget = "require (select sum(cost) from items) <= 150"
  expect spoils([
    "update items set cost = cost + 30 where id = 1; {within_budget}",
    "update items set cost = cost + 30 where id = 2; {within_budget}",
    "update items set cost = cost + 15 where id = 3; {within_budget}",
  ]) == [(1, 2), (2, 1)]
}
