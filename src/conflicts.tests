import random
import ./plain { Contents }
import ./proposal { Request }
import ./samples { clerk, move_open_items }
import ./sketches { Formula, Sketch }

// Proposes the scripts in order, and returns who would spoil whom.
fn spoils(sources: [Text]) -> List<(Int, Int)> {
  var state = samples.council_engine()
  for source in sources {
    _ = state.record(state.propose(Request { title: "A change", source, author: clerk("Ann") }))
  }

  involving(state.pending.keys(), state).map(found => (found.spoiler, found.spoiled))
}

test "two proposals for the same cell spoil each other" {
  expect spoils([move_open_items, "update items set committee = 'arts' where id = 1"])
    == [(1, 2), (2, 1)]
}

test "a proposal that adds a match spoils the other, but isn't spoiled by it" {
  expect spoils([move_open_items, "insert into items values (5, 'parks', 'open', 0)"]) == [(2, 1)]
}

test "different columns of one row don't conflict" {
  expect spoils([move_open_items, "update items set cost = 0"]).is_empty()
}

test "proposals that share no row can still break each other's requirement" {
  within_budget = "require (select sum(cost) from items) <= 150"
  expect spoils([
    "update items set cost = cost + 30 where id = 1; {within_budget}",
    "update items set cost = cost + 30 where id = 2; {within_budget}",
    "update items set cost = cost + 15 where id = 3; {within_budget}",
  ]) == [(1, 2), (2, 1)]
}

fn more_items(count: Size) -> Sketch {
  List.filled_by(count, at => {
    :insert(:items, [[at + 4, at % 2, at % 3].map(cell => Formula.literal(:int(cell)))])
  })
}

test "a warning is given just if the plain meaning changes, however many rows match" (seed: u32) {
  set_time_limit(120s)
  var rng = random.new(seed), state = Engine.new(1), parked = List<Sketch>()
  for one in sketches.Table.all {
    _ = state.record(state.create_table(one.name, one.columns()))
  }

  first_rows = sketches.draw_first_rows(edit rng) + more_items(rng.below(50))
  _ = state.record(state.execute(sketches.source(first_rows), clerk("Dee")))
  for _ in 0..20 {
    sketch = sketches.draw(edit rng)
    request = Request { title: "A change", source: sketches.source(sketch), author: clerk("Ann") }
    _ = state.record(state.propose(request) catch engine.Refusal(_) { continue })
    parked.push(sketch)
  }

  contents = plain.run(first_rows, Contents {}).after
  outcomes = parked.map(sketch => plain.run(sketch, contents))
  var expected = List<Conflict>()
  for first, outcome in outcomes {
    for second, sketch in parked {
      if first != second and plain.run(sketch, outcome.after).shown != outcomes[second].shown {
        expected.push(Conflict { spoiler: first + 1, spoiled: second + 1 })
      }
    }
  }

  expect involving(state.pending.keys(), state) == expected
}
