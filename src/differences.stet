// How two previews of a proposal differ.
import ./effects { Change, Effects, RowId }
import ./preview { Failure, Preview }

// A side is none if that preview doesn't have the row.
pub data RowDifference { was: Change?, now: Change? }

// A blocked preview counts as one that has no rows.
pub data Difference {
  was_blocked: Failure?,
  now_blocked: Failure?,
  rows: Map<RowId, RowDifference>,
}

pub fn between(earlier: Preview, later: Preview) -> Difference {
  // It has every row whose change differs, with both sides, and no other row.
  claim every id: RowId {
    result.rows.has(id) == (change_of(earlier, id) != change_of(later, id))
  }

  claim every id, row in result.rows {
    row.was == change_of(earlier, id) and row.now == change_of(later, id)
  }

  var rows = Map<RowId, RowDifference>()
  ids = row_ids(earlier) + row_ids(later)
  for at, id in ids {
    invariant every done in ids[..at] {
      rows.has(done) or change_of(earlier, done) == change_of(later, done)
    }

    was = change_of(earlier, id)
    now = change_of(later, id)
    if was != now { rows[id] = RowDifference { was, now } }
  }

  Difference { was_blocked: failure_of(earlier), now_blocked: failure_of(later), rows }
}

// Gets the earlier preview back from the later one.
pub fn Difference.undo(self, take later: Preview) -> Preview {
  if @was_blocked is some(failure) { return :blocked(failure) }

  var changes: Effects = match take later {
    :changes(all) => all
    :blocked(_) => Map()
  }

  for id, row in @rows {
    if row.was is some(change) { changes[id] = change } else { changes.swap_remove(id) }
  }

  :changes(changes)
}

fn row_ids(shown: Preview) -> List<RowId> {
  claim every id: RowId { result.has(id) or change_of(shown, id) is none }

  if shown is :changes(all) { all.keys() } else { [] }
}

fn change_of(shown: Preview, id: RowId) -> read Change? {
  if shown is :changes(all) { all.get(id) } else { none }
}

fn failure_of(shown: Preview) -> Failure? {
  if shown is :blocked(failure) { failure } else { none }
}
