// How two previews of a proposal differ.
import ./effects { Change, Effects, RowId }
import ./preview { Failure, Preview }

// A side is none if that preview doesn't have the row.
pub data RowDifference { was: Change?, now: Change? }

// A blocked preview counts as one that has no rows.
pub data Difference {
  was_blocked: Failure?,
  now_blocked: Failure?,
  rows: Map<RowId, RowDifference>,
}

pub spec fn Difference.is_between(self, earlier: Preview, later: Preview) -> Bool {
  @was_blocked == failure_of(earlier) and @now_blocked == failure_of(later) and every id: RowId {
    (was, now) = (change_of(earlier, id), change_of(later, id))
    if @rows.get(id) is some(row) {
      was != now and row.was == was and row.now == now
    } else {
      was == now
    }
  }
}

pub fn between(earlier: Preview, later: Preview) -> Difference {
  // It has every row whose change differs, with both sides, and no other row.
  claim every id: RowId {
    result.rows.has(id) == (change_of(earlier, id) != change_of(later, id))
  }

  claim every id, row in result.rows {
    row.was == change_of(earlier, id) and row.now == change_of(later, id)
  }

  claim result.is_between(earlier, later)

  var rows = Map<RowId, RowDifference>()
  ids = row_ids(earlier) + row_ids(later)
  for at, id in ids {
    invariant every done in ids[..at] {
      rows.has(done) or change_of(earlier, done) == change_of(later, done)
    }

    was = change_of(earlier, id)
    now = change_of(later, id)
    if was != now { rows[id] = RowDifference { was, now } }
  }

  Difference { was_blocked: failure_of(earlier), now_blocked: failure_of(later), rows }
}

// Gets the earlier preview back from the later one.
pub fn Difference.undo(self, take later: Preview) -> Preview {
  claim every earlier: Preview {
    if @is_between(earlier, later) { result == earlier }
  }

  if @was_blocked is some(failure) { return :blocked(failure) }

  var changes = effects_of(later)
  for id, row in @rows {
    invariant every other: RowId {
      identical(
        changes.get(other),
        if @rows.has(other) and not _rest.has(other) {
          @rows[other].was
        } else {
          change_of(old later, other)
        },
      )
    }

    if row.was is some(change) { changes[id] = change } else { changes.swap_remove(id) }
  }

  :changes(changes)
}

pub fn effects_of(take shown: Preview) -> Effects {
  match take shown {
    :changes(all) => all
    :blocked(_) => Map()
  }
}

fn row_ids(shown: Preview) -> List<RowId> {
  claim every id: RowId { result.has(id) or change_of(shown, id) is none }

  if shown is :changes(all) { all.keys() } else { [] }
}

pub fn change_of(shown: Preview, id: RowId) -> read Change? {
  claim match shown {
    :changes(all) => identical(result, all.get(id))
    :blocked(_) => result is none
  }

  if shown is :changes(all) { all.get(id) } else { none }
}

pub fn failure_of(shown: Preview) -> Failure? {
  claim if result is some(failure) { shown == :blocked(failure) } else { shown is :changes(_) }

  if shown is :blocked(failure) { failure } else { none }
}

// Equal previews may list their rows, and their cells, in different orders.
pub proof fn order_is_ignored(difference: Difference, one: Preview, same: Preview, other: Preview) {
  require one == same
  claim if difference.is_between(one, other) { difference.is_between(same, other) }
  claim if difference.is_between(other, same) { difference.is_between(other, one) }

  prove every id: RowId { are_alike(change_of(one, id), change_of(same, id)) } by {
    equal_changes_are_alike(change_of(one, id), change_of(same, id))
  }
}

spec fn are_alike(one: Change?, same: Change?) -> Bool {
  every other: Change? {
    (one == other) == (same == other) and (other == one) == (other == same)
  }
}

proof fn equal_changes_are_alike(one: Change?, same: Change?) {
  require one == same
  claim are_alike(one, same)
}
