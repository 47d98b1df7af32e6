// How two previews of a proposal differ. Here a rule that a preview sets counts as one of its rows.
import ./effects { Change, Effects, Target }
import ./preview { Failure, Preview }

// A side is none if that preview doesn't have the row.
pub data RowDifference { was: Change?, now: Change? }

// A blocked preview counts as one that has no rows.
pub data Difference {
  was_blocked: Failure?,
  now_blocked: Failure?,
  rows: Map<Target, RowDifference>,
}

pub spec fn Difference.is_between(self, earlier: Preview, later: Preview) -> Bool {
  @was_blocked == failure_of(earlier)
    and @now_blocked == failure_of(later)
    and every target: Target {
      (was, now) = (change_of(earlier, target), change_of(later, target))
      if @rows.get(target) is some(row) {
        was != now and row.was == was and row.now == now
      } else {
        was == now
      }
    }
}

pub fn between(earlier: Preview, later: Preview) -> Difference {
  // It has every row whose change differs, with both sides, and no other row.
  claim every target: Target {
    result.rows.has(target) == (change_of(earlier, target) != change_of(later, target))
  }

  claim every target, row in result.rows {
    row.was == change_of(earlier, target) and row.now == change_of(later, target)
  }

  claim result.is_between(earlier, later)

  var rows = Map<Target, RowDifference>()
  targets = targets_of(earlier) + targets_of(later)
  for at, target in targets {
    invariant every done in targets[..at] {
      rows.has(done) or change_of(earlier, done) == change_of(later, done)
    }

    was = change_of(earlier, target)
    now = change_of(later, target)
    if was != now { rows[target] = RowDifference { was, now } }
  }

  Difference { was_blocked: failure_of(earlier), now_blocked: failure_of(later), rows }
}

fn targets_of(shown: Preview) -> List<Target> {
  claim every target: Target { result.has(target) or change_of(shown, target) is none }

  if shown is :changes(all) { all.keys() } else { [] }
}

pub fn change_of(shown: Preview, target: Target) -> read Change? {
  claim match shown {
    :changes(all) => identical(result, all.get(target))
    :blocked(_) => result is none
  }

  if shown is :changes(all) { all.get(target) } else { none }
}

pub fn failure_of(shown: Preview) -> Failure? {
  claim if result is some(failure) { shown == :blocked(failure) } else { shown is :changes(_) }

  if shown is :blocked(failure) { failure } else { none }
}
