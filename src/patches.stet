// What the journal keeps of a new revision: just enough to get its preview from the last one's.
// Unlike a Difference, that has nothing of the earlier side, so becoming blocked costs no rows. As
// there, a rule that a preview sets counts as one of its rows.
import ./differences { change_of }
import ./effects { Change, Effects, Target }
import ./preview { Failure, Preview }

pub type Patch =
  | rows(Map<Target, Change?>)  // A row's change is none if it has left the preview.
  | blocked(Failure)

// Whether it has the later preview's failure, or else each row whose change differs, and no other.
pub spec fn Patch.is_between(self, earlier: Preview, later: Preview) -> Bool {
  match self {
    :blocked(failure) => later == :blocked(failure)
    :rows(rows) => later is :changes(_)
      and every target: Target { covers(rows, target, earlier, later) }
  }
}

spec fn covers(
  rows: Map<Target, Change?>,
  target: Target,
  earlier: Preview,
  later: Preview,
) -> Bool {
  (was, now) = (change_of(earlier, target), change_of(later, target))
  if rows.get(target) is some(change) { now != was and identical(change, now) } else { now == was }
}

pub fn between(earlier: Preview, later: Preview) -> Patch {
  claim result.is_between(earlier, later)

  match later {
    :blocked(failure) => :blocked(failure)
    :changes(changes) => {
      var rows = Map<Target, Change?>()
      for target, now in changes {
        invariant every other: Target {
          if changes.has(other) and not _rest.has(other) {
            covers(rows, other, earlier, later)
          } else {
            not rows.has(other)
          }
        }

        if not (change_of(earlier, target) is some(was) and now == was) { rows[target] = now }
      }

      if earlier is :changes(shown) {
        for target, _ in shown {
          invariant every other: Target {
            if changes.has(other) or not _rest.has(other) { covers(rows, other, earlier, later) }
          }

          if not changes.has(target) { rows[target] = none }
        }
      }

      :rows(rows)
    }
  }
}

// A load may replay thousands of patches, so this only visits the rows that differ.
pub fn Patch.apply(self, edit shown: Preview) {
  claim every later: Preview {
    if @is_between(old shown, later) { later == shown }
  }

  match self {
    :blocked(failure) => shown = :blocked(failure)
    :rows(patched) => {
      if shown is :blocked(_) { shown = :changes(Map()) }
      if edit shown is :changes(changes) { set_rows(edit changes, patched) }
    }
  }
}

fn set_rows(edit changes: Effects, patched: Map<Target, Change?>) {
  for target, now in patched {
    invariant every other: Target {
      if patched.has(other) and not _rest.has(other) {
        identical(changes.get(other), patched[other])
      } else {
        identical(changes.get(other), (old changes).get(other))
      }
    }

    if now is some(change) { changes[target] = change } else { changes.swap_remove(target) }
  }
}
