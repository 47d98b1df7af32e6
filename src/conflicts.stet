// Finds the pending proposals that would spoil each other, by trying them on a copy of the rows.
part proofs/verdicts

import ./database { Database }
import ./effects { Effects }
import ./engine { Engine }
import ./marking { Footprint }
import ./preview { Preview }
import ./script { Script }
import ./trials { Trials }

// Committing `spoiler` now would change the effects of `spoiled`.
pub data Conflict { spoiler: Int, spoiled: Int }

spec fn Conflict.is_asked_about(self, ids: [Int], state: Engine) -> Bool {
  @spoiler != @spoiled
    and (ids.has(@spoiler) or ids.has(@spoiled))
    and state.pending.get(@spoiler)?.preview is some(:changes(_))
    and state.pending.get(@spoiled)?.preview is some(:changes(_))
}

// Whether `is_spoiled` truly says that these changes would give the script another preview than
// `shown`, if that's up to date.
spec fn is_right(
  is_spoiled: Bool,
  changes: Effects,
  steps: Script,
  shown: Preview,
  before: Database,
) -> Bool {
  opaque
  every after: Database {
    every was: Preview {
      every now: Preview {
        if after.differs_by(changes, before)
            and was.is_true_of(steps, before)
            and was == shown
            and now.is_true_of(steps, after) {
          is_spoiled == (now != shown)
        }
      }
    }
  }
}

// Returns the conflicts that have one of these proposals on either side. A blocked proposal has
// none, since it can't commit and has no effects to spoil.
pub fn involving(ids: [Int], state: Engine) -> List<Conflict> {
  claim every pair in result { pair.is_asked_about(ids, state) }

  // No warning is missed, and none is false.
  claim every pair: Conflict {
    if pair.is_asked_about(ids, state)
        and state.pending[pair.spoiler].preview is :changes(changes) {
      other = state.pending[pair.spoiled]
      is_right(
        result.has(pair),
        changes,
        other.steps(state.database.schema),
        other.preview,
        state.database,
      )
    }
  }

  if ids.is_empty() { return [] }
  wanted = Set.of(ids)
  scripts = working_scripts(state)
  working = scripts.keys()

  var found = List<Conflict>(), trials = Trials.new(state.database)
  for spoiler, parked in state.pending {
    invariant identical(trials.committed(), state.database)
    invariant every pair in found {
      pair.is_asked_about(ids, state) and not _rest.has(pair.spoiler)
    }

    invariant every pair: Conflict {
      if pair.is_asked_about(ids, state)
          and not _rest.has(pair.spoiler)
          and state.pending[pair.spoiler].preview is :changes(made)
          and scripts.get(pair.spoiled) is some(steps) {
        is_right(found.has(pair), made, steps, state.pending[pair.spoiled].preview, state.database)
      }
    }

    :changes(changes) = parked.preview else continue
    others = working.filter(id => id != spoiler and (wanted.has(id) or wanted.has(spoiler)))
    marked = marked_by(changes, others, scripts, state)
    spoiled = spoiled_by(changes, marked, scripts, state, edit trials)
    prove every pair: Conflict {
      if pair.spoiler == spoiler { others.has(pair.spoiled) == pair.is_asked_about(ids, state) }
    }

    add_conflicts(edit found, spoiler, spoiled)
  }

  found
}

// The script of each proposal that isn't blocked, oldest first.
fn working_scripts(state: Engine) -> Map<Int, Script> {
  claim every id: Int {
    result.has(id) == (state.pending.get(id)?.preview is some(:changes(_)))
  }

  claim every id, steps in result {
    identical(steps, state.pending[id].steps(state.database.schema))
  }

  var scripts = Map<Int, Script>()
  for id, parked in state.pending {
    if parked.preview is :changes(_) { scripts[id] = parked.steps(state.database.schema) }
  }

  scripts
}

fn add_conflicts(edit found: List<Conflict>, spoiler: Int, ids: [Int]) {
  claim every pair: Conflict {
    found.has(pair)
      == ((old found).has(pair) or (pair.spoiler == spoiler and ids.has(pair.spoiled)))
  }

  found.append(ids.map(spoiled => Conflict { spoiler, spoiled }))
}

// Returns those of the proposals that these changes may affect. The others need no trial.
fn marked_by(changes: Effects, ids: [Int], scripts: Map<Int, Script>, state: Engine) -> List<Int> {
  claim every id in result { ids.has(id) }
  claim every id in ids {
    if not result.has(id)
        and scripts.get(id) is some(steps)
        and state.pending.get(id) is some(other) {
      is_right(false, changes, steps, other.preview, state.database)
    }
  }

  footprint = Footprint.new(changes, state.database)
  marked = ids.filter(id => footprint.may_affect(scripts[id]))
  prove every id in ids {
    if not marked.has(id)
        and scripts.get(id) is some(steps)
        and state.pending.get(id) is some(other) {
      is_right(false, changes, steps, other.preview, state.database)
    }
  } by {
    unmarked_is_unspoiled(
      footprint,
      changes,
      scripts[id],
      state.pending[id].preview,
      state.database,
    )
  }

  marked
}

// Returns those of the proposals whose effects would differ after these changes.
fn spoiled_by(
  changes: Effects,
  ids: [Int],
  scripts: Map<Int, Script>,
  state: Engine,
  edit trials: Trials,
) -> List<Int> {
  from changes

  proved require identical(trials.committed(), state.database)
  claim identical(trials.committed(), state.database)
  claim every id in result { ids.has(id) }
  claim every id in ids {
    if scripts.get(id) is some(steps) and state.pending.get(id) is some(other) {
      is_right(result.has(id), changes, steps, other.preview, state.database)
    }
  }

  if ids.is_empty() { return [] }
  trial = trials.start(changes)
  var spoiled = List<Int>()
  for at, id in ids {
    invariant every done in spoiled { ids[..at].has(done) }
    invariant every done in ids[..at] {
      if scripts.get(done) is some(steps) and state.pending.get(done) is some(other) {
        is_right(spoiled.has(done), changes, steps, other.preview, state.database)
      }
    }

    shown = state.pending[id].preview
    outcome = trials.run(trial, id, scripts[id])
    proof trial_is_right(outcome, trial.rows, changes, scripts[id], shown, state.database)
    if outcome != shown { spoiled.push(id) }
  }

  trials.finish(trial)
  spoiled
}
