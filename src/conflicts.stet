// Finds the pending proposals that would spoil each other, by trying them on a copy of the rows.
import ./database { Database }
import ./engine { Engine }
import ./marking { Footprint }
import ./preview

// Committing `spoiler` now would change the effects of `spoiled`.
pub data Conflict { spoiler: Int, spoiled: Int }

// Returns the conflicts that have one of these proposals on either side. A blocked proposal has
// none, since it can't commit and has no effects to spoil.
pub fn involving(ids: [Int], state: Engine) -> List<Conflict> {
  if ids.is_empty() { return [] }
  wanted = Set.of(ids)
  working = state.pending.keys().filter(id => state.pending[id].preview is :changes(_))
  scripts = Map.of(working, id => (id, state.pending[id].steps(state.database.schema)))

  var found = List<Conflict>()
  var scratch: Database? = none  // The rows are copied once, and only if something needs a rerun.
  for spoiler, parked in state.pending {
    :changes(changes) = parked.preview else continue
    footprint = Footprint.new(changes, state.database)
    marked = working.filter(id => {
      id != spoiler
        and (wanted.has(id) or wanted.has(spoiler))
        and footprint.may_affect(scripts[id])
    })

    if marked.is_empty() { continue }

    var trial = scratch.take() else copy state.database
    trial.apply(changes)
    for id in marked {
      other = state.pending[id]
      if preview.run(scripts[id], trial) != other.preview {
        found.push(Conflict { spoiler, spoiled: id })
      }
    }

    trial.restore(changes.keys(), state.database)
    scratch = trial
  }

  found
}
