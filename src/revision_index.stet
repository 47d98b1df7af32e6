// Says where in the journal each pending proposal's revisions are, so that `diff` can read just
// those. It's saved in the checkpoint.
import ./engine { Engine }
import ./journal { Entry, Position }
import ./revisions

// A part of the journal that has revisions of a proposal.
pub data Stretch {
  start: Size,
  end: Position,                // Its checksum only covers this part.
  fresh_revision: Int? = none,  // the revision that it makes, if that needs no earlier stretch
}

// Each proposal's stretches, oldest first.
pub type Index = Map<Int, List<Stretch>>

// For a state that was saved with no index. Its revisions could be anywhere before `position`.
pub fn covering(state: Engine, position: Position) -> Index {
  all_so_far: List<Stretch> = [Stretch { start: 0, end: position }]
  Map.of(state.pending.keys(), id => (id, all_so_far))
}

// Notes an entry whose event `state` has taken in.
pub fn add(edit index: Index, entry: Entry, state: Engine) {
  id = revisions.revised_by(entry.event) else return
  start = entry.offset
  var stretch = Stretch { start, end: Position { offset: start }.after(entry.record) }
  if revisions.is_fresh_start(entry.event) { stretch.fresh_revision = state.pending[id].revision }
  index.get_or_insert(id, []).push(stretch)
}

// Stretches whose events make a proposal's revisions, from `first_revision` on.
pub data Route { first_revision: Int, stretches: [Stretch] }

// The shortest route to a revision starts at the last fresh one that isn't after it.
pub fn route_to(revision: Int, stretches: [Stretch]) -> Route {
  for at, stretch in reverse stretches {
    if stretch.fresh_revision is some(fresh) and fresh <= revision {
      return Route { first_revision: fresh, stretches: stretches[at..] }
    }
  }

  Route { first_revision: 1, stretches }
}
