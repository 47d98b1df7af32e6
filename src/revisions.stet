// How events make a proposal's revisions.
import ./engine { Engine }
import ./events { Event }
import ./patches
import ./preview { Preview }

pub data Revision { number: Int = 0, preview: Preview = :changes(Map()) }

// The proposal that the event makes a revision of.
pub fn revised_by(event: Event) -> Int? {
  match event {
    :proposed(id, _, _) | :patched(id, _) | :revised(id, _) => id
    else => none
  }
}

// Whether the preview that the event gives owes nothing to the one before.
pub fn is_fresh_start(event: Event) -> Bool {
  event is :proposed(_, _, _) | :patched(_, :blocked(_))
}

// Moves on to the next revision, if the event is a rerun that found another preview. The engine and
// `diff` both count revisions by this.
pub fn advance(edit number: Int, edit shown: Preview, event: Event) {
  match event {
    :patched(_, patch) => patch.apply(edit shown)
    // Earlier versions saved a rerun's whole preview.
    :revised(_, outcome) if outcome != shown => patches.between(shown, outcome).apply(edit shown)
    else => return
  }

  number += 1
}

// Whether this is the revision that the engine shows of that proposal, if it's pending.
spec fn Revision.is_shown_by(self, state: Engine, id: Int) -> Bool {
  if state.pending.get(id) is some(parked) {
    @number == parked.revision and identical(@preview, parked.preview)
  }
}

pub fn Revision.follow(edit self, id: Int, event: Event) {
  // It keeps in step with the engine, so it passes through just the previews that were shown.
  claim every state: Engine {
    if (old self).is_shown_by(state, id) and state.after_applying(event) returns some(next) {
      @is_shown_by(next, id)
    }
  }

  // It needn't be given other proposals' events, or any from before a fresh start.
  claim revised_by(event) == id or identical(self, old self)
  claim every state: Engine {
    if revised_by(event) == id
        and is_fresh_start(event)
        and state.after_applying(event) returns some(next) {
      next.pending.get(id) is some(parked) and identical(@preview, parked.preview)
    }
  }

  if revised_by(event) != id { return }
  if event is :proposed(_, _, changes) {
    self = Revision { number: 1, preview: :changes(changes) }
  } else {
    advance(edit @number, edit @preview, event)
  }
}
