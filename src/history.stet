// Works out what an earlier revision of a proposal showed, from the events that made it. The engine
// only keeps the latest, so that nothing but `diff` pays for the others.
import ./engine { Engine }
import ./events { Event }
import ./patches
import ./preview { Preview }

pub data Revision { number: Int = 0, preview: Preview = :changes(Map()) }

// The proposal that the event makes a revision of.
pub fn revised_by(event: Event) -> Int? {
  match event {
    :proposed(id, _, _) | :patched(id, _) | :revised(id, _) => id
    else => none
  }
}

// Whether the preview that the event gives owes nothing to the one before.
pub fn is_fresh_start(event: Event) -> Bool {
  event is :proposed(_, _, _) | :patched(_, :blocked(_))
}

// Whether this is the revision that the engine shows of that proposal, if it's pending.
spec fn Revision.is_shown_by(self, state: Engine, id: Int) -> Bool {
  if state.pending.get(id) is some(parked) {
    @number == parked.revision and identical(@preview, parked.preview)
  }
}

pub fn Revision.follow(edit self, id: Int, event: Event) {
  // It keeps in step with the engine, so it passes through just the previews that were shown.
  claim every state: Engine {
    if (old self).is_shown_by(state, id) and state.after_applying(event) returns some(next) {
      @is_shown_by(next, id)
    }
  }

  // It needn't be given other proposals' events, or any from before a fresh start.
  claim revised_by(event) == id or identical(self, old self)
  claim every state: Engine {
    if revised_by(event) == id
        and is_fresh_start(event)
        and state.after_applying(event) returns some(next) {
      next.pending.get(id) is some(parked) and identical(@preview, parked.preview)
    }
  }

  if revised_by(event) != id { return }
  match event {
    :proposed(_, _, changes) => self = Revision { number: 1, preview: :changes(changes) }
    :patched(_, patch) => @advance(patch)
    :revised(_, outcome) if outcome != @preview => @advance(patches.between(@preview, outcome))
    else => {}
  }
}

fn Revision.advance(edit self, patch: patches.Patch) {
  patch.apply(edit @preview)
  @number += 1
}
