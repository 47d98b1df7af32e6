// How events make a proposal's revisions.
import ./events { Event }
import ./patches
import ./preview { Preview }

// The proposal that the event makes a revision of.
pub fn revised_by(event: Event) -> Int? {
  match event {
    :proposed(id, _, _) | :patched(id, _) | :revised(id, _) => id
    else => none
  }
}

// Whether the preview that the event gives owes nothing to the one before.
pub fn is_fresh_start(event: Event) -> Bool {
  event is :proposed(_, _, _) | :patched(_, :blocked(_))
}

// Moves on to the next revision, if the event is a rerun that found another preview. The engine and
// `diff` both count revisions by this.
pub fn advance(edit number: Int, edit shown: Preview, event: Event) {
  match event {
    :patched(_, patch) => patch.apply(edit shown)
    // Earlier versions saved a rerun's whole preview.
    :revised(_, outcome) if outcome != shown => patches.between(shown, outcome).apply(edit shown)
    else => return
  }

  number += 1
}
