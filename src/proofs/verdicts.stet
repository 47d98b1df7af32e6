// The two ways in which a conflict is decided: by marking alone, or by a trial.
part of conflicts

proof fn unmarked_is_unspoiled(
  footprint: Footprint,
  changes: Effects,
  steps: Script,
  shown: Preview,
  before: Database,
) {
  require footprint.is_of(changes, before),
    every step in steps { footprint.is_clear_of(step.action) }
  claim is_right(false, changes, steps, shown, before)

  prove every after: Database {
    if after.differs_by(changes, before) { preview.is_the_same(steps, before, after) }
  } by {
    marking.unmarked_is_unaffected(footprint, steps, changes, before, after)
  }

  preview.equal_previews_are_alike(shown)
}

proof fn trial_is_right(
  outcome: Preview,
  trial: Database,
  changes: Effects,
  steps: Script,
  shown: Preview,
  before: Database,
) {
  require trial.differs_by(changes, before), outcome.is_true_of(steps, trial)
  claim is_right(outcome != shown, changes, steps, shown, before)

  // A real commit leaves the same rows as the trial did, though perhaps in another order.
  prove every after: Database {
    if after.differs_by(changes, before) { preview.is_the_same(steps, trial, after) }
  } by {
    preview.blind_is_unaffected(steps, trial, after)
  }

  preview.equal_previews_are_alike(shown)
}
