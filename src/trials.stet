// Tries a proposal's changes on a copy of the rows, to see what other scripts would do after them.
import ./database { Database }
import ./effects { Effects }
import ./preview { Preview, Scans }
import ./script { Script }

// What one trial leaves for the next, so that the rows are only copied and scanned once.
pub type Trials {
  scans: Scans,
  spare_rows: Database? = none,  // none until a trial has finished, and while one has them
}
  claim if @spare_rows is some(rows) { rows.has_contents_of(@scans.committed) }

// The committed rows, with these changes.
pub type Trial { pub readonly rows: Database, pub readonly changes: read Effects }

pub fn Trials.new(committed: Database) -> Trials { Trials { scans: Scans.new(committed) } }

pub spec fn Trials.committed(self) -> Database { @scans.committed }

pub fn Trials.start(edit self, changes: Effects) -> Trial {
  from changes
  claim identical(result.changes, changes) and result.rows.differs_by(changes, @committed())
  claim identical(@committed(), old @committed())

  var rows = @spare_rows.take() else copy @scans.committed
  rows.apply(changes)
  Trial { rows, changes }
}

pub fn Trials.run(edit self, trial: Trial, proposal: Int, steps: Script) -> Preview {
  proved require trial.rows.differs_by(trial.changes, @committed())
  claim result.is_true_of(steps, trial.rows)
  claim identical(@committed(), old @committed())

  @scans.run(proposal, steps, trial.rows, trial.changes)
}

pub fn Trials.finish(edit self, take trial: Trial) {
  proved require trial.rows.differs_by(trial.changes, @committed())
  claim identical(@committed(), old @committed())

  trial.rows.restore(trial.changes.keys(), @scans.committed)
  @spare_rows = take trial.rows
}
