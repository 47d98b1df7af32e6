// Why a script needn't be run again if it can't reach any row or rule that has changed. The proof
// follows its runs on the two snapshots side by side, and shows that they write and answer the
// same.
part of preview

// Whether the action reaches no row that differs, in either state, whatever its queries answer, and
// sets no rule that differs.
pub spec fn is_blind_to(action: Action, before: Database, after: Database) -> Bool {
  if action is :set_rule(name, _) { return before.rules.get(name) == after.rules.get(name) }
  every id: RowId {
    every answers: List<Value> {
      if action.reaches(id, before.row(id), answers) or action.reaches(id, after.row(id), answers) {
        before.row(id) == after.row(id)
      }
    }
  }
}

// Whether the script has the same preview on both snapshots.
pub spec fn is_the_same(steps: [Step], before: Database, after: Database) -> Bool {
  every was: Preview {
    every now: Preview {
      if was.is_true_of(steps, before) and now.is_true_of(steps, after) { now == was }
    }
  }
}

pub proof fn blind_is_unaffected(steps: [Step], before: Database, after: Database) {
  require every step in steps { is_blind_to(step.action, before, after) }
  claim is_the_same(steps, before, after)

  prove every was: Preview {
    every now: Preview {
      if was.is_true_of(steps, before) and now.is_true_of(steps, after) { now == was }
    }
  } by {
    previews_agree(was, now, steps, before, after)
  }
}

proof fn previews_agree(
  was: Preview,
  now: Preview,
  steps: [Step],
  before: Database,
  after: Database,
) {
  require was.is_true_of(steps, before), now.is_true_of(steps, after)
  require every step in steps { is_blind_to(step.action, before, after) }
  claim now == was

  if was is :changes(earlier) and now is :changes(later) {
    prove every a: Transaction {
      every b: Transaction {
        if a.results_from(steps, before)
            and a.amounts_to(earlier)
            and b.results_from(steps, after)
            and b.amounts_to(later) {
          later == earlier
        }
      }
    } by {
      runs_agree(a, b, steps, before, after)
      effects_agree(a, b, earlier, later)
    }
  }

  if was is :blocked(failure) { failures_agree(failure, now, steps, before, after) }
  if now is :blocked(failure) { failures_agree(failure, was, steps, after, before) }
}

proof fn effects_agree(a: Transaction, b: Transaction, of_a: Effects, of_b: Effects) {
  require agree(a, b), a.amounts_to(of_a), b.amounts_to(of_b)
  claim of_b == of_a

  prove every target: effects.Target { of_b.get(target) == of_a.get(target) } by {
    if target.row_id() is some(id) {
      prove identical(target, id.target())
      prove a.has_net_effect(id, of_a.get(target)) and b.has_net_effect(id, of_b.get(target))
      if of_a.get(target) is some(change) and of_b.get(target) is some(other) {
        effects.only_one_change(other, change, a.snapshot.row(id), a.state_of(id))
      }
    } else {
      prove identical(target, rule_target(target.table_name))
    }
  }
}

proof fn failures_agree(
  failure: Failure,
  other: Preview,
  steps: [Step],
  before: Database,
  after: Database,
) {
  require Preview.blocked(failure).is_true_of(steps, before), other.is_true_of(steps, after)
  require every step in steps { is_blind_to(step.action, before, after) }
  claim other == :blocked(failure)

  prove every at in 0..steps.size {
    every a: Transaction {
      if failure.line == steps[at].line
          and a.results_from(steps[..at], before)
          and a.is_stopped_by(failure.obstacle, steps[at].action) {
        other == :blocked(failure)
      }
    }
  } by {
    stops_there_too(a, at, failure, other, steps, after)
  }
}

proof fn stops_there_too(
  a: Transaction,
  at: Int,
  failure: Failure,
  other: Preview,
  steps: [Step],
  after: Database,
) {
  require 0 <= at < steps.size, failure.line == steps[at].line, other.is_true_of(steps, after)
  require a.results_from(steps[..at], a.snapshot),
    a.is_stopped_by(failure.obstacle, steps[at].action)
  require every step in steps { is_blind_to(step.action, a.snapshot, after) }
  claim other == :blocked(failure)

  prove every b: Transaction { not b.results_from(steps, after) } by {
    gets_no_further(a, at, failure.obstacle, b, steps, after)
  }

  if other is :blocked(found) {
    prove every end in 0..steps.size {
      every b: Transaction {
        if b.results_from(steps[..end], after)
            and b.is_stopped_by(found.obstacle, steps[end].action) {
          end == at and found.obstacle == failure.obstacle
        }
      }
    } by {
      if end > at {
        gets_no_further(a, at, failure.obstacle, b, steps[..end], after)
      }

      if end < at {
        gets_no_further(b, end, found.obstacle, a, steps[..at], a.snapshot)
      }

      runs_agree(a, b, steps[..at], a.snapshot, after)
    }
  }
}

// If one run stops at a step, the other doesn't get past it.
proof fn gets_no_further(
  a: Transaction,
  at: Int,
  obstacle: Obstacle,
  b: Transaction,
  steps: [Step],
  after: Database,
) {
  require 0 <= at < steps.size
  require a.results_from(steps[..at], a.snapshot), a.is_stopped_by(obstacle, steps[at].action)
  require every step in steps { is_blind_to(step.action, a.snapshot, after) }
  decreases steps.size
  claim not b.results_from(steps, after)

  done = steps[..steps.size - 1]
  prove every earlier: Transaction {
    not (earlier.results_from(done, after) and b.follows(earlier, steps[done.size].action))
  } by {
    if at < done.size {
      gets_no_further(a, at, obstacle, earlier, done, after)
    } else {
      runs_agree(a, earlier, done, a.snapshot, after)
      stops_both(a, earlier, steps[at].action, obstacle, b)
    }
  }
}

spec fn agree(a: Transaction, b: Transaction) -> Bool {
  a.answers == b.answers and a.rule_changes == b.rule_changes and every id: RowId {
    a.has_written(id) == b.has_written(id)
      and if a.has_written(id) {
        a.state_of(id) == b.state_of(id) and a.snapshot.row(id) == b.snapshot.row(id)
      }
  }
}

proof fn runs_agree(
  a: Transaction,
  b: Transaction,
  steps: [Step],
  before: Database,
  after: Database,
) {
  require every step in steps { is_blind_to(step.action, before, after) }
  claim if a.results_from(steps, before) and b.results_from(steps, after) { agree(a, b) }

  if steps.last() is some(final) {
    done = steps[..steps.size - 1]
    prove every earlier_a: Transaction {
      every earlier_b: Transaction {
        if earlier_a.results_from(done, before)
            and earlier_b.results_from(done, after)
            and a.follows(earlier_a, final.action)
            and b.follows(earlier_b, final.action) {
          agree(a, b)
        }
      }
    } by {
      runs_agree(earlier_a, earlier_b, done, before, after)
      steps_agree(earlier_a, earlier_b, final.action, a, b)
    }
  }
}

proof fn steps_agree(
  a: Transaction,
  b: Transaction,
  action: Action,
  next_a: Transaction,
  next_b: Transaction,
) {
  require agree(a, b), is_blind_to(action, a.snapshot, b.snapshot)
  require next_a.follows(a, action), next_b.follows(b, action)
  claim agree(next_a, next_b)

  if action is :ask(selection, query) {
    answers_agree(a, b, selection, query, next_a.answers.last(), next_b.answers.last())
  }
}

proof fn stops_both(
  a: Transaction,
  b: Transaction,
  action: Action,
  obstacle: Obstacle,
  next_b: Transaction,
) {
  require agree(a, b), is_blind_to(action, a.snapshot, b.snapshot)
  require a.is_stopped_by(obstacle, action)
  claim not next_b.follows(b, action)

  if action is :insert(table_name, cells)
      and cells.first() is some(first)
      and first.meaning([], b.answers) is some(key) {
    prove b.would_write(RowId { table_name, key }, action)
  }

  if action is :update(selection, assignments) {
    prove every row: Row {
      if a.is_match(selection, row) and overflows(row, assignments, a.answers) {
        not next_b.follows(b, action)
      }
    } by {
      id = RowId { table_name: selection.table_name, key: row[0] }
      prove b.state_of(id) == row and b.would_write(id, action)
    }
  }

  if action is :ask(selection, query) {
    answers_agree(a, b, selection, query, none, next_b.answers.last())
  }
}

proof fn answers_agree(
  a: Transaction,
  b: Transaction,
  selection: Selection,
  query: Query,
  of_a: Value?,
  of_b: Value?,
) {
  require agree(a, b), is_blind_to(:ask(selection, query), a.snapshot, b.snapshot)
  claim if a.gets(of_a, selection, query) and b.gets(of_b, selection, query) { of_a == of_b }

  prove every by_a: Found {
    every by_b: Found {
      if a.finds(selection, by_a.rows) and b.finds(selection, by_b.rows) {
        answer_from(by_a.rows, query) == answer_from(by_b.rows, query)
      }
    }
  } by {
    prove is_permutation(by_a.rows, by_b.rows)
  }
}
