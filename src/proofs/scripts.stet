// What the preview of a whole script should be.
part of preview

pub spec fn Preview.is_true_of(self, steps: [Step], snapshot: Database) -> Bool {
  match self {
    :changes(changes) => any ending: Transaction {
      ending.results_from(steps, snapshot) and ending.amounts_to(changes)
    }
    :blocked(failure) => any at in 0..steps.size {
      failure.line == steps[at].line and any stopped: Transaction {
        stopped.results_from(steps[..at], snapshot)
          and stopped.is_stopped_by(failure.obstacle, steps[at].action)
      }
    }
  }
}

spec fn Transaction.results_from(self, steps: [Step], snapshot: Database) -> Bool {
  claim if result { identical(@snapshot, snapshot) }
  claim if result {
    every name, change in @rule_changes { change.from == snapshot.rules.get(name) }
  }

  final = steps.last()
    else return identical(@snapshot, snapshot)
      and @written.is_empty()
      and @rule_changes.is_empty()
      and @answers.is_empty()
  any earlier: Transaction {
    earlier.results_from(steps[..steps.size - 1], snapshot) and @follows(earlier, final.action)
  }
}

spec fn Transaction.amounts_to(self, changes: Effects) -> Bool {
  @has_rule_effects(changes) and every id: RowId { @has_net_effect(id, changes.get(id.target())) }
}

// Each rule that was set is listed, even if it's unchanged, and no other.
spec fn Transaction.has_rule_effects(self, changes: Effects) -> Bool {
  every name: Text {
    if changes.get(rule_target(name)) is some(listed) {
      listed is :rule(change) and @rule_changes.get(name) == change
    } else {
      not @rule_changes.has(name)
    }
  }
}

// Each row that was written is listed, even if it's unchanged, unless it came and went again.
spec fn Transaction.has_net_effect(self, id: RowId, listed: Change?) -> Bool {
  (was, now) = (@snapshot.row(id), @state_of(id))
  is_listed = @has_written(id) and (was is not none or now is not none)
  change = listed else return not is_listed
  is_listed and change.starts_from(was) and change.turns(was, now)
}

// Equal previews may list their rows, and their cells, in different orders.
pub proof fn equal_previews_are_alike(other: Preview) {
  claim every one: Preview {
    every same: Preview {
      if same == one { (same == other) == (one == other) }
    }
  }
}
