// Remembers what each step of a script found in the committed rows. A script is run in a trial of
// every other proposal, so a step scans its table just once, and after that only looks at the rows
// that differ.
part of preview

pub type Scans {
  pub readonly committed: read Database,
  totals: Map<StepId, Total> = Map(),
  matches: Map<StepId, Matches> = Map(),
}
  claim every _, kept in @totals { kept.is_true_of(@committed) }
  claim every _, kept in @matches { kept.is_true_of(@committed) }

data StepId { proposal: Int, at: Size }

// A query to which each row adds its own share.
type Aggregate = Query where it is not :single(_)

// These selections have their queries' answers filled in, since those may differ in the next trial.
data Total { selection: Selection, query: Aggregate, amount: i128 }
data Matches { selection: Selection, keys: Set<Value>? }  // none if there are many

pub fn Scans.new(committed: Database) -> Scans { Scans { committed } }

pub fn Scans.run(
  edit self,
  proposal: Int,
  steps: Script,
  trial: Database,
  changes: Effects,
) -> Preview {
  proved require trial.differs_by(changes, @committed)
  claim result.is_true_of(steps, trial)
  claim identical(@committed, old @committed)

  var transaction = Transaction { snapshot: trial }
  for at, step in steps {
    invariant transaction.results_from(steps[..at], trial)

    @perform(edit transaction, StepId { proposal, at }, step.action, changes) catch obstacle {
      return :blocked(Failure { line: step.line, obstacle })
    }
  }

  :changes(transaction.net_effects())
}

fn Scans.perform(
  edit self,
  edit transaction: Transaction,
  id: StepId,
  action: Action,
  changes: Effects,
) {
  from constants
  proved require transaction.snapshot.differs_by(changes, @committed)
  claim if succeeds { transaction.follows(old transaction, action) }
  claim if fails obstacle { (old transaction).is_stopped_by(obstacle, action) }
  claim identical(@committed, old @committed)

  if action is :update(selection, _) | :delete(selection) | :ask(selection, _)
      and selection.condition.only_keys() is none
      and @differing_keys(transaction, selection.table_name, changes) is some(differing) {
    match action {
      :ask(_, query) if query is not :single(_) =>
        transaction.answers.push(@answer(transaction, id, selection, query, differing))
      else => {
        narrow = @narrowed(transaction, id, selection, differing)
        proof selection_is_replaceable(transaction, action, selection, narrow)
        transaction.perform(action.with_selection(narrow))
      }
    }
  } else {
    transaction.perform(action)
  }
}

// Looking up more of the table's rows than this would be slower than scanning it.
fn Scans.lookup_limit(self, table_name: Str) -> Int { 16 + @committed.rows[table_name].size / 64 }

// The keys of the rows that the transaction may not see as they're committed, unless there are
// many.
fn Scans.differing_keys(
  self,
  transaction: Transaction,
  table_name: Str,
  changes: Effects,
) -> Set<Value>? {
  proved require transaction.snapshot.differs_by(changes, @committed)
  claim if result is some(keys) { transaction.differs_only_at(keys, table_name, @committed) }

  written = transaction.written.get(table_name)
  if changes.size + (written?.size else 0) > @lookup_limit(table_name) { return none }
  var keys = Set.of(written?.keys() else [])
  for target, _ in changes {
    invariant every id: RowId {
      is_done = changes.has(id.target()) and not _rest.has(id.target())
      if id.table_name == table_name and (is_done or transaction.has_written(id)) {
        keys.has(id.key)
      }
    }

    if target.table_name == table_name and target.key is some(key) { keys.add(key) }
  }

  keys
}

// Answers a count or a sum, by correcting that of the committed rows.
fn Scans.answer(
  edit self,
  transaction: Transaction,
  id: StepId,
  selection: Selection,
  query: Aggregate,
  differing: Set<Value>,
) -> Value {
  proved require transaction.differs_only_at(differing, selection.table_name, @committed)
  claim if succeeds { transaction.gets(result, selection, query) }
  claim if fails obstacle {
    transaction.gets(none, selection, query) and obstacle == obstacle_to(query)
  }

  claim identical(@committed, old @committed)

  settled = selection.with_answers(transaction.answers)
  if not (@totals.get(id) is some(kept) and kept.selection == settled and kept.query == query) {
    @totals[id] = Total.scan(settled, query, @committed)
  }

  total = @totals[id]
  proof script.equal_conditions_agree(total.selection.condition, settled.condition)
  amount = total.corrected(transaction, differing, @committed)
  proof answer_is_total(transaction, selection, query, total.selection, amount)
  :int(Int.of(amount) else fail Obstacle.number_too_large)
}

fn Total.scan(selection: Selection, query: Aggregate, committed: Database) -> Total {
  claim identical(result.selection, selection) and result.query == query
  claim result.is_true_of(committed)

  var amount: i128 = 0
  for _, row in committed.rows[selection.table_name] {
    amount += share(row, selection.condition, query)
  }

  Total { selection, query, amount }
}

fn Total.corrected(
  self,
  transaction: Transaction,
  differing: Set<Value>,
  committed: Database,
) -> i128 {
  proved require @is_true_of(committed)
  proved require transaction.differs_only_at(differing, @selection.table_name, committed)
  claim transaction.adds_up_to(result, @selection, @query)

  Selection { table_name, condition } = @selection
  rows = committed.rows[table_name]
  var amount = @amount
  spec var seen = SpecMap.of(rows)
  for key in differing {
    invariant amount == table_total(seen, condition, @query)
    invariant every other: Value {
      seen.get(other)
        == if _rest.has(other) {
          rows.get(other)
        } else {
          transaction.state_of(RowId { table_name, key: other })
        }
    }

    if rows.get(key) is some(was) { amount -= share(was, condition, @query) }
    spec seen = seen.without(key)
    if transaction.row(table_name, key) is some(now) {
      amount += share(now, condition, @query)
      spec seen = seen.with_entry(key, now)
    }
  }

  amount
}

// What a row adds to a total.
fn share(row: Row, condition: Condition, query: Aggregate) -> Int {
  claim result == share_of(row, condition, query)

  if not condition.holds(row, []) { return 0 }
  if query is :sum(column) { script.as_number(row[column]) } else { 1 }
}

// Returns a selection that finds the same rows, and names their keys unless there are many.
fn Scans.narrowed(
  edit self,
  transaction: Transaction,
  id: StepId,
  selection: Selection,
  differing: Set<Value>,
) -> Selection {
  proved require transaction.differs_only_at(differing, selection.table_name, @committed)
  claim transaction.finds_the_same(selection, result)
  claim identical(@committed, old @committed)

  settled = selection.with_answers(transaction.answers)
  if not (@matches.get(id) is some(kept) and kept.selection == settled) {
    @matches[id] = Matches.scan(settled, @committed, @lookup_limit(selection.table_name))
  }

  proof script.equal_conditions_agree(@matches[id].selection.condition, settled.condition)
  keys = @matches[id].keys else return selection
  Selection {
    ..selection,
    condition: :all_of([:among(0, keys.union(differing)), selection.condition]),
  }
}

fn Matches.scan(selection: Selection, committed: Database, limit: Int) -> Matches {
  claim identical(result.selection, selection) and result.is_true_of(committed)

  var keys = Set<Value>()
  rows = committed.rows[selection.table_name]
  for key, row in rows {
    invariant every id: RowId {
      if selection.selects(id, committed.row(id), []) and not _rest.has(id.key) { keys.has(id.key) }
    }

    if selection.condition.holds(row, []) { keys.add(key) }
    if keys.size > limit { return Matches { selection, keys: none } }
  }

  Matches { selection, keys }
}
