// Words what the engine knows, for people to read.
import ./conflicts
import ./database { Column, Database, Schema }
import ./diff { Diff }
import ./differences { Difference, RowDifference }
import ./effects { Change, Effects, Target }
import ./engine { Engine, Refusal }
import ./events { Approval, Commit, Event, Origin }
import ./needs { Need }
import ./people { Person, Stamp }
import ./preview { Failure, Preview }
import ./proposal { HandOver, Request, SignOff }
import ./rules { Rule }
import ./values { Row }

pub type Lines = List<Text>
pub type HandOvers = Map<Int, List<HandOver>>  // by the proposal's number

pub fn tables(snapshot: Database) -> Lines {
  snapshot.schema.map((name, columns) => {
    declarations = columns.map(column => column.declaration()).join(" ")
    line = "{name} {declarations} ({row_count(snapshot.rows[name].size)})"
    if snapshot.rules.get(name) is some(rule) {
      "{line}, protected by {rule.description()}"
    } else {
      line
    }
  })
}

pub fn rows(snapshot: Database, table_name: Str) -> Lines {
  columns = snapshot.schema.get(table_name) else fail Refusal.no_such_table(table_name)
  var all_rows = snapshot.rows[table_name].values()
  all_rows.sort_by(row => row[0].sort_key())
  all_rows.map(row => row_line(table_name, row, columns))
}

pub fn pending(state: Engine, approver: Person?) -> Lines {
  var ids = state.pending.keys()
  if approver is some(person) { ids.retain(id => state.is_waiting_for(id, person)) }
  ids.map(id => status_line(id, state))
}

pub fn details(id: Int, state: Engine) -> Lines {
  parked = state.find(id)
  about = request_lines(
    parked.request,
    parked.hand_overs,
    parked.sign_offs.values(),
    given => parked.counts(given),
  )
  shown = preview_lines(parked.preview, state.database.schema)
  headed(status_line(id, state), about + shown) + warnings([id], state)
}

pub fn warnings(ids: [Int], state: Engine) -> Lines {
  conflicts.involving(ids, state).map(found => {
    "warning: committing proposal {found.spoiler} would change the effects of proposal {found.spoiled}"
  })
}

pub fn difference(id: Int, found: Diff, state: Engine) -> Lines {
  lines = difference_lines(found.difference, state.database.schema)
  summary = if lines.is_empty() { "no differences" } else { "differences" }
  [status_line(id, state)] + headed("{summary} from revision {found.since}", lines)
}

fn difference_lines(found: Difference, schema: Schema) -> Lines {
  var lines: Lines = []
  if found.was_blocked != found.now_blocked {
    if found.was_blocked is some(failure) { lines.push("- {failure_line(failure)}") }
    if found.now_blocked is some(failure) { lines.push("+ {failure_line(failure)}") }
  }

  for target in effects.in_order(found.rows.keys()) {
    RowDifference { was, now } = found.rows[target]
    if was is some(change) { lines.push("- {change_line(target, change, schema)}") }
    if now is some(change) { lines.push("+ {change_line(target, change, schema)}") }
  }

  lines
}

// Says what a command did, given the state that it left.
pub fn receipt(saved: [Event], state: Engine) -> Lines {
  saved.flat_map(event => event_lines(event, state))
    + recounted(saved, state).map(id => "recounted {status_line(id, state)}")
}

pub fn warnings_after(saved: [Event], state: Engine) -> Lines {
  warnings(saved.filter_map(event => proposal_to_warn_about(event)), state)
}

// The proposals whose status a commit has changed, by changing a rule, with no new revision.
fn recounted(saved: [Event], state: Engine) -> List<Int> {
  [:committed(commit), ..] = saved else return []
  earlier = state.database.rules_before(commit.changes)
  if earlier == state.database.rules { return [] }

  revised = Set.of(saved.filter_map(event => if event is :patched(id, _) { id } else { none }))
  state.pending.keys().filter(id => {
    not revised.has(id)
      and state.status(id) != needs.status(state.pending[id], state.quorum, earlier)
  })
}

fn proposal_to_warn_about(event: Event) -> Int? {
  match event {
    :proposed(id, _, _) | :signed(id, _) | :confirmed(id) | :patched(id, _) | :revised(id, _) => id
    :table_created(_, _) | :committed(_) | :withdrawn(_, _) | :handed_over(_, _) => none
  }
}

fn event_lines(event: Event, state: Engine) -> Lines {
  match event {
    :table_created(name, _) => ["created table {name}"]
    :committed(commit) => {
      count = commit.changes.count((_, change) => change is not :rule(_))
      ["commit {commit.number}: {row_count(count)}"]
    }
    :proposed(id, _, _) => {
      parked = state.pending[id]
      headed(status_line(id, state), preview_lines(parked.preview, state.database.schema))
    }
    :signed(id, _) => [status_line(id, state)]
    :withdrawn(id, _) => ["withdrew proposal {id}"]
    :handed_over(id, transfer) => [
      "handed proposal {id} from {transfer.from.name} to {transfer.to.name}",
      status_line(id, state),
    ]
    :confirmed(id) => ["reran proposal {id}: its effects are the same"]
    :patched(id, _) | :revised(id, _) => headed(
      "reran proposal {id}: its effects changed, so no earlier sign-off counts",
      [status_line(id, state)],
    )
  }
}

fn status_line(id: Int, state: Engine) -> Text {
  parked = state.pending[id]
  status: Text = match state.status(id) {
    :blocked => "blocked"
    :waiting(unmet) => needs_text(unmet)
    :ready => "ready to commit"
  }

  "proposal {id}, revision {parked.revision}, {status}: {parked.request.title}"
}

fn needs_text(unmet: [Need]) -> Text {
  parts = unmet.map(need => match need.table_name {
    none => "{need.count} of {need.needed} sign-offs"
    some(name) => "{need.count} of {need.needed} for {name}"
  })

  parts.join(", ")
}

pub fn commit_lines(commit: Commit, schema: Schema, hand_overs: HandOvers) -> Lines {
  headed(
    "commit {commit.number} {byline(commit.stamp)}",
    origin_lines(commit.origin, hand_overs) + effect_lines(commit.changes, schema),
  )
}

fn origin_lines(origin: Origin, hand_overs: HandOvers) -> Lines {
  match origin {
    :direct(source) => script_lines(source)
    :approved(Approval { id, request, revision, sign_offs }) => {
      heading: Lines = ["proposal {id}, revision {revision}: {request.title}"]
      heading + request_lines(request, hand_overs.get(id) else [], sign_offs, _ => true)
    }
  }
}

fn request_lines(
  request: Request,
  hand_overs: [HandOver],
  sign_offs: [SignOff],
  counts: fn(SignOff) -> Bool,
) -> Lines {
  var lines: Lines = ["proposed {byline(request.author)}"]
  lines += hand_overs.map(transfer => "handed to {transfer.to.name} {byline(transfer.stamp)}")
  for sign_off in sign_offs {
    lines.push(
      if counts(sign_off) {
        "signed {byline(sign_off.stamp)}"
      } else {
        "no longer counts: revision {sign_off.revision} signed {byline(sign_off.stamp)}"
      }
    )
  }

  lines + script_lines(request.source)
}

pub fn refusal_line(refusal: Refusal) -> Text {
  match refusal {
    :invalid_name(name) => "{name} can't be a name: use a-z, then a-z, 0-9 or _, and no keyword"
    :no_such_table(name) => "there's no table named {name}"
    :table_exists(name) => "there's already a table named {name}"
    :repeated_column(name) => "two columns are named {name}"
    :script_fails(failure) => failure_line(failure)
    :protected(name) => "{name} is protected, so propose the change"
    :no_such_proposal => "there's no such proposal"
    :no_such_revision => "the proposal has no such revision"
    :never_signed => "they haven't signed any revision, so use show to see all of it"
    :closed(:committed(number)) => "the proposal has been committed, as commit {number}"
    :closed(:withdrawn) => "the proposal has been withdrawn"
    :own_proposal => "you can't approve your own proposal"
    :not_the_author => "only its author can withdraw a proposal"
    :already_theirs => "the proposal is already theirs"
    :other_revision(current) => "the proposal is at revision {current}, so review that one"
    :already_signed => "you've already signed this revision"
    :too_few_sign_offs(unmet) => "the proposal has {needs_text(unmet)}"
    :effects_differ => "the script no longer does what was previewed, so propose it again"
  }
}

pub fn preview_lines(shown: Preview, schema: Schema) -> Lines {
  match shown {
    :changes(changes) => effect_lines(changes, schema)
    :blocked(failure) => [failure_line(failure)]
  }
}

fn effect_lines(changes: Effects, schema: Schema) -> Lines {
  if changes.is_empty() { return ["no rows change"] }
  effects.in_order(changes.keys()).map(target => change_line(target, changes[target], schema))
}

fn change_line(target: Target, change: Change, schema: Schema) -> Text {
  columns = schema[target.table_name]
  match change {
    :insert(row) => "insert {row_line(target.table_name, row, columns)}"
    :delete(row) => "delete {row_line(target.table_name, row, columns)}"
    :update(cells) if cells.is_empty() => "match {name_of(target)}: no change"
    :update(cells) => {
      parts = cells.map((column, cell) => {
        "{columns[column].name} {cell.from.literal()} -> {cell.to.literal()}"
      })

      "update {name_of(target)}: {parts.join(", ")}"
    }
    :rule(made) => "rule {name_of(target)}: {protection(made.from)} -> {protection(made.to)}"
  }
}

fn protection(rule: Rule?) -> Text { rule?.description() else "unprotected" }

fn row_line(table_name: Str, row: Row, columns: [Column]) -> Text {
  var line = name_of(Target { table_name, key: row[0] })
  for column in 1..columns.size {
    line += if column == 1 { ": " } else { ", " }
    line += "{columns[column].name} {row[column].literal()}"
  }

  line
}

fn name_of(target: Target) -> Text {
  if target.key is some(key) { "{target.table_name} {key.literal()}" } else { target.table_name }
}

fn failure_line(failure: Failure) -> Text {
  reason: Text = match failure.obstacle {
    :unmet_requirement => "the requirement isn't met"
    :duplicate_key(id) => "{name_of(id.target())} already exists"
    :not_one_row => "the select doesn't match exactly one row"
    :number_too_large => "a number doesn't fit in 64 bits"
  }

  "the script fails at line {failure.line}: {reason}"
}

fn script_lines(source: Str) -> Lines {
  source.lines().map(line => "| " + line.split('\t').map(part => values.escaped(part)).join("\t"))
}

fn byline(stamp: Stamp) -> Text { "by {stamp.by.name} at {stamp.at}" }

fn row_count(count: Int) -> Text { count.with_noun("row", "rows") }

fn headed(take heading: Text, lines: Lines) -> Lines { [heading] + lines.map(line => "  {line}") }
