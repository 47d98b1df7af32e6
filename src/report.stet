// Words what the engine knows, for people to read.
import ./database { Column, Database, Schema }
import ./effects { Change, Effects, RowId }
import ./engine { Engine, Refusal }
import ./events { Commit, Event }
import ./people { Stamp }
import ./preview { Failure, Preview }
import ./values { Row }

pub type Lines = List<Text>

pub fn tables(snapshot: Database) -> Lines {
  snapshot.schema.map((name, columns) => {
    declarations = columns.map(column => column.declaration()).join(" ")
    "{name} {declarations} ({row_count(snapshot.rows[name].size)})"
  })
}

pub fn rows(snapshot: Database, table_name: Str) -> Lines {
  columns = snapshot.schema.get(table_name) else fail Refusal.no_such_table(table_name)
  var all_rows = snapshot.rows[table_name].values()
  all_rows.sort_by(row => row[0].sort_key())
  all_rows.map(row => row_line(table_name, row, columns))
}

// Says what a command did, given the state that it left.
pub fn receipt(saved: [Event], _state: Engine) -> Lines {
  saved.flat_map(event => event_lines(event))
}

fn event_lines(event: Event) -> Lines {
  match event {
    :table_created(name, _) => ["created table {name}"]
    :committed(commit) => ["commit {commit.number}: {row_count(commit.changes.size)}"]
  }
}

pub fn commit_lines(commit: Commit, schema: Schema) -> Lines {
  var lines: Lines = ["commit {commit.number} {byline(commit.stamp)}"]
  lines += script_lines(commit.source)
  lines + indented(effect_lines(commit.changes, schema))
}

pub fn refusal_line(refusal: Refusal) -> Text {
  match refusal {
    :invalid_name(name) => "{name} can't be a name: use a-z, then a-z, 0-9 or _, and no keyword"
    :no_such_table(name) => "there's no table named {name}"
    :table_exists(name) => "there's already a table named {name}"
    :repeated_column(name) => "two columns are named {name}"
    :script_fails(failure) => failure_line(failure)
  }
}

pub fn preview_lines(shown: Preview, schema: Schema) -> Lines {
  match shown {
    :changes(changes) => effect_lines(changes, schema)
    :blocked(failure) => [failure_line(failure)]
  }
}

fn effect_lines(changes: Effects, schema: Schema) -> Lines {
  if changes.is_empty() { return ["no rows change"] }
  effects.in_order(changes.keys()).map(id => change_line(id, changes[id], schema))
}

fn change_line(id: RowId, change: Change, schema: Schema) -> Text {
  columns = schema[id.table_name]
  match change {
    :insert(row) => "insert {row_line(id.table_name, row, columns)}"
    :delete(row) => "delete {row_line(id.table_name, row, columns)}"
    :update(cells) if cells.is_empty() => "match {row_name(id)}: no change"
    :update(cells) => {
      parts = cells.map((column, cell) => {
        "{columns[column].name} {cell.from.literal()} -> {cell.to.literal()}"
      })

      "update {row_name(id)}: {parts.join(", ")}"
    }
  }
}

fn row_line(table_name: Str, row: Row, columns: [Column]) -> Text {
  var line = row_name(RowId { table_name, key: row[0] })
  for column in 1..columns.size {
    line += if column == 1 { ": " } else { ", " }
    line += "{columns[column].name} {row[column].literal()}"
  }

  line
}

fn row_name(id: RowId) -> Text { "{id.table_name} {id.key.literal()}" }

fn failure_line(failure: Failure) -> Text {
  reason: Text = match failure.obstacle {
    :unmet_requirement => "the requirement isn't met"
    :duplicate_key(id) => "{row_name(id)} already exists"
    :not_one_row => "the select doesn't match exactly one row"
    :number_too_large => "a number doesn't fit in 64 bits"
  }

  "the script fails at line {failure.line}: {reason}"
}

fn script_lines(source: Str) -> Lines { source.lines().map(line => "  | {values.escaped(line)}") }

fn byline(stamp: Stamp) -> Text { "by {stamp.by.name} at {stamp.at}" }

fn row_count(count: Int) -> Text { count.with_noun("row", "rows") }

fn indented(lines: Lines) -> Lines { lines.map(line => "  {line}") }
