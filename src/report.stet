// Words what the engine knows, for people to read.
import ./database { Column, Schema }
import ./effects { Change, Effects, RowId }
import ./preview { Failure, Preview }
import ./values { Row }

pub type Lines = List<Text>

pub fn preview_lines(shown: Preview, schema: Schema) -> Lines {
  match shown {
    :changes(changes) => effect_lines(changes, schema)
    :blocked(failure) => [failure_line(failure)]
  }
}

fn effect_lines(changes: Effects, schema: Schema) -> Lines {
  if changes.is_empty() { return ["no rows change"] }
  effects.in_order(changes.keys()).map(id => change_line(id, changes[id], schema))
}

fn change_line(id: RowId, change: Change, schema: Schema) -> Text {
  columns = schema[id.table_name]
  match change {
    :insert(row) => "insert {row_line(id.table_name, row, columns)}"
    :delete(row) => "delete {row_line(id.table_name, row, columns)}"
    :update(cells) if cells.is_empty() => "match {row_name(id)}: no change"
    :update(cells) => {
      parts = cells.map((column, cell) => {
        "{columns[column].name} {cell.from.literal()} -> {cell.to.literal()}"
      })

      "update {row_name(id)}: {parts.join(", ")}"
    }
  }
}

fn row_line(table_name: Str, row: Row, columns: [Column]) -> Text {
  var line = row_name(RowId { table_name, key: row[0] })
  for column in 1..columns.size {
    line += if column == 1 { ": " } else { ", " }
    line += "{columns[column].name} {row[column].literal()}"
  }

  line
}

fn row_name(id: RowId) -> Text { "{id.table_name} {id.key.literal()}" }

fn failure_line(failure: Failure) -> Text {
  reason: Text = match failure.obstacle {
    :unmet_requirement => "the requirement isn't met"
    :duplicate_key(id) => "{row_name(id)} already exists"
    :not_one_row => "the select doesn't match exactly one row"
    :number_too_large => "a number doesn't fit in 64 bits"
  }

  "the script fails at line {failure.line}: {reason}"
}
