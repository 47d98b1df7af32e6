// What a transaction does to the rows. This is what approvers see and sign, and what a commit
// applies.
import ./values { Row, Value }

pub data RowId { table_name: Text, key: Value }
pub data CellChange { from: Value, to: Value }

pub type Change =
  | insert(Row)
  | delete(Row)
  // The cells that change, by column. There are none if the row matched but stays as it is.
  | update(Map<Size, CellChange>)

pub type Effects = Map<RowId, Change>

pub fn in_order(ids: [RowId]) -> List<RowId> {
  ids.sorted_by(id => (id.table_name[..], id.key.sort_key()))
}

// Returns the change from one state of a row to another, where none is a row that isn't there.
pub fn change_between(before: Row?, after: Row?) -> Change? {
  was = before else return :insert(try after)
  now = after else return :delete(was)

  var cells = Map<Size, CellChange>()
  for column, from in was {
    if from != now[column] { cells[column] = CellChange { from, to: now[column] } }
  }

  :update(cells)
}

pub fn Change.applied_to(self, before: Row?) -> Row? {
  match self {
    :insert(row) => row
    :delete(_) => none
    :update(cells) => with_cells(before else panic("an updated row exists"), cells)
  }
}

fn with_cells(row: Row, cells: Map<Size, CellChange>) -> Row {
  // An update leaves the row's other cells alone, whoever has changed them since the preview.
  claim result.size == row.size
  claim every column in 0..row.size {
    result[column] == if cells.has(column) { cells[column].to } else { row[column] }
  }

  List.filled_by(row.size, column => {
    if cells.get(column) is some(cell) { cell.to } else { row[column] }
  })
}
