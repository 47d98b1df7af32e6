test "the change between two states of a row turns one into the other" (
  before: (Value, Value)?,
  after: (Value, Value)?,
) {
  id = RowId { table_name: "items", key: :int(1) }
  neighbor = RowId { table_name: "items", key: :int(2) }
  was: Row? = if before is some((a, b)) { [id.key, a, b] } else { none }
  now: Row? = if after is some((a, b)) { [id.key, a, b] } else { none }

  var database = Database.new()
  database.add_table("items", [])
  database.set_row(id, was)
  database.set_row(neighbor, [neighbor.key])
  if effects.change_between(was, now) is some(change) {
    database.apply(Map.of_pairs([(id.target(), change)]))
  }

  expect database.row(id) == now
  expect database.row(neighbor) is some(row) and row == [neighbor.key]
}
