// The council that the tests share.
import ./database { Column, Database }

pub fn item_columns() -> List<Column> {
  [
    Column { name: "id", kind: :int },
    Column { name: "committee", kind: :text },
    Column { name: "status", kind: :text },
    Column { name: "cost", kind: :int },
  ]
}

pub fn empty_council() -> Database {
  var council = Database.new()
  council.add_table("items", item_columns())
  council.add_table("committees", [
    Column { name: "name", kind: :text },
    Column { name: "budget", kind: :int },
  ])

  council
}
