// The council that the tests share.
import ./database { Column, Database }
import ./engine { Engine }
import ./parser
import ./people { Stamp }
import ./preview
import ./sketches { Sketch }

pub fn item_columns() -> List<Column> {
  [
    Column { name: "id", kind: :int },
    Column { name: "committee", kind: :text },
    Column { name: "status", kind: :text },
    Column { name: "cost", kind: :int },
  ]
}

pub fn empty_council() -> Database {
  var council = Database.new()
  council.add_table("items", item_columns())
  council.add_table("committees", [
    Column { name: "name", kind: :text },
    Column { name: "budget", kind: :int },
  ])

  council
}

pub const first_rows = """
  insert into items values
    (1, 'parks', 'open', 10), (2, 'parks', 'open', 20),
    (3, 'parks', 'closed', 30), (4, 'roads', 'open', 40);
  insert into committees values ('parks', 100), ('roads', 200)
  """

pub const move_open_items =
  "update items set committee = 'roads' where committee = 'parks' and status = 'open'"

pub fn council() -> Database { with_rows(empty_council(), first_rows) }

// The tables that sketches use, with the rows that this one inserts.
pub fn filled_by(sketch: Sketch) -> Database {
  var empty = Database.new()
  for one in sketches.Table.all { empty.add_table(one.name, one.columns()) }
  with_rows(empty, sketches.source(sketch))
}

fn with_rows(take empty: Database, inserts: Str) -> Database {
  var filled = empty
  :changes(changes) = preview.run(parser.parse(inserts, filled.schema), filled)
    else panic("the keys are all different")
  filled.apply(changes)
  filled
}

// A proposal needs two sign-offs here.
pub fn council_engine() -> Engine {
  var state = Engine.new(2)
  for name, columns in empty_council().schema {
    _ = state.record(state.create_table(name, columns))
  }

  _ = state.record(state.execute(first_rows, clerk("Dee")))
  state
}

pub fn clerk(name: Str) -> Stamp { Stamp { by: people.named(name), at: Moment.epoch() } }
