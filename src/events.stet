// All that can happen to a store. An event holds its results, so replaying it runs no script.
import bytes { Bytes }
import ./database { Column }
import ./effects { Effects }
import ./people { Stamp }

pub data Commit { number: Int, stamp: Stamp, source: Text, changes: Effects }

pub type Event = table_created(Text, List<Column>) | committed(Commit)

pub Event is Bytes { is_saved = true }
