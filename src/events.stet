// All that can happen to a store. An event holds its results, so replaying it runs no script.
import bytes { Bytes }
import ./database { Column }
import ./effects { Effects }
import ./patches { Patch }
import ./people { Stamp }
import ./preview { Preview }
import ./proposal { HandOver, Request, SignOff }

pub data Approval { id: Int, request: Request, revision: Int, sign_offs: List<SignOff> }
pub type Origin = direct(source: Text) | approved(Approval)
pub data Commit { number: Int, stamp: Stamp, origin: Origin, changes: Effects }

// An `id` is a proposal's number.
pub type Event =
  | table_created(Text, List<Column>)
  | committed(Commit)
  | proposed(id: Int, Request, Effects)
  | signed(id: Int, Stamp)
  | withdrawn(id: Int, Stamp)
  | handed_over(id: Int, HandOver)
  | confirmed(id: Int)         // A rerun gave the same preview.
  | patched(id: Int, Patch)    // A rerun gave one that differs by this.
  | revised(id: Int, Preview)  // Earlier versions saved all of the new preview instead.

pub Event is Bytes { is_saved = true }

// An event reads back from the journal as it was written.
claim every event: Event { bytes.try_decode<Event>(bytes.encode(event)) == event }
