// The bytes of a store's journal: its events, one after another. store.stet reads and writes them.
import bytes
import crc
import ./events { Event }

// A point in the journal, with the checksum of all that comes before it.
pub data Position { offset: Size = 0, checksum: u64 = 0 }

pub fn Position.after(self, records: [u8]) -> Position {
  Position { offset: @offset + records.size, checksum: crc.crc64(@checksum, records) }
}

// An event, which is saved as `record` at `offset`.
pub data Entry { event: read Event, offset: Size, record: [u8] }

// The events of one change, encoded so that one write can add them all.
pub type Batch {
  new_events: [Event],
  pub readonly records: List<u8>,
  ends: List<Size>,  // where each event's record ends
}

pub spec fn encoded(new_events: [Event]) -> [u8] {
  new_events.flat_map(event => bytes.written(event))
}

pub fn Batch.new(new_events: [Event]) -> Batch {
  claim result.records == encoded(new_events)

  var records = List<u8>(), ends = List<Size>()
  for event in new_events {
    bytes.encode_to(event, edit records)
    ends.push(records.size)
  }

  Batch { new_events, records, ends }
}

// Passes on the entries that the batch makes when it's added at `offset`.
pub fn Batch.each_entry(self, offset: Size, visit: fn(Entry)) {
  var start = 0
  for at, event in @new_events {
    visit(Entry { event, offset: offset + start, record: @records[start..@ends[at]] })
    start = @ends[at]
  }
}
