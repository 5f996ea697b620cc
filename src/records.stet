// What a store holds: a tracker's contents, and a stamp that says who saved them.

import bytes { Bytes }
import uuid { Uuid }
import ./frames

// No two records have the same stamp, so a save that arrives late never finds the one it expects.
pub data Stamp {
  tracker_id: Uuid,  // It's kept through a restart, so that permits still work.
  start: Size,       // Counts the starts on this record.
  save: Size,        // Counts the saves that were tried since that start.
}

pub fn Stamp.is_of_same_start(self, other: Stamp) -> Bool {
  @tracker_id == other.tracker_id and @start == other.start
}

pub data Record is Bytes { stamp: Stamp, contents: List<u8> }

pub fn write(record: Record) -> List<u8> {
  claim holds(result, record)

  frames.frame(bytes.encode(record))
}

// Returns none if it's damaged.
pub fn read(saved: [u8]) -> Record? {
  claim every record: Record {
    if holds(saved, record) { result == record }
  }

  bytes.try_decode<Record>(try frames.unframe(saved))
}

pub spec fn holds(saved: [u8], record: Record) -> Bool {
  any body: List<u8> {
    frames.is_frame_of(saved, body) and bytes.spells(body, record)
  }
}
