// The only code that can make a permit or look inside one. Keep it this small, so that a claim on
// who calls `seal` covers every way to get a permit.

import uuid { Uuid }

pub sealed Issued
pub type Serial { tracker_id: Uuid, number: Int }

pub fn seal(tracker_id: Uuid, number: Int) -> Issued<Serial> {
  claim every id: Uuid {
    number_for(id, result) == if id == tracker_id { some(number) } else { none }
  }

  Issued(Serial { tracker_id, number })
}

// Returns none if another tracker issued the permit.
pub fn number_for(tracker_id: Uuid, permit: Issued<Serial>) -> Int? {
  serial = reveal permit
  if serial.tracker_id == tracker_id { serial.number } else { none }
}
