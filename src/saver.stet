// Saves one tracker's records, from when it takes the store over until a newer tracker does.

import ../lockout { Store }
import ./records { Record, Stamp }
import ./refusals { Refusal }

pub type Saver {
  pub readonly stamp: Stamp,
  pub readonly expected: List<u8>,  // What the store held when it last said.

  // None from a failed save until one succeeds, since the failed one may have landed.
  pub readonly contents: List<u8>?,
  pub readonly is_taken_over: Bool = false,
}

// `overtaken` has the record that another tracker has saved since the one that was found.
pub type Takeover = done(Saver) | overtaken(List<u8>?)

// Saves a tracker's first record, in place of the one that it started from.
pub fn take_over(found: [u8]?, take first: Record) -> Takeover fails Refusal {
  record = records.write(first)
  match Store.save(record, found) {
    :saved => :done(Saver { stamp: first.stamp, expected: record, contents: first.contents })
    :changed(held) if held != found => :overtaken(held)
    :changed(_) | :failed | :timed_out | :canceled | :malformed => fail :not_saved
  }
}

// It writes nothing if the store is known to hold these contents.
pub fn Saver.save(edit self, take contents: List<u8>) fails Refusal {
  if @is_taken_over { fail :taken_over }
  if @contents == contents { return }

  @contents = none
  @stamp.save += 1
  next = Record { stamp: @stamp, contents }
  record = records.write(next)
  var answer = Store.save(record, @expected)

  // An earlier save landed, although it seemed to fail. Only one can have, since they all expected
  // the same record.
  if answer is :changed(some(held)) and is_own(held, @stamp) == true {
    @expected = held
    answer = Store.save(record, @expected)
  }

  if answer is :changed(some(held)) and is_own(held, @stamp) == false {
    @is_taken_over = true
    fail :taken_over
  }

  if answer is not :saved { fail :not_saved }
  @expected = record
  @contents = next.contents
}

// Returns none if the record is damaged. It may then be a newer tracker's, so it's left alone.
fn is_own(held: [u8], stamp: Stamp) -> Bool? {
  (try records.read(held)).stamp.is_of_same_start(stamp)
}
