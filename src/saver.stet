// Saves one tracker's records, from when it takes the store over until a newer tracker does.

import ../lockout { Store }
import ./records { Record, Stamp }
import ./refusals { Refusal }

pub type Saver {
  pub readonly stamp: Stamp,
  pub readonly expected: List<u8>,  // What the store held when it last said.

  // None from a failed save until one succeeds, since the failed one may have landed.
  pub readonly contents: List<u8>?,
  pub readonly is_taken_over: Bool = false,
}
  claim if @contents is some(contents) {
    not @is_taken_over and records.holds(@expected, Record { stamp: @stamp, contents })
  }

// `overtaken` has the record that another tracker has saved since the one that was found.
pub type Takeover = done(Saver) | overtaken(List<u8>?)

// Saves a tracker's first record, in place of the one that it started from.
pub fn take_over(found: [u8]?, take first: Record) -> Takeover fails Refusal {
  claim Store.save.calls.size <= 1
  claim before Store.save(_, expected) { expected == found }
  claim if succeeds and result is :done(saver) {
    saver.stamp == first.stamp and saver.contents == first.contents and saver.was_just_saved()
  }

  claim if succeeds and result is :done(_) {
    last Store.save(_, replaced) returned :saved and replaced == found
  }

  record = records.write(first)
  match Store.save(record, found) {
    :saved => :done(Saver { stamp: first.stamp, expected: record, contents: first.contents })
    :changed(held) if held != found => :overtaken(held)
    :changed(_) | :failed | :timed_out | :canceled | :malformed => fail :not_saved
  }
}

// It writes nothing if the store is known to hold these contents.
pub fn Saver.save(edit self, take contents: List<u8>) fails Refusal {
  claim @contents == if succeeds { some(contents) } else { none }
  claim succeeds or if @is_taken_over { fails :taken_over } else { fails :not_saved }
  claim @stamp.is_of_same_start(old @stamp) and (@is_taken_over or not old @is_taken_over)
  claim if old @is_taken_over or old @contents == contents {
    Store.save never called and identical(self, old self)
  } else {
    Store.save called and succeeds == @was_just_saved()
  }

  claim if last Store.save returned :saved { succeeds }
  claim Store.save.calls.size <= 2

  // It only ever asks to replace a record of its own.
  claim before Store.save(_, expected) {
    expected is some(held) and (held == old @expected or is_own(held, old @stamp) == true)
  }

  if @is_taken_over { fail :taken_over }
  if @contents == contents { return }

  @contents = none
  @stamp.save += 1
  next = Record { stamp: @stamp, contents }
  record = records.write(next)
  var answer = Store.save(record, @expected)

  // An earlier save landed, although it seemed to fail. Only one can have, since they all expected
  // the same record.
  if answer is :changed(some(held)) and is_own(held, @stamp) == true {
    @expected = held
    answer = Store.save(record, @expected)
  }

  if answer is :changed(some(held)) and is_own(held, @stamp) == false {
    @is_taken_over = true
    fail :taken_over
  }

  if answer is not :saved { fail :not_saved }
  @expected = record
  @contents = next.contents
}

// Returns none if the record is damaged. It may then be a newer tracker's, so it's left alone.
fn is_own(held: [u8], stamp: Stamp) -> Bool? {
  (try records.read(held)).stamp.is_of_same_start(stamp)
}

// The store's latest answer was that it has saved this saver's record.
pub spec fn Saver.was_just_saved(self) -> Bool {
  last Store.save(record, _) returned :saved and record == @expected
}
