import lockout
import uuid

with lockout

fn contents(text: Str) -> List<u8> { copy text.bytes }

fn first_record(start: Size) -> Record {
  Record { stamp: Stamp { tracker_id: uuid.nil, start, save: 0 }, contents: contents("first") }
}

fn started(start: Size) -> Saver {
  :done(saver) = take_over(Store.record, first_record(start)) else panic("nobody else is saving")
  saver
}

fn stored() -> Text? { (try records.read(try Store.record)).contents.into_text() }

test "only new contents are written" {
  var saver = started(1)
  for text in ["first", "second", "second", "first"] { saver.save(contents(text)) }
  expect stored() == "first" and Store.save.calls.size == 3
}

test "after failed saves, even the old contents are saved again, but just once" {
  var saver = started(1)
  for text in ["second", "third"] {
    Store.apply(each(:fail_saves, :save_but_report_failure))
    expect saver.save(contents(text)) fails :not_saved
  }

  Store.apply(:recover)
  writes = Store.write_count
  for _ in 0..2 { saver.save(contents("first")) }
  expect stored() == "first" and Store.write_count == writes + 1
}

test "a save that gets no answer isn't taken for one that worked" {
  var saver = started(1)
  Store.save.answer_next(each(:timed_out, :canceled, :malformed))
  expect saver.save(contents("second")) fails :not_saved
}

test "a failed save that arrives late can't replace a later one" {
  var saver = started(1)
  Store.apply(:fail_saves)
  expect saver.save(contents("late")) fails :not_saved
  late = Store.save.calls[1].args

  Store.apply(:recover)
  saver.save(contents("first"))
  expect Store.save(late.record, late.expected) is :changed(_)
}

test "an older saver never saves again, even if it has a failed save to make up" {
  var older = started(1)
  if each(false, true) {
    Store.apply(:save_but_report_failure)
    expect older.save(contents("unsure")) fails :not_saved
    Store.apply(:recover)
  }

  _ = started(2)
  expect older.save(contents("second")) fails :taken_over
  Store.apply(:fail_saves)
  expect older.save(contents("first")) fails :taken_over
  expect stored() == "first"
}

test "a start doesn't replace a record that it hasn't seen" {
  var older = started(1)
  found = Store.record
  older.save(contents("second"))
  expect take_over(found, first_record(2)) is :overtaken(held) and held == Store.record
  expect stored() == "second"
}

test "a record that's damaged or gone isn't saved over, until it's put back" {
  var saver = started(1)
  whole = Store.record
  Store.apply(each(:change_byte(20), :cut_to(0), :set_record(none)))
  expect saver.save(contents("second")) fails :not_saved
  expect Store.write_count == 1

  Store.apply(:set_record(whole))
  expect saver.save(contents("second")) succeeds
}
