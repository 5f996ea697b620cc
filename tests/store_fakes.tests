// Users' tests rest on the scripted store, so these check it without a tracker.

import lockout { ScriptedStore, Store, StoreChange }
import sim
import tasks

with lockout

fn record(text: Str) -> List<u8>? { copy text.bytes }

test "a store starts with no record, and only replaces the one that's expected" {
  expect Store.load() == :loaded(none)
  expect Store.save("first", record("")) == :changed(none)
  expect Store.save("first", none) == :saved
  expect Store.save("second", each(none, record("other"))) == :changed(record("first"))
  expect Store.save("second", record("first")) == :saved
  expect Store.load() == :loaded(record("second")) and Store.write_count == 2
}

test "a store that fails to load can still save, and loads once it recovers" {
  Store.apply(:fail_loads)
  expect Store.save("first", none) == :saved
  expect Store.load() == :failed
  Store.apply(:recover)
  expect Store.load() == :loaded(record("first"))
}

test "a save that reports failure lands only if the script says so" {
  lands = each(false, true)
  Store.apply(if lands { :save_but_report_failure } else { :fail_saves })
  expect Store.save("first", none) == :failed
  held = if lands { record("first") } else { none }
  expect Store.load() == :loaded(held) and Store.write_count == if lands { 1 } else { 0 }
  Store.apply(:recover)
  expect Store.save("second", held) == :saved
}

test "a record can be damaged, and one that's cut to nothing is still a record" {
  Store.apply(:set_record(record("abc")))
  Store.apply(:change_byte(1))
  expect Store.record == record("acc")
  Store.apply(:cut_to(2))
  expect Store.record == record("ac")
  Store.apply(:cut_to(0))
  expect Store.load() == :loaded(record("")) and Store.write_count == 0
}

test "damage that would change nothing panics" {
  sim.allow_panics(1)
  held = each(none, record("abc"))
  damage: StoreChange = each(:change_byte(3), :change_byte(-1), :cut_to(3))
  expect tasks.isolated(() => {
    var store = ScriptedStore()
    store.apply(:set_record(held))
    store.apply(damage)
  }) fails _
}
