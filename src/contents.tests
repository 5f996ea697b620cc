import ./plant { chain, dead }
import ./register { energized, isolated_at, station, without }

fn restored(register: Register, reports: [Report]) -> Register {
  encoded = bytes.encode(Snapshot.of(register))
  saved = bytes.try_decode<Snapshot>(encoded) else panic("it reads back")
  saved.restore(reports)
}

test "a restored register is what the saved one becomes on the same reports" {
  var register = isolated_at(["main", "feeder", "inlet"])
  register.close(register.issue("pump"))
  _ = register.issue("pump")
  register.record_live("main")
  reports = each([station()].list(), energized("feeder"), without("inlet"), without("pump"))

  again = restored(register, reports)
  register.observe(reports)
  expect again == register
}

test "a restored register names the same open path, even after a link was confirmed gone" {
  supplies = ["north", "east", "west"].flat_map(name => chain([name, "pump"]))
  var register = Register([Report { parts: [], links: supplies }])
  reports = [Report { parts: [dead("pump", :equipment)], links: [] }]
  register.observe(reports)
  register.confirm_link_gone("north", "pump", reports)

  var again = restored(register, reports)
  expect register.issue("pump") fails :not_isolated(["west", "pump"])
  expect again.issue("pump") fails :not_isolated(["west", "pump"])
}

test "a snapshot isn't sound if it lacks a lock, or could give a number twice" {
  var register = isolated_at(["main", "feeder", "inlet"])
  for _ in 0..2 { _ = register.issue("pump") }
  register.record_live("feeder")
  var saved = Snapshot.of(register)
  expect saved.is_sound()

  match each(0..4) {
    0 => _ = saved.locks.swap_remove("feeder")
    1 => _ = saved.locks.swap_remove("main")
    2 => saved.entries.reverse()
    else => saved.last_number = 1
  }

  expect not saved.is_sound()
}
