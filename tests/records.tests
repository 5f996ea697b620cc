// Records that earlier versions of the package wrote.

import codec
import lockout { Store }
import ./helpers { locks, start }

with lockout

// The package wrote this before it had handovers. Ana has verified the feeder and the inlet for
// permit 1, and the main has cy's lock and a live test.
const earlier_record = """
  AAAAAAAAAgKCRt03330YoYLGDe2Cg/Rht7Kg3gEHYh9pT9JYbvbtOB81bCz4raEdhFneAYOzLahc+9JiRXBvd2Vy
  RXdhdGVyhX8QQxpYXhe2q+0BYkZmZWVkZXJFaW5sZXSDJHParZ/XpgJhCrgVRG1haW5EZ3JpZEZmZWVkZXJEbWFp
  bkRwdW1wRmZlZWRlckVpbmxldER0YW5rRHB1bXBFaW5sZXRFYmxlZWREcHVtcGFEbWFpbm5EZ3JpZGFEbWFpbkRt
  YWluYkRncmlkRmZlZWRlckZmZWVkZXJiRG1haW5EcHVtcERwdW1wY0ZmZWVkZXJFaW5sZXRFYmxlZWREdGFua2FF
  aW5sZXRFaW5sZXRiRHRhbmtEcHVtcEVibGVlZGFEcHVtcGZGZmVlZGVyYUNhbmFFaW5sZXRhQ2FuYURtYWluYUJj
  eaEEZFp2a1PbhebgAWJGZmVlZGVyRWlubGV0RHB1bXCiAiRzGPyjAmEKuBVEbWFpbkRncmlkRmZlZWRlckRtYWlu
  RHB1bXBGZmVlZGVyowPfMFA7BVFEZ3JpZMAXMgFEbWFpbsC08gBGZmVlZGVywLTyAKMCYQq4FUVpbmxldER0YW5r
  RHB1bXBFaW5sZXRFYmxlZWREcHVtcKQD3zBQOwVRRHRhbmvAFzIBRWlubGV0wKAmAERwdW1wwIXmAEVibGVlZMBJ
  xwA=
  """

test "a record from before handovers still loads, and its locks can be handed over" {
  record = codec.from_base64_wrapped(earlier_record) else panic("it's base64")
  Store.apply(:set_record(record))
  var stored = start()
  expect stored.hand_over("ana", "ben") == ["feeder", "inlet"]
  expect locks(stored.tracker) == ["feeder/ben", "inlet/ben", "main/cy"]
  expect stored.tracker.open_permits().map(permit => stored.tracker.is_active(permit)) == [true]
  expect stored.tracker.live_parts() == ["main"]
}
