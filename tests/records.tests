// The record's format. Stores hold these bytes, so don't change them to suit the code.

import lockout { Store }
import ./helpers { decoded, locks, start }

with lockout

// The package wrote this before it had handovers. Ana has verified the feeder and the inlet for
// permit 1, and the main has cy's lock and a live test.
const version_1_record = """
  AAAAAAAAAgKCRt03330YoYLGDe2Cg/Rht7Kg3gEHYh9pT9JYbvbtOB81bCz4raEdhFneAYOzLahc+9JiRXBvd2Vy
  RXdhdGVyhX8QQxpYXhe2q+0BYkZmZWVkZXJFaW5sZXSDJHParZ/XpgJhCrgVRG1haW5EZ3JpZEZmZWVkZXJEbWFp
  bkRwdW1wRmZlZWRlckVpbmxldER0YW5rRHB1bXBFaW5sZXRFYmxlZWREcHVtcGFEbWFpbm5EZ3JpZGFEbWFpbkRt
  YWluYkRncmlkRmZlZWRlckZmZWVkZXJiRG1haW5EcHVtcERwdW1wY0ZmZWVkZXJFaW5sZXRFYmxlZWREdGFua2FF
  aW5sZXRFaW5sZXRiRHRhbmtEcHVtcEVibGVlZGFEcHVtcGZGZmVlZGVyYUNhbmFFaW5sZXRhQ2FuYURtYWluYUJj
  eaEEZFp2a1PbhebgAWJGZmVlZGVyRWlubGV0RHB1bXCiAiRzGPyjAmEKuBVEbWFpbkRncmlkRmZlZWRlckRtYWlu
  RHB1bXBGZmVlZGVyowPfMFA7BVFEZ3JpZMAXMgFEbWFpbsC08gBGZmVlZGVywLTyAKMCYQq4FUVpbmxldER0YW5r
  RHB1bXBFaW5sZXRFYmxlZWREcHVtcKQD3zBQOwVRRHRhbmvAFzIBRWlubGV0wKAmAERwdW1wwIXmAEVibGVlZMBJ
  xwA=
  """

// That record, after a start, a lock that went on and off the bleed, and a live test on the pump.
const version_2_record = """
  AAAAAAAAAiYSpvRhCSsijoLGDe2Cg/Rht7Kg3gIDYh9pT9JYbvbtOB81bCz4raEdhFkCAoQAALMtqFz70gJiRXBv
  d2VyRXdhdGVyhX8QQxpYXhe2q+0BYkZmZWVkZXJFaW5sZXSEJHPxntqtn9emAmEKuBVEbWFpbkRncmlkRmZlZWRl
  ckRtYWluRHB1bXBGZmVlZGVyRWlubGV0RHRhbmtEcHVtcEVpbmxldEVibGVlZERwdW1wYkRncmlkRHRhbmtiRG1h
  aW5EcHVtcG5EZ3JpZGFEbWFpbkRtYWluYkRncmlkRmZlZWRlckZmZWVkZXJiRG1haW5EcHVtcERwdW1wY0ZmZWVk
  ZXJFaW5sZXRFYmxlZWREdGFua2FFaW5sZXRFaW5sZXRiRHRhbmtEcHVtcEVibGVlZGFEcHVtcGhGZmVlZGVyYUNh
  bmFFaW5sZXRhQ2FuYURtYWluYUJjeUVibGVlZGChBGRadmtT24XmwWHgYURwdW1wAWJGZmVlZGVyRWlubGV0RHB1
  bXCiAiRzGPyjAmEKuBVEbWFpbkRncmlkRmZlZWRlckRtYWluRHB1bXBGZmVlZGVyowPfMFA7BVFEZ3JpZMAXMgFE
  bWFpbsC08gBGZmVlZGVywLTyAKMCYQq4FUVpbmxldER0YW5rRHB1bXBFaW5sZXRFYmxlZWREcHVtcKQD3zBQOwVR
  RHRhbmvAFzIBRWlubGV0wKAmAERwdW1wwIXmAEVibGVlZMBJxwA=
  """

test "a record from before handovers still loads, and its locks can be handed over" {
  Store.apply(:set_record(decoded(version_1_record)))
  var stored = start()
  expect stored.hand_over("ana", "ben") == ["feeder", "inlet"]
  expect locks(stored.tracker) == ["feeder/ben", "inlet/ben", "main/cy"]
  expect stored.tracker.open_permits().map(permit => stored.tracker.is_active(permit)) == [true]
  expect stored.tracker.live_parts() == ["main"]
}

test "a record is written in version 2, byte for byte" {
  Store.apply(:set_record(decoded(version_1_record)))
  var stored = start()
  stored.apply_lock("bleed", "ana")
  stored.release_lock("bleed", "ana")
  stored.record_live("pump")
  expect Store.record == decoded(version_2_record)
}

test "a record of version 2 loads" {
  Store.apply(:set_record(decoded(version_2_record)))
  stored = start()
  expect locks(stored.tracker) == ["feeder/ana", "inlet/ana", "main/cy"]
  expect stored.tracker.live_parts() == ["main", "pump"]
  expect stored.tracker.is_verified("feeder") and stored.tracker.is_verified("inlet")
  [permit] = stored.tracker.open_permits() else panic("one permit is open")
  expect stored.tracker.entry(permit)?.suspension == :bypassed(["pump"])
}
