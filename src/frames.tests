test "a frame gives back what was put in it" (body: List<u8>) {
  expect unframe(frame(body)) == body
}

test "a frame is damaged if a byte is changed or added, or if it's cut short" {
  framed = frame(each("", "a", "a register"))
  expect unframe(framed + [0]) is none
  for at in 0..framed.size {
    expect unframe(framed[..at]) is none
    for difference in 1..256 {
      var damaged = copy framed
      damaged[at] ^= u8(difference)
      expect unframe(damaged) is none
    }
  }
}
