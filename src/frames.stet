// Puts a size and a checksum in front of some bytes, so that damage to them is noticed.

import crc

const header_size = 16

pub fn frame(body: [u8]) -> List<u8> {
  claim is_frame_of(result, body)

  header(body) + body
}

// Returns none if the frame is damaged.
pub fn unframe(framed: [u8]) -> [u8]? {
  claim if result is some(body) { is_frame_of(framed, body) }
  claim every body: List<u8> {
    if is_frame_of(framed, body) { result == body }
  }

  if framed.size < header_size { return none }
  body = framed[header_size..]
  if framed[..header_size] == header(body) { body } else { none }
}

fn header(body: [u8]) -> List<u8> {
  u64(body.size).be_bytes().list() + crc.crc64(0, body).be_bytes()
}

pub spec fn is_frame_of(framed: [u8], body: [u8]) -> Bool {
  framed.size == header_size + body.size
    and framed.be64(0) is some(size)
    and size == body.size
    and framed.be64(8) == crc.crc64_of(0, body)
    and framed[header_size..] == body
}

pub proof fn changed_byte_is_noticed(framed: [u8], damaged: [u8], at: Int, byte: u8) {
  require unframe(framed) is not none and 0 <= at < framed.size and byte != framed[at]
  require damaged == framed.with_item_at(at, byte)
  claim unframe(damaged) is none

  if at >= header_size {
    crc.crc64_shows_change(0, framed[header_size..], at - header_size, byte)
  }
}

pub proof fn cut_is_noticed(framed: [u8], size: Int) {
  require unframe(framed) is not none and 0 <= size < framed.size
  claim unframe(framed[..size]) is none
}
