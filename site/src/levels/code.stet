// The part of a link that holds a level. It has a checksum, since a link that was changed on its
// way could otherwise give a slightly different level.
import bytes
import codec
import crc
import ./made { Design }

pub fn code_of(design: Design) -> Text { sealed(bytes.encode(design)) }

fn sealed(body: [u8]) -> Text {
  var whole = List<u8>()
  whole.put_be32(crc.crc32(0, body))
  whole.extend(body)
  codec.base64_with(whole, codec.base64_url_safe)
}

// This is none if the code is damaged, or its level breaks a limit.
pub fn design_in(code: Str) -> Design? {
  claim never panics

  whole = try codec.from_base64_exact(code, codec.base64_url_safe)
  checksum = try whole.be32(0)
  body = whole[4..]
  if checksum == crc.crc32(0, body) { bytes.try_decode<Design>(body) } else { none }
}

pub proof fn arrives_unchanged(design: Design) {
  claim if code_of(design) returns code {
    if design_in(code) returns found { found == design }
  }
}
