import ./photos { jpeg_header, picture }

pub const wide: [u8] = embed "samples/wide.png"

test "a real picture's size is read" {
  expect of(picture()) == (1, 1)
  expect of(wide) == (3000, 2000)
}

test "a marker that has no length can't hide a JPEG's real size" {
  real = jpeg_header(16_000, 16_000)[2..]
  decoy = jpeg_header(1, 1)[2..]
  start: List<u8> = [0xff, 0xd8, 0xff, each(0x00, 0x01, 0xd0, 0xd8, 0xff), 0, u8(2 + real.size)]
  expect of(concat([start, real, decoy])) is none
}

test "a file that's cut short has its real size or none" {
  bytes = each(picture(), jpeg_header(1, 1, [[7]]))
  for end in 0..bytes.size { expect of(bytes[..end]) is none | some((1, 1)) }
}
