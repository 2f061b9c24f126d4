// Reads a picture's width and height from its header, without decoding it.

// Returns none unless it's a JPEG or a PNG.
pub fn of(bytes: [u8]) -> (Int, Int)? { of_jpeg(bytes) else of_png(bytes) }

// The signature, and then the length and the name of the chunk that has to come first.
const png_start: [u8] = [
  0x89, 'P', 'N', 'G', '\r', '\n', 0x1a, '\n', 0, 0, 0, 13, 'I', 'H', 'D', 'R',
]

fn of_png(bytes: [u8]) -> (Int, Int)? {
  header = try bytes.strip_prefix(png_start)
  (Int(try header.be32(0)), Int(try header.be32(4)))
}

// A JPEG is a series of segments, each with a marker and a length. A browser steps over stray bytes
// and markers that have no length, so this gives up on those, or they could hide the real size.
fn of_jpeg(bytes: [u8]) -> (Int, Int)? {
  if bytes.be16(0) != 0xffd8 { return none }
  var at = 2
  loop {
    match try bytes.be16(at) {
      0xffc0..=0xffc2 => return (Int(try bytes.be16(at + 7)), Int(try bytes.be16(at + 5)))

      // These are tables, metadata and comments.
      0xffc4 | 0xffdb | 0xffdd | 0xffe0..=0xffef | 0xfffe => at += 2 + Int(try bytes.be16(at + 2))
      else => return none
    }
  }
}
