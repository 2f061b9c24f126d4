import calls { ExportCall }
import codec
import random
import test_tabs { css, in_row }
import server/scenarios { TestClient, anonymous, becomes_true }
import ./account { joined }
import ./main { play }
import ./negotiations { anns_prado }
import ./picture_size { wide }

// A PNG of one pixel, whose metadata says that it was taken at "Villa 12".
pub fn picture() -> List<u8> {
  encoded = "iVBORw0KGgoAAAANSUhEUgAAAAEAAAABCAIAAACQd1PeAAAADnRFWHRQbGFjZQBW"
    + "aWxsYSAxMt7afGMAAAAMSURBVHicY2iYsAAAA0QBsXrXNhQAAAAASUVORK5CYII="
  codec.from_base64(encoded) else panic("that's valid base64")
}

pub fn adding_photo(car_id: Str, bytes: List<u8> = picture()) -> ExportCall<()> {
  Server.photos.add(car_id, calls.Upload {
    client_file_name: "a.png",
    client_content_type: "image/png",
    bytes,
  })
}

pub fn first_photo(viewer: TestClient, car_id: Str) -> Text {
  copy viewer.send(Server.listings.one(car_id)).photos[0].id
}

test "a seller's photo loses its metadata, is shown on the board, and can be removed"
    with scenarios, test_tabs {
  play(() => {
    ((ann, car), bo) = (anns_prado(), joined("bo"))
    tab = ann.open_tab("/cars/{car}")
    tab.add_file("a.png", "image/png", picture())
    tab.drop_files(css(".drop-zone"), ["a.png"])
    expect becomes_true(15s, () => tab.is_visible("Remove photo 1"))
    source = bo.open_tab("/").attribute(css(".board img"), "src") else never
    expect bo.get(source).header("content-type") == "image/jpeg"
    expect picture().contains("Villa 12") and not bo.get(source).bytes().contains("Villa 12")
    tab.click("Remove photo 1")
    expect bo.get(source).status() == 404
  })
}

test "the page shrinks a large photo to what the server allows" with scenarios, test_tabs {
  play(() => {
    (ann, car) = anns_prado()
    tab = ann.open_tab("/cars/{car}")
    tab.add_file("wide.png", "image/png", wide)
    tab.drop_files(css(".drop-zone"), ["wide.png"])
    expect becomes_true(15s, () => tab.is_visible("Remove photo 1"))
    source = tab.attribute(css(".saved img"), "src") else never
    expect picture_size.of(ann.get(source).bytes()) == (1440, 960)
  })
}

// The width of each of a car's photos, in their order.
fn widths(seller: TestClient, car_id: Str) -> List<Int> {
  seller.send(Server.listings.one(car_id)).photos.map(photo => {
    size = picture_size.of(seller.get("/photos/{car_id}/{photo.id}").bytes()) else never
    size.0
  })
}

// The page saves this as a picture that's `width` pixels wide. It's a bitmap, and all black.
fn strip(width: u16) -> List<u8> {
  row_size = (u32(width) * 3).ceil_div(4) * 4
  var bytes = concat(["BM"])
  for field in [26 + row_size, 0, 26, 12] { bytes.put_le32(field) }
  for field in [width, 1, 1, 24] { bytes.put_le16(field) }
  bytes + List.filled(Int(row_size), u8(0))
}

test "photos keep the order that they were dropped in, past one that fails, while they fit"
    with scenarios, test_tabs {
  play(() => {
    (ann, car) = anns_prado()
    tab = ann.open_tab("/cars/{car}")
    tab.add_file("wide.png", "image/png", wide)
    tab.add_file("notes.txt", "text/plain", "Not a picture")
    tab.add_file("dot.png", "image/png", picture())
    tab.drop_files(css(".drop-zone"), ["wide.png", "notes.txt", "dot.png"])
    expect becomes_true(15s, () => tab.is_visible("Remove photo 2"))
    expect widths(ann, car) == [1440, 1]
    expect tab.has_text(css(".uploads li", showing: "notes.txt"), "That file isn't a picture")
    cover = ann.open_tab("/").attribute(css(".board img"), "src") else never
    expect picture_size.of(ann.get(cover).bytes()) == (1440, 960)

    for width in 2..=5 { tab.add_file("{width}.bmp", "image/bmp", strip(u16(width))) }
    tab.drop_files(css(".drop-zone"), ["2.bmp", "wide.png", "3.bmp", "4.bmp", "5.bmp"])
    expect becomes_true(15s, () => tab.has_text(css(".uploads"), "A car can have up to 6 photos."))
    expect widths(ann, car) == [1440, 1, 2, 1440, 3, 4]
    expect tab.has_text(css(".uploads li", showing: "5.bmp"), "A car can have up to 6 photos.")
  })
}

test "of any files that are dropped, the first six pictures are saved in order"
    with scenarios, test_tabs {
  set_time_limit(2m)
  play(() => {
    (ann, car) = anns_prado()
    tab = ann.open_tab("/cars/{car}")
    var rng = random.new(each(0..32)), names = List<Text>(), expected = List<Int>()
    for number in 1..=8 {
      (bytes, width): (List<u8>, Int?) = match rng.below(5) {
        0 => (concat(["Not a picture"]), none)
        1 | 2 => (concat([wide]), 1440)
        else => (strip(u16(number)), number)
      }

      names.push("file-{number}")
      tab.add_file("file-{number}", "image/png", bytes)
      if width is some(saved) and expected.size < 6 { expected.push(saved) }
    }

    // The second lot is dropped while the first is on its way.
    tab.set_network(:late_request(3s))
    split = 1 + rng.below(5)
    for lot in [names[..split], names[split..]] {
      tab.drop_files(css(".drop-zone"), lot.map(name => name[..]))
    }

    expect becomes_true(30s, () => tab.count(css(".uploads li:not([data-stage=failed])")) == 0)
    expect widths(ann, car) == expected
    expect tab.count(css(".uploads li")) == names.size - expected.size
  })
}

test "a photo that's canceled, or can't be sent, doesn't hold up the rest"
    with scenarios, test_tabs {
  play(() => {
    (ann, car) = anns_prado()
    tab = ann.open_tab("/cars/{car}")
    for width in 1..=4 { tab.add_file("{width}.bmp", "image/bmp", strip(u16(width))) }
    tab.set_network(:offline)
    tab.drop_files(css(".drop-zone"), ["1.bmp", "2.bmp", "3.bmp", "4.bmp"])
    tab.click(in_row("2.bmp", "Cancel"))
    expect becomes_true(2m, () => tab.count(css(".uploads [data-stage=failed]")) == 1)
    tab.set_network(:ok)
    expect becomes_true(1m, () => tab.is_visible("Remove photo 2"))
    expect widths(ann, car) == [3, 4]
    tab.click(css(".uploads button", text: "Try again"))
    expect becomes_true(15s, () => tab.is_visible("Remove photo 3"))
    expect widths(ann, car) == [3, 4, 1]
  })
}

test "only its seller changes a car's photos, and they're hidden whenever the car is"
    with scenarios {
  play(() => {
    ((ann, car), bo) = (anns_prado(), joined("bo"))
    expect ann.send(adding_photo(car, concat(["<script>"]))) fails e
      and e.message == "That file isn't a JPEG or a PNG."
    expect bo.send(adding_photo(car)) fails e and e.kind is :not_found
    for _ in 0..6 { ann.send(adding_photo(car)) }
    expect ann.send(adding_photo(car)) fails e and e.message == "A car can have up to 6 photos."

    id = copy bo.send(Server.listings.one(car)).photos[0].id
    expect bo.send(Server.photos.remove(car, id)) fails e and e.kind is :not_found
    expect anonymous().get("/photos/{car}/{id}").status() == 401
    ann.send(Server.listings.set_paused(car, true))
    expect bo.get("/photos/{car}/{id}").status() == 404
      and ann.get("/photos/{car}/{id}").bytes() == picture()
  })
}

// The start of a PNG, which is all that says how large it is.
fn png_header(width: u32, height: u32) -> List<u8> {
  var bytes = List<u8>()
  bytes.extend(picture()[..16])
  for side in [width, height] { bytes.put_be32(side) }
  bytes + picture()[24..]
}

// Each of `extras` comes first, as metadata does, and ends in a thumbnail that's one pixel square.
pub fn jpeg_header(width: u16, height: u16, extras: [List<u8>] = []) -> List<u8> {
  var bytes: List<u8> = [0xff, 0xd8]
  for extra in extras { bytes.append(jpeg_segment(0xe1, extra + jpeg_header(1, 1))) }
  var frame: List<u8> = [8]
  for side in [height, width] { frame.put_be16(side) }
  bytes + jpeg_segment(0xc0, frame + [1, 1, 0x11, 0])
}

fn jpeg_segment(marker: u8, body: [u8]) -> List<u8> {
  var bytes: List<u8> = [0xff, marker]
  bytes.put_be16(u16(body.size + 2))
  bytes.extend(body)
  bytes
}

fn gif_header(width: u16, height: u16) -> List<u8> {
  var bytes = concat(["GIF89a"])
  for side in [width, height] { bytes.put_le16(side) }
  bytes + [0, 0, 0]
}

// This is the extended format's, which has three bytes for each side, less one.
fn webp_header(width: u16, height: u16) -> List<u8> {
  var bytes = concat(["RIFF\0\0\0\0WEBPVP8X\n\0\0\0\0\0\0\0"])
  for side in [width, height] {
    bytes.put_le16(side - 1)
    bytes.push(0)
  }

  bytes
}

type Fitting = u16 where 1 <= it <= 1440
type TooLong = u16 where it > 1440

test "a JPEG or a PNG is kept if it fits in 1,440 pixels, and no picture is if it doesn't" (
  short: Fitting,
  long: TooLong,
  extras: List<List<u8>>,
) with scenarios {
  play(() => {
    (ann, car) = anns_prado()
    for (width, height) in [(short, long), (long, short), (1441, 1440), (1440, 1441)] {
      for bytes in [
        jpeg_header(width, height, extras),
        png_header(width, height),
        gif_header(width, height),
        webp_header(width, height),
      ] {
        expect ann.send(adding_photo(car, bytes)) fails e and e.kind is :invalid
      }
    }

    for (width, height) in [(short, u16(1440)), (u16(1440), short)] {
      ann.send(adding_photo(car, jpeg_header(width, height, extras)))
      ann.send(adding_photo(car, png_header(width, height)))
    }

    expect ann.send(Server.listings.one(car)).photos.size == 4
  })
}

test "a small file with a huge picture is refused" with scenarios {
  play(() => {
    (ann, car) = anns_prado()
    expect ann.send(adding_photo(car, png_header(16_000, 16_000))) fails e and e.kind is :invalid
  })
}
