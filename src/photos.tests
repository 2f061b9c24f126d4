import calls { ExportCall }
import codec
import test_tabs { css }
import server/scenarios { anonymous, becomes_true }
import ./account { joined }
import ./main { play }
import ./negotiations { anns_prado }

// A PNG of one pixel, whose metadata says that it was taken at "Villa 12".
pub fn picture() -> List<u8> {
  encoded = "iVBORw0KGgoAAAANSUhEUgAAAAEAAAABCAIAAACQd1PeAAAADnRFWHRQbGFjZQBW"
    + "aWxsYSAxMt7afGMAAAAMSURBVHicY2iYsAAAA0QBsXrXNhQAAAAASUVORK5CYII="
  codec.from_base64(encoded) else panic("that's valid base64")
}

pub fn adding_photo(car_id: Str, bytes: List<u8> = picture()) -> ExportCall<()> {
  Server.photos.add(car_id, calls.Upload {
    client_file_name: "a.png",
    client_content_type: "image/png",
    bytes,
  })
}

test "a seller's photo loses its metadata, is shown on the board, and can be removed"
    with scenarios, test_tabs {
  play(() => {
    ((ann, car), bo) = (anns_prado(), joined("bo"))
    tab = ann.open_tab("/cars/{car}")
    tab.add_file("a.png", "image/png", picture())
    tab.drop_files(css(".drop-zone"), ["a.png"])
    expect becomes_true(15s, () => tab.is_visible("Remove photo 1"))
    source = bo.open_tab("/").attribute(css(".board img"), "src") else never
    expect bo.get(source).header("content-type") == "image/jpeg"
    expect picture().contains("Villa 12") and not bo.get(source).bytes().contains("Villa 12")
    tab.click("Remove photo 1")
    expect bo.get(source).status() == 404
  })
}

test "only its seller changes a car's photos, and they're hidden whenever the car is"
    with scenarios {
  play(() => {
    ((ann, car), bo) = (anns_prado(), joined("bo"))
    expect ann.send(adding_photo(car, concat(["<script>"]))) fails e
      and e.message == "That file isn't a picture."
    expect bo.send(adding_photo(car)) fails e and e.kind is :not_found
    for _ in 0..6 { ann.send(adding_photo(car)) }
    expect ann.send(adding_photo(car)) fails e and e.message == "A car can have up to 6 photos."

    id = copy bo.send(Server.listings.one(car)).photos[0].id
    expect bo.send(Server.photos.remove(car, id)) fails e and e.kind is :not_found
    expect anonymous().get("/photos/{car}/{id}").status() == 401
    ann.send(Server.listings.set_paused(car, true))
    expect bo.get("/photos/{car}/{id}").status() == 404
      and ann.get("/photos/{car}/{id}").bytes() == picture()
  })
}

// The start of a PNG, which is all that says how large it is.
fn png_header(width: u32, height: u32) -> List<u8> {
  var bytes = List<u8>()
  bytes.extend(picture()[..16])
  for side in [width, height] { bytes.put_be32(side) }
  bytes + picture()[24..]
}

test "a small file with a huge picture is refused" with scenarios {
  play(() => {
    (ann, car) = anns_prado()
    expect ann.send(adding_photo(car, png_header(16_000, 16_000))) fails e and e.kind is :invalid
  })
}
