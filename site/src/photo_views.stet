// Looking through a car's photos, and adding or removing them.
import browser
import calls
import icons { Icon }
import page
import uploads
import extra/zoomable { Zoomable }
import ../../share/cars { longest_photo_side, most_photos }
import ../../src/listings { ShownListing }
import ../../src/photos
import ./car_picture { CarDrawing, source_of }
import ./lapse_warnings { agree_to_lapses }

pub view Gallery(listing: ShownListing) {
  var chosen: Size = 0
  live count = listing.photos.size
  live shown: Size = max(0, min(@chosen, @count - 1))

  if listing.photos.get(@shown) is some(photo) {
    <div class="frame">
      <Zoomable
        label="Photos"
        fills={true}
        index={@shown}
        count={@count}
        on.swipe={@chosen = value}
      >
        <img src={source_of(photo)} alt="Photo {@shown + 1} of {@count}"/>
      </Zoomable>
    </div>
  } else {
    <CarDrawing car={listing.advert.car}/>
  }
  if @count > 1 {
    <div class="thumbnails">
      for i, photo in listing.photos {
        <button class="plain" aria-pressed={i == @shown} on.click={@chosen = i}>
          <img src={source_of(photo)} alt="Show photo {i + 1}"/>
        </button>
      }
    </div>
  }
}

pub view PhotoEditor(listing: ShownListing) {
  <div class="card stack">
    <hgroup>
      <h2>"Photos"</h2><p>"Add up to {most_photos}. The first one is shown on the board."</p>
    </hgroup>
    <ul class="saved" hidden={listing.photos.is_empty()}>
      for i, photo in listing.photos {
        <li>
          <img src={source_of(photo)} alt=""/>
          <button
            class="icon small"
            aria-label="Remove photo {i + 1}"
            on.click={await remove(listing.id, photo.id)}
          >
            <Icon name={icons.x}/>
          </button>
        </li>
      }
    </ul>
    if listing.photos.size < most_photos {
      <uploads.DropZone class="empty" on.files={for file in value { attach(listing.id, file) }}>
        <uploads.FileButton
          accept="image/*"
          on.files={for file in value { attach(listing.id, file) }}
        >
          <Icon name={icons.camera}/>"Add photos"
        </uploads.FileButton>
        <p class="wide-only">"or drop them here"</p>
      </uploads.DropZone>
    }
    <uploads.UploadList/>
  </div>
}

fn remove(car_id: Text, id: Text) {
  warned_of = (await agree_to_lapses(car_id, "Remove this photo?", "Yes, remove it")) else return
  await Server.photos.remove(car_id, id, warned_of)
}

action attach(car_id: Text, file: File) {
  overlap if running

  _ = await uploads.send(file, () => await add_in_turn(car_id, file))
}

// An id for each file that's being shrunk or sent, in the order that they were chosen.
var line = List<Text>()

// A small picture is ready before a large one, so it waits until those ahead are saved or have
// failed. Queueing `attach` would instead hold them all up behind a file that offers Try again.
fn add_in_turn(car_id: Text, file: File) {
  id = page.uuid()
  @line.push(id)
  on_exit(() => @line.retain(other => other != id))

  smaller = await shrink(file) catch _ {
    fail calls.invalid("That file isn't a picture that this browser can read.")
  }

  await until @line.first() == id
  await Server.photos.add(car_id, smaller)
}

// Drawing a photo afresh makes it small. It also drops its metadata, which may give the address of
// a home that's about to be empty.
fn shrink(file: File) -> File {
  bitmap = await window.create_image_bitmap(file)
  longest = max(longest_photo_side, max(bitmap.width, bitmap.height))
  (width, height) = (
    (bitmap.width * longest_photo_side).ceil_div(longest),
    (bitmap.height * longest_photo_side).ceil_div(longest),
  )
  canvas = OffscreenCanvas(width, height)
  pen = canvas.get_context("2d") else panic("a new canvas has a 2D context")
  pen.draw_image(bitmap, 0, 0, width, height)
  blob = await canvas.convert_to_blob(quality: 0.85, type: "image/jpeg")
  File([blob], "car.jpg", type: "image/jpeg")
}
