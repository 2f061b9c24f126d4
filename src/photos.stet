// A listing's photos, which anyone who may see the listing may see.
import calls
import time { Date }
import server/backend { After, Request, Tx, User }
import server/backend_uploads { SavedFile }
import server/http
import ../share/calendar { dubai_date }
import ../share/cars { longest_photo_side, most_photos }
import ./access
import ./lapses
import ./listings { check_unlocked }
import ./picture_size
import ./state { database, State }

export mutation add(
  _user: User,
  car_id: Text,
  photo: calls.Upload<3_000_000>,
) -> After<NewPhoto, ()> {
  check_size(photo.bytes)
  After(NewPhoto { car_id, photo })
}

// The page shrinks each photo, but anyone can go round it. A file of a few kilobytes can hold a
// picture that takes a gigabyte in every browser that shows the board.
fn check_size(bytes: [u8]) {
  (width, height) =
    picture_size.of(bytes) else fail calls.invalid("That file isn't a JPEG or a PNG.")
  if max(width, height) > longest_photo_side {
    fail calls.invalid("A photo can be up to {longest_photo_side.with_commas()} pixels each way.")
  }
}

data NewPhoto { car_id: Text, photo: calls.Upload<3_000_000> }

NewPhoto is backend_uploads.Change {
  fn save(self, _user: User, edit db: State, edit tx: Tx, file: SavedFile) {
    attach(edit db, edit tx, @car_id, file)
  }
}

pub fn attach(edit db: State, edit tx: Tx, car_id: Str, file: SavedFile) {
  check_unlocked(access.own_listing(db, tx.user_id, car_id))
  if db.photos.count_under(car_id) >= most_photos {
    fail calls.invalid("A car can have up to {most_photos} photos.")
  }

  db.photos.insert((car_id, tx.new_id()), file)
}

// `warned_of` is how many offers the seller was told would lapse.
export mutation remove(edit db: State, edit tx: Tx, car_id: Text, id: Text, warned_of: Int = 0) {
  listing = access.own_listing(db, tx.user_id, car_id)
  check_unlocked(listing)
  if not db.photos.has((car_id, id)) { return }
  lapses.check_warned(db, tx, car_id, warned_of)
  db.photos.remove((car_id, id))
  db.listings.put(car_id, listing.revised())
}

pub fn send(
  caller: http.SignedIn<Text>,
  edit out: http.Stream,
  request: Request,
  car_id: Str,
  id: Str,
) {
  (today, folder) = (dubai_date(Clock.now()), database.upload_folder())
  backend_uploads.send(request, caller, database.state(), folder, edit out, (db, user) => {
    file_for(user, db, today, car_id, id)
  })
}

pub fn file_for(user: User, db: State, today: Date, car_id: Str, id: Str) -> SavedFile {
  _ = access.listing(db, user.id, car_id, today)
  db.photos.get((car_id, id)) else fail calls.not_found()
}

pub data Photo { car_id: Text, key id: Text }

// They're in the order that they were added.
pub fn of_car(db: State, car_id: Str) -> List<Photo> {
  db.photos.all().under(car_id).keys().map(key => Photo { car_id, id: key.1 })
}

pub fn cover(db: State, car_id: Str) -> Photo? { of_car(db, car_id).first() }
