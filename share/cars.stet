// What a seller says about their car. A form shows the message that follows each `where`.
import ./pricing { Departure, Price }

pub type Name = Text where not it.is_blank() and it.char_count() <= 40, "Enter 1 to 40 characters."
pub type ModelYear = Int where 1950 <= it <= 2100, "Enter a year such as 2019."
pub type Kilometers = Int where 0 <= it <= 2_000_000, "Enter from 0 to 2,000,000 km."
pub type Description = Text where it.char_count() <= 2_000, "Keep it to 2,000 characters."

pub table Body | label: Str {
  sedan        | "Sedan"
  suv          | "SUV"
  hatchback    | "Hatchback"
  coupe        | "Coupe"
  pickup       | "Pickup"
}

pub table Color | label: Str | paint: Literal {
  white         | "White"    | "#f7f6f2"
  silver        | "Silver"   | "#bcc2c9"
  gray          | "Gray"     | "#717882"
  black         | "Black"    | "#272b31"
  blue          | "Blue"     | "#2d5fa6"
  red           | "Red"      | "#b8322c"
  green         | "Green"    | "#416b4d"
  beige         | "Beige"    | "#cbb188"
  yellow        | "Yellow"   | "#e8b923"
  other         | "Other"    | "#96889f"
}

// The market that a car was built for, which buyers in the Gulf ask about first.
pub table Specs | label: Str {
  gcc           | "GCC specs"
  imported      | "Imported"
}

// The facts that an offer rests on.
pub data Car {
  make: Name,
  model: Name,
  year: ModelYear,
  kilometers: Kilometers,
  body: Body = :sedan,
  color: Color = :white,
  specs: Specs = :gcc,
}

pub fn Car.title(self) -> Text { "{@year} {@make.trim()} {@model.trim()}" }

pub data Advert {
  car: Car,
  area: Name,
  description: Description,
  asking_price: Price,
  departure: Departure,
}

// Whether an offer that was made on one advert is still for the same car under the other.
pub fn Advert.is_same_car(self, other: Advert) -> Bool {
  @car == other.car and @description == other.description
}

// Which account of a car was on someone's screen. The listing's `revision` stands for its
// description and photos, and `is_backup` is whether it said that an offer would be a backup.
pub data Showing { car: Car, revision: Int, is_backup: Bool }

pub const most_photos = 6
pub const longest_photo_side = 1440  // in pixels

// Each word of a search is looked for in every car on the board, so a long one is costly.
pub const longest_search = 100

pub type SearchWords = Text
  where it.char_count() <= longest_search, "Search for up to 100 characters."
