// A reel names a film. The same reel always gives the same film.
import ./family { Relative }

pub table Length | title: Str | frame_count: Int {
  short          | "Short"    | 3
  medium         | "Medium"   | 4
  long           | "Long"     | 5
}

pub const last_number = 999

pub type Number = Int where 1 <= it <= last_number

// Reads a number that someone has typed.
pub fn parse_number(text: Str) -> Number? { Number.of(try text.trim().parse_digits(10)) }

pub data Reel { length: Length, number: Number }

pub fn Reel.title(self) -> Text { "{@length.title} no. {@number}" }

// A reel is written in a link as "short-112".
pub fn Reel.code(self) -> Text { "{@length.name}-{@number}" }

pub fn Reel.parse(code: Str) -> Reel? {
  (name, some(digits)) = code.cut('-') else return none
  Reel { length: try Length.from_name(name), number: try Number.of(try digits.to_int()) }
}

pub fn Reel.seed(self) -> Int { @length.frame_count * 1000 + @number }

// A link opens the film that it was made from, and no two reels are made from one seed.
pub proof fn a_reel_names_one_film(reel: Reel, other: Reel) {
  claim Reel.parse(reel.code()) == reel
  claim (reel.seed() == other.seed()) == (reel == other)
}

pub fn Reel.seam_count(self) -> Int { @length.frame_count - 1 }

pub fn Reel.family_size(self) -> Int { 2 * @length.frame_count }

pub fn Reel.family(self) -> List<Relative> {
  List.filled_by(@family_size(), who => Relative.all[who])
}

// Everyone's first film starts with two grandmothers and half a dog.
pub const first_reel = Reel { length: :short, number: 112 }
