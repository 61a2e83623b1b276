// What tells one finished picture from every other: its film, and its place in the album.
import ./game { Game }
import ./pictures { Pictures, picture_of }
import ./reels { Reel }

pub data Stamp { reel: Reel, number: Int }

// The album shows a film's pictures in the order of `found`. A picture that has only just been
// finished isn't among them yet, and goes last.
pub fn stamp_of(game: Game, found: Pictures) -> Stamp {
  place = found.position(picture_of(game.seams, game.film)) else found.size
  Stamp { reel: game.film.reel, number: place + 1 }
}

pub fn Stamp.words(self) -> Text { "{@reel.length.name.upper_ascii()} {@reel.number}-{@number}" }

pub fn Stamp.file_name(self) -> Text { "picnic-{@reel.code()}-{@number}.png" }
