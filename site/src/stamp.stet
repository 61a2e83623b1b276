// What tells one finished picture from every other: its film, and its place in the album.
import ./game { Game }
import ./pictures { Pictures, picture_of }
import ./reels { Reel }

pub data Stamp { reel: Reel, number: Int }

// The album shows a film's pictures in the order of `found`. A picture that has only just been
// finished isn't among them yet, and goes last.
pub fn stamp_of(game: Game, found: Pictures) -> Stamp {
  spec picture = picture_of(game.seams, game.film)
  claim result.reel == game.film.reel
  claim if found.has(picture) {
    1 <= result.number <= found.size and found.keys()[result.number - 1] == picture
  } else {
    result.number == found.size + 1
  }

  place = found.position(picture_of(game.seams, game.film)) else found.size
  Stamp { reel: game.film.reel, number: place + 1 }
}

pub fn Stamp.words(self) -> Text { "{@reel.length.name.upper_ascii()} {@reel.number}-{@number}" }

pub fn Stamp.file_name(self) -> Text { "picnic-{@reel.code()}-{@number}.png" }

// Two pictures in the album never share a stamp, and one picture never has two.
pub proof fn a_stamp_names_one_picture(a: Game, b: Game, found: Pictures) {
  require identical(a.film, b.film) and found.has(picture_of(a.seams, a.film))
  claim (stamp_of(a, found) == stamp_of(b, found))
    == (picture_of(a.seams, a.film) == picture_of(b.seams, b.film))
}

// Two stamps never read alike, and their files never have one name.
pub proof fn stamps_can_be_told_apart(a: Stamp, b: Stamp) {
  claim (a.words() == b.words()) == (a == b)
  claim (a.file_name() == b.file_name()) == (a == b)
}
