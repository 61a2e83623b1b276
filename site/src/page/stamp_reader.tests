// Reads a stamp off a picture's pixels, with none of the lettering's code. `color_at` takes a point
// of the photograph.
import test_tabs { TestColor }
import ../film { Film }
import ../geometry { Point, point }
import ../seams { Seams }
import ./likeness { difference, portrait_of }

// Each letter is looked at in five rows of three places. A "?" is too near an edge to tell.
table pattern_of(letter: Char) -> Str {
  '0'  => "### #.# #.# #.# ###"
  '1'  => ".#. .#. .#. .#. .#."
  '2'  => "### ..# ### #.. ###"
  '3'  => "### ..# ?## ..# ###"
  '4'  => "#.# #.# ### ..# ..#"
  '5'  => "### #.. ### ..# ###"
  '6'  => "### #.. ### #.# ###"
  '7'  => "### ..# ..# ..# ..#"
  '8'  => "### #.# ### #.# ###"
  '9'  => "### #.# ### ..# ###"
  '-'  => "... ... ### ... ..."
  'D'  => "##. #.# #.# #.# ##."
  'E'  => "### #.. ##? #.. ###"
  'G'  => "?#? #.? ### #.# ?##"
  'H'  => "#.# #.# ### #.# #.#"
  'I'  => "?#? .#. .#. .#. ?#?"
  'L'  => "#.. #.. #.. #.. ###"
  'M'  => "#.# #?# ### #.# #.#"
  'N'  => "#.# #?# ### #?# #.#"
  'O'  => "?#? #.# #.# #.# ?#?"
  'R'  => "##? #.# ##? #?? #.#"
  'S'  => "?#? #.? ?#? ?.# ?#?"
  'T'  => "### .#. .#. .#. .#."
  'U'  => "#.# #.# #.# #.# ?#?"
  else => "... ... ... ... ..."
}

// One of those places, in the letter that has `after` more to its right.
fn place_of(film: Film, after: Int, place: Int) -> Point {
  right = 280 * (film.cameras.size + 1)
  point(F64(right - 40 - 22 * after + 6 * (place % 4)), F64(405 + 6 * (place / 4)))
}

fn is_glowing(color: TestColor) -> Bool { color.r >= 245 and 110 < color.g < 190 and color.b < 90 }

// Whether the stamp has these words, and nothing before them, `shift` cells left of its usual
// place.
pub fn is_stamped(film: Film, words: Str, shift: Int, color_at: fn(Point) -> TestColor) -> Bool {
  for after, letter in " {words}".bytes.reversed() {
    for place, mark in pattern_of(Char(letter)).bytes {
      if mark is ' ' | '?' { continue }
      spot = place_of(film, after, place).moved(-F64(shift), 0.0)
      if is_glowing(color_at(spot)) != (mark == '#') { return false }
    }
  }

  true
}

// Whether there's just the picnic where the end of a stamp would be. This allows for a frame's
// cast.
pub fn is_unstamped(film: Film, seams: Seams, color_at: fn(Point) -> TestColor) -> Bool {
  portrait = portrait_of(film, seams)
  var compared = 0
  for after in 0..5 {
    for place in 0..19 by 2 {
      spot = place_of(film, after, place)
      want = portrait.plain_color(spot, 3.0) else continue
      if difference(color_at(spot), want) > 36 { return false }
      compared += 1
    }
  }

  compared >= 15
}

// Whether a point is under a stamp with these words, or its glow.
pub fn is_under_stamp(film: Film, words: Str, spot: Point) -> Bool {
  (first, last) = (place_of(film, words.size - 1, 0), place_of(film, 0, 18))
  first.x - 10.0 <= spot.x <= last.x + 10.0 and first.y - 10.0 <= spot.y <= last.y + 10.0
}

// How far left of its usual place a stamp has to go, for its glow to touch nobody.
pub fn clear_shift(film: Film, seams: Seams, words: Str) -> Int {
  (first, last) = (place_of(film, words.size - 1, 0), place_of(film, 0, 18))
  cells = film.figures.filter(it => it.showing(seams) == :whole).flat_map(it => it.silhouette)
  var shift = 0
  while cells.any(
    it => first.y - 9.0 <= F64(it.row) < last.y + 9.0
      and first.x - 9.0 < F64(it.to + shift)
      and F64(it.from + shift) < last.x + 9.0
  ) {
    shift += 1
  }

  shift
}
