// The stamp's letters, and where they go. They're drawn from lines, as a camera's were, so they
// have the same shape and size whatever fonts a browser has.
import ./garden { picture_bounds }
import ./geometry { Point, point }
import ./stamp { Stamp }

// A letter is 4 steps wide and 8 tall. With the thickness of its lines, that's a sixteenth of the
// picture's height.
const step = 3.0
pub const thickness = 3.6
const advance = 22.0

// The stamp keeps this near the bottom so that it covers little more than people's feet.
const bottom_margin = 11.0
const right_margin = 28.0

// Each pair of digits is a corner, in steps across and then down, and a comma lifts the pen. The
// letters' corners are cut off, which tells S from 5 and O from 0.
table outline_of(letter: Char) -> Str {
  '0'  => "00 40 48 08 00"
  '1'  => "11 20 28"
  '2'  => "00 40 44 04 08 48"
  '3'  => "00 40 48 08, 14 44"
  '4'  => "00 04 44, 40 48"
  '5'  => "40 00 04 44 48 08"
  '6'  => "40 00 08 48 44 04"
  '7'  => "00 40 48"
  '8'  => "00 40 48 08 00, 04 44"
  '9'  => "44 04 00 40 48 08"
  'D'  => "00 20 42 46 28 08 00"
  'E'  => "40 00 08 48, 04 34"
  'G'  => "41 30 10 01 07 18 48 44 24"
  'H'  => "00 08, 04 44, 40 48"
  'I'  => "10 30, 20 28, 18 38"
  'L'  => "00 08 48"
  'M'  => "08 00 24 40 48"
  'N'  => "08 00 48 40"
  'O'  => "10 30 41 47 38 18 07 01 10"
  'R'  => "08 00 30 41 43 34 04, 24 48"
  'S'  => "41 30 10 01 03 14 34 45 47 38 18 07"
  'T'  => "00 40, 20 28"
  'U'  => "00 07 18 38 47 40"
  '-'  => "04 44"
  ' '  => ""
  else => panic("no stamp has this letter")
}

// The lines of one letter, whose top left corner is at `origin`.
fn letter_lines(letter: Char, origin: Point) -> List<List<Point>> {
  outline_of(letter)
    .split(',')
    .list()
    .map(
      line => line.words()
        .list()
        .map(corner => origin.moved(step * F64(corner[0] - '0'), step * F64(corner[1] - '0')))
    )
}

// The lines of the whole stamp, in the picture's units.
pub fn stamp_lines(stamp: Stamp) -> List<List<Point>> {
  (picture, words) = (picture_bounds(stamp.reel), stamp.words())
  last =
    point(picture.right - right_margin - 4.0 * step, picture.bottom - bottom_margin - 8.0 * step)
  var lines = List<List<Point>>()
  for i, letter in words.bytes {
    lines.append(letter_lines(Char(letter), last.moved(-advance * F64(words.size - 1 - i), 0.0)))
  }

  lines
}
