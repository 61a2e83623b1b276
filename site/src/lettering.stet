// The stamp's letters, and where they go. They're drawn from lines, as a camera's were, so they
// have the same shape and size whatever fonts a browser has.
import ./census { Figure, Span, is_any_visible }
import ./game { Game }
import ./geometry { Point, point }
import ./seams { Seams, picture_height }
import ./stamp { Stamp }

// A letter is 4 steps wide and 8 tall. With the thickness of its lines, that's a sixteenth of the
// picture's height.
const step = 3
pub const thickness = 3.6
const advance = 22

// No paint is farther than this from the middle of a line.
pub const glow = 9

// The stamp takes up a box of these rows, glow included, from one to just before the other.
// They're near the bottom, where there are fewest people.
const box_bottom = picture_height - 2
const box_top = box_bottom - 8 * step - 2 * glow

// The box never comes nearer than this to the photograph's right edge.
const right_margin = 19

// Each pair of digits is a corner, in steps across and then down, and a comma lifts the pen. The
// letters' corners are cut off, which tells S from 5 and O from 0.
table outline_of(letter: Char) -> Str {
  '0'  => "00 40 48 08 00"
  '1'  => "11 20 28"
  '2'  => "00 40 44 04 08 48"
  '3'  => "00 40 48 08, 14 44"
  '4'  => "00 04 44, 40 48"
  '5'  => "40 00 04 44 48 08"
  '6'  => "40 00 08 48 44 04"
  '7'  => "00 40 48"
  '8'  => "00 40 48 08 00, 04 44"
  '9'  => "44 04 00 40 48 08"
  'D'  => "00 20 42 46 28 08 00"
  'E'  => "40 00 08 48, 04 34"
  'G'  => "41 30 10 01 07 18 48 44 24"
  'H'  => "00 08, 04 44, 40 48"
  'I'  => "10 30, 20 28, 18 38"
  'L'  => "00 08 48"
  'M'  => "08 00 24 40 48"
  'N'  => "08 00 48 40"
  'O'  => "10 30 41 47 38 18 07 01 10"
  'R'  => "08 00 30 41 43 34 04, 24 48"
  'S'  => "41 30 10 01 03 14 34 45 47 38 18 07"
  'T'  => "00 40, 20 28"
  'U'  => "00 07 18 38 47 40"
  '-'  => "04 44"
  ' '  => ""
  else => panic("no stamp has this letter")
}

// The lines of one letter, whose top left corner is at `origin`.
fn letter_lines(letter: Char, origin: Point) -> List<List<Point>> {
  outline_of(letter)
    .split(',')
    .list()
    .map(
      line => line.words()
        .list()
        .map(corner => origin.moved(F64(step * (corner[0] - '0')), F64(step * (corner[1] - '0'))))
    )
}

fn box_width_of(words: Str) -> Int { advance * (words.size - 1) + 4 * step + 2 * glow }

// Whether a box in these columns would touch a cell of anyone who's in the picture.
spec fn touches_someone(left: Int, right: Int, figures: [Figure], seams: Seams) -> Bool {
  any figure in figures {
    is_any_visible(figure, seams)
      and (any span in figure.silhouette {
        box_top <= span.row < box_bottom and span.from < right and left < span.to
      })
  }
}

// The first column of a box this wide. It has the first place that's clear, going left from the
// corner, and it's none only if the photograph has no such place.
fn place_box(width: Size, figures: [Figure], seams: Seams) -> Int? {
  spec corner = seams.picture_width() - right_margin - width
  claim if result is some(left) { not touches_someone(left, left + width, figures, seams) }
  claim if result is some(left) { 0 <= left <= corner }
  claim every passed in (result else -1) + 1..=corner {
    touches_someone(passed, passed + width, figures, seams)
  }

  legs = spans_in_box_rows(figures, seams)
  for left in reverse 0..=seams.picture_width() - right_margin - width {
    if not legs.any(span => span.from < left + width and left < span.to) { return left }
  }

  none
}

fn spans_in_box_rows(figures: [Figure], seams: Seams) -> List<Span> {
  claim every span: Span {
    result.has(span)
      == (box_top <= span.row < box_bottom
        and (any it in figures { is_any_visible(it, seams) and it.silhouette.has(span) }))
  }

  people = figures.filter(it => it.showing(seams) != :hidden)
  people.flat_map(it => it.silhouette).filter(span => box_top <= span.row < box_bottom)
}

// The lines of the whole stamp on a finished game's picture, in the picture's units.
pub fn stamp_lines(stamp: Stamp, game: Game) -> List<List<Point>> {
  words = stamp.words()
  left = place_box(box_width_of(words), game.film.figures, game.seams)
    else panic("every picture has room for its stamp")

  var lines = List<List<Point>>()
  for i, letter in words.bytes {
    origin = point(F64(left + glow + advance * i), F64(box_top + glow))
    lines.append(letter_lines(Char(letter), origin))
  }

  lines
}
