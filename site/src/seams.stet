// The picture is a grid of cells, and the seams decide which frame shows in each one.
//
// Each frame is two strips wide, and shares a strip with each of its neighbors. A seam runs down
// each shared strip, with the earlier frame on its left and the later frame on its right.
//
//     | strip 0 | strip 1 | strip 2 | strip 3 |
//     |      frame 0      |      frame 2      |
//               |      frame 1      |
//                 seam 0    seam 1
import json { Json }

pub const strip_width = 280
pub const picture_height = 440
pub const knot_count = 9
pub const knot_gap = 55
pub const most_seams = 4

pub type Row = Int where 0 <= it < picture_height
pub type Knot = Int where 0 <= it < knot_count

// How far a knot is from the left edge of its strip.
pub type Offset = Int where 0 <= it <= strip_width

// A seam is a straight line from each of its knots to the next. They're evenly spaced, from the top
// of the picture to the bottom.
pub type Seam = List<Offset> where it.size == knot_count

pub data Seams { list: List<Seam> } where 1 <= list.size <= most_seams

Seams is Json

// Straight seams down the middle of their strips, which is how every picture starts.
pub fn Seams.straight(count: Int) -> Seams {
  require 1 <= count <= most_seams
  claim result.list.size == count and result.is_straight()

  Seams { list: List.filled(count, straight_seam(strip_width / 2)) }
}

pub fn straight_seam(offset: Offset) -> Seam { List.filled(knot_count, offset) }

pub fn Seams.count(self) -> Int { @list.size }

// Whether every seam runs straight down the picture, wherever it is in its strip.
pub spec fn Seams.is_straight(self) -> Bool {
  every seam in @list {
    every offset in seam { offset == seam[0] }
  }
}

pub fn Seams.picture_width(self) -> Int { (@list.size + 2) * strip_width }

// The column at which a seam's strip begins.
pub fn strip_start(seam: Int) -> Int { (seam + 1) * strip_width }

pub fn Seams.knot_column(self, seam: Int, knot: Knot) -> Int {
  strip_start(seam) + @list[seam][knot]
}

// One knot is as near to a column as its strip allows, and every other is where it was.
pub spec fn Seams.is_bent_from(self, before: Seams, seam: Int, knot: Knot, column: Int) -> Bool {
  0 <= seam < @list.size
    and @list.size == before.list.size
    and @knot_column(seam, knot) == column.clamp(strip_start(seam), strip_start(seam + 1))
    and (every s in 0..@list.size {
      every k in 0..knot_count {
        (s == seam and k == knot) or @list[s][k] == before.list[s][k]
      }
    })
}

pub fn Seams.bend(edit self, seam: Int, knot: Knot, column: Int) {
  require 0 <= seam < @list.size
  claim @is_bent_from(old self, seam, knot, column)

  start = strip_start(seam)
  @list[seam][knot] = column.clamp(start, start + strip_width) - start
}

// The first column of a row that lies to the right of a seam.
pub fn Seams.column_at(self, seam: Int, row: Row) -> Int {
  require 0 <= seam < @list.size
  claim strip_start(seam) <= result <= strip_start(seam + 1)
  claim if row % knot_gap == 0 { result == @knot_column(seam, row / knot_gap) }

  claim if @is_straight() { result == @knot_column(seam, 0) }

  // Between two knots, it's the nearest column to the straight line that joins them.
  spec start = @knot_column(seam, row / knot_gap)
  spec slant = @knot_column(seam, row / knot_gap + 1) - start
  claim ((result - start) * knot_gap - slant * (row % knot_gap)).abs() <= knot_gap / 2

  above = @list[seam][row / knot_gap]
  below = @list[seam][row / knot_gap + 1]
  down = row % knot_gap
  strip_start(seam) + (above * (knot_gap - down) + below * down + knot_gap / 2) / knot_gap
}

// What it means for a frame to be visible in a cell. The cell is in the picture, to the right of
// every earlier seam, and to the left of every later one.
pub spec fn shows(seams: Seams, frame: Int, column: Int, row: Row) -> Bool {
  0 <= frame <= seams.list.size
    and 0 <= column < seams.picture_width()
    and (every seam in 0..seams.list.size {
      (seam < frame) == (seams.column_at(seam, row) <= column)
    })
}

// The columns of a row in which a frame is visible, from the first to just past the last.
pub fn Seams.band(self, frame: Int, row: Row) -> (Int, Int) {
  require 0 <= frame <= @list.size
  claim every column: Int {
    shows(self, frame, column, row) == (result.0 <= column < result.1)
  }

  // A frame never shows anywhere but in its own two strips.
  claim frame * strip_width <= result.0 <= result.1 <= (frame + 2) * strip_width

  from = if frame == 0 { 0 } else { @column_at(frame - 1, row) }
  to = if frame == @list.size { @picture_width() } else { @column_at(frame, row) }
  (from, to)
}

// However the seams are bent, the picture has no holes and no double exposures.
pub proof fn one_frame_shows_in_each_cell(seams: Seams, column: Int, row: Row) {
  require 0 <= column < seams.picture_width()
  claim any frame in 0..=seams.list.size { shows(seams, frame, column, row) }
  claim every a: Int {
    every b: Int {
      if shows(seams, a, column, row) and shows(seams, b, column, row) { a == b }
    }
  }
}
