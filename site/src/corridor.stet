// Finds a seam that keeps within given limits in each row, or finds that knots can't make one.
import ./seams {
  Offset, Row, Seam, knot_count, knot_gap, picture_height, straight_seam, strip_width,
}

// Where a seam is, so many rows down from one knot toward the next.
spec fn offset_between(above: Int, below: Int, down: Int) -> Int {
  (above * (knot_gap - down) + below * down + knot_gap / 2) / knot_gap
}

pub spec fn offset_at(seam: Seam, row: Row) -> Int {
  offset_between(seam[row / knot_gap], seam[row / knot_gap + 1], row % knot_gap)
}

type Limits = List<Int> where it.size == picture_height

// The offsets between which a seam has to cross each row.
pub type Corridor { least: Limits, most: Limits }

pub spec fn Corridor.admits(self, seam: Seam) -> Bool {
  every row: Row { @least[row] <= offset_at(seam, row) <= @most[row] }
}

pub fn Corridor.new(least: Offset, most: Offset) -> Corridor {
  claim every seam: Seam {
    result.admits(seam) == (every row: Row { least <= offset_at(seam, row) <= most })
  }

  Corridor { least: List.filled(picture_height, least), most: List.filled(picture_height, most) }
}

pub fn Corridor.narrow(edit self, row: Row, least: Int, most: Int) {
  claim every seam: Seam {
    @admits(seam) == ((old self).admits(seam) and least <= offset_at(seam, row) <= most)
  }

  @least[row] = max(@least[row], least)
  @most[row] = min(@most[row], most)
}

// Whether some row has no room at all, which is far quicker to find out than `thread` is.
pub fn Corridor.is_blocked(self) -> Bool {
  claim if result {
    every seam: Seam { not @admits(seam) }
  }

  for row in 0..picture_height {
    if @least[row] > @most[row] { return true }
  }

  false
}

pub fn Corridor.admits_straight(self, offset: Offset) -> Bool {
  claim result == @admits(straight_seam(offset))

  @least.all(it => it <= offset) and @most.all(it => offset <= it)
}

// Whether the line from one knot to the next keeps within the limits.
spec fn Corridor.admits_stretch(self, knot: Int, above: Int, below: Int) -> Bool {
  require 0 <= knot < knot_count - 1

  every down in 0..knot_gap {
    @least[knot * knot_gap + down]
      <= offset_between(above, below, down)
      <= @most[knot * knot_gap + down]
  }
}

// Where the next knot can be if this one is at `above`, from the first offset to just past the
// last.
fn Corridor.reach(self, knot: Int, above: Offset) -> (Int, Int) {
  require 0 <= knot < knot_count - 1
  claim 0 <= result.0 <= result.1 <= strip_width + 1
  claim every below: Offset {
    @admits_stretch(knot, above, below) == (result.0 <= below < result.1)
  }

  top = knot * knot_gap
  if not (@least[top] <= above <= @most[top]) { return (0, 0) }
  var from = 0, to = strip_width + 1
  for down in 1..knot_gap {
    // This solves `offset_between` for the knot below.
    share = above * (knot_gap - down) + knot_gap / 2
    from = max(from, (@least[top + down] * knot_gap - share).ceil_div(down))
    to = min(to, ((@most[top + down] + 1) * knot_gap - share).ceil_div(down))
    if from >= to { return (0, 0) }
  }

  (from, to)
}

// A mark for each offset that a knot can have.
type Marks = List<Bool> where it.size == strip_width + 1

// Whether a seam can go on from each of this knot's marks to one of the next knot's.
spec fn Corridor.leads_into(self, knot: Int, marks: Marks, next: Marks) -> Bool {
  require 0 <= knot < knot_count - 1

  every above: Offset {
    not marks[above] or (any below: Offset { next[below] and @admits_stretch(knot, above, below) })
  }
}

// For each knot, the offsets from which a seam can get to the bottom.
fn Corridor.ways_down(self) -> List<Marks> {
  claim result.size == knot_count
  claim every knot in 0..knot_count - 1 { @leads_into(knot, result[knot], result[knot + 1]) }
  claim every seam: Seam {
    if @admits(seam) { result[0][seam[0]] }
  }

  var ways: List<Marks> = List.filled(knot_count, List.filled(strip_width + 1, true))
  for knot in reverse 0..knot_count - 1 {
    invariant every seam: Seam {
      if @admits(seam) { ways[knot][seam[knot]] }
    }

    ways[knot] = @ways_into(knot, ways[knot + 1])
  }

  ways
}

fn Corridor.ways_into(self, knot: Int, next: Marks) -> Marks {
  require 0 <= knot < knot_count - 1
  claim @leads_into(knot, result, next)
  claim every seam: Seam {
    if @admits(seam) and next[seam[knot + 1]] { result[seam[knot]] }
  }

  List.filled_by(strip_width + 1, above => {
    (from, to) = @reach(knot, above)
    next[from..to].has(true)
  })
}

// Each knot goes in the middle of the offsets that are open to it, which leaves room for error
// wherever there is any.
pub fn Corridor.thread(self) -> Seam? {
  claim if result is some(seam) { @admits(seam) }
  claim if result is none {
    every seam: Seam { not @admits(seam) }
  }

  ways = @ways_down()
  var offsets: List<Offset> = [try middle_mark(ways[0], 0, strip_width + 1)]
  for knot in 0..knot_count - 1 {
    (from, to) = @reach(knot, offsets[knot])
    offsets.push(try middle_mark(ways[knot + 1], from, to))
  }

  offsets
}

fn middle_mark(marks: Marks, from: Int, to: Int) -> Offset? {
  require 0 <= from <= to <= marks.size
  claim if result is some(offset) { from <= offset < to and marks[offset] }
  claim if result is none {
    every offset in from..to { not marks[offset] }
  }

  var marked = List<Offset>()
  for offset in from..to {
    if marks[offset] { marked.push(offset) }
  }

  marked.get(marked.size / 2)
}
