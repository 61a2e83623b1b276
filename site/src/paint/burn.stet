// Burns a stamp into the photograph.
import browser
import ../game { Game }
import ../lettering { glow, stamp_lines, thickness }
import ../stamp { Stamp }
import ./pen { apart, stroke }

// The glow is made of wider and fainter lines, since a canvas's blur wouldn't zoom with the
// picture. The scorched edge keeps the orange readable on the lawn, or on a blanket.
const coats: List<(Literal, F64)> = [
  ("#ff4a0012", thickness + 14.0),
  ("#ff4a0018", thickness + 12.0),
  ("#f03c0020", thickness + 10.0),
  ("#c82a0030", thickness + 8.0),
  ("#9a1c0040", thickness + 6.4),
  ("#70140058", thickness + 4.8),
  ("#701400a0", thickness + 3.2),
  ("#e8400a", thickness + 1.4),
  ("#ff8a1e", thickness + 0.2),
  ("#ffb84a", thickness - 1.6),
]

expect coats.all(((_, width)) => width / 2.0 <= F64(glow))

pub fn paint_stamp(pen: CanvasRenderingContext2D, stamp: Stamp, game: Game, strength: F64) {
  apart(pen, () => {
    pen.global_alpha = strength
    pen.line_cap = :round
    pen.begin_path()
    for line in stamp_lines(stamp, game) {
      for i, corner in line {
        if i == 0 { pen.move_to(corner.x, corner.y) } else { pen.line_to(corner.x, corner.y) }
      }
    }

    for (color, width) in coats { stroke(pen, color, width) }
  })
}
