// Which part of the bedsheet is on the screen.
import extra/gestures { Placement }
import ../geometry { Bounds }
import ../paint/prints { frame_bounds }

// This leaves room around the sheet for its pegs.
const margin = 24.0

// The size of the canvas, in the page's pixels.
pub var width = 0.0
pub var height = 0.0

pub live cloth = frame_bounds.grown(48.0)
pub live placement = fitted(@cloth.grown(margin), @width, @height)

pub fn resize(new_width: F64, new_height: F64) {
  @width = new_width
  @height = new_height
}

fn fitted(bounds: Bounds, across: F64, down: F64) -> Placement {
  scale = max(0.01, min(across / bounds.width(), down / bounds.height()))
  center = bounds.center()
  Placement { x: across / 2.0 - center.x * scale, y: down / 2.0 - center.y * scale, scale }
}
