// Which part of the bedsheet a screen shows.
import ./geometry { Bounds, Point, point }

pub const most_scale = 2.2

// A screen's size is in the page's pixels, and `scale` is how many of those there are to a unit.
pub data Screen { width: F64, height: F64 }
pub data Zoom { center: Point, scale: F64 }

pub fn Screen.bounds(self) -> Bounds {
  Bounds { left: 0.0, top: 0.0, right: @width, bottom: @height }
}

pub fn Screen.scale_to_fit(self, bounds: Bounds) -> F64 {
  min(@width / bounds.width(), @height / bounds.height()).clamp(0.01, most_scale)
}

// The nearest zoom that doesn't lose the sheet, or show it smaller than it needs to be.
pub fn Zoom.kept_within(self, bounds: Bounds, screen: Screen) -> Zoom {
  scale = @scale.clamp(screen.scale_to_fit(bounds), most_scale)
  middle = bounds.center()
  across = max(0.0, bounds.width() - screen.width / scale) / 2.0
  down = max(0.0, bounds.height() - screen.height / scale) / 2.0
  center = point(
    @center.x.clamp(middle.x - across, middle.x + across),
    @center.y.clamp(middle.y - down, middle.y + down),
  )
  Zoom { center, scale }
}

pub fn Zoom.to_screen(self, spot: Point, screen: Screen) -> Point {
  away = spot.minus(@center)
  point(screen.width / 2.0 + away.x * @scale, screen.height / 2.0 + away.y * @scale)
}

pub fn Zoom.to_picture(self, pixel: Point, screen: Screen) -> Point {
  @center.moved((pixel.x - screen.width / 2.0) / @scale, (pixel.y - screen.height / 2.0) / @scale)
}
