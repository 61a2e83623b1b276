import ./geometry { Bounds }
import ./reels { Length, Reel, last_number }

// No film has more than 16 pictures. The glow reaches 9 cells from a line.
test "every stamp is a sixteenth as tall as its photograph, and lies in that one's lower right" {
  set_time_limit(120s)
  length = each(Length.short, :medium, :long)
  for number in 1..=last_number {
    reel = Reel { length, number }
    picture = picture_bounds(reel)
    corner = Bounds { ..picture, left: 0.7 * picture.right, top: 0.88 * picture.bottom }
    for place in [1 + number % 9, 10 + number % 7] {
      box = Bounds.around(stamp_lines(Stamp { reel, number: place }).flat_map(line => line))
      expect corner.contains(box.grown(9.0))
      expect (box.height() + thickness - picture.height() / 16.0).abs() < 0.5
    }
  }
}
