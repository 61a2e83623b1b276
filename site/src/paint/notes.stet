// Marks over the panorama that help with the cutting. None of them is part of the picture.
import browser
import math { tau }
import ../census { Showing }
import ../family { Relative }
import ../game { Game }
import ../garden { picture_bounds }
import ../staging { Appearance }
import ./layers { Layers }
import ./panorama { strip_bounds }
import ./pen { Layer, apart, fill_bounds, stroke }

// One of a relative's appearances, and how much of it the seams leave visible.
pub data Sighting { appearance: Appearance, cutout: Layer, showing: Showing }

pub fn sightings_of(game: Game, layers: Layers) -> List<Sighting> {
  List.filled_by(game.film.figures.size, i => Sighting {
    appearance: game.film.appearances[i],
    cutout: layers.cutouts[i],
    showing: game.film.figures[i].showing(game.seams),
  })
}

// Shows faintly whoever a seam could bring into view.
pub fn paint_ghosts(pen: CanvasRenderingContext2D, sightings: [Sighting], seam: Int) {
  apart(pen, () => {
    pen.global_alpha = 0.45
    for it in sightings {
      is_on_this_seam =
        seam <= it.appearance.frame <= seam + 1 and it.cutout.bounds.overlaps(strip_bounds(seam))
      if is_on_this_seam and it.showing != :whole { it.cutout.paint(pen) }
    }
  })
}

// Dims the picture, and rings every appearance of one relative. A hidden one's ring is dashed.
pub fn paint_spotlight(
  pen: CanvasRenderingContext2D,
  game: Game,
  sightings: [Sighting],
  who: Relative,
  pixel: F64,
) {
  pen.fill_style = "#1c182680"
  fill_bounds(pen, picture_bounds(game.film.reel))
  for it in sightings {
    if it.appearance.who != who { continue }
    apart(pen, () => {
      room = it.cutout.bounds.grown(13.0)
      pen.begin_path()
      pen.ellipse(
        room.center().x,
        room.center().y,
        room.width() / 2.0 + 4.0,
        room.height() / 2.0,
        0,
        0,
        tau,
      )
      pen.fill_style = "#fff3d040"
      pen.fill()
      if it.showing == :hidden { pen.set_line_dash([6.0 * pixel, 6.0 * pixel]) }
      stroke(pen, "#fff3d0", 2.0 * pixel)
      if it.showing == :hidden { pen.global_alpha = 0.55 }
      it.cutout.paint(pen)
    })
  }
}
