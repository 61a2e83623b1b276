// Paints the garden and each frame once, so that they can be moved about cheaply afterward.
import browser
import ../camera { Placement, frame_height, frame_width }
import ../film { Film }
import ../garden { fence_line, garden_bounds, garden_of }
import ../geometry { Bounds }
import ../reels { Reel }
import ../shapes { bounds_of, oval }
import ../staging { Appearance, Mark }
import ./pen { Layer, fill_bounds, fill_shapes, full_sharpness, new_layer }

pub const frame_bounds = Bounds {
  left: -frame_width / 2.0,
  top: -frame_height / 2.0,
  right: frame_width / 2.0,
  bottom: frame_height / 2.0,
}

// There's a cutout for each of the film's appearances, and a still for each of its frames. A still
// is drawn about its own center, as the camera saw it.
pub data Layers { reel: Reel, garden: Layer, cutouts: List<Layer>, stills: List<Layer> }

pub fn paint_layers(film: Film, sharpness: F64 = full_sharpness) -> Layers {
  garden = garden_layer(film.reel, sharpness)
  stills = List.filled_by(film.cameras.size, frame => still(film, garden, frame, sharpness))
  cutouts = film.appearances.map(it => cutout(it, sharpness))
  Layers { reel: film.reel, garden, cutouts, stills }
}

fn garden_layer(reel: Reel, sharpness: F64) -> Layer {
  bounds = garden_bounds(reel)
  new_layer(bounds, sharpness, pen => {
    sky = pen.create_linear_gradient(0, bounds.top, 0, fence_line)
    sky.add_color_stop(0, "#74b4dd")
    sky.add_color_stop(1, "#e6f0dd")
    pen.fill_style = sky
    fill_bounds(pen, bounds)
    fill_shapes(pen, garden_of(reel))
  })
}

fn cutout(appearance: Appearance, sharpness: F64) -> Layer {
  shapes = appearance.shapes()
  new_layer(bounds_of(shapes).grown(1.0), sharpness, pen => fill_shapes(pen, shapes))
}

fn still(film: Film, garden: Layer, frame: Int, sharpness: F64) -> Layer {
  new_layer(frame_bounds, sharpness, pen => {
    look_through(pen, film.cameras[frame])
    garden.paint(pen)
    for appearance in film.appearances {
      if appearance.frame != frame { continue }
      paint_shadow(pen, appearance.mark)
      fill_shapes(pen, appearance.shapes())
    }
  })
}

// After this, what's painted in the garden lands where the camera would have seen it.
pub fn look_through(pen: CanvasRenderingContext2D, camera: Placement) {
  pen.rotate(-camera.angle)
  pen.translate(-camera.center.x, -camera.center.y)
}

pub fn paint_shadow(pen: CanvasRenderingContext2D, mark: Mark) {
  fill_shapes(pen, [oval("#24451c33", mark.spot, 17.0 * mark.scale(), 4.0 * mark.scale())])
}
