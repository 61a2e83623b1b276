// The finished picture, as a print with a white border, a caption and a stamp.
import browser
import ../game { Game }
import ../garden { picture_bounds }
import ../geometry { Bounds }
import ../reels { Reel }
import ../roll_call { from_left_to_right }
import ../stamp { Stamp }
import ./burn { paint_stamp }
import ./layers { Layers }
import ./panorama { paint_panorama }
import ./pen { apart, fill_bounds }

const serif = "'Iowan Old Style', 'Palatino Linotype', Palatino, Georgia, serif"

pub fn mount_bounds(reel: Reel) -> Bounds {
  picture = picture_bounds(reel)
  Bounds { ..picture.grown(24.0), bottom: picture.bottom + 60.0 }
}

// As `developed` goes from 0 to 1, the border and the stamp appear, and the frames' exposures even
// out.
pub fn paint_portrait(
  pen: CanvasRenderingContext2D,
  game: Game,
  layers: Layers,
  stamp: Stamp,
  developed: F64,
) {
  apart(pen, () => {
    pen.global_alpha = developed
    paint_mount(pen, game.film.reel)
    paint_caption(pen, game)
  })

  paint_panorama(pen, game.film, layers, game.seams, cast: 1.0 - developed)
  paint_stamp(pen, stamp, game, developed)
}

fn paint_mount(pen: CanvasRenderingContext2D, reel: Reel) {
  apart(pen, () => {
    pen.shadow_color = "#2a1a2080"
    pen.shadow_blur = 16
    pen.shadow_offset_y = 5
    pen.fill_style = "#fffdf7"
    fill_bounds(pen, mount_bounds(reel))
  })
}

fn paint_caption(pen: CanvasRenderingContext2D, game: Game) {
  picture = picture_bounds(game.film.reel)
  baseline = picture.bottom + 38.0
  pen.fill_style = "#3b3550"
  pen.font = "italic 27px {serif}"
  pen.fill_text("All of us, at the picnic", picture.left + 2.0, baseline)
  pen.font = "italic 20px {serif}"
  pen.text_align = :right
  pen.fill_text(from_left_to_right(game), picture.right - 2.0, baseline)
}
