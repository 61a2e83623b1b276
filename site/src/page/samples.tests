// Films, cuts and saves that the page tests share.
import json
import ../progress { Progress, Shelf }
import ../reels { Length, Reel }
import ../seams { Seam, Seams }

pub const short_20 = Reel { length: :short, number: 20 }
pub const short_26 = Reel { length: :short, number: 26 }
pub const long_389 = Reel { length: :long, number: 389 }

// This makes one of short-20's two pictures.
pub const first_of_20 = Seams {
  list: [
    [140, 140, 140, 170, 228, 170, 140, 140, 140],
    [140, 140, 140, 140, 140, 110, 56, 140, 140],
  ],
}

// These make short-26's three pictures.
pub const cut_a = Seams {
  list: [[245, 245, 245, 62, 62, 62, 234, 234, 234], [196, 196, 58, 58, 188, 188, 91, 91, 91]],
}

pub const cut_b = Seams {
  list: [[140, 140, 140, 66, 43, 50, 60, 61, 140], [140, 140, 140, 133, 79, 77, 219, 218, 132]],
}

pub const cut_c = Seams {
  list: [[140, 140, 140, 118, 138, 133, 60, 61, 140], [140, 140, 26, 6, 7, 77, 219, 218, 132]],
}

pub const caption_a = "From left: Mom, Poppy, Dad, Grandma, Biscuit and Grandpa"
pub const caption_b = "From left: Mom, Dad, Biscuit, Grandma, Poppy and Grandpa"

// A finished picture of film no. 3 that isn't the maker's. It takes some people from other frames.
pub fn own_cut(length: Length) -> (Reel, Seams) {
  list: List<Seam> = match length {
    :short => [
      [110, 280, 140, 130, 130, 200, 280, 280, 100],
      [20, 170, 160, 160, 160, 110, 110, 110, 110],
    ]
    :medium => [
      [90, 270, 170, 270, 270, 270, 230, 230, 0],
      [240, 100, 100, 100, 100, 200, 200, 200, 50],
      [230, 110, 140, 140, 110, 120, 120, 120, 210],
    ]
    :long => [
      [200, 50, 130, 130, 130, 130, 230, 230, 230],
      [70, 70, 70, 200, 270, 270, 270, 20, 30],
      [160, 190, 190, 220, 220, 230, 100, 210, 210],
      [250, 210, 0, 170, 170, 170, 170, 170, 180],
    ]
  }

  (Reel { length, number: 3 }, Seams { list })
}

pub fn all_pinned(reel: Reel, seams: Seams) -> Progress {
  Progress { reel, pins: List.filled(reel.length.frame_count, true), seams }
}

pub fn save_of(films: List<Progress>) -> Text { json.encode(Shelf { films }) }

// The old saves are written out, so that they stay what earlier versions of the page have saved.

// The first version saved this, before the page kept prints. It's finished with `own_cut`.
pub const old_short_3 =
  `{"films":[{"reel":{"length":"short","number":3},"pins":[true,true,true],"seams":{"list":[`
    + `[110,280,140,130,130,200,280,280,100],[20,170,160,160,160,110,110,110,110]]}}]}`

// These two are from before the page had an album.
pub const old_short_3_cut_again =
  `{"films":[{"reel":{"length":"short","number":3},"pins":[true,true,true],"seams":{"list":[`
    + `[140,140,140,140,140,140,140,140,140],[140,140,140,140,140,140,140,140,140]]},"set_aside":{"list":[`
    + `[110,280,140,130,130,200,280,280,100],[20,170,160,160,160,110,110,110,110]]}}]}`

pub const old_long_389 = `{"films":[{"reel":{"length":"long","number":389},"pins":[true,true,true,true,true],"seams":{"list":[`
  + `[140,140,170,190,180,140,180,140,140],[140,140,140,120,130,130,130,160,140],`
  + `[140,140,120,120,130,170,180,170,140],[140,140,140,140,130,80,130,140,140]]}}]}`
