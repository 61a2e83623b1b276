// Reads the caption that's painted on a short film's print. Each word is taken for the one that it
// looks most like in a specimen, which is coarse enough to allow for another typeface.
import ../shapes { whole }
import ./png_reader { Picture, read_png }

const specimen: [u8] = embed "golden/caption.png"
const specimen_words = "From left: Grandma Mom Biscuit Dad Poppy and Grandpa"
const specimen_baseline = 44

// The columns that a word takes up, without any comma.
data Word { from: Int, to: Int }

fn is_ink(picture: Picture, x: Int, y: Int) -> Bool { picture.color_at(x, y).r < 170 }

// This goes by the ink above the commas. The caption is whatever follows the last wide gap, and its
// nine words are parted by the widest gaps in that.
fn words_in(picture: Picture, baseline: Int) -> List<Word> {
  var inked = List<Int>()
  for x in 0..picture.width {
    if not List.filled_by(24, up => baseline - 6 - up).any(y => is_ink(picture, x, y)) { continue }
    if x - (inked.last() else x) > 60 { inked.clear() }
    inked.push(x)
  }

  by_gap = List.filled_by(inked.size - 1, i => i + 1).sorted_by(i => inked[i - 1] - inked[i])
  starts = [0] + by_gap[..8].sorted() + [inked.size]
  List.filled_by(9, i => Word { from: inked[starts[i]], to: inked[starts[i + 1] - 1] + 1 })
}

// How much of each cell of a grid over the word is ink.
fn shape_of(picture: Picture, baseline: Int, word: Word) -> List<F64> {
  var cells = List.filled(12 * 4, 0.0)
  width = word.to - word.from
  for y in 0..40 {
    for x in 0..width {
      if is_ink(picture, word.from + x, baseline - 30 + y) {
        cells[y / 10 * 12 + x * 12 / width] += 1.2 / F64(width)
      }
    }
  }

  cells
}

// The caption's words, without their commas.
pub fn read_caption(picture: Picture, baseline: Int) -> Text {
  known = read_png(specimen)
  shapes = words_in(known, specimen_baseline).map(it => shape_of(known, specimen_baseline, it))
  names = specimen_words.words().list()
  words_in(picture, baseline)
    .map(word => {
      shape = shape_of(picture, baseline, word)
      unlike = shapes.map(it => List.filled_by(it.size, i => (it[i] - shape[i]).abs()).sum())
      nearest = List.filled_by(names.size, i => i).min_by(i => whole(1000.0 * unlike[i]))
      names[nearest else panic("the specimen has words")]
    })
    .join(" ")
}
