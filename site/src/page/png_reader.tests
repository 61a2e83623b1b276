// Reads back a saved picture. It knows only the kind of PNG that a canvas writes, and panics at any
// other. See RFC 1951 for the compression, and RFC 2083 for the rest.
import codec
import test_tabs { TestColor }

// Each pixel has four bytes, and each row has one more before them.
pub type Picture { pub readonly width: Int, pub readonly height: Int, rows: List<u8> }

pub fn Picture.color_at(self, x: Int, y: Int) -> TestColor {
  at = y * (4 * @width + 1) + 1 + 4 * x
  TestColor { r: @rows[at], g: @rows[at + 1], b: @rows[at + 2], a: @rows[at + 3] }
}

pub fn read_png(file: [u8]) -> Picture {
  if file[1..4] != "PNG" or file[24..29] != [8, 6, 0, 0, 0] { panic("not an 8-bit RGBA PNG") }
  var packed = List<u8>(), at = 8
  while at < file.size {
    size = number_at(file, at)
    if file[at + 4..at + 8] == "IDAT" { packed.extend(file[at + 8..at + 8 + size]) }
    at += size + 12
  }

  var picture = Picture {
    width: number_at(file, 16),
    height: number_at(file, 20),
    rows: inflate(packed[2..]),
  }

  for y in 0..picture.height { unfilter(edit picture.rows, y, 4 * picture.width + 1) }
  picture
}

fn number_at(file: [u8], at: Int) -> Int { file.be32(at) else panic("the file is cut short") }

// A row's first byte says how each of the others was guessed from its neighbors.
fn unfilter(edit rows: [u8], y: Int, stride: Int) {
  start = y * stride
  for at in start + 1..start + stride {
    has_left = at - start > 4
    left = if has_left { Int(rows[at - 4]) } else { 0 }
    up = if y > 0 { Int(rows[at - stride]) } else { 0 }
    guess = match rows[start] {
      0 => 0
      1 => left
      2 => up
      3 => (left + up) / 2
      else => paeth(left, up, if has_left and y > 0 { Int(rows[at - stride - 4]) } else { 0 })
    }

    rows[at] = u8.wrap(Int(rows[at]) + guess)
  }
}

fn paeth(left: Int, up: Int, corner: Int) -> Int {
  (from_left, from_up) = ((up - corner).abs(), (left - corner).abs())
  from_corner = (left + up - 2 * corner).abs()
  if from_left <= min(from_up, from_corner) { return left }
  if from_up <= from_corner { up } else { corner }
}

type Bits { bytes: [u8], used: Int = 0 }

fn Bits.next(edit self, count: Int) -> Int {
  var number = 0
  for place in 0..count {
    number |= ((Int(@bytes[@used / 8]) >> (@used % 8)) & 1) << place
    @used += 1
  }

  number
}

// A Huffman code has so many symbols of each length, and they're listed with the shortest first.
data Code { counts: List<Int>, symbols: List<Int> }

fn code_of(lengths: [Int]) -> Code {
  all = List.filled_by(lengths.size, symbol => symbol)
  Code {
    counts: List.filled_by(15, i => lengths.count(length => length == i + 1)),
    symbols: all.filter(symbol => lengths[symbol] > 0).sorted_by(symbol => lengths[symbol]),
  }
}

fn Bits.symbol(edit self, code: Code) -> Int {
  var rank = 0, shorter = 0
  for count in code.counts {
    rank = 2 * rank + @next(1)
    if rank < count { return code.symbols[shorter + rank] }
    rank -= count
    shorter += count
  }

  panic("not a symbol of this code")
}

fn inflate(packed: [u8]) -> List<u8> {
  var bits = Bits { bytes: packed }, bytes = List<u8>()
  loop {
    is_last = bits.next(1) == 1
    match bits.next(2) {
      0 => {
        bits.used = bits.used.round_up(8)
        size = bits.next(32) & 0xffff
        for _ in 0..size { bytes.push(u8(bits.next(8))) }
      }
      1 => inflate_block(edit bits, edit bytes, fixed_codes())
      else => {
        codes = read_codes(edit bits)
        inflate_block(edit bits, edit bytes, codes)
      }
    }

    if is_last { return bytes }
  }
}

fn fixed_codes() -> (Code, Code) {
  lengths = List.filled(144, 8) + List.filled(112, 9) + List.filled(24, 7) + List.filled(8, 8)
  (code_of(lengths), code_of(List.filled(30, 5)))
}

fn read_codes(edit bits: Bits) -> (Code, Code) {
  literal_count = bits.next(5) + 257
  distance_count = bits.next(5) + 1
  listed = bits.next(4) + 4
  order = [16, 17, 18, 0, 8, 7, 9, 6, 10, 5, 11, 4, 12, 3, 13, 2, 14, 1, 15]
  var first_lengths = List.filled(order.size, 0), lengths = List<Int>()
  for symbol in order[..listed] { first_lengths[symbol] = bits.next(3) }
  code = code_of(first_lengths)
  while lengths.size < literal_count + distance_count {
    symbol = bits.symbol(code)
    match symbol {
      16 => lengths.grow_by(3 + bits.next(2), lengths[lengths.size - 1])
      17 => lengths.grow_by(3 + bits.next(3), 0)
      18 => lengths.grow_by(11 + bits.next(7), 0)
      else => lengths.push(symbol)
    }
  }

  (code_of(lengths[..literal_count]), code_of(lengths[literal_count..]))
}

fn inflate_block(edit bits: Bits, edit bytes: List<u8>, codes: (Code, Code)) {
  loop {
    symbol = bits.symbol(codes.0)
    if symbol == 256 { return }
    if symbol < 256 {
      bytes.push(u8(symbol))
      continue
    }

    length = if symbol == 285 { 258 } else { 3 + bits.amount(symbol - 257, 4) }
    distance_symbol = bits.symbol(codes.1)
    distance = 1 + bits.amount(distance_symbol, 2)
    for _ in 0..length { bytes.push(bytes[bytes.size - distance]) }
  }
}

// Lengths and distances come in groups of symbols, and each group has one more extra bit.
fn Bits.amount(edit self, symbol: Int, group: Int) -> Int {
  if symbol < group { return symbol }
  extra = symbol / group - 1
  ((group + symbol % group) << extra) + @next(extra)
}

// Python wrote these, with each row filtered in a different way. The first isn't compressed.
const samples: List<Text> = [
  "iVBORw0KGgoAAAANSUhEUgAAAAMAAAAFCAYAAACAcVaiAAAATElEQVR4AQFBAL7/AADIAP9a5wD/tEQA/wEH"
    + "mwD+Wh9NAFpdTQACB9MA/wfTTf8H05r/Aw4KAH4x+ZoAMRhBAAQH0wD/B/JNAAfTNAAdBRb20seQaQAAAABJ"
    + "RU5ErkJggg==",
  "iVBORw0KGgoAAAANSUhEUgAAAAMAAAAFCAYAAACAcVaiAAAARklEQVR42mNgOMHwP+o5w/8tLgz/GdlnM/yL"
    + "kvdliIr1ZWBiv8zwn/2yLxDP+s/Mx8VQZ/hzFoOhhCMDC1jmky8D+2UTBgAdBRb2sGKgJAAAAABJRU5ErkJg"
    + "gg==",
]

test "it reads a PNG that another program wrote" {
  for sample in samples {
    picture = read_png(codec.from_base64(sample) else panic("not base64"))
    expect (picture.width, picture.height) == (3, 5)
    for y in 0..5 {
      for x in 0..3 {
        expect picture.color_at(x, y) == TestColor {
          r: 90 * x + 7 * y,
          g: (200 - 45 * y + 31 * x * x) % 256,
          b: 77 * x * y % 256,
          a: 255 - y,
        }
      }
    }
  }
}
