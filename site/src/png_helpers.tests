// Reads the PNG files that a browser writes, since the toolchain has no decoder.
import cursor/low_bits

// Each pixel has four bytes: red, green, blue and opacity.
pub data Picture { width: Int, height: Int, bytes: List<u8> }

// A pixel as 0xrrggbbaa.
pub fn Picture.pixel(self, x: Int, y: Int) -> u32 {
  @bytes.be32(4 * (y * @width + x)) else panic("the pixel is in the picture")
}

pub fn read_png(file: [u8]) -> Picture {
  if file[1..4] != "PNG".bytes or file[24..29] != [8, 6, 0, 0, 0] {
    panic("it's a PNG of 8-bit RGBA, and isn't interlaced")
  }

  var packed = List<u8>(), at = 8
  while at < file.size {
    size = number_at(file, at)
    if file[at + 4..at + 8] == "IDAT".bytes { packed.extend(file[at + 8..at + 8 + size]) }
    at += size + 12
  }

  // The first two bytes are zlib's header.
  (width, height) = (number_at(file, 16), number_at(file, 20))
  Picture { width, height, bytes: unfiltered(inflated(packed[2..]), 4 * width) }
}

// The width and the height, and then the pixels a meter across and down.
pub fn measures_of(file: [u8]) -> List<Int> {
  at = file.find_bytes("pHYs") else panic("it has a resolution")
  expect file[at + 12] == 1 and at < (file.find_bytes("IDAT") else 0)
  [16, 20, at + 4, at + 8].map(place => number_at(file, place))
}

fn number_at(file: [u8], at: Int) -> Int { Int(file.be32(at) else panic("the file is whole")) }

// Each row starts with a byte that says how the rest were predicted from their neighbors.
fn unfiltered(rows: [u8], row_size: Int) -> List<u8> {
  var out = List<u8>()
  for row in rows.chunks(row_size + 1) {
    has_above = not out.is_empty()
    for i in 0..row_size {
      at = out.size
      left: Int = if i >= 4 { out[at - 4] } else { 0 }
      above: Int = if has_above { out[at - row_size] } else { 0 }
      predicted = match row[0] {
        0 => 0
        1 => left
        2 => above
        3 => (left + above) / 2
        else => paeth(left, above, if has_above and i >= 4 { out[at - row_size - 4] } else { 0 })
      }

      out.push(u8.wrap(predicted + row[i + 1]))
    }
  }

  out
}

fn paeth(left: Int, above: Int, corner: Int) -> Int {
  guess = left + above - corner
  [left, above, corner].min_by(it => (guess - it).abs()) else panic("there are three")
}

// A Huffman code, from each word's length and bits to its symbol.
type Code = Map<(Int, Int), Int>

fn code_of(lengths: [Int]) -> Code {
  var code = Map<(Int, Int), Int>(), word = 0
  for length in 1..=15 {
    for symbol, its_length in lengths {
      if its_length != length { continue }
      code[(length, word)] = symbol
      word += 1
    }

    word *= 2
  }

  code
}

fn read_symbol(edit bits: low_bits.Reader, code: Code) -> Int {
  var word = 0
  for length in 1..=15 {
    word = 2 * word + bits.unsigned(1)
    if code.get((length, word)) is some(symbol) { return symbol }
  }

  panic("the word is in the code")
}

// This is DEFLATE, as RFC 1951 gives it.
fn inflated(packed: [u8]) -> List<u8> {
  var bits = low_bits.reader(packed), out = List<u8>()
  loop {
    is_last = bits.unsigned(1) == 1
    match bits.unsigned(2) {
      0 => {
        _ = bits.align()
        for _ in 0..bits.unsigned(32) % 65_536 { out.push(u8(bits.unsigned(8))) }
      }
      1 => read_block(edit bits, List.filled_by(288, fixed_length), [5; 30], edit out)
      else => {
        (symbols, distances) = (257 + bits.unsigned(5), 1 + bits.unsigned(5))
        lengths = read_lengths(edit bits, symbols + distances)
        read_block(edit bits, lengths[..symbols], lengths[symbols..], edit out)
      }
    }

    if is_last { return out }
  }
}

table fixed_length(symbol: Int) -> Int {
  144..=255 => 9
  256..=279 => 7
  else      => 8
}

const length_order = [16, 17, 18, 0, 8, 7, 9, 6, 10, 5, 11, 4, 12, 3, 13, 2, 14, 1, 15]

fn read_lengths(edit bits: low_bits.Reader, count: Int) -> List<Int> {
  var own_lengths = [0; 19], lengths = List<Int>()
  for symbol in length_order[..4 + bits.unsigned(4)] { own_lengths[symbol] = bits.unsigned(3) }

  code = code_of(own_lengths)
  while lengths.size < count {
    (times, length) = match read_symbol(edit bits, code) {
      16 => (3 + bits.unsigned(2), lengths[lengths.size - 1])
      17 => (3 + bits.unsigned(3), 0)
      18 => (11 + bits.unsigned(7), 0)
      other => (1, other)
    }

    lengths.grow_by(times, length)
  }

  lengths
}

fn read_block(
  edit bits: low_bits.Reader,
  symbol_lengths: [Int],
  distance_lengths: [Int],
  edit out: List<u8>,
) {
  (symbols, distances) = (code_of(symbol_lengths), code_of(distance_lengths))
  loop {
    symbol = read_symbol(edit bits, symbols)
    if symbol == 256 { return }
    if symbol < 256 {
      out.push(u8(symbol))
      continue
    }

    length = if symbol == 285 { 258 } else { 3 + read_amount(edit bits, symbol - 257, 4) }
    distance_symbol = read_symbol(edit bits, distances)
    distance = 1 + read_amount(edit bits, distance_symbol, 2)
    for _ in 0..length { out.push(out[out.size - distance]) }
  }
}

// Symbols come in groups, and each group after the second takes one more extra bit.
fn read_amount(edit bits: low_bits.Reader, symbol: Int, group: Int) -> Int {
  if symbol < group { return symbol }
  extra = symbol / group - 1
  ((group + symbol % group) << extra) + bits.unsigned(extra)
}
