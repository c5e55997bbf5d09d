// Reads a PNG file, so that tests can look at the picture that the page saves. This copy of Stet
// has no library for that. It takes what a canvas makes, and panics at anything else.
import test_tabs { TestColor }

pub type Picture { pub readonly width: Int, pub readonly height: Int, channels: List<u8> }

pub fn Picture.new(file: [u8]) -> Picture {
  if file[1..4] != "PNG".bytes or file[24..29] != [8, 6, 0, 0, 0] {
    panic("this isn't a PNG file with four bytes for each pixel, in plain rows")
  }

  var packed = List<u8>(), at = 8
  while at < file.size {
    size = number_at(file, at)
    if file[at + 4..at + 8] == "IDAT".bytes { packed.extend(file[at + 8..at + 8 + size]) }
    at += size + 12
  }

  (width, height) = (number_at(file, 16), number_at(file, 20))
  Picture { width, height, channels: unfilter(inflate(packed[2..]), 4 * width) }
}

pub fn Picture.color_at(self, x: Int, y: Int) -> TestColor {
  require 0 <= x < @width

  at = 4 * (y * @width + x)
  TestColor { r: @channels[at], g: @channels[at + 1], b: @channels[at + 2], a: @channels[at + 3] }
}

fn number_at(file: [u8], at: Int) -> Int { file.be32(at) else panic("the file is cut short") }

// Each line holds its differences from a guess, and its first byte says which kind of guess.
fn unfilter(lines: [u8], stride: Int) -> List<u8> {
  var channels = List<u8>()
  for line in lines.chunks(stride + 1) {
    for index in 0..stride {
      at = channels.size
      left: Int = if index >= 4 { channels[at - 4] } else { 0 }
      up: Int = if at >= stride { channels[at - stride] } else { 0 }
      corner: Int = if index >= 4 and at >= stride { channels[at - stride - 4] } else { 0 }
      guess = match line[0] {
        0 => 0
        1 => left
        2 => up
        3 => (left + up) / 2
        4 => paeth(left, up, corner)
        else => panic("no such filter")
      }

      channels.push(u8.wrap(guess + line[index + 1]))
    }
  }

  channels
}

fn paeth(left: Int, up: Int, corner: Int) -> Int {
  (from_left, from_up) = ((up - corner).abs(), (left - corner).abs())
  from_corner = (left + up - 2 * corner).abs()
  if from_left <= min(from_up, from_corner) { return left }
  if from_up <= from_corner { up } else { corner }
}

// The rest undoes DEFLATE, as RFC 1951 describes it.
type Bits { bytes: [u8], at: Int = 0 }

fn Bits.next(edit self, count: Int) -> Int {
  var value = 0
  for place in 0..count {
    value += ((Int(@bytes[@at / 8]) >> (@at % 8)) & 1) << place
    @at += 1
  }

  value
}

// A Huffman code: how many symbols have each length, and the symbols with the shortest first.
type Code { counts: List<Int>, symbols: List<Int> }

fn Code.new(lengths: [Int]) -> Code {
  used = List.filled_by(lengths.size, symbol => symbol).filter(symbol => lengths[symbol] > 0)
  Code {
    counts: List.filled_by(16, length => lengths.count(it => it == length)),
    symbols: used.sorted_by(symbol => lengths[symbol]),
  }
}

fn Bits.symbol(edit self, code: Code) -> Int {
  var rank = 0, passed = 0
  for count in code.counts[1..] {
    rank = 2 * rank + @next(1)
    if rank < count { return code.symbols[passed + rank] }
    rank -= count
    passed += count
  }

  panic("no such code")
}

// Lengths and distances come in groups, each of which has one more extra bit than the last.
fn Bits.grouped(edit self, symbol: Int, group: Int) -> Int {
  if symbol < group { return symbol }
  extra = symbol / group - 1
  ((group + symbol % group) << extra) + @next(extra)
}

table fixed_length(symbol: Int) -> Int {
  144..=255 => 9
  256..=279 => 7
  else      => 8
}

fn Bits.codes(edit self) -> (Code, Code) {
  (literals, distances, listed) = (@next(5) + 257, @next(5) + 1, @next(4) + 4)
  order = [16, 17, 18, 0, 8, 7, 9, 6, 10, 5, 11, 4, 12, 3, 13, 2, 14, 1, 15]
  var first_lengths = [0; 19], lengths = List<Int>()
  for symbol in order[..listed] { first_lengths[symbol] = @next(3) }
  code = Code(first_lengths)
  while lengths.size < literals + distances {
    match @symbol(code) {
      16 => lengths.grow_by(3 + @next(2), lengths[lengths.size - 1])
      17 => lengths.grow_by(3 + @next(3), 0)
      18 => lengths.grow_by(11 + @next(7), 0)
      length => lengths.push(length)
    }
  }

  (Code(lengths[..literals]), Code(lengths[literals..]))
}

fn Bits.block(edit self, codes: (Code, Code), edit output: List<u8>) {
  loop {
    symbol = @symbol(codes.0)
    if symbol == 256 { return }
    if symbol < 256 {
      output.push(u8(symbol))
    } else {
      length = if symbol == 285 { 258 } else { 3 + @grouped(symbol - 257, 4) }
      far = @symbol(codes.1)
      distance = 1 + @grouped(far, 2)
      for _ in 0..length { output.push(output[output.size - distance]) }
    }
  }
}

fn inflate(packed: [u8]) -> List<u8> {
  fixed = (Code(List.filled_by(288, fixed_length)), Code([5; 30]))
  var bits = Bits { bytes: packed }, output = List<u8>()
  loop {
    is_last = bits.next(1) == 1
    match bits.next(2) {
      0 => {
        bits.at = bits.at.round_up(8)
        size = bits.next(32) % 65536
        for _ in 0..size { output.push(u8(bits.next(8))) }
      }
      1 => bits.block(fixed, edit output)
      2 => bits.block(bits.codes(), edit output)
      else => panic("no such kind of block")
    }

    if is_last { return output }
  }
}

// These hold one picture, packed by zlib in each of its three ways. Its rows use all five filters.
const samples = embed "samples/"

test "the tests' PNG reader gives back a known picture" {
  expect samples.size == 3
  for (_, file) in samples {
    picture = Picture(file)
    expect (picture.width, picture.height) == (12, 10)
    for y in 0..10 {
      for x in 0..12 {
        (r, g, b) = (x * x * 37 % 256, (50 + 9 * x) * y % 256, 200 - 7 * x - 3 * y)
        expect picture.color_at(x, y) == TestColor { r, g, b, a: 255 }
      }
    }
  }
}
