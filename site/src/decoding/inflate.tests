// Just enough of DEFLATE (RFC 1951) for tests to look inside a PNG. It panics on bad data.
type Bits { bytes: [u8], at: Int = 0 }

fn Bits.next(edit self) -> Int {
  bit = (Int(@bytes[@at >> 3]) >> (@at & 7)) & 1
  @at += 1
  bit
}

fn Bits.number(edit self, size: Int) -> Int {
  var number = 0
  for i in 0..size { number |= @next() << i }
  number
}

// A Huffman code, as how many symbols have each length, and the symbols from shortest to longest.
data Code { counts: List<Int>, symbols: List<Int> }

fn code_of(lengths: [Int]) -> Code {
  symbols = List.filled_by(lengths.size, i => Int(i)).filter(symbol => lengths[symbol] > 0)
  Code {
    counts: List.filled_by(16, length => lengths.count(it => it == length)),
    symbols: symbols.sorted_by(symbol => lengths[symbol]),
  }
}

fn Bits.symbol(edit self, code: Code) -> Int {
  var offset = 0, shorter = 0
  for length in 1..16 {
    offset = 2 * offset + @next()
    count = code.counts[length]
    if offset < count { return code.symbols[shorter + offset] }
    offset -= count
    shorter += count
  }

  panic("no symbol has this code")
}

fn Bits.codes(edit self) -> (Code, Code) {
  literals = 257 + @number(5)
  distances = 1 + @number(5)
  order = [16, 17, 18, 0, 8, 7, 9, 6, 10, 5, 11, 4, 12, 3, 13, 2, 14, 1, 15]
  var short = List.filled(19, 0)
  for i in 0..4 + @number(4) { short[order[i]] = @number(3) }
  code = code_of(short)
  var lengths = List<Int>()
  while lengths.size < literals + distances {
    match @symbol(code) {
      16 => lengths.grow_by(3 + @number(2), copy lengths[lengths.size - 1])
      17 => lengths.grow_by(3 + @number(3), 0)
      18 => lengths.grow_by(11 + @number(7), 0)
      length => lengths.push(length)
    }
  }

  (code_of(lengths[..literals]), code_of(lengths[literals..]))
}

fn fixed_codes() -> (Code, Code) {
  lengths = List.filled(144, 8) + List.filled(112, 9) + List.filled(24, 7) + List.filled(8, 8)
  (code_of(lengths), code_of(List.filled(30, 5)))
}

// Lengths and distances come in groups of `group` symbols, and each group has one more extra bit.
fn Bits.amount(edit self, symbol: Int, group: Int) -> Int {
  if symbol < 2 * group { return symbol }
  extra = symbol / group - 1
  ((group + symbol % group) << extra) + @number(extra)
}

fn Bits.block(edit self, codes: (Code, Code), edit out: List<u8>) {
  loop {
    symbol = @symbol(codes.0)
    if symbol == 256 { return }
    if symbol < 256 {
      out.push(u8(symbol))
      continue
    }

    length = if symbol == 285 { 258 } else { 3 + @amount(symbol - 257, 4) }
    distance = 1 + @amount(@symbol(codes.1), 2)
    for _ in 0..length { out.push(out[out.size - distance]) }
  }
}

fn Bits.stored(edit self, edit out: List<u8>) {
  @at = @at.round_up(8)
  size = @number(32) & 0xffff
  for _ in 0..size { out.push(u8(@number(8))) }
}

pub fn inflate(bytes: [u8]) -> List<u8> {
  var bits = Bits { bytes }, out = List<u8>()
  loop {
    is_last = bits.next() == 1
    match bits.number(2) {
      0 => bits.stored(edit out)
      1 => bits.block(fixed_codes(), edit out)
      else => bits.block(bits.codes(), edit out)
    }

    if is_last { return out }
  }
}

expect inflate([0x4b, 0x4c, 0x4a, 0x4e, 0x84, 0x21, 0x00]) == "abcabcabcabc".bytes
expect inflate([1, 2, 0, 0xfd, 0xff, 'h', 'i']) == "hi".bytes
