// Reads the cells of ordinary CSV rows quickly. It gives up at anything else, such as a blank row,
// a doubled quote or a number with an exponent, and leaves that to the csv package.

const special = ascii_set(",\"\r\n")
const special_in_quotes = ascii_set("\"\r\n")

spec fn endings_in(bytes: [u8]) -> Int { bytes.count_of('\n') }
spec fn ends_mid_line(bytes: [u8]) -> Bool { bytes.size > 0 and bytes[bytes.size - 1] != '\n' }

// The last line needs no ending.
pub spec fn lines_in(bytes: [u8]) -> Int { endings_in(bytes) + Int(ends_mid_line(bytes)) }

pub type Cursor { pub readonly bytes: [u8], at: Size = 0 }
  claim @at <= @bytes.size

// Whether it's in a line that has this many before it.
pub spec fn Cursor.is_in_line(self, line: Int) -> Bool {
  endings_in(@bytes[..@at]) == line and (@at < @bytes.size or ends_mid_line(@bytes))
}

pub spec fn Cursor.has_read_lines(self, count: Int) -> Bool {
  if @at == @bytes.size { lines_in(@bytes) == count } else { endings_in(@bytes[..@at]) == count }
}

pub fn Cursor.new(bytes: [u8]) -> Cursor { Cursor { bytes } }
pub inline fn Cursor.is_done(self) -> Bool { @at >= @bytes.size }

// Reads a cell, and the comma or the line ending after it.
pub inline fn Cursor.cell(edit self, is_last: Bool) -> [u8]? {
  claim @bytes == old @bytes
  claim every line: Size {
    if result is not none and (old self).is_in_line(line) {
      if is_last { @has_read_lines(line + 1) } else { @is_in_line(line) }
    }
  }

  is_quoted = @skip('"')
  rest = @bytes[@at..]
  size = if is_quoted {
    rest.find_in_or_end(special_in_quotes)
  } else {
    rest.find_in_or_end(special)
  }

  @at += size
  if is_quoted and not @skip('"') { return none }

  has_ending = if is_last {
    @is_done() or @skip('\n') or (@skip('\r') and @skip('\n'))
  } else {
    @skip(',')
  }

  if has_ending { rest[..size] } else { none }
}

inline fn Cursor.skip(edit self, byte: u8) -> Bool {
  if @bytes.get(@at) != byte { return false }
  @at += 1
  true
}

// An F64 holds any whole number of this many digits, so dividing one by a power of ten rounds once.
const max_digits = 15
const powers_of_ten = List.filled_by(max_digits + 1, exponent => F64(Int(10).pow(exponent)))

// Reads a number such as 12 or -0.5.
pub inline fn number(cell: [u8]) -> F64? {
  is_negative = cell.first() == '-'
  digits = if is_negative { cell[1..] } else { cell }
  if digits.is_empty() { return none }

  var whole = 0, point = digits.size - 1
  for at, byte in digits {
    if byte.is_digit() {
      if at < max_digits { whole = 10 * whole + (byte - '0') }
    } else if byte == '.' and 0 < at < point and point == digits.size - 1 {
      point = at
    } else {
      return none
    }
  }

  if digits.size > max_digits { return cell.to_float() }
  size = F64(whole) / powers_of_ten[digits.size - 1 - point]
  if is_negative { -size } else { size }
}

// Divides text into pieces of about `size` bytes, each of which ends where a line does.
pub fn whole_lines(text: Str, size: Size) -> List<Str> {
  claim result.flat_map(piece => piece.bytes) == text.bytes
  claim every at in 0..result.size - 1 { not ends_mid_line(result[at]) }

  var pieces = List<Str>(), rest = text
  while not rest.is_empty() {
    invariant pieces.flat_map(piece => piece.bytes) + rest.bytes == text.bytes
    invariant every at, piece in pieces {
      not ends_mid_line(piece) or (at == pieces.size - 1 and rest.is_empty())
    }

    from = min(size, rest.size)
    end = min(from + rest.bytes[from..].find_or_end('\n') + 1, rest.size)
    pieces.push(rest.slice(0, end) else panic("a line ends between characters"))
    rest = rest.slice(end, rest.size) else panic("a line ends between characters")
  }

  pieces
}

// The last line counts even if it's empty.
pub simd fn count_lines(bytes: [u8]) -> Size { bytes.count(byte => byte == '\n') + 1 }
