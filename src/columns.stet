// How all of the report's tables line up.
//
// A column is as wide as its widest cell, except that a long cell doesn't count, and isn't padded.
// So a long cell is printed whole, and moves along only the rest of its own row.
import unicode { Align }

// A cell is long if it has more code points than this, as it's printed.
const max_aligned_chars = 40

pub const gap = "  "

// How much of a terminal's line a cell fills. A long cell has no width.
pub type Width = Size?

inline fn is_long(chars: Int) -> Bool { chars > max_aligned_chars }

fn width_of(cell: Str) -> Width {
  if is_long(cell.char_count()) { none } else { unicode.display_width(cell) }
}

// The same, for a cell that has this many bytes of printable ASCII.
pub inline fn ascii_width(size: Size) -> Width {
  if is_long(size) { none } else { size }
}

// How wide a column has to be for a cell.
pub inline fn room_for(cell: Width) -> Size { cell else 0 }

// How many spaces a cell needs, to fill its column.
pub inline fn padding(cell: Width, column: Size) -> Size {
  if cell is some(width) { column - width } else { 0 }
}

pub simd fn is_printable_ascii(bytes: [u8]) -> Bool {
  var highest: u8 = 0
  for byte in bytes { highest = max(highest, byte -% ' ') }
  highest <= '~' - ' '
}

// A cell as it's printed, without whatever could break the table or command the terminal.
pub data Cell { text: Text, width: Width }

pub fn Cell.new(text: Str) -> Cell {
  if is_printable_ascii(text) { return Cell { text, width: ascii_width(text.size) } }

  // The unicode package makes text safe only as it formats a table, so it's given one of one cell.
  table = unicode.format_table([["{text}"]], [])
  safe = table.strip_suffix("\n") else panic("a table ends each of its lines")
  Cell { text: safe, width: width_of(safe) }
}

// Lays out a table whose last column has no alignment, since it's never padded. The tables of
// excesses are too large to be held like this, so excess_table.stet writes them a page at a time.
pub fn table_text(rows: [List<Text>], alignments: [Align]) -> Text {
  require rows.all(row => row.size == alignments.size + 1)

  var widths = alignments.map(_ => Size(0))
  for row in rows {
    for column, edit width in widths { width = max(width, room_for(Cell(row[column]).width)) }
  }

  var text = ""
  for row in rows {
    for column, alignment in alignments {
      cell = Cell(row[column])
      spaces = " ".repeat(padding(cell.width, widths[column]))
      if column > 0 { text.add(gap) }
      match alignment {
        :left => text.add("{cell.text}{spaces}")
        :right => text.add("{spaces}{cell.text}")
      }
    }

    // A name that's only invisible marks prints as nothing.
    last = Cell(row[alignments.size]).text
    text.add(if last.is_empty() { "\n" } else { "{gap}{last}\n" })
  }

  text
}
