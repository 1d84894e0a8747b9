// Names as a table shows them: with whatever could break the table replaced, and with their widths.
import parallel
import unicode
import ./names { Names }

// A cell with more characters than this doesn't count toward its column's width, and isn't padded.
pub const max_aligned_chars = 40

// Most names are printable ASCII, which is shown as it is, a column for each byte. `shown` is only
// made if some aren't.
pub type Labels { names: read Names, shown: Names?, widths: List<Size?> }

pub fn Labels.new(names: Names) -> Labels {
  if is_printable_ascii(names.bytes) { return Labels { names, shown: none, widths: [] } }

  names_per_part = 1024
  var widths = List.filled<Size?>(names.count(), none)
  var parts = List.filled(names.count().ceil_div(names_per_part), Names())
  parallel.each_index(parts.size, part => {
    parts[part] = show(names, part * names_per_part, edit widths.chunk_up_to(part, names_per_part))
  })

  var shown = Names()
  shown.reserve(names.count(), names.bytes.size)
  for part in parts { shown.extend(part) }
  Labels { names, shown, widths }
}

// Shows a name for each of `widths`, from number `first` on.
fn show(names: Names, first: Size, edit widths: [Size?]) -> Names {
  var shown = Names()
  for at, edit width in widths {
    name = names.at(first + at)
    if is_printable_ascii(name) {
      shown.push(name)
      width = ascii_width(name)
    } else {
      table = unicode.format_table([[name.utf8_lossy(), "|"]], [])
      cell = table.strip_suffix("  |\n") else panic("a table has two spaces between columns")
      shown.push(cell)
      width = if cell.char_count() > max_aligned_chars { none } else { unicode.display_width(cell) }
    }
  }

  shown
}

inline fn ascii_width(name: [u8]) -> Size? {
  if name.size > max_aligned_chars { none } else { name.size }
}

simd fn is_printable_ascii(bytes: [u8]) -> Bool {
  var highest: u8 = 0
  for byte in bytes { highest = max(highest, byte -% ' ') }
  highest <= '~' - ' '
}

pub inline fn Labels.text(self, index: Size) -> [u8] {
  if @shown is some(shown) { shown.at(index) } else { @names.at(index) }
}

// This is none if the name is too long to line up.
pub inline fn Labels.width(self, index: Size) -> Size? {
  if @shown is none { ascii_width(@names.at(index)) } else { @widths[index] }
}

// How many spaces a name needs after it, in a column of this width.
pub inline fn Labels.padding(self, index: Size, column_width: Size) -> Size {
  if @width(index) is some(width) { column_width - width } else { 0 }
}

// Starts to fetch what `text` and `width` will need.
pub inline fn Labels.prefetch_place(self, index: Size) {
  @widths.prefetch(index)
  if @shown is some(shown) { shown.prefetch_place(index) } else { @names.prefetch_place(index) }
}
