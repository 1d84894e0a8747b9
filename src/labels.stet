// Names as a table shows them: with whatever could break the table replaced, and with their widths.
import parallel
import unicode
import ./names { Names }

// Most names are printable ASCII, which is shown as it is, a column for each byte. `shown` is only
// made if some aren't.
pub type Labels { names: read Names, shown: Names?, widths: List<Size> }

pub fn Labels.new(names: Names) -> Labels {
  if is_printable_ascii(names.bytes) { return Labels { names, shown: none, widths: [] } }

  names_per_part = 1024
  var widths = List.filled(names.count(), Size(0))
  var parts = List.filled(names.count().ceil_div(names_per_part), Names())
  parallel.each_index(parts.size, part => {
    parts[part] = show(names, part * names_per_part, edit widths.chunk_up_to(part, names_per_part))
  })

  var shown = Names()
  shown.reserve(names.count(), names.bytes.size)
  for part in parts { shown.extend(part) }
  Labels { names, shown, widths }
}

// Shows a name for each of `widths`, from number `first` on.
fn show(names: Names, first: Size, edit widths: [Size]) -> Names {
  var shown = Names()
  for at, edit width in widths {
    name = names.at(first + at)
    if is_printable_ascii(name) {
      shown.push(name)
      width = name.size
    } else {
      table = unicode.format_table([[name.utf8_lossy(), "|"]], [])
      cell = table.strip_suffix("  |\n") else panic("a table has two spaces between columns")
      shown.push(cell)
      width = unicode.display_width(cell)
    }
  }

  shown
}

simd fn is_printable_ascii(bytes: [u8]) -> Bool {
  var highest: u8 = 0
  for byte in bytes { highest = max(highest, byte -% ' ') }
  highest <= '~' - ' '
}

pub inline fn Labels.text(self, index: Size) -> [u8] {
  if @shown is some(shown) { shown.at(index) } else { @names.at(index) }
}

pub inline fn Labels.width(self, index: Size) -> Size {
  if @shown is none { @names.at(index).size } else { @widths[index] }
}

// Starts to fetch what `text` and `width` will need.
pub inline fn Labels.prefetch_place(self, index: Size) {
  @widths.prefetch(index)
  if @shown is some(shown) { shown.prefetch_place(index) } else { @names.prefetch_place(index) }
}
