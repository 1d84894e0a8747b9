// The cells for a city's worth of names, each worked out once, however many rows it's in.
import parallel
import ./columns { Cell, Width, ascii_width, is_printable_ascii }
import ./names { Names }

// Most names are printable ASCII, which is shown as it is, a column for each byte. `shown` is only
// made if some aren't.
pub type Labels { names: read Names, shown: Names?, widths: List<Width> }

pub fn Labels.new(names: Names) -> Labels {
  if is_printable_ascii(names.bytes) { return Labels { names, shown: none, widths: [] } }

  names_per_part = 1024
  var widths = List.filled<Width>(names.count(), none)
  var parts = List.filled(names.count().ceil_div(names_per_part), Names())
  parallel.each_index(parts.size, part => {
    parts[part] = show(names, part * names_per_part, edit widths.chunk_up_to(part, names_per_part))
  })

  var shown = Names()
  shown.reserve(names.count(), names.bytes.size)
  for part in parts { shown.extend(part) }
  Labels { names, shown, widths }
}

// Shows a name for each of `widths`, from number `first` on.
fn show(names: Names, first: Size, edit widths: [Width]) -> Names {
  var shown = Names()
  for at, edit width in widths {
    name = names.at(first + at)
    if is_printable_ascii(name) {
      shown.push(name)
      width = ascii_width(name.size)
    } else {
      cell = Cell(name.utf8_lossy())
      shown.push(cell.text)
      width = cell.width
    }
  }

  shown
}

pub inline fn Labels.text(self, index: Size) -> [u8] {
  if @shown is some(shown) { shown.at(index) } else { @names.at(index) }
}

pub inline fn Labels.width(self, index: Size) -> Width {
  if @shown is none { ascii_width(@names.at(index).size) } else { @widths[index] }
}

// Starts to fetch what `text` and `width` will need.
pub inline fn Labels.prefetch_place(self, index: Size) {
  @widths.prefetch(index)
  if @shown is some(shown) { shown.prefetch_place(index) } else { @names.prefetch_place(index) }
}
