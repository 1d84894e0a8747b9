// Reads a city's buildings.csv on all cores. This refuses nothing: it gives up at any mistake, and
// leaves that for `parse_buildings` to describe.
part of input

// This doesn't check that the names differ, or that the kinds have limits.
fn parse_pieces(text: Str, size: Size) -> Buildings? {
  (header, some(rows)) = text.cut('\n') else return none
  columns = try columns_of("{header}\n")

  // This is more than the names need, but the part that's never written takes no memory.
  var room = Buildings()
  room.reserve(quick_csv.count_lines(rows), rows.size)
  cores.fold(
    quick_csv.whole_lines(rows, size),
    :in_order,
    room,
    piece => parse_ordinary_rows(piece, columns)
      else parse_buildings("{header}\n{piece}", Kind.all),
    (edit all, take part) => all.extend(part),
  ) catch _ {
    return none
  }
}

type Column = building | kind | east | north | other

fn columns_of(header: Str) -> List<Column>? {
  {
    // With no rows, this only checks the header. If a column were missing or there twice,
    // `parse_ordinary_rows` wouldn't notice.
    _ = parse_buildings(header, [])
    csv.rows(header, ',')[0].map(name => Column.from_name(column_name(name)) else :other)
  } catch _ {
    none
  }
}

fn parse_ordinary_rows(rows: [u8], columns: [Column]) -> Buildings? {
  require columns.size > 0

  // No line is passed over, and none is read twice.
  claim if result is some(found) { found.count() == lines_in(rows) }

  var buildings = Buildings(), cursor = Cursor(rows)
  buildings.reserve(quick_csv.count_lines(rows), rows.size)
  while not cursor.is_done() {
    invariant cursor.bytes == rows and cursor.has_read_lines(buildings.count())

    var name = rows[..0], kind = Kind.home, position = Position { east: 0.0, north: 0.0 }
    for at, column in columns {
      invariant if at < columns.size {
        cursor.is_in_line(buildings.count())
      } else {
        cursor.has_read_lines(buildings.count() + 1)
      }

      cell = try cursor.cell(at == columns.size - 1)
      match column {
        :building => name = cell
        :kind => kind = try kind_named(cell)
        :east => position.east = try Coordinate.of(try quick_csv.number(cell))
        :north => position.north = try Coordinate.of(try quick_csv.number(cell))
        :other => {}
      }
    }

    if not is_ordinary_name(name) { return none }
    buildings.push(name, kind, position)
  }

  buildings
}

// Whether it has no spaces to trim, and isn't blank, which a wider space such as U+00A0 is too.
inline fn is_ordinary_name(name: [u8]) -> Bool {
  if name.is_empty() or name[0] <= ' ' or name[name.size - 1] <= ' ' { return false }
  name[0] < 0x80 or name.utf8()?.is_blank() == false
}

inline fn kind_named(name: [u8]) -> Kind? { Kind.all.first_where(kind => kind.name.bytes == name) }
