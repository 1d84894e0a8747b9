// Writes a table of excesses, a page at a time. It's lined up as columns.stet says.
import ./columns { ascii_width, gap, padding, room_for }
import ./excess { Findings }
import ./festival { Decibels, Festival }
import ./hours { Hours, clock_text, minutes_per_day }
import ./labels { Labels }
import ./ledger { Excess }

const clock_width = "00:00".size
const span_width = "00:00-00:00,".size

// The size of a cell that lists this many spans of hours. The last has no comma.
inline fn hours_size(spans: Size) -> Size { spans * span_width - 1 }

const clock_texts = List.filled_by(minutes_per_day + 1, time => five_bytes(clock_text(time)))

fn five_bytes(text: [u8]) -> [u8; 5] { [text[0], text[1], text[2], text[3], text[4]] }

// Each is at most 8 bytes, such as " 58%, ".
data Short { bytes: u64, size: Size }

const percent_texts = List.filled_by(101, percent => {
  text = " {percent}%, "
  Short { bytes: text.bytes.load_le64_padded(), size: text.size }
})

// Where each cell starts, or ends if it's a number, counted from the end of the building's name.
data Offsets { hours: Size, loudest: Size, level_end: Size, over_end: Size }

pub type ExcessTable {
  pub readonly heading: Text,
  findings: read Findings,
  buildings: read Labels,
  acts: read Labels,
  name_width: Size,
  offsets: Offsets,
  blanks: List<Text>,  // For each limit, the cells after the name, with only its kind and level.
}

pub fn ExcessTable.new(
  festival: Festival,
  findings: Findings,
  buildings: Labels,
  acts: Labels,
) -> ExcessTable {
  var name_width = "Building".size, kind_width = "Kind".size, limit_width = "Limit".size
  for building, is_listed in findings.is_listed {
    name_width = max(name_width, room_for(buildings.width(building)) * Int(is_listed))
  }

  extent = findings.ledger.extent
  for index, limit in festival.limits {
    if not extent.is_exceeded[index] { continue }
    kind_width = max(kind_width, limit.kind.name.size)
    limit_width = max(limit_width, level_text(limit.level).size)
  }

  var hours_width = "Hours over".size
  for spans, is_there in extent.has_span_count {
    if is_there {
      hours_width = max(hours_width, room_for(ascii_width(hours_size(spans))))
    }
  }

  level_width = max(extent.level.to_fixed(1).size, "Level".size)
  over_width = max(extent.over.to_fixed(1).size, "Over".size)

  hours = gap.size + kind_width + gap.size
  loudest = hours + hours_width + gap.size
  level_end = loudest + "Loudest".size + gap.size + level_width
  over_end = level_end + gap.size + limit_width + gap.size + over_width

  heading = [
    "Building".pad_end(name_width),
    "Kind".pad_end(kind_width),
    "Hours over".pad_end(hours_width),
    "Loudest",
    "Level".pad_start(level_width),
    "Limit".pad_start(limit_width),
    "Over".pad_start(over_width),
    "Main contributors\n",
  ].join(gap)

  blanks = festival.limits.map(limit => {
    start = "{gap}{limit.kind.name}".pad_end(level_end + gap.size)
    "{start}{level_text(limit.level).pad_start(limit_width)}".pad_end(over_end + gap.size)
  })

  offsets = Offsets { hours, loudest, level_end, over_end }
  ExcessTable { heading, findings, buildings, acts, name_width, offsets, blanks }
}

pub fn level_text(level: Decibels) -> Text { level.text().without_trailing_zeros() }

pub fn ExcessTable.page_count(self) -> Size { @findings.ledger.page_count() }

pub fn ExcessTable.page(self, page: Size) -> List<u8> {
  entries = @findings.ledger.page(page)

  var out = List<u8>(), excess = Excess {}
  out.reserve(entries.size * (@heading.size + 32))
  for at, entry in entries {
    // The names are all over memory, and it takes two fetches to reach one.
    if entries.get(at + 16) is some(later) { @buildings.prefetch_place(later.building) }
    if entries.get(at + 8) is some(soon) { @buildings.text(soon.building).prefetch(0) }

    entry.unpack(edit excess)
    out.extend(@buildings.text(entry.building))
    out.grow_by(padding(@buildings.width(entry.building), @name_width), ' ')

    (start, blank) = (out.size, @blanks[excess.limit].bytes)
    overhang = @offsets.overhang(excess.hours.size)
    if overhang == 0 {
      out.extend(blank)
    } else {
      out.extend(blank[..@offsets.hours])
      out.grow_by(overhang, ' ')
      out.extend(blank[@offsets.hours..])
    }

    @offsets.put_hours(edit out[start..], excess.hours)
    @offsets.put_numbers(edit out[start + overhang..], excess, entry.over)

    for contributor in excess.contributors {
      out.extend(@acts.text(contributor.period))
      percent = percent_texts[contributor.percent]
      out.put_le64(percent.bytes)
      out.truncate(out.size - 8 + percent.size)
    }

    out.truncate(out.size - ", ".size)
    out.push('\n')
  }

  out
}

// How far this many spans run past the end of their column.
inline fn Offsets.overhang(self, spans: Size) -> Size {
  max(@hours + hours_size(spans) + gap.size - @loudest, 0)
}

inline fn Offsets.put_hours(self, edit cells: [u8], spans: [Hours]) {
  for index, span in spans {
    at = @hours + index * span_width
    if index > 0 { cells[at - 1] = ',' }
    put_clock(edit cells, at, span.from)
    cells[at + clock_width] = '-'
    put_clock(edit cells, at + clock_width + 1, span.to)
  }
}

inline fn Offsets.put_numbers(self, edit cells: [u8], excess: Excess, over: F64) {
  put_clock(edit cells, @loudest, excess.loudest_at)
  put_tenths(edit cells, @level_end, tenths_in(excess.level))
  match tenths_in(over) {
    0 => cells[@over_end - 4..@over_end].copy_from("<0.1")
    tenths => put_tenths(edit cells, @over_end, tenths)
  }
}

inline fn put_clock(edit cells: [u8], at: Size, time: Size) {
  cells[at..at + clock_width].copy_from(clock_texts[time])
}

// Rounds as `to_fixed(1)` does. The product may itself round up to a tie, which `mul_add` shows.
inline fn tenths_in(decibels: F64) -> Size {
  nearest = (10.0 * decibels + 0.5).floor()
  tenths = nearest.to_int() else panic("a level is finite")
  tenths - Int(decibels.mul_add(10.0, 0.5 - nearest) < 0.0)
}

inline fn put_tenths(edit cells: [u8], end: Size, tenths: Size) {
  cells[end - 1] = '0' + u8(tenths % 10)
  cells[end - 2] = '.'
  var whole = tenths / 10, at = end - 3
  loop {
    cells[at] = '0' + u8(whole % 10)
    (whole, at) = (whole / 10, at - 1)
    if whole == 0 { break }
  }
}
