// Holds hundreds of thousands of excesses, at under 30 bytes each, and gives them back largest
// first. Each core writes and sorts batches of its own. They're only merged as they're read, a
// page at a time, so that can be done on all cores too.
import leb128
import sorted/numbers
import ./festival { Limit }
import ./hours { Hours, Minute }

pub type Percent = Int where 0 <= it <= 100

// `percent` is the stage's part of the energy, to the nearest whole number.
pub data Contributor { stage: Size, percent: Percent }

// One building is over one limit during `hours`. The rest describes the loudest of those times.
pub data Excess {
  building: u32 = 0,
  limit: Size = 0,
  hours: List<Hours> = [],
  loudest_at: Minute = 0,
  level: F64 = 0.0,
  contributors: List<Contributor> = [],
}

// An excess that's still packed. `over` is how many decibels it's above its limit.
pub type Entry { pub readonly over: F64, pub readonly building: u32, limit: Size, record: [u8] }

// A record has these bytes: level (8), building (4), limit, loudest minute (2), number of spans,
// each span (4), and then to its end, each contributor's stage and percent (1). The numbers with no
// size are varints.
inline fn pack(excess: Excess, edit out: List<u8>) {
  out.put_le64(excess.level.bits())
  out.put_le32(excess.building)
  leb128.put(edit out, u64(excess.limit))
  out.put_le16(u16(excess.loudest_at))
  leb128.put(edit out, u64(excess.hours.size))
  for span in excess.hours { out.put_le32(u32(span.from | (span.to << 16))) }
  for contributor in excess.contributors {
    leb128.put(edit out, u64(contributor.stage))
    out.push(u8(contributor.percent))
  }
}

inline fn varint(bytes: [u8], edit at: Int) -> Size {
  Size(leb128.read(bytes, edit at) else panic("a record holds what was packed"))
}

inline fn Entry.new(record: [u8], limit_levels: [F64]) -> Entry {
  from record

  var at = 12
  limit = varint(record, edit at)
  over = F64.from_bits(record.load_le64(0)) - limit_levels[limit]
  Entry { over, building: record.load_le32(8), limit, record }
}

// This overwrites `excess`, to reuse its lists.
pub inline fn Entry.unpack(self, edit excess: Excess) {
  var at = 12
  excess.level = F64.from_bits(@record.load_le64(0))
  excess.building = @building
  excess.limit = varint(@record, edit at)
  excess.loudest_at = @record.load_le16(at)
  at += 2

  excess.hours.clear()
  for _ in 0..varint(@record, edit at) {
    excess.hours.push(Hours { from: @record.load_le16(at), to: @record.load_le16(at + 2) })
    at += 4
  }

  excess.contributors.clear()
  while at < @record.size {
    stage = varint(@record, edit at)
    excess.contributors.push(Contributor { stage, percent: @record[at] })
    at += 1
  }
}

// Equal excesses are in the order of their buildings, and then of their limits.
fn largest_first(entries: [Entry]) -> List<Entry> {
  // The bits of positive floats are in their order. The low ones make way for the entry's position.
  low_bits = (u64(1) << u64(entries.size).bit_width()) - 1
  var keys = List.filled_by(entries.size, at => (~entries[at].over.bits() & ~low_bits) | u64(at))
  numbers.sort_u64s(edit keys)

  var sorted = keys.map(key => entries[Int(key & low_bits)]), start = 0
  for end in 1..=keys.size {
    if end < keys.size and keys[end] ^ keys[start] <= low_bits { continue }
    if end - start > 1 {
      sorted[start..end].sort_by(entry => (-entry.over, entry.building, entry.limit))
    }

    start = end
  }

  sorted
}

// The most of each thing in some excesses, which decides how wide their table is.
pub data Extent { spans: Size = 0, level: F64 = 0.0, over: F64 = 0.0, is_exceeded: List<Bool> }

// A batch that's still being written.
pub type Draft {
  limit_levels: List<F64>,
  extent: Extent,
  bytes: List<u8> = [],
  ends: List<Size> = [0],
}

fn levels_of(limits: [Limit]) -> List<F64> { limits.map(limit => F64(limit.level.units) / 100.0) }

pub fn Draft.new(limits: [Limit]) -> Draft {
  Draft { limit_levels: levels_of(limits), extent: Extent { is_exceeded: limits.map(_ => false) } }
}

pub fn Draft.add(edit self, excess: Excess) {
  require excess.level > @limit_levels[excess.limit]

  pack(excess, edit @bytes)
  @ends.push(@bytes.size)
  @extent.spans = max(@extent.spans, excess.hours.size)
  if excess.level > @extent.level { @extent.level = excess.level }
  @extent.is_exceeded[excess.limit] = true
}

// Records in order, each after its size. A mark says where every 16th is.
pub type Batch { bytes: List<u8>, marks: List<Mark>, extent: Extent }

data Mark { over: F64, at: Size }

const records_per_mark = 16

pub fn Draft.finish(self) -> Batch {
  entries =
    List.filled_by(@ends.size - 1, at => Entry(@bytes[@ends[at]..@ends[at + 1]], @limit_levels))
  var batch = Batch { bytes: [], marks: [], extent: @extent }
  batch.bytes.reserve_exact(@bytes.size + entries.size)
  batch.marks.reserve_exact(entries.size.ceil_div(records_per_mark))
  for rank, entry in largest_first(entries) {
    if rank == 0 { batch.extent.over = entry.over }
    if rank % records_per_mark == 0 {
      batch.marks.push(Mark { over: entry.over, at: batch.bytes.size })
    }

    leb128.put(edit batch.bytes, u64(entry.record.size))
    batch.bytes.extend(entry.record)
  }

  batch
}

// Page n has the excesses that are over by at most `tops[n]`, and by more than `tops[n + 1]`.
pub type Ledger {
  pub readonly extent: Extent,
  limit_levels: List<F64>,
  batches: List<Batch>,
  tops: List<F64>,
}

pub fn Ledger.new(limits: [Limit], take batches: List<Batch>, page_size: Size = 2048) -> Ledger {
  var extent = Extent { is_exceeded: limits.map(_ => false) }, samples = List<F64>()
  for batch in batches {
    extent.spans = max(extent.spans, batch.extent.spans)
    extent.level = max(extent.level, batch.extent.level)
    extent.over = max(extent.over, batch.extent.over)
    for limit, is_exceeded in batch.extent.is_exceeded { extent.is_exceeded[limit] |= is_exceeded }
    for mark in batch.marks { samples.push(-mark.over) }
  }

  numbers.sort_floats(edit samples)
  var tops = samples.chunks(page_size.ceil_div(records_per_mark)).map(page => -page[0])
  tops.push(0.0)
  Ledger { extent, limit_levels: levels_of(limits), batches, tops }
}

pub fn Ledger.page_count(self) -> Size { @tops.size - 1 }
pub fn Ledger.is_empty(self) -> Bool { @page_count() == 0 }

pub fn Ledger.page(self, page: Size) -> List<Entry> {
  (top, bottom) = (@tops[page], @tops[page + 1])
  var entries = List<Entry>()
  for batch in @batches {
    marks_above = batch.marks.partition_point(mark => mark.over > top)
    var at: Int = if marks_above == 0 { 0 } else { batch.marks[marks_above - 1].at }
    while at < batch.bytes.size {
      size = varint(batch.bytes, edit at)
      entry = Entry(batch.bytes[at..at + size], @limit_levels)
      if entry.over <= bottom { break }
      if entry.over <= top { entries.push(entry) }
      at += size
    }
  }

  largest_first(entries)
}
