// Packs an excess into a record of a few bytes, and reads it back.
part of ledger

// A record has the level, the building, the limit, the loudest minute, the number of spans, each
// span, and then to its end, each contributor.
spec fn packed(excess: Excess) -> List<u8> {
  opaque

  excess.level.bits().le_bytes()[..]
    + excess.building.le_bytes()[..]
    + leb128.encoding(excess.limit)
    + two_bytes(excess.loudest_at)
    + leb128.encoding(excess.hours.size)
    + packed_spans(excess.hours)
    + packed_contributors(excess.contributors)
}

spec fn two_bytes(time: ClockTime) -> List<u8> { [u8(time % 256), u8(time / 256)] }

spec fn packed_spans(spans: [Hours]) -> List<u8> {
  spans.flat_map(span => two_bytes(span.from) + two_bytes(span.to))
}

spec fn packed_contributors(contributors: [Contributor]) -> List<u8> {
  contributors.flat_map(each => leb128.encoding(each.period) + [u8(each.percent)])
}

inline fn pack(excess: Excess, edit out: List<u8>) {
  claim out == old out + packed(excess)

  out.put_le64(excess.level.bits())
  out.put_le32(excess.building)
  leb128.put(edit out, u64(excess.limit))
  put_time(edit out, excess.loudest_at)
  leb128.put(edit out, u64(excess.hours.size))
  pack_spans(excess.hours, edit out)
  pack_contributors(excess.contributors, edit out)
}

inline fn put_time(edit out: List<u8>, time: ClockTime) {
  claim out == old out + two_bytes(time)

  out.put_le16(u16(time))
}

inline fn pack_spans(spans: [Hours], edit out: List<u8>) {
  claim out == old out + packed_spans(spans)

  for span in spans {
    put_time(edit out, span.from)
    put_time(edit out, span.to)
  }
}

inline fn pack_contributors(contributors: [Contributor], edit out: List<u8>) {
  claim out == old out + packed_contributors(contributors)

  for contributor in contributors {
    leb128.put(edit out, u64(contributor.period))
    out.push(u8(contributor.percent))
  }
}

// Each of these reads `expected` from the start of `bytes[at..]`, and leaves `rest`.
inline fn read_size(
  bytes: [u8],
  edit at: Size,
  expected: ProofOnly<Size>,
  rest: ProofOnly<List<u8>>,
) -> Size {
  proved require at <= bytes.size and bytes[at..] == leb128.encoding(expected) + rest
  claim result == expected and at <= bytes.size and bytes[at..] == rest

  var next: Int = at
  size = leb128.read(bytes, edit next) else panic("a record holds what was packed")
  at = next
  Size(size)
}

inline fn read_time(
  bytes: [u8],
  edit at: Size,
  expected: ProofOnly<ClockTime>,
  rest: ProofOnly<List<u8>>,
) -> ClockTime {
  proved require at <= bytes.size and bytes[at..] == two_bytes(expected) + rest
  claim result == expected and at <= bytes.size and bytes[at..] == rest

  at += 2
  bytes.load_le16(at - 2)
}

// How many decibels an excess is above its limit.
pub spec fn Excess.over(self, limit_levels: [F64]) -> F64 {
  @level - (limit_levels.get(@limit) else 0.0)
}

// An excess that's still packed.
pub type Entry {
  pub readonly over: F64,
  pub readonly building: u32,
  pub readonly excess: ProofOnly<Excess>,
  limit: Size,
  record: [u8],
}
  claim @record == packed(@excess) and @building == @excess.building

const limit_offset = 12

spec fn after_limit(excess: Excess) -> List<u8> {
  two_bytes(excess.loudest_at) + after_loudest(excess)
}

spec fn after_loudest(excess: Excess) -> List<u8> {
  leb128.encoding(excess.hours.size) + after_count(excess)
}

spec fn after_count(excess: Excess) -> List<u8> {
  packed_spans(excess.hours) + packed_contributors(excess.contributors)
}

proof fn record_starts(record: [u8], excess: Excess) {
  require record == packed(excess)
  claim record.size > limit_offset
  claim record.load_le64(0) == excess.level.bits() and record.load_le32(8) == excess.building
  claim record[limit_offset..] == leb128.encoding(excess.limit) + after_limit(excess)
}

inline fn Entry.new(record: [u8], limit_levels: [F64], excess: ProofOnly<Excess>) -> Entry {
  from record
  proved require record == packed(excess)
  claim identical(result.excess, excess) and identical(result.over, excess.over(limit_levels))

  var at: Size = limit_offset
  limit = read_size(record, edit at, proof_only(excess.limit), proof_only(after_limit(excess)))
  over = F64.from_bits(record.load_le64(0)) - limit_levels[limit]
  Entry { over, building: record.load_le32(8), excess, limit, record }
}

// This overwrites `excess`, to reuse its lists.
pub inline fn Entry.unpack(self, edit excess: Excess) {
  claim identical(excess, @excess)

  proof record_starts(@record, @excess)
  var at: Size = limit_offset
  excess.level = F64.from_bits(@record.load_le64(0))
  excess.building = @building
  excess.limit =
    read_size(@record, edit at, proof_only(@excess.limit), proof_only(after_limit(@excess)))
  excess.loudest_at =
    read_time(@record, edit at, proof_only(@excess.loudest_at), proof_only(after_loudest(@excess)))
  count =
    read_size(@record, edit at, proof_only(@excess.hours.size), proof_only(after_count(@excess)))
  unpack_spans(
    @record[at..],
    count,
    edit excess.hours,
    proof_only(@excess.hours),
    proof_only(packed_contributors(@excess.contributors)),
  )
  unpack_contributors(
    @record[at + 4 * count..],
    edit excess.contributors,
    proof_only(@excess.contributors),
  )
}

inline fn unpack_spans(
  bytes: [u8],
  count: Size,
  edit spans: List<Hours>,
  expected: ProofOnly<List<Hours>>,
  rest: ProofOnly<List<u8>>,
) {
  proved require count == expected.size and bytes == packed_spans(expected) + rest
  claim spans == expected and 4 * count <= bytes.size and bytes[4 * count..] == rest

  var at: Size = 0
  spans.clear()
  for done in 0..count {
    invariant spans == expected[..done] and at == 4 * done
    invariant at <= bytes.size and bytes[at..] == packed_spans(expected[done..]) + rest

    spec later = packed_spans(expected[done + 1..]) + rest
    from = read_time(
      bytes,
      edit at,
      proof_only(expected[done].from),
      proof_only(two_bytes(expected[done].to) + later),
    )
    to = read_time(bytes, edit at, proof_only(expected[done].to), proof_only(later))
    spans.push(Hours { from, to })
  }
}

inline fn unpack_contributors(
  bytes: [u8],
  edit contributors: List<Contributor>,
  expected: ProofOnly<List<Contributor>>,
) {
  proved require bytes == packed_contributors(expected)
  claim contributors == expected

  var at: Size = 0
  contributors.clear()
  while at < bytes.size {
    invariant contributors.size <= expected.size and contributors == expected[..contributors.size]
    invariant at <= bytes.size and bytes[at..] == packed_contributors(expected[contributors.size..])

    spec done = contributors.size
    spec later = packed_contributors(expected[done + 1..])
    period = read_size(
      bytes,
      edit at,
      proof_only(expected[done].period),
      proof_only([u8(expected[done].percent)] + later),
    )
    contributors.push(Contributor { period, percent: bytes[at] })
    at += 1
  }
}

// Equal excesses are in the order of their buildings, and then of their limits.
fn largest_first(entries: [Entry]) -> List<Entry> {
  claim is_permutation(result, entries)

  // The bits of positive floats are in their order. The low ones make way for the entry's position.
  low_bits = (u64(1) << u64(entries.size).bit_width()) - 1
  var keys = List.filled_by(entries.size, at => key_of(entries[at].over, u64(at), low_bits))
  spec unsorted = keys
  prove every at, key in unsorted { key & low_bits == at }
  numbers.sort_u64s(edit keys)

  var sorted = keys.map(key => entries[Int(key & low_bits)]), start = 0
  proof positions_permute(entries, unsorted, sorted, keys, low_bits)
  for end in 1..=keys.size {
    invariant is_permutation(sorted, entries)

    if end < keys.size and keys[end] ^ keys[start] <= low_bits { continue }
    if end - start > 1 {
      sorted[start..end].sort_by(entry => (-entry.over, entry.building, entry.limit))
    }

    start = end
  }

  sorted
}

inline fn key_of(over: F64, at: u64, low_bits: u64) -> u64 {
  claim if at <= low_bits and low_bits & (low_bits +% 1) == 0 { result & low_bits == at }

  (~over.bits() & ~low_bits) | at
}

proof fn positions_permute(
  entries: [Entry],
  unsorted: [u64],
  sorted: [Entry],
  keys: [u64],
  low_bits: u64,
) {
  require unsorted.size == entries.size, every at, key in unsorted { key & low_bits == at }
  require is_permutation(keys, unsorted), sorted.size == keys.size
  require every at, key in keys {
    key & low_bits < entries.size and identical(sorted[at], entries[Int(key & low_bits)])
  }

  claim is_permutation(sorted, entries)

  if entries.size > 0 {
    prove identical(keys.map(key => entries[min(Int(key & low_bits), entries.size - 1)]), sorted)
  }
}
