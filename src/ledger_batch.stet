// The excesses that one core writes, and then sorts.
part of ledger

// A batch that's still being written.
pub type Draft {
  pub readonly excesses: ProofOnly<List<Excess>> = proof_only([]),
  limit_levels: List<F64>,
  extent: Extent,
  bytes: List<u8> = [],
  ends: List<Size> = [0],
}
  claim @ends.size == @excesses.size + 1 and @ends[@excesses.size] == @bytes.size
  claim every at, excess in @excesses {
    @ends[at] <= @ends[at + 1] <= @bytes.size and @bytes[@ends[at]..@ends[at + 1]] == packed(excess)
  }

fn levels_of(limits: [Limit]) -> List<F64> { limits.map(limit => F64(limit.level.units) / 100.0) }

pub fn Draft.new(limits: [Limit]) -> Draft {
  claim result.excesses.size == 0

  Draft { limit_levels: levels_of(limits), extent: Extent { is_exceeded: limits.map(_ => false) } }
}

pub fn Draft.add(edit self, excess: Excess) {
  require excess.level > @limit_levels[excess.limit]
  claim identical(@excesses, old @excesses + [excess])

  pack(excess, edit @bytes)
  @ends.push(@bytes.size)
  @excesses = proof_only(@excesses + [excess])
  @extent.add_span_count(excess.hours.size)
  if excess.level > @extent.level { @extent.level = excess.level }
  @extent.is_exceeded[excess.limit] = true
}

// Records in order, each after its size. A mark says where every 16th is.
pub type Batch {
  pub readonly excesses: ProofOnly<List<Excess>>,
  limit_levels: List<F64>,
  bytes: List<u8>,
  marks: List<Mark>,
  extent: Extent,
}
  claim @bytes == framed(@excesses)
  claim are_largest_first(@excesses, @limit_levels)
  claim are_marks_of(@marks, @excesses, @limit_levels)

data Mark { over: F64, at: Size }

const records_per_mark = 16

spec fn framed(excesses: [Excess]) -> List<u8> {
  excesses.flat_map(excess => leb128.encoding(packed(excess).size) + packed(excess))
}

spec fn are_largest_first(excesses: [Excess], limit_levels: [F64]) -> Bool {
  every later, excess in excesses {
    excess.over(limit_levels) > 0.0 and every earlier in 0..later {
      excesses[earlier].over(limit_levels) >= excess.over(limit_levels)
    }
  }
}

spec fn are_marks_of(marks: [Mark], excesses: [Excess], limit_levels: [F64]) -> Bool {
  marks.size == excesses.size.ceil_div(records_per_mark) and every number, mark in marks {
    rank = number * records_per_mark
    mark.at == framed(excesses[..rank]).size
      and identical(mark.over, excesses[rank].over(limit_levels))
  }
}

pub spec fn excesses_of(entries: [Entry]) -> List<Excess> { entries.map(entry => entry.excess) }

inline fn Draft.entry(self, at: Size) -> Entry {
  require at < @ends.size - 1
  claim identical(result.excess, @excesses[at])
  claim identical(result.over, result.excess.over(@limit_levels))

  Entry(@bytes[@ends[at]..@ends[at + 1]], @limit_levels, proof_only(@excesses[at]))
}

pub fn Draft.finish(self) -> Batch {
  claim is_permutation(result.excesses, @excesses)

  entries = List.filled_by(@ends.size - 1, at => @entry(at))
  sorted = largest_first(entries)
  prove identical(excesses_of(entries), @excesses)
  Batch(sorted, @limit_levels, @extent, @bytes.size + entries.size)
}

// It checks the order of `entries`, since a page would miss one that's out of place.
fn Batch.new(entries: [Entry], limit_levels: [F64], extent: Extent, byte_count: Size) -> Batch {
  proved require every entry in entries { identical(entry.over, entry.excess.over(limit_levels)) }
  claim identical(result.excesses, excesses_of(entries))

  spec excesses = excesses_of(entries)
  var bytes = List<u8>(), marks = List<Mark>(), least = F64.infinity()
  bytes.reserve_exact(byte_count)
  marks.reserve_exact(entries.size.ceil_div(records_per_mark))
  for rank, entry in entries {
    // The records so far are written, and are in order.
    invariant bytes == framed(excesses[..rank])
    invariant are_largest_first(excesses[..rank], limit_levels)
    invariant every earlier in 0..rank { excesses[earlier].over(limit_levels) >= least }

    if not (least >= entry.over > 0.0) { panic("the entries are largest first") }
    least = entry.over
    if rank % records_per_mark == 0 { marks.push(Mark { over: entry.over, at: bytes.size }) }
    leb128.put(edit bytes, u64(entry.record.size))
    bytes.extend(entry.record)
  }

  over = entries.first()?.over else 0.0
  Batch {
    excesses: proof_only(excesses),
    limit_levels,
    bytes,
    marks,
    extent: Extent { ..extent, over },
  }
}

// A page has the excesses that are over by at most `top`, and by more than `bottom`.
pub spec fn Batch.between(self, top: F64, bottom: F64) -> List<Excess> {
  @excesses.filter(excess => top >= excess.over(@limit_levels) > bottom)
}

inline fn Batch.add_between(self, top: F64, bottom: F64, edit entries: List<Entry>) {
  from self

  claim identical(excesses_of(entries), excesses_of(old entries) + @between(top, bottom))

  marks_above = @marks.partition_point(mark => mark.over > top)
  var at: Size = if marks_above == 0 { 0 } else { @marks[marks_above - 1].at }
  spec var rank: Size = max(marks_above - 1, 0) * records_per_mark
  while at < @bytes.size {
    invariant rank <= @excesses.size
      and at <= @bytes.size
      and @bytes[at..] == framed(@excesses[rank..])
    invariant identical(
      excesses_of(entries),
      excesses_of(old entries)
        + @excesses[..rank].filter(excess => top >= excess.over(@limit_levels) > bottom),
    )

    spec excess = @excesses[rank]
    prove identical(@excesses[rank..], [excess] + @excesses[rank + 1..])
    size = read_size(
      @bytes,
      edit at,
      proof_only(packed(excess).size),
      proof_only(packed(excess) + framed(@excesses[rank + 1..])),
    )
    entry = Entry(@bytes[at..at + size], @limit_levels, proof_only(excess))
    if not (entry.over > bottom) {
      prove every later in @excesses[rank..] { not (later.over(@limit_levels) > bottom) }
      return
    }

    if entry.over <= top { entries.push(entry) }
    at += size
    spec rank += 1
  }
}
