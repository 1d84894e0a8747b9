// Holds hundreds of thousands of excesses, at under 30 bytes each, and gives them back largest
// first. Each core writes and sorts batches of its own. They're only merged as they're read, a
// page at a time, so that can be done on all cores too.
part ledger_entry, ledger_batch, proofs/pages

import leb128
import sorted/numbers
import ./festival { Limit }
import ./hours { ClockTime, Hours, Minute }

pub type Percent = Int where 0 <= it <= 100

// `percent` is the period's part of the energy, to the nearest whole number.
pub data Contributor { period: Size, percent: Percent }

// One building is over one limit during `hours`. The rest describes the loudest of those times.
pub data Excess {
  building: u32 = 0,
  limit: Size = 0,
  hours: List<Hours> = [],
  loudest_at: Minute = 0,
  level: F64 = 0.0,
  contributors: List<Contributor> = [],
}

// What some excesses have among them: the highest level, the most that one is over, whether each
// limit is exceeded, and for each number of spans, whether any has that many in its hours.
pub data Extent {
  level: F64 = 0.0,
  over: F64 = 0.0,
  is_exceeded: List<Bool>,
  has_span_count: List<Bool> = [],
}

inline fn Extent.add_span_count(edit self, count: Size) {
  if count >= @has_span_count.size { @has_span_count.grow_to(count + 1, false) }
  @has_span_count[count] = true
}

// Page n has the excesses that are over by at most `tops[n]`, and by more than `tops[n + 1]`.
pub type Ledger { pub readonly extent: Extent, batches: List<Batch>, tops: List<F64> }
  claim are_tops(@tops)
  claim every batch in @batches { batch.marks.size == 0 or batch.marks[0].over <= @tops[0] }
  claim @tops.size == 1 or any batch in @batches { batch.marks.size > 0 }

spec fn are_tops(tops: [F64]) -> Bool {
  tops.size > 0
    and tops[tops.size - 1] == 0.0
    and every at in 1..tops.size { tops[at - 1] >= tops[at] }
}

pub spec fn excesses_in(batches: [Batch]) -> List<Excess> {
  batches.flat_map(batch => batch.excesses)
}

pub spec fn Ledger.excesses(self) -> List<Excess> { excesses_in(@batches) }

pub fn Ledger.new(limits: [Limit], take batches: List<Batch>, page_size: Size = 2048) -> Ledger {
  claim identical(result.excesses(), excesses_in(old batches))

  var extent = Extent { is_exceeded: limits.map(_ => false) }
  for batch in batches {
    extent.level = max(extent.level, batch.extent.level)
    extent.over = max(extent.over, batch.extent.over)
    for limit, is_exceeded in batch.extent.is_exceeded { extent.is_exceeded[limit] |= is_exceeded }
    for count, is_there in batch.extent.has_span_count {
      if is_there { extent.add_span_count(count) }
    }
  }

  tops = tops_from(samples_of(batches), page_size.ceil_div(records_per_mark))
  Ledger { extent, batches, tops }
}

// How far over each mark is.
fn samples_of(batches: [Batch]) -> List<F64> {
  claim every sample in result { sample > 0.0 }
  claim every batch in batches {
    batch.marks.size == 0 or any sample in result { sample >= batch.marks[0].over }
  }

  claim result.size == 0 or any batch in batches { batch.marks.size > 0 }

  var samples = List<F64>()
  for batch in batches {
    spec start = samples.size
    samples.append(batch.marks.map(mark => mark.over))
    prove batch.marks.size == 0 or samples[start] >= batch.marks[0].over
  }

  samples
}

// Starts a page at the largest sample, and after every `stride` more.
fn tops_from(take samples: List<F64>, stride: Size) -> List<F64> {
  require stride > 0
  proved require every sample in samples { sample > 0.0 }
  claim are_tops(result) and (result.size == 1) == (old samples.size == 0)
  claim every sample in old samples { sample <= result[0] }

  numbers.sort_floats(edit samples)
  prove is_permutation(samples, old samples)
  prove every later in 0..samples.size {
    every earlier in 0..=later { samples[earlier] <= samples[later] }
  }

  var tops = List<F64>(), at = samples.size - 1
  while at >= 0 {
    invariant at < samples.size
      and every top in tops { top > 0.0 and (at < 0 or top >= samples[at]) }
    invariant if tops.size == 0 {
      at == samples.size - 1
    } else {
      samples.size > 0 and tops[0] == samples[samples.size - 1]
    }

    tops.push(samples[at])
    at -= stride
  }

  tops.push(0.0)
  tops
}

pub fn Ledger.page_count(self) -> Size { @tops.size - 1 }

pub fn Ledger.is_empty(self) -> Bool {
  claim result == (@excesses().size == 0)

  @page_count() == 0
}

spec fn between(batches: [Batch], top: F64, bottom: F64) -> List<Excess> {
  batches.flat_map(batch => batch.between(top, bottom))
}

pub spec fn Ledger.on_page(self, page: Int) -> List<Excess> {
  if 0 <= page < @tops.size - 1 { between(@batches, @tops[page], @tops[page + 1]) } else { [] }
}

pub fn Ledger.page(self, page: Size) -> List<Entry> {
  claim is_permutation(excesses_of(result), @on_page(page))

  (top, bottom) = (@tops[page], @tops[page + 1])
  var entries = List<Entry>()
  for at, batch in @batches {
    invariant identical(excesses_of(entries), between(@batches[..at], top, bottom))

    batch.add_between(top, bottom, edit entries)
  }

  largest_first(entries)
}

pub spec fn Ledger.on_pages(self, count: Int) -> List<Excess> {
  if count <= 0 { [] } else { @on_pages(count - 1) + @on_page(count - 1) }
}

// The pages have every excess that the ledger was given, once, and no others.
pub proof fn pages_hold_each_excess_once(ledger: Ledger) {
  claim is_permutation(ledger.on_pages(ledger.page_count()), ledger.excesses())

  prove every excess: Excess {
    ledger.on_pages(ledger.page_count()).count_of(excess) == ledger.excesses().count_of(excess)
  } by {
    pages_join(ledger, ledger.page_count(), excess)
    all_are_between(ledger.batches, ledger.tops[0], ledger.tops[ledger.page_count()])
  }
}
