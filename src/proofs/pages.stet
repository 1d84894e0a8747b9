// Why a ledger's pages meet, with no gap and no overlap.
part of ledger

proof fn ranges_join(batches: [Batch], top: F64, middle: F64, bottom: F64, excess: Excess) {
  require top >= middle >= bottom
  claim between(batches, top, bottom).count_of(excess)
    == between(batches, top, middle).count_of(excess)
      + between(batches, middle, bottom).count_of(excess)

  if batches.last() is some(last) {
    ranges_join(batches[..batches.size - 1], top, middle, bottom, excess)
  }
}

proof fn pages_join(ledger: Ledger, count: Size, excess: Excess) {
  require count < ledger.tops.size
  claim ledger.tops[0] >= ledger.tops[count]
  claim ledger.on_pages(count).count_of(excess)
    == between(ledger.batches, ledger.tops[0], ledger.tops[count]).count_of(excess)

  if count == 0 {
    ranges_join(ledger.batches, ledger.tops[0], ledger.tops[0], ledger.tops[0], excess)
  } else {
    pages_join(ledger, count - 1, excess)
    ranges_join(ledger.batches, ledger.tops[0], ledger.tops[count - 1], ledger.tops[count], excess)
  }
}

proof fn all_are_between(batches: [Batch], top: F64, bottom: F64) {
  require bottom == 0.0,
    every batch in batches { batch.marks.size == 0 or batch.marks[0].over <= top }
  claim identical(between(batches, top, bottom), excesses_in(batches))

  prove every batch in batches { identical(batch.between(top, bottom), batch.excesses) }
}
