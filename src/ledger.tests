import random
import ./festival { Level }
import ./hours { all_day }
import ./samples { read_all }

test "a ledger gives back what was written, largest first" (
  seed: u32,
  page_size: u8,
  hours: List<Hours>,
  contributors: List<Contributor>,
) {
  var rng = random.new(seed)
  limits = [Level(40), Level(45)].map(level => Limit { kind: :home, hours: all_day, level })
  spacing = [5.0, 1e-14, 0.001][rng.below(3)]
  var written = List.filled_by(rng.below(300), index => Excess {
    building: u32(index / 2),
    limit: index % 2,
    hours: copy hours[..rng.between(0, hours.size)],
    loudest_at: rng.below(1440),
    level: 50.0 + spacing * F64(rng.below(50)),
    contributors: copy contributors[..rng.between(0, contributors.size)],
  })

  expected = written.sorted_by(excess => 40.0 + 5.0 * F64(excess.limit) - excess.level)
  rng.shuffle(edit written)
  batches = written.chunks(rng.between(1, 100)).map(part => {
    var draft = Draft(limits)
    for excess in part { draft.add(excess) }
    draft.finish()
  })

  ledger = Ledger(limits, batches, Int(page_size) + 1)
  expect read_all(ledger) == expected and ledger.is_empty() == written.is_empty()
  expect ledger.extent.level == (written.map(excess => excess.level).max() else 0.0)
}
