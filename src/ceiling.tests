import random
import ./rows { whole }

test "a scan finds what the proved comparison does" (seed: u32, hours: Hours, others: List<Hours>) {
  var rng = random.new(seed)
  (limit, slots) = (Limit { kind: :home, hours, level: 50 }, Slots(others + [hours]))
  watch = Watch(limit, slots)
  totals = slots.starts.map(_ => {
    var energies = [0.0; width]
    for lane, edit energy in energies {
      factor = if rng.below(width - 1) < lane { rng.between(2, 3) } else { rng.below(2) }
      energy = watch.ceiling.energy * F64(factor)
    }

    energies
  })

  scan = watch.scan(totals, slots)
  for lane in 0..width {
    found = watch.ceiling.breach(slots, totals.map(each => each[lane]))
    expect ((scan.lanes_over >> lane) & 1 == 1) == (found is not none)
    breach = found else continue
    expect whole(scan.peaks.minutes[lane]) == slots.starts[breach.loudest_slot]
    expect scan.peaks.energies[lane] == totals[breach.loudest_slot][lane]
    var listed = List<Hours>()
    scan.read_hours(slots, lane, edit listed)
    expect listed == breach.hours
  }
}
