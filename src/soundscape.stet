// Adds up all of a festival's speakers at many places, for every slot of the day.
//
// The costly part, a term for each speaker and place, is done once for all slots and all cuts.
// It gives an energy for each group of speakers that share a period and their hours. `mix` then
// weighs and adds the groups. Without --by-period, a period is a stage's whole day.
part soundscape_groups, soundscape_sources, soundscape_mix, proofs/mix

import masks
import parallel
import ./acoustics { Emitter, Reach, Tile }
import ./disc { Disc }
import ./festival { Act, Cut, Limit, Position, Speaker, max_decibels }
import ./hours { Hours, Minute, Slots, minutes_per_day }
import ./ranking { Ranking }
import ./rows { doubles, larger }

// A term takes some thirty steps that each wait for the last. This many places fill eight AVX-512
// registers, so the processor always has another step ready. Twice as many are far slower.
pub const lanes = 128

// They're then mixed this many at a time, so that the sums for a day fit in the nearest cache.
pub const width = 16
const strips = lanes / width

const gain_by_cut = List.filled_by(max_decibels + 1, cut => F64(10).pow(F64(-cut) / 10.0))

// The share of a period's energy that's left after a cut.
pub fn gain(cut: Cut) -> F64 { gain_by_cut[cut] }

const gains_fall: Bool = gain_by_cut[0] == 1.0
  and every cut in 1..max_decibels + 1 { 0.0 < gain_by_cut[cut] < gain_by_cut[cut - 1] <= 1.0 }

pub proof fn deeper_is_quieter(cut: Cut, deeper: Cut) {
  require cut < deeper
  claim 0.0 < gain(deeper) < gain(cut) <= 1.0

  prove gains_fall

  if cut < deeper - 1 { deeper_is_quieter(cut, deeper - 1) }
}

// An energy for each of the places that are mixed together.
pub type Totals = [F64; width]

// The groups from `first_group` up to `end_group`, which all play for the same hours.
pub data Shift { hours: Hours, first_group: Size, end_group: Size, nodes: List<Size> }

pub type Soundscape {
  pub readonly slots: Slots,
  pub readonly period_groups: List<List<Size>>,  // For each period, the numbers of its groups.
  pub readonly shifts: List<Shift>,
  pub readonly groups: List<Group>,
  sources: Sources?,  // A quicker way to hear, if speakers repeat.
}
  claim are_in_shifts(@groups, @shifts)
  claim every shift in @shifts {
    @slots.fit(shift.hours) and covers_once(shift.nodes, shift.hours, @slots.starts)
  }

// Whether each group is in just one shift, which has its hours.
spec fn are_in_shifts(groups: [Group], shifts: [Shift]) -> Bool {
  (every shift in shifts { shift.end_group <= groups.size }) and every index, group in groups {
    group.shift < shifts.size
      and shifts[group.shift].hours == group.hours
      and every number, shift in shifts {
        (shift.first_group <= index < shift.end_group) == (number == group.shift)
      }
  }
}

// What each group brings, as planned, to `count` places from number `first` on. `loud_groups` is
// in the order of the periods, and has each group for which `is_loud` could be true of the energy
// that `listen` was given.
pub type Heard {
  pub readonly first: Size,
  pub readonly count: Size,
  pub readonly loud_groups: [Size],
  groups: [Row],
}

pub type Row = [F32; width]

// `acts` has an item for each period.
pub fn Soundscape.new(acts: [Act], limits: [Limit]) -> Soundscape {
  // Every speaker is in exactly one group, which has its period and its hours.
  claim every period: Size {
    every hours: Hours {
      identical(grouped(result.groups, period, hours), planned(acts, period, hours))
    }
  }

  claim every limit in limits { result.slots.fit(limit.hours) }

  by_hours = speakers_by_hours(acts)
  slots = Slots(by_hours.keys() + limits.map(limit => limit.hours))
  var groups = List<Group>(), shifts = List<Shift>()
  for hours, per_period in by_hours {
    invariant every shift in shifts {
      slots.fit(shift.hours) and covers_once(shift.nodes, shift.hours, slots.starts)
    }

    invariant every period: Size {
      every each: Hours {
        identical(
          grouped(groups, period, each),
          if _rest.has(each) { [] } else { sorted_into(by_hours, period, each) },
        )
      }
    }

    first_group = groups.size
    groups.append(groups_of(shifts.size, hours, per_period))
    nodes = covering_nodes(hours, slots.starts)
    shifts.push(Shift { hours, first_group, end_group: groups.size, nodes })
  }

  var period_groups = acts.map(_ => List<Size>())
  for index, group in groups { period_groups[group.period].push(index) }
  count_siblings(edit groups, period_groups)
  sources = Sources(groups, period_groups)
  Soundscape { slots, period_groups, shifts, groups, sources }
}

// Hears every speaker at every place, and passes that to `use` with its number, for each strip of
// `width` places. It's quickest if the places are close together.
pub fn Soundscape.listen(self, places: [Position], loud_energy: F64, use: fn(Int, Heard)) {
  match @sources {
    none => @listen_by_group(places, F32(loud_energy), use)
    some(sources) => sources.listen(places, F32(loud_energy), use)
  }
}

// Hears each group at a tile of places, and then passes on that tile's strips.
fn Soundscape.listen_by_group(self, places: [Position], loud_energy: F32, use: fn(Int, Heard)) {
  var rows = List.filled(strips * @groups.size, [F32(0); width]), loud_groups = List<Size>()
  for strip in 0..places.size.ceil_div(width) {
    first = strip * width
    if strip % strips == 0 {
      part = places[first..].first_items(lanes)
      loud_groups = @hear(Tile.new<lanes>(part), Disc.around(part), loud_energy, edit rows)
      loud_groups.sort_by(group => @groups[group].period)
    }

    groups = rows.chunk(strip % strips, @groups.size)
    use(strip, Heard { first, count: min(places.size - first, width), loud_groups, groups })
  }
}

// Fills in each group's row for each strip of the tile, and returns the loud groups.
simd fn Soundscape.hear(
  self,
  tile: Tile<lanes>,
  disc: Disc,
  loud_energy: F32,
  edit rows: [Row],
) -> List<Size> {
  require rows.size == strips * @groups.size

  var loud_groups = List.filled(@groups.size, Size(0)), loud_count = 0
  for index, group in @groups {
    energies = tile.hear(group.emitters, Reach.between(group.disc, disc))
    var most = [F32(0); width]
    for strip in 0..strips {
      edit heard = rows[strip * @groups.size + index]
      for k in 0..width { heard[k] = energies[strip * width + k] }
      for k in 0..width { most[k] = larger(most[k], energies[strip * width + k]) }
    }

    loud_groups[loud_count] = index
    loud_count += Int(masks.bitmask_x16(k => most[k] * group.siblings >= loud_energy) != 0)
  }

  loud_groups.truncate(loud_count)
  loud_groups
}

// Listens at every place on all cores, and joins what `report` makes of them.
pub fn Soundscape.survey<T: Owned>(
  self,
  places: [Position],
  report: pure fn(Heard) -> List<T>,
) -> List<T> {
  reports = parallel.filled_by(places.size.ceil_div(lanes), index => {
    var part = List<T>()
    @listen(places.chunk_up_to(index, lanes), F64.infinity(), (_, heard) => {
      part.append(report(Heard { ..heard, first: index * lanes + heard.first }))
    })

    part
  })

  var all = List<T>()
  for part in take reports { all.append(part) }
  all
}

// Whether a group brings its part of these energies to any place. If a whole period brings them,
// then at least one of its groups does that.
pub inline fn Soundscape.is_loud(
  self,
  heard: Heard,
  group: Size,
  left: F64,
  energies: Row,
) -> Bool {
  (brought, factor) = (heard.groups[group], @groups[group].siblings * F32(left))
  masks.bitmask_x16(k => brought[k] * factor >= energies[k]) != 0
}

// What a period brings as planned to each place, at that place's minute.
pub inline fn Soundscape.period_energies(
  self,
  heard: Heard,
  period: Size,
  minutes: Totals,
) -> Totals {
  day = F64(minutes_per_day)
  var sum = [0.0; width]
  for group in @period_groups[period] {
    hours = @groups[group].hours
    (from, to) = (F64(hours.from), F64(hours.to) + (if hours.to < hours.from { day } else { 0.0 }))
    since = doubles<width>(k => if minutes[k] < from { minutes[k] + day } else { minutes[k] })
    energies = heard.groups[group]
    for k in 0..width {
      sum[k] += if since[k] < to { F64(energies[k]) } else { 0.0 }
    }
  }

  sum
}

// The same for one place.
pub inline fn Soundscape.period_energy(
  self,
  heard: Heard,
  period: Size,
  lane: Size,
  minute: Minute,
) -> F64 {
  var sum = 0.0
  for group in @period_groups[period] {
    if @groups[group].hours.covers(minute) { sum += F64(heard.groups[group][lane]) }
  }

  sum
}

// Returns the energy that each period brings, as planned, to one place in one slot.
pub fn Soundscape.energy_per_period(self, heard: Heard, lane: Size, slot: Size) -> List<F64> {
  var energies = List.filled(@period_groups.size, 0.0)
  for shift in @shifts {
    if not shift.hours.covers(@slots.starts[slot]) { continue }
    for group in shift.first_group..shift.end_group {
      energies[@groups[group].period] += F64(heard.groups[group][lane])
    }
  }

  energies
}
