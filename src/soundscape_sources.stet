// Hears a speaker just once if it's in many groups, as it is when a stage is divided into periods.
// The terms are added in the same order as they otherwise would be, so that changes no result.
part of soundscape

// The different emitters, each with a disc that it stands in. `members` has the numbers of each
// group's emitters, for one group after another, in the order of the periods.
type Sources { emitters: List<(Emitter, Disc)>, groups: List<Blending>, members: List<u32> }

// A group whose numbers in `members` run up to `end`.
data Blending { group: u32, end: u32, siblings: F32 }

// Returns none unless this would save over half of the terms.
fn Sources.new(groups: [Group], period_groups: [List<Size>]) -> Sources? {
  var sources = Sources { emitters: [], groups: [], members: [] }, numbers = Map<[u32; 8], u32>()
  for of_period in period_groups {
    for index in of_period {
      group = groups[index]
      for emitter in group.emitters {
        number = numbers.get_or_insert(emitter.bits(), u32(sources.emitters.size))
        if number == sources.emitters.size { sources.emitters.push((emitter, group.disc)) }
        sources.members.push(number)
      }

      end = u32(sources.members.size)
      sources.groups.push(Blending { group: u32(index), end, siblings: group.siblings })
    }
  }

  if 2 * sources.emitters.size < sources.members.size { sources } else { none }
}

// Hears each emitter at a tile of places, and then adds up the groups for one strip at a time.
fn Sources.listen(self, places: [Position], loud_energy: F32, use: fn(Int, Heard)) {
  var rows = List.filled(strips * @emitters.size, [F32(0); width])
  var groups = List.filled(@groups.size, [F32(0); width])
  for strip in 0..places.size.ceil_div(width) {
    first = strip * width
    if strip % strips == 0 {
      part = places[first..].first_items(lanes)
      @hear(Tile.new<lanes>(part), Disc.around(part), edit rows)
    }

    loud_groups = @add_up(rows.chunk(strip % strips, @emitters.size), loud_energy, edit groups)
    use(strip, Heard { first, count: min(places.size - first, width), loud_groups, groups })
  }
}

// Fills in each emitter's row for each strip of the tile.
simd fn Sources.hear(self, tile: Tile<lanes>, disc: Disc, edit rows: [Row]) {
  require rows.size == strips * @emitters.size

  for index, (emitter, around) in @emitters {
    energies = tile.hear([emitter], Reach.between(around, disc))
    for strip in 0..strips {
      edit heard = rows[strip * @emitters.size + index]
      for k in 0..width { heard[k] = energies[strip * width + k] }
    }
  }
}

// Fills in each group's row from those of the emitters in one strip, and returns the loud groups.
simd fn Sources.add_up(self, heard: [Row], loud_energy: F32, edit rows: [Row]) -> List<Size> {
  var loud_groups = List.filled(@groups.size, Size(0)), loud_count = 0, start: u32 = 0
  for Blending { group, end, siblings } in @groups {
    var sum = [F32(0); width]
    for number in @members[start..end] {
      for k in 0..width { sum[k] += heard[number][k] }
    }

    (rows[group], start) = (sum, end)
    loud_groups[loud_count] = group
    loud_count += Int(masks.bitmask_x16(k => sum[k] * siblings >= loud_energy) != 0)
  }

  loud_groups.truncate(loud_count)
  loud_groups
}
