// Puts the buildings in an order in which any run of them is close together on the map.
import sorted/numbers
import ./festival { Buildings, Kind, Position }
import ./rows { larger, smaller }

// The map is divided into 2^15 by 2^15 cells.
const cell_bits = 15
const cells_per_side = 1 << cell_bits

// For each kind, the numbers of its buildings.
pub type Layout { by_kind: List<List<u32>> }
  claim @by_kind.size == Kind.all.size

// Whether `listed` has each building of this kind once, and nothing else.
pub spec fn lists_once(listed: [u32], kinds: [Kind], kind: Kind) -> Bool {
  (every building in listed { building < kinds.size and kinds[building] == kind })
    and listed.all_distinct(building => building)
    and every index, each in kinds {
      each != kind or any building in listed { building == index }
    }
}

pub spec fn Layout.holds(self, buildings: Buildings) -> Bool {
  every kind: Kind { lists_once(@by_kind[Int(kind)], buildings.kinds, kind) }
}

pub fn Layout.new(buildings: Buildings) -> Layout {
  claim result.holds(buildings)

  var keys = keys_of(buildings)
  spec unsorted = keys
  numbers.sort_u64s(edit keys)
  proof sorting_keeps_keys(unsorted, keys, buildings.kinds)
  Layout { by_kind: Kind.all.map(kind => buildings_of_kind(keys, kind)) }
}

// A building's key has its kind, then its place along a curve through the cells, then its number.
inline fn key_of(kind: Kind, along: u32, building: u32) -> u64 {
  claim kind_in(result) == Int(kind) and building_in(result) == building

  (u64(Int(kind)) << 62) | (u64(along & ((1 << (2 * cell_bits)) - 1)) << 32) | u64(building)
}

inline fn kind_in(key: u64) -> Int { Int(key >> 62) }
inline fn building_in(key: u64) -> u32 { u32.wrap(key) }

spec fn is_key(key: u64, kinds: [Kind], building: Int) -> Bool {
  building_in(key) == building and building < kinds.size and kind_in(key) == Int(kinds[building])
}

fn keys_of(buildings: Buildings) -> List<u64> {
  claim result.size == buildings.count()
  claim every building, key in result { is_key(key, buildings.kinds, building) }

  grid = Grid(buildings.positions)
  var keys = List.filled(buildings.count(), u64(0))
  keys.parallel_chunks(2048, (first, edit part) => {
    invariant every building in 0..min(first, keys.size) {
      is_key(keys[building], buildings.kinds, building)
    }

    grid.fill_keys(buildings, first, edit part)
  })

  keys
}

spec fn are_keys(keys: [u64], kinds: [Kind]) -> Bool {
  (every key in keys { is_key(key, kinds, building_in(key)) })
    and keys.all_distinct(key => building_in(key))
    and every building in 0..kinds.size {
      any key in keys { building_in(key) == building }
    }
}

proof fn sorting_keeps_keys(unsorted: [u64], keys: [u64], kinds: [Kind]) {
  require unsorted.size == kinds.size, is_permutation(keys, unsorted)
  require every building, key in unsorted { is_key(key, kinds, building) }
  claim are_keys(keys, kinds)
}

fn buildings_of_kind(keys: [u64], kind: Kind) -> List<u32> {
  proved require every at in 1..keys.size { keys[at - 1] <= keys[at] }
  claim every kinds: List<Kind> {
    if are_keys(keys, kinds) { lists_once(result, kinds, kind) }
  }

  start = keys.partition_point(key => kind_in(key) < Int(kind))
  end = keys.partition_point(key => kind_in(key) <= Int(kind))
  prove every later in 0..keys.size {
    every earlier in 0..later { keys[earlier] <= keys[later] }
  }

  keys[start..end].map(key => building_in(key))
}

// Some buildings of one kind that are close together.
pub data Run { kind: Kind, buildings: [u32] }

// All the buildings in the runs of one kind.
pub spec fn members(runs: [Run], kind: Kind) -> List<u32> {
  runs.flat_map(run => if run.kind == kind { run.buildings } else { [] })
}

// Divides all of the buildings into runs of at most `size`. The rarer kinds are more spread out,
// which makes them slower to work on, so they come first.
pub fn Layout.runs(self, size: Size) -> List<Run> {
  require size > 0
  claim every kind: Kind { members(result, kind) == @by_kind[Int(kind)] }

  // Each building is in exactly one run, and that run has its kind.
  claim every buildings: Buildings {
    if @holds(buildings) {
      every kind: Kind { lists_once(members(result, kind), buildings.kinds, kind) }
    }
  }

  var runs = List<Run>()
  kinds = Kind.all.sorted_by(each => @by_kind[Int(each)].size)
  for at, kind in kinds {
    invariant every each: Kind {
      members(runs, each) == if kinds[..at].has(each) { @by_kind[Int(each)] } else { [] }
    }

    all = @by_kind[Int(kind)]
    var done: Size = 0
    while done < all.size {
      invariant every each: Kind {
        members(runs, each)
          == if each == kind {
            all[..done]
          } else if kinds[..at].has(each) {
            @by_kind[Int(each)]
          } else {
            []
          }
      }

      buildings = all[done..].first_items(size)
      runs.push(Run { kind, buildings })
      done += buildings.size
    }
  }

  runs
}

type Grid { west: F64, south: F64, cells_per_metre: F64 }

fn Grid.new(places: [Position]) -> Grid {
  var west = F64.infinity(), south = west, east = -west, north = -west
  for place in places {
    (west, east) = (smaller<F64>(west, place.east), larger<F64>(east, place.east))
    (south, north) = (smaller<F64>(south, place.north), larger<F64>(north, place.north))
  }

  width = max(max(east - west, north - south), 1.0)
  Grid { west, south, cells_per_metre: F64(cells_per_side) / width }
}

simd fn Grid.fill_keys(self, buildings: Buildings, first: Size, edit keys: [u64]) {
  claim every at, key in keys { is_key(key, buildings.kinds, first + at) }

  var across = List.filled(keys.size, u32(0)), up = List.filled(keys.size, u32(0))
  for at, place in buildings.positions[first..first + keys.size] {
    (across[at], up[at]) = (@cell(place.east - @west), @cell(place.north - @south))
  }

  along = hilbert_distances(across, up)
  for at, kind in buildings.kinds[first..first + keys.size] {
    keys[at] = key_of(kind, along[at], u32(first + at))
  }
}

inline fn Grid.cell(self, metres: F64) -> u32 {
  u32((metres * @cells_per_metre).to_int_clamped(0, cells_per_side - 1))
}

// How far each cell is along a Hilbert curve, which only ever steps to a neighbouring cell.
inline fn hilbert_distances(take xs: List<u32>, take ys: List<u32>) -> List<u32> {
  require xs.size == ys.size

  var distances = List.filled(xs.size, u32(0))
  for bit in reverse 0..cell_bits {
    for at in 0..xs.size {
      (x, y) = (xs[at], ys[at])
      (right, top) = ((x >> bit) & 1, (y >> bit) & 1)
      distances[at] = (distances[at] <<% 2) | (right << 1) | (right ^ top)

      // In the two lower quarters the curve is mirrored, about one diagonal or the other.
      flip = u32(0) -% right
      xs[at] = if top == 1 { x } else { y ^ flip }
      ys[at] = if top == 1 { y } else { x ^ flip }
    }
  }

  distances
}
