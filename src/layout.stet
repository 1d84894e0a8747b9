// Puts the buildings in an order in which any run of them is close together on the map.
import sorted/numbers
import ./festival { Buildings, Kind, Position }
import ./rows { larger, smaller }

// The map is divided into 2^15 by 2^15 cells.
const cell_bits = 15
const cells_per_side = 1 << cell_bits

// For each kind, the numbers of its buildings.
pub type Layout { by_kind: List<List<u32>> }

pub fn Layout.new(buildings: Buildings) -> Layout {
  grid = Grid(buildings.positions)
  var keys = List.filled(buildings.count(), u64(0))
  keys.parallel_chunks(2048, (first, edit part) => { grid.fill_keys(buildings, first, edit part) })

  numbers.sort_u64s(edit keys)
  by_kind = Kind.all.map(kind => {
    start = keys.partition_point(key => key >> 62 < Int(kind))
    end = keys.partition_point(key => key >> 62 <= Int(kind))
    keys[start..end].map(key => u32.wrap(key))
  })

  Layout { by_kind }
}

// Some buildings of one kind that are close together.
pub data Run { kind: Kind, buildings: [u32] }

// Divides all of the buildings into runs of at most `size`. The rarer kinds are more spread out,
// which makes them slower to work on, so they come first.
pub fn Layout.runs(self, size: Size) -> List<Run> {
  require size > 0

  var runs = List<Run>()
  for kind in Kind.all.sorted_by(each => @by_kind[Int(each)].size) {
    for buildings in @by_kind[Int(kind)].chunks(size) { runs.push(Run { kind, buildings }) }
  }

  runs
}

type Grid { west: F64, south: F64, cells_per_metre: F64 }

fn Grid.new(places: [Position]) -> Grid {
  var west = F64.infinity(), south = west, east = -west, north = -west
  for place in places {
    (west, east) = (smaller<F64>(west, place.east), larger<F64>(east, place.east))
    (south, north) = (smaller<F64>(south, place.north), larger<F64>(north, place.north))
  }

  width = max(max(east - west, north - south), 1.0)
  Grid { west, south, cells_per_metre: F64(cells_per_side) / width }
}

// A building's key has its kind, then its place along a curve through the cells, then its number.
simd fn Grid.fill_keys(self, buildings: Buildings, first: Size, edit keys: [u64]) {
  var across = List.filled(keys.size, u32(0)), up = List.filled(keys.size, u32(0))
  for at, place in buildings.positions[first..first + keys.size] {
    (across[at], up[at]) = (@cell(place.east - @west), @cell(place.north - @south))
  }

  along = hilbert_distances(across, up)
  for at, kind in buildings.kinds[first..first + keys.size] {
    keys[at] = (u64(Int(kind)) << 62) | (u64(along[at]) << 32) | u64(u32(first + at))
  }
}

inline fn Grid.cell(self, metres: F64) -> u32 {
  u32((metres * @cells_per_metre).to_int_clamped(0, cells_per_side - 1))
}

// How far each cell is along a Hilbert curve, which only ever steps to a neighbouring cell.
inline fn hilbert_distances(take xs: List<u32>, take ys: List<u32>) -> List<u32> {
  require xs.size == ys.size

  var distances = List.filled(xs.size, u32(0))
  for bit in reverse 0..cell_bits {
    for at in 0..xs.size {
      (x, y) = (xs[at], ys[at])
      (right, top) = ((x >> bit) & 1, (y >> bit) & 1)
      distances[at] = (distances[at] <<% 2) | (right << 1) | (right ^ top)

      // In the two lower quarters the curve is mirrored, about one diagonal or the other.
      flip = u32(0) -% right
      xs[at] = if top == 1 { x } else { y ^ flip }
      ys[at] = if top == 1 { y } else { x ^ flip }
    }
  }

  distances
}
