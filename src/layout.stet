// Puts the buildings in an order in which any run of them is close together on the map.
import sorted/numbers
import ./festival { Building, Kind, Position }
import ./rows { larger, smaller }

// The map is divided into 2^15 by 2^15 cells.
const cell_bits = 15
const cells_per_side = 1 << cell_bits

// For each kind, the numbers of its buildings.
pub type Layout { by_kind: List<List<u32>> }

pub fn Layout.new(buildings: [Building]) -> Layout {
  grid = Grid(buildings)
  var keys = List.filled(buildings.size, u64(0))
  keys.parallel_chunks(8192, (first, edit part) => {
    grid.fill_keys(buildings[first..first + part.size], first, edit part)
  })

  numbers.sort_u64s(edit keys)
  by_kind = Kind.all.map(kind => {
    start = keys.partition_point(key => key >> 62 < Int(kind))
    end = keys.partition_point(key => key >> 62 <= Int(kind))
    keys[start..end].map(key => u32.wrap(key))
  })

  Layout { by_kind }
}

// Some buildings of one kind that are close together.
pub data Run { kind: Kind, buildings: [u32] }

// Divides all of the buildings into runs of at most `size`. The rarer kinds are more spread out,
// which makes them slower to work on, so they come first.
pub fn Layout.runs(self, size: Size) -> List<Run> {
  require size > 0

  var runs = List<Run>()
  for kind in Kind.all.sorted_by(each => @by_kind[Int(each)].size) {
    for buildings in @by_kind[Int(kind)].chunks(size) { runs.push(Run { kind, buildings }) }
  }

  runs
}

type Grid { west: F64, south: F64, cells_per_metre: F64 }

fn Grid.new(buildings: [Building]) -> Grid {
  var west = F64.infinity(), south = west, east = -west, north = -west
  for building in buildings {
    place = building.position
    (west, east) = (smaller<F64>(west, place.east), larger<F64>(east, place.east))
    (south, north) = (smaller<F64>(south, place.north), larger<F64>(north, place.north))
  }

  width = max(max(east - west, north - south), 1.0)
  Grid { west, south, cells_per_metre: F64(cells_per_side) / width }
}

// A building's key has its kind, then its place along a curve through the cells, then its number.
simd fn Grid.fill_keys(self, buildings: [Building], first: Size, edit keys: [u64]) {
  require keys.size == buildings.size

  for start in 0..buildings.size by 16 {
    batch = buildings[start..].first_items(16)
    var across = [u32(0); 16], up = [u32(0); 16]
    for k, building in batch {
      across[k] = @cell(building.position.east - @west)
      up[k] = @cell(building.position.north - @south)
    }

    along = hilbert_distance(across, up)
    for k, building in batch {
      number = u32(first + start + k)
      keys[start + k] = (u64(Int(building.kind)) << 62) | (u64(along[k]) << 32) | u64(number)
    }
  }
}

inline fn Grid.cell(self, metres: F64) -> u32 {
  u32((metres * @cells_per_metre).to_int_clamped(0, cells_per_side - 1))
}

// How far each cell is along a Hilbert curve, which only ever steps to a neighbouring cell.
inline fn hilbert_distance(across: [u32; 16], up: [u32; 16]) -> [u32; 16] {
  var x = across, y = up, distance = [u32(0); 16]
  for _ in 0..cell_bits {
    for k in 0..16 {
      (right, top) = ((x[k] >> (cell_bits - 1)) & 1, (y[k] >> (cell_bits - 1)) & 1)
      distance[k] = (distance[k] <<% 2) | (right <<% 1) | (right ^ top)

      // In the two lower quarters the curve is mirrored, about one diagonal or the other.
      flip = u32(0) -% right
      (next_x, next_y) =
        (if top == 1 { x[k] } else { y[k] ^ flip }, if top == 1 { y[k] } else { x[k] ^ flip })
      (x[k], y[k]) = (next_x <<% 1, next_y <<% 1)
    }
  }

  distance
}
