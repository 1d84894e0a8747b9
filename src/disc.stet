// Circles on the map, which give quick bounds on the distances between two sets of places.
import ./festival { Position }
import ./rows { larger, smaller }

// A centre is rounded to F32s, which moves it by less than a metre. The rest of this margin covers
// the rounding of the distances that are worked out from it.
const margin_metres = 2.0

pub data Disc { east: F32, north: F32, radius: F32 }

// Returns a disc that holds all of the places, well inside its edge.
pub fn Disc.around(places: [Position]) -> Disc {
  require places.size > 0

  var west: F64 = places[0].east, south: F64 = places[0].north, east = west, north = south
  for place in places {
    (west, east) = (smaller(west, place.east), larger(east, place.east))
    (south, north) = (smaller(south, place.north), larger(north, place.north))
  }

  (middle_east, middle_north) = ((west + east) / 2.0, (south + north) / 2.0)
  var farthest = 0.0
  for place in places {
    (across, up) = (place.east - middle_east, place.north - middle_north)
    farthest = larger(farthest, across * across + up * up)
  }

  radius = farthest.sqrt() * (1.0 + 1e-6) + margin_metres
  Disc { east: F32(middle_east), north: F32(middle_north), radius: F32(radius) }
}

// The square of the distance between the centres.
pub inline fn Disc.square_distance(self, other: Disc) -> F32 {
  (across, up) = (@east - other.east, @north - other.north)
  across.mul_add(across, up * up)
}
