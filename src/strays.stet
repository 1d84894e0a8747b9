// Finds a place that's so far from all of the others that it must be on a different map.
import ./festival { Position }

pub const max_kilometres = 100

// Rounding can add a few billionths of a metre to a distance that's exactly the most allowed.
const max_metres = 1000.0 * F64(max_kilometres) + 1e-8

inline fn is_near(place: Position, other: Position) -> Bool {
  (across, up) = (place.east - other.east, place.north - other.north)
  across * across + up * up <= max_metres * max_metres
}

spec fn is_stray(place: Position, others: [Position]) -> Bool {
  every other in others { not is_near(place, other) }
}

// Returns the index of the first place that's near none of the others.
pub fn find_first(places: [Position], others: [Position]) -> Size? {
  claim if result is some(index) { index < places.size and is_stray(places[index], others) }
  claim every place in places[..result else places.size] { not is_stray(place, others) }

  // What's near one place is near most of a city, so few places need a search of all the others.
  var landmarks = List<Position>()
  for index, place in places {
    invariant every landmark in landmarks {
      any other in others { identical(other, landmark) }
    }

    if landmarks.any(landmark => is_near(place, landmark)) { continue }
    found = others.first_where(other => is_near(place, other)) else return index
    landmarks.push(found)
  }

  none
}
