// Finds a place that's so far from all of the others that it must be on a different map.
import ./festival { Position }
import ./rows { whole }

pub const max_kilometres = 100
const max_metres = 1000.0 * F64(max_kilometres)

// This is in whole numbers, since floats could put a place on the wrong side of the limit.
inline fn is_near(place: Position, other: Position) -> Bool {
  (across, up) = (place.east - other.east, place.north - other.north)
  if across.abs() + up.abs() > 2.0 * max_metres { return false }  // This only saves time.
  square_micrometres(across) + square_micrometres(up) <= square_micrometres(max_metres)
}

inline fn square_micrometres(metres: F64) -> i128 {
  micrometres = i128(whole((1e6 * metres).round()))
  micrometres * micrometres
}

spec fn is_stray(place: Position, others: [Position]) -> Bool {
  every other in others { not is_near(place, other) }
}

// Returns the index of the first place that's near none of the others.
pub fn find_first(places: [Position], others: [Position]) -> Size? {
  claim if result is some(index) { index < places.size and is_stray(places[index], others) }
  claim every place in places[..result else places.size] { not is_stray(place, others) }

  // What's near one place is near most of a city, so few places need a search of all the others.
  var landmarks = List<Position>()
  for index, place in places {
    // Each place so far is near a landmark, and each landmark is one of the others.
    invariant every done in places[..index] { not is_stray(done, others) }
    invariant every landmark in landmarks {
      any other in others { identical(other, landmark) }
    }

    if landmarks.any(landmark => is_near(place, landmark)) { continue }
    found = others.first_where(other => is_near(place, other)) else return index
    landmarks.push(found)
  }

  none
}
