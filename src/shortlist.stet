// Keeps the few buildings that a round of the planner could pick, out of many that are too loud.
//
// Here each building is blamed on one period: the loudest in its worst slot of those that can still
// be cut. For each period the planner picks the worst building, and it orders the periods by their
// first buildings. So a building is dropped only if a worse one and an earlier one are both certain
// to be blamed on the same period.
//
// The planner's `overloads_at` goes on to blame more periods for a building that's kept, if it's
// also over outside the first one's hours. For a building that's dropped, those times wait for a
// later round.

// A building that may be blamed on this period, and is at most `high` times its target. If `low`
// is above 1, it's certainly blamed on the period, and is at least `low` times its target.
pub data Suspect { building: u32, period: u32, low: F32, high: F32 }

// What's certain about the buildings that are blamed on a period.
data Known { worst: F32 = 0.0, first: u32 = u32.max_value() }

pub type Shortlist { known: List<Known>, suspects: List<Suspect> = [], unblamed: List<u32> = [] }

pub fn Shortlist.new(period_count: Size) -> Shortlist {
  Shortlist { known: List.filled(period_count, Known {}) }
}

inline fn Known.leaves_room_for(self, suspect: Suspect) -> Bool {
  (suspect.high >= @worst) | (suspect.building <= @first)
}

pub inline fn Shortlist.add(edit self, suspect: Suspect) {
  edit known = @known[Int(suspect.period)]
  if not known.leaves_room_for(suspect) { return }
  if suspect.low > 1.0 {
    known = Known {
      worst: max(known.worst, suspect.low),
      first: min(known.first, suspect.building),
    }
  }

  @suspects.push(suspect)
}

// Adds a building that could be blamed on any period.
pub fn Shortlist.add_unblamed(edit self, building: u32) { @unblamed.push(building) }

pub fn Shortlist.add_all(edit self, other: Shortlist) {
  for suspect in other.suspects { @add(suspect) }
  @unblamed.extend(other.unblamed)
}

// In the order of their numbers.
pub fn Shortlist.buildings(self) -> List<u32> {
  var buildings = copy @unblamed
  for suspect in @suspects {
    if @known[Int(suspect.period)].leaves_room_for(suspect) { buildings.push(suspect.building) }
  }

  buildings.sort()
  buildings.dedup()
  buildings
}
