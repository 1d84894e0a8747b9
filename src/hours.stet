// Times of day, and the stretches of a day in which speakers play and limits apply.

pub const minutes_per_day = 24 * 60

// A minute of the day, counted from midnight.
pub type Minute = Int where 0 <= it < minutes_per_day

// A time at which something starts or stops. Midnight is either 00:00 or 24:00.
pub type ClockTime = Int where 0 <= it <= minutes_per_day

// Includes the minute `from`, and stops just before `to`. It runs past midnight if `to` is earlier.
pub data Hours { from: Minute, to: ClockTime } where from != to

pub fn Hours.covers(self, minute: Minute) -> Bool {
  if @from < @to { @from <= minute < @to } else { minute >= @from or minute < @to }
}

pub Hours is Shown {
  fn text(self) -> Text { "{clock_text(@from)}-{clock_text(@to)}" }
}

pub fn clock_text(time: ClockTime) -> Text { "{(time / 60).zero_pad(2)}:{(time % 60).zero_pad(2)}" }

// Reads a time such as 6:30 or 22:00. A spreadsheet may write 22:00:00, so that's accepted too.
pub fn parse_clock(text: Str) -> ClockTime? {
  (hour_digits, some(rest)) = text.cut(':') else return none
  (minute_digits, seconds) = rest.cut(':')
  if minute_digits.size != 2 or (seconds else "00") != "00" { return none }

  hour = try hour_digits.parse_digits(10)
  minute = try minute_digits.parse_digits(10)
  if hour > 24 or minute > 59 { return none }
  ClockTime.of(hour * 60 + minute)
}

// Splits the day into slots in which nothing starts or stops, so that a sum for a slot's first
// minute holds for all of it. Returns each slot's first minute. It ends where the next one starts.
pub fn slot_starts(all: [Hours]) -> List<Minute> {
  // The slots are in order, and fill the day.
  claim result.size > 0 and result[0] == 0
  claim every slot in 1..result.size { result[slot - 1] < result[slot] }

  // Whatever starts or stops does so at the start of a slot.
  claim every minute in 1..minutes_per_day {
    if any hours in all { hours.covers(minute) != hours.covers(minute - 1) } { result.has(minute) }
  }

  var is_edge = [false; minutes_per_day + 1]
  for at, hours in all {
    invariant every done in all[..at] { is_edge[done.from] and is_edge[done.to] }

    is_edge[hours.from] = true
    is_edge[hours.to] = true
  }

  var starts: List<Minute> = [0]
  for minute in 1..minutes_per_day {
    invariant every edge in 1..minute {
      if is_edge[edge] { starts.has(edge) }
    }

    if is_edge[minute] { starts.push(minute) }
  }

  starts
}
