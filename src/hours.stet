// Times of day, and the stretches of a day in which speakers play and limits apply.

pub const minutes_per_day = 24 * 60

// A minute of the day, counted from midnight.
pub type Minute = Int where 0 <= it < minutes_per_day

// A time at which something starts or stops. Midnight is either 00:00 or 24:00.
pub type ClockTime = Int where 0 <= it <= minutes_per_day

// Includes the minute `from`, and stops just before `to`. It runs past midnight if `to` is earlier.
pub data Hours { from: Minute, to: ClockTime } where from != to

pub const all_day = Hours { from: 0, to: minutes_per_day }

pub fn Hours.covers(self, minute: Minute) -> Bool {
  // It's fewer minutes since the hours started than they last.
  claim result
    == ((minute - @from).floor_mod(minutes_per_day) <= (@to - 1 - @from).floor_mod(minutes_per_day))

  if @from < @to { @from <= minute < @to } else { minute >= @from or minute < @to }
}

pub Hours is Shown {
  fn text(self) -> Text { "{clock_text(@from)}-{clock_text(@to)}" }
}

pub fn clock_text(time: ClockTime) -> Text { "{(time / 60).zero_pad(2)}:{(time % 60).zero_pad(2)}" }

// Reads a time such as 6:30 or 22:00. A spreadsheet may write 22:00:00, so that's accepted too.
pub fn parse_clock(text: Str) -> ClockTime? {
  (hour_digits, some(rest)) = text.cut(':') else return none
  (minute_digits, seconds) = rest.cut(':')
  if minute_digits.size != 2 or (seconds else "00") != "00" { return none }

  hour = try hour_digits.parse_digits(10)
  minute = try minute_digits.parse_digits(10)
  if hour > 24 or minute > 59 { return none }
  ClockTime.of(hour * 60 + minute)
}

// A day that's split into slots. Each slot ends where the next one starts.
pub type Slots { pub readonly starts: List<Minute> }
  claim @starts.size > 0 and @starts[0] == 0
  claim every later in 0..@starts.size {
    every earlier in 0..later { @starts[earlier] < @starts[later] }
  }

// Whether these hours have either all of each slot or none of it.
pub spec fn Slots.fit(self, hours: Hours) -> Bool {
  every slot, start in @starts {
    every minute in start..@boundary(slot + 1) { hours.covers(minute) == hours.covers(start) }
  }
}

// Makes slots in which none of these hours start or stop, so that a sum for a slot's first minute
// holds for all of it.
pub fn Slots.new(all: [Hours]) -> Slots {
  claim every minute in 1..minutes_per_day {
    if any hours in all { hours.covers(minute) != hours.covers(minute - 1) } {
      result.starts.has(minute)
    }
  }

  claim every hours in all { result.fit(hours) }

  var is_edge = [false; minutes_per_day + 1]
  for at, hours in all {
    invariant every done in all[..at] { is_edge[done.from] and is_edge[done.to] }

    is_edge[hours.from] = true
    is_edge[hours.to] = true
  }

  var starts: List<Minute> = [0]
  for minute in 1..minutes_per_day {
    // Every edge so far starts a slot.
    invariant every earlier in 0..minute { not is_edge[earlier] or starts.has(earlier) }

    if is_edge[minute] { starts.push(minute) }
  }

  slots = Slots { starts }

  // So all of the hours start and stop where slots do.
  prove every hours in all {
    slots.starts.has(hours.from) and (hours.to == minutes_per_day or slots.starts.has(hours.to))
  }

  slots
}

// When a slot starts, or the end of the day for the one after the last.
pub fn Slots.boundary(self, slot: Size) -> ClockTime {
  if slot < @starts.size { @starts[slot] } else { minutes_per_day }
}

// The hours from the start of one slot to the end of another, which may be past midnight.
pub inline fn Slots.span(self, first: Size, last: Size) -> Hours {
  require first < @starts.size, last < @starts.size
  claim every slot, start in @starts {
    every minute in start..@boundary(slot + 1) {
      result.covers(minute)
        == if first <= last { first <= slot <= last } else { slot >= first or slot <= last }
    }
  }

  Hours { from: @starts[first], to: @boundary(last + 1) }
}

// Whether these hours have either all of the piece or none of it.
pub spec fn Hours.is_steady_in(self, piece: Hours) -> Bool {
  every minute: Minute {
    if piece.covers(minute) { @covers(minute) == @covers(piece.from) }
  }
}

pub spec fn Hours.overlaps(self, other: Hours) -> Bool {
  any minute: Minute { @covers(minute) and other.covers(minute) }
}

pub spec fn are_apart(pieces: [Hours]) -> Bool {
  every later, piece in pieces {
    every earlier in 0..later { not pieces[earlier].overlaps(piece) }
  }
}

// Splits the day wherever any of these hours start or stop, and nowhere else, so a piece may run
// past midnight. The pieces are in the order of their starts.
pub fn split_day(all: [Hours]) -> List<Hours> {
  claim every minute: Minute { is_covered(result, minute) }
  claim are_apart(result)
  claim every piece in result {
    every hours in all { hours.is_steady_in(piece) }
  }

  slots = Slots(all)
  last = slots.starts.size - 1
  if last == 0 or all.any(hours => hours.covers(0) != hours.covers(minutes_per_day - 1)) {
    pieces = List.filled_by(last + 1, slot => slots.span(slot, slot))
    prove every minute: Minute { pieces[slots.slot_of(minute, last)].covers(minute) }
    return pieces
  }

  // The last piece runs on through the first slot.
  pieces = List.filled_by(last, at => slots.span(at + 1, if at + 1 == last { 0 } else { at + 1 }))
  prove every minute: Minute {
    slot = slots.slot_of(minute, last)
    pieces[if slot == 0 { last - 1 } else { slot - 1 }].covers(minute)
  }

  pieces
}

// The latest slot, up to `last`, that has started by this minute.
spec fn Slots.slot_of(self, minute: Minute, last: Size) -> Size {
  claim result <= last and result < @starts.size and @starts[result] <= minute
  claim result == last or minute < @boundary(result + 1)

  if last == 0 or (last < @starts.size and @starts[last] <= minute) {
    last
  } else {
    @slot_of(minute, last - 1)
  }
}

pub spec fn is_covered(spans: [Hours], minute: Minute) -> Bool {
  any span in spans { span.covers(minute) }
}

// Returns the hours that the chosen slots fill, with neighbours joined, even across midnight.
pub fn Slots.hours_of(self, is_chosen: [Bool]) -> List<Hours> {
  require is_chosen.size == @starts.size
  claim every slot, start in @starts {
    every minute in start..@boundary(slot + 1) { is_covered(result, minute) == is_chosen[slot] }
  }

  var spans = List<Hours>()
  for slot, start in @starts {
    if is_chosen[slot] {
      add_span(edit spans, Hours { from: start, to: @boundary(slot + 1) })
    }
  }

  join_at_midnight(edit spans)
  spans
}

// The minutes that are in some of `these`, and in none of `those`.
pub fn difference(these: [Hours], those: [Hours]) -> List<Hours> {
  claim every minute: Minute {
    is_covered(result, minute) == (is_covered(these, minute) and not is_covered(those, minute))
  }

  slots = Slots(these + those)
  spans = slots.hours_of(slots.starts.map(start => {
    not those.any(hours => hours.covers(start)) and these.any(hours => hours.covers(start))
  }))

  prove every minute: Minute {
    start = slots.starts[slots.slot_of(minute, slots.starts.size - 1)]
    is_covered(spans, minute) == is_covered(spans, start)
  }

  spans
}

fn add_span(edit spans: List<Hours>, span: Hours) {
  proved require span.from < span.to
  proved require every earlier in spans { earlier.from < earlier.to <= span.from }
  claim every each in spans { each.from < each.to <= span.to }
  claim every minute: Minute {
    is_covered(spans, minute) == (is_covered(old spans, minute) or span.covers(minute))
  }

  if spans.last() is some(last) and last.to == span.from {
    spans[spans.size - 1] = Hours { from: last.from, to: span.to }
  } else {
    spans.push(span)
  }
}

fn join_at_midnight(edit spans: List<Hours>) {
  claim every minute: Minute { is_covered(spans, minute) == is_covered(old spans, minute) }

  [morning, .., evening] = spans else return
  if morning.from == 0 and evening.to == minutes_per_day and 0 < morning.to < evening.from {
    spans[spans.size - 1] = Hours { from: evening.from, to: morning.to }
    _ = spans.remove(0)
  }
}
