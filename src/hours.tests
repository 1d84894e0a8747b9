expect parse_clock("00:00") == 0 and parse_clock("6:30") == 390 and parse_clock("24:00") == 1440
expect parse_clock("22:00:00") == 1320

test "a time that isn't on the clock is refused" {
  text = each("", "6", "6:3", "24:01", "25:00", "10:60", "-1:00", "6:30pm", "22:00:30", ":30")
  expect parse_clock(text) is none
}

test "a time reads back as it's printed" {
  for time in 0..=minutes_per_day { expect parse_clock(clock_text(time)) == time }
}

test "hours include their start, and not their end" {
  evening = Hours { from: 1080, to: 1320 }
  expect evening.covers(1080) and evening.covers(1319)
  expect not evening.covers(1079) and not evening.covers(1320)
  expect "{evening}" == "18:00-22:00"
}

test "hours may run past midnight" {
  night = Hours { from: 1320, to: 360 }
  expect night.covers(1320) and night.covers(1439) and night.covers(0) and night.covers(359)
  expect not night.covers(1319) and not night.covers(360)
}

test "hours may end at midnight, however it's written" {
  late = Hours { from: 1320, to: each(0, 1440) }
  expect late.covers(1439) and not late.covers(0)
}

expect Slots([]).starts == [0]

fn four_slots() -> Slots {
  Slots([Hours { from: 1320, to: 360 }, Hours { from: 720, to: 1440 }])
}

expect four_slots().starts == [0, 360, 720, 1320]

fn spans_text(is_chosen: [Bool]) -> Text {
  four_slots().hours_of(is_chosen).map(span => "{span}").join(" ")
}

test "chosen slots are joined where they touch" {
  expect spans_text([false, false, false, false]) == ""
  expect spans_text([false, true, true, false]) == "06:00-22:00"
  expect spans_text([true, false, true, false]) == "00:00-06:00 12:00-22:00"
  expect spans_text([true, false, true, true]) == "12:00-06:00"
  expect spans_text([true, true, true, true]) == "00:00-24:00"
}

fn pieces_text(all: [Hours]) -> Text { split_day(all).map(piece => "{piece}").join(" ") }

test "the day is split at midnight only if something starts or stops then" {
  expect pieces_text([all_day]) == "00:00-24:00"
  expect pieces_text([all_day, Hours { from: 1320, to: 360 }]) == "06:00-22:00 22:00-06:00"
  expect pieces_text([Hours { from: 1320, to: each(0, 1440) }]) == "00:00-22:00 22:00-24:00"
  expect pieces_text([Hours { from: 0, to: 1 }]) == "00:00-00:01 00:01-24:00"
}
