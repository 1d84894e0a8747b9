// A slow model of the whole report, which takes one building at a time. The program has to print
// the same, byte for byte.
import math
import unicode { Align }
import ./festival { Cut, Decibels, Festival, Kind, Step }
import ./hours { Hours, Slots, clock_text }
import ./plain
import ./plan { Plan }
import ./reference_plan
import ./reference_sound { Heard, Sound, gain }
import ./samples

pub fn report(festival: Festival, step: Step) -> Text {
  sound = Sound(festival)
  heard = festival.buildings.positions.map(place => sound.hear(place))
  plan = reference_plan.propose(festival, step)
  predicted = excesses(festival, sound, heard, plan.cuts.map(_ => Cut(0)))
  remaining = excesses(festival, sound, heard, plan.cuts)
  reductions = reduction_section(festival, plan)
  sections(festival, plan.cuts.count(cut => cut > 0), predicted, reductions, remaining)
}

// Many plans by periods would keep the rules, so this is given one. plan.tests checks those.
pub fn report_by_period(festival: Festival, plan: Plan) -> Text {
  (periods, parts) = (plain.periods(festival), plain.by_period(festival))
  (whole_sound, sound) = (Sound(festival), Sound(parts))
  whole_heard = festival.buildings.positions.map(place => whole_sound.hear(place))
  heard = festival.buildings.positions.map(place => sound.hear(place))
  predicted = excesses(festival, whole_sound, whole_heard, festival.stages.map(_ => Cut(0)))
  remaining = excesses(parts, sound, heard, plan.cuts)

  var turned_down = Set<Size>()
  for index, (stage, _) in periods {
    if plan.cuts[index] > 0 { turned_down.add(stage) }
  }

  reductions = section(
    "Proposed reductions",
    "Stage,Hours,Down by,From,To,Minimum,Needed for",
    [:left, :left, :right, :right, :right, :right],
    joined(periods, List.filled_by(periods.size, index => reduction_row(parts, plan, index))),
  )

  too_loud = section(
    "Too loud even alone",
    "Stage,Hours,From,At most,Minimum,Worst at",
    [:left, :left, :right, :right, :right],
    joined(
      periods,
      List.filled_by(periods.size, index => too_loud_row(parts, sound, heard, index)),
    ),
  )

  "{sections(festival, turned_down.size, predicted, reductions, remaining)}\n{too_loud}"
}

fn sections(
  festival: Festival,
  cut_count: Size,
  predicted: [Excess],
  reductions: Str,
  remaining: [Excess],
) -> Text {
  speakers = festival.stages.sum(stage => stage.speakers.size).with_noun("speaker", "speakers")
  stages = festival.stages.size.with_noun("stage", "stages")
  buildings = festival.buildings.count().with_noun("building", "buildings")
  turned_down = cut_count.with_noun("stage", "stages")
  """
    Checked {speakers} on {stages} at {buildings}.
    As planned, {verdict(predicted)}.
    With {turned_down} turned down, {verdict(remaining)}.
    {unchecked_lines(festival)}
    {excess_section("Predicted excesses", predicted)}
    {reductions}
    {excess_section("Remaining excesses", remaining)}
    """
}

fn unchecked_lines(festival: Festival) -> Text {
  playing = festival.stages.flat_map(stage => stage.speakers.map(speaker => speaker.hours))
  slots = Slots(playing + festival.limits.map(limit => limit.hours))
  var lines = ""
  for kind in Kind.all {
    spans = slots.hours_of(slots.starts.map(start => plain.is_unchecked(festival, kind, start)))
    list = spans.map(span => "{span}").join(",")
    if list != "" {
      lines.add("No {kind.name} limit covers {list}, when speakers play.\n")
    }
  }

  lines
}

data Excess { building: Size, over: F64, cells: List<Text> }

fn excesses(festival: Festival, sound: Sound, heard: [Heard], cuts: [Cut]) -> List<Excess> {
  (starts, gains) = (sound.slots.starts, cuts.map(cut => gain(cut)))
  var found = List<Excess>()
  for index, building in samples.buildings_of(festival) {
    energies = sound.mix(heard[index], gains)
    for limit in festival.limits {
      if limit.kind != building.kind { continue }
      ceiling = F64(10).pow(F64(limit.level.units) / 1000.0) * 1.00023
      is_over = List.filled_by(starts.size, slot => {
        limit.hours.covers(starts[slot]) and energies[slot] > ceiling
      })

      var loudest = is_over.find(true) else continue
      for slot, energy in energies {
        if is_over[slot] and energy > energies[loudest] { loudest = slot }
      }

      level = 10.0 * energies[loudest].log10()
      over = level - F64(limit.level.units) / 100.0
      cells: List<Text> = [
        building.name,
        building.kind.name,
        sound.slots.hours_of(is_over).map(span => "{span}").join(","),
        clock_text(starts[loudest]),
        level.to_fixed(1),
        level_text(limit.level),
        if over.to_fixed(1) == "0.0" { "<0.1" } else { over.to_fixed(1) },
        contributors(festival, sound.by_stage(heard[index], loudest), gains),
      ]

      found.push(Excess { building: index, over, cells })
    }
  }

  found.sorted_by(excess => -excess.over)
}

fn contributors(festival: Festival, planned: [F64], gains: [F64]) -> Text {
  var energies = List.filled_by(planned.size, stage => planned[stage] * gains[stage])
  var named = List<Text>()
  total = math.sum(energies)
  for rank in 0..3 {
    stage = energies.find_max_by(energy => energy) else break
    share = energies[stage] / total
    if rank > 0 and share < 0.05 { break }
    named.push("{festival.stages[stage].name} {(100.0 * share).to_fixed(0)}%")
    energies[stage] = 0.0
  }

  named.join(", ")
}

fn verdict(found: [Excess]) -> Text {
  if found.is_empty() { return "every limit is met" }
  buildings = Set.of(found.map(excess => excess.building))
  "{buildings.size.with_noun("building is", "buildings are")} over a limit"
}

fn excess_section(title: Str, found: [Excess]) -> Text {
  headings = "Building,Kind,Hours over,Loudest,Level,Limit,Over,Main contributors"
  alignments: List<Align> = [:left, :left, :left, :left, :right, :right, :right]
  section(title, headings, alignments, found.map(excess => excess.cells))
}

fn reduction_section(festival: Festival, plan: Plan) -> Text {
  rows = List
    .filled_by(festival.stages.size, index => reduction_row(festival, plan, index))
    .filter(row => not row.is_empty())
  alignments: List<Align> = [:left, :right, :right, :right, :right]
  section("Proposed reductions", "Stage,Down by,From,To,Minimum,Needed for", alignments, rows)
}

// This is empty if the stage has no row.
fn reduction_row(festival: Festival, plan: Plan, index: Size) -> List<Text> {
  reason = plan.reasons[index] else return []
  stage = festival.stages[index]
  [
    stage.name,
    "{plan.cuts[index]}",
    level_text(stage.level()),
    level_text(stage.level() - Decibels.units(100 * plan.cuts[index])),
    level_text(stage.minimum),
    "{festival.buildings.names.at(reason.building).utf8_lossy()} at {clock_text(reason.minute)}",
  ]
}

// This is empty if the period has no row.
fn too_loud_row(parts: Festival, sound: Sound, heard: [Heard], index: Size) -> List<Text> {
  part = parts.stages[index]
  minute = part.speakers[0].hours.from
  slot = sound.slots.starts.find(minute) else panic("a period starts with a slot")
  overs = List.filled_by(heard.size, building => {
    level = 10.0 * (sound.by_stage(heard[building], slot)[index] / 1.00023).log10()
    level - plain.limit_at(parts, parts.buildings.kinds[building], minute)
  })

  most = overs.max() else panic("there's a building")
  if most <= F64(plain.deepest_cut(part)) { return [] }

  decibels = most.ceil().to_int() else panic("a level is finite")
  worst = overs.find_where(over => over >= most - 10.0 * F64(1.000023).log10())
    else panic("one is the most")
  [
    part.name,
    level_text(part.level()),
    level_text(part.level() - Decibels.units(100 * decibels)),
    level_text(part.minimum),
    parts.buildings.names.at(worst).utf8_lossy(),
  ]
}

// Puts the hours into each period's row. A row starts at each period that doesn't carry on from
// another, and runs for as long as the next one does.
fn joined(periods: [(Size, Hours)], rows: [List<Text>]) -> List<List<Text>> {
  indexes = List.filled_by(periods.size, index => index)
  nexts = indexes.map(index => indexes.find_where(next => {
    ((stage, hours), (next_stage, next_hours)) = (periods[index], periods[next])
    stage == next_stage
      and hours.to % 1440 == next_hours.from
      and not rows[index].is_empty()
      and not rows[next].is_empty()
      and rows[index][..rows[index].size - 1] == rows[next][..rows[next].size - 1]
  }))

  var lines = List<List<Text>>()
  for first, (stage, hours) in periods {
    if rows[first].is_empty() { continue }
    var last = first
    while nexts[last] is some(next) and next != first { last = next }

    fills_day = nexts[last] is not none
    is_earliest = periods.find_where(((each, _)) => each == stage) == first
    if (fills_day and not is_earliest) or (not fills_day and nexts.has(first)) { continue }

    var line = copy rows[first]
    to = periods[last].1.to
    line.insert(
      1,
      if fills_day { "00:00-24:00" } else { "{clock_text(hours.from)}-{clock_text(to)}" },
    )
    lines.push(line)
  }

  lines
}

fn level_text(level: Decibels) -> Text { level.text().without_trailing_zeros() }

fn section(title: Str, headings: Str, alignments: [Align], take rows: List<List<Text>>) -> Text {
  if rows.is_empty() { return "{title}: none\n" }
  rows.insert(0, headings.split(',').map(heading => "{heading}"))
  "{title}, in dB:\n{table_text(rows, alignments)}"
}

// Cells of up to 40 characters are padded to the widest of those in their column.
fn table_text(rows: [List<Text>], alignments: [Align]) -> Text {
  var lines = rows.map(row => row.map(cell => shown(cell)))
  for column, alignment in alignments {
    short = lines.map(line => line[column]).filter(cell => cell.char_count() <= 40)
    width = short.map(cell => unicode.display_width(cell)).max() else panic("a heading is short")
    for edit line in lines {
      if line[column].char_count() > 40 { continue }
      padding = " ".repeat(width - unicode.display_width(line[column]))
      line[column] = if alignment is :left {
        line[column] + padding
      } else {
        padding + line[column]
      }
    }
  }

  lines.map(line => "{line.join("  ")}\n").join("")
}

// Has whatever could break a table replaced.
fn shown(cell: Str) -> Text { unicode.format_table([["{cell}"]], []).trim_suffix("\n") }
