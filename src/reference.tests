// The whole report as the program first made it, with no thought for speed. The program has to
// print the same, byte for byte.
import math
import unicode { Align }
import ./festival { Cut, Decibels, Festival, Level }
import ./hours { clock_text }
import ./plan { Plan }
import ./reference_plan
import ./reference_sound { Heard, Sound, gain }
import ./samples

pub fn report(festival: Festival) -> Text {
  sound = Sound(festival)
  heard = festival.buildings.positions.map(place => sound.hear(place))
  plan = reference_plan.propose(festival, sound, heard)
  predicted = excesses(festival, sound, heard, plan.cuts.map(_ => Cut(0)))
  remaining = excesses(festival, sound, heard, plan.cuts)

  speakers = festival.stages.sum(stage => stage.speakers.size).with_noun("speaker", "speakers")
  stages = festival.stages.size.with_noun("stage", "stages")
  buildings = festival.buildings.count().with_noun("building", "buildings")
  turned_down = plan.cuts.count(cut => cut > 0).with_noun("stage", "stages")
  """
    Checked {speakers} on {stages} at {buildings}.
    As planned, {verdict(predicted)}.
    With {turned_down} turned down, {verdict(remaining)}.

    {excess_section("Predicted excesses", predicted)}
    {reduction_section(festival, plan)}
    {excess_section("Remaining excesses", remaining)}
    """
}

data Excess { building: Size, over: F64, cells: List<Text> }

fn excesses(festival: Festival, sound: Sound, heard: [Heard], cuts: [Cut]) -> List<Excess> {
  (starts, gains) = (sound.slots.starts, cuts.map(cut => gain(cut)))
  var found = List<Excess>()
  for index, building in samples.buildings_of(festival) {
    energies = sound.mix(heard[index], gains)
    for limit in festival.limits {
      if limit.kind != building.kind { continue }
      ceiling = F64(10).pow(F64(limit.level.units) / 1000.0) * 1.00023
      is_over = List.filled_by(starts.size, slot => {
        limit.hours.covers(starts[slot]) and energies[slot] > ceiling
      })

      var loudest = is_over.find(true) else continue
      for slot, energy in energies {
        if is_over[slot] and energy > energies[loudest] { loudest = slot }
      }

      level = 10.0 * energies[loudest].log10()
      over = level - F64(limit.level.units) / 100.0
      cells: List<Text> = [
        building.name,
        building.kind.name,
        sound.slots.hours_of(is_over).map(span => "{span}").join(","),
        clock_text(starts[loudest]),
        level.to_fixed(1),
        level_text(limit.level),
        if over.to_fixed(1) == "0.0" { "<0.1" } else { over.to_fixed(1) },
        contributors(festival, sound.by_stage(heard[index], loudest), gains),
      ]

      found.push(Excess { building: index, over, cells })
    }
  }

  found.sorted_by(excess => -excess.over)
}

fn contributors(festival: Festival, planned: [F64], gains: [F64]) -> Text {
  var energies = List.filled_by(planned.size, stage => planned[stage] * gains[stage])
  var named = List<Text>()
  total = math.sum(energies)
  for rank in 0..3 {
    stage = energies.find_max_by(energy => energy) else break
    share = energies[stage] / total
    if rank > 0 and share < 0.05 { break }
    named.push("{festival.stages[stage].name} {(100.0 * share).to_fixed(0)}%")
    energies[stage] = 0.0
  }

  named.join(", ")
}

fn verdict(found: [Excess]) -> Text {
  if found.is_empty() { return "every limit is met" }
  buildings = Set.of(found.map(excess => excess.building))
  "{buildings.size.with_noun("building is", "buildings are")} over a limit"
}

fn excess_section(title: Str, found: [Excess]) -> Text {
  headings = "Building,Kind,Hours over,Loudest,Level,Limit,Over,Main contributors"
  alignments: List<Align> = [:left, :left, :left, :left, :right, :right, :right]
  section(title, headings, alignments, found.map(excess => excess.cells))
}

fn reduction_section(festival: Festival, plan: Plan) -> Text {
  var rows = List<List<Text>>()
  for index, stage in festival.stages {
    reason = plan.reasons[index] else continue
    rows.push([
      stage.name,
      "{plan.cuts[index]}",
      level_text(stage.level()),
      level_text(stage.level() - Decibels.units(100 * plan.cuts[index])),
      level_text(stage.minimum),
      "{festival.buildings.names.at(reason.building).utf8_lossy()} at {clock_text(reason.minute)}",
    ])
  }

  alignments: List<Align> = [:left, :right, :right, :right, :right]
  section("Proposed reductions", "Stage,Down by,From,To,Minimum,Needed for", alignments, rows)
}

fn level_text(level: Level) -> Text { level.text().without_trailing_zeros() }

fn section(title: Str, headings: Str, alignments: [Align], take rows: List<List<Text>>) -> Text {
  if rows.is_empty() { return "{title}: none\n" }
  rows.insert(0, headings.split(',').map(heading => "{heading}"))
  "{title}, in dB:\n{unicode.format_table(rows, alignments)}"
}
