// Finds where and when a limit is exceeded, and which stages are behind it.
import parallel
import ./acoustics { decibels_of }
import ./ceiling { Watch }
import ./contributors { Podium, main_contributors, min_candidate_share }
import ./festival { Cut, Festival }
import ./layout { Layout, Run }
import ./ledger { Batch, Draft, Excess, Ledger }
import ./rows { whole }
import ./soundscape { Heard, Setting, Settings, Soundscape, Totals, lanes, width }

// The buildings are shared out among the cores in about this many runs. More would even out the
// work, but each run is a batch that every page of the report has to search.
const run_count = 200

// `is_listed` says for each building whether the ledger has an excess of it.
pub data Findings { ledger: Ledger, is_listed: List<Bool> }

// Lists every excess that there is as planned, and every one that there is with these cuts. Both
// come from one sum of every speaker at every building.
pub fn find(
  festival: Festival,
  layout: Layout,
  soundscape: Soundscape,
  cuts: [Cut],
) -> (Findings, Findings) {
  no_cuts = cuts.map(_ => Cut(0))
  inspector = Inspector {
    festival,
    soundscape,
    cuts: [no_cuts[..], cuts],
    settings: soundscape.settings(no_cuts, cuts),
    watches: List.filled_by(
      festival.limits.size,
      index => Watch(index, festival.limits[index], soundscape.slots),
    ),
  }

  runs = layout.runs((festival.buildings.count() / run_count + 1).round_up(lanes))
  var predicted = List<Part>(), remaining = List<Part>()
  for (as_planned, with_cuts) in take parallel.map(runs, run => inspector.inspect(run)) {
    predicted.push(as_planned)
    remaining.push(with_cuts)
  }

  parallel.both_complete(
    () => join(festival, runs, predicted.take()),
    () => join(festival, runs, remaining.take()),
  )
}

// The excesses of one run with one set of cuts, and a bit for each of its buildings that has any.
data Part { batch: Batch, listed: List<u16> }

fn join(festival: Festival, runs: [Run], take parts: List<Part>) -> Findings {
  var is_listed = List.filled(festival.buildings.count(), false), batches = List<Batch>()
  for index, part in take parts {
    for at, building in runs[index].buildings {
      is_listed[building] = (part.listed[at / width] >> (at % width)) & 1 == 1
    }

    batches.push(part.batch)
  }

  Findings { ledger: Ledger(festival.limits, batches), is_listed }
}

type Inspector {
  festival: read Festival,
  soundscape: read Soundscape,
  cuts: [[Cut]; 2],
  settings: Settings,
  watches: List<Watch>,
}

fn Inspector.inspect(self, run: Run) -> (Part, Part) {
  watches = @watches.filter(watch => @festival.limits[watch.limit].kind == run.kind)
  lowest_ceiling = watches.map(watch => watch.ceiling.energy).min() else F64.infinity()
  var drafts = [Draft(@festival.limits), Draft(@festival.limits)]
  var listed = [List<u16>(), List<u16>()]

  places = run.buildings.map(building => @festival.buildings.positions[building])
  @soundscape.listen(places, lowest_ceiling * min_candidate_share, heard => {
    mix = @soundscape.mix(heard, @settings)
    buildings = run.buildings[heard.first..heard.first + heard.count]
    strip = Strip { heard, buildings, slots: mix.slots() }
    for set in 0..2 {
      var lanes_over: u16 = 0
      for watch in watches { lanes_over |= @record(strip, set, watch, edit drafts[set]) }
      listed[set].push(lanes_over)
    }
  })

  (
    Part { batch: drafts[0].finish(), listed: listed[0] },
    Part { batch: drafts[1].finish(), listed: listed[1] },
  )
}

// The buildings that are mixed together, and their sound.
type Strip { heard: read Heard, buildings: [u32], slots: [[Totals; 2]] }

// Adds a strip's excesses over one limit with one set of cuts, and returns the lanes that had one.
fn Inspector.record(self, strip: Strip, set: Setting, watch: Watch, edit draft: Draft) -> u16 {
  slots = @soundscape.slots
  scan = watch.scan(strip.slots, set, slots)
  lanes_over = scan.lanes_over & u16((1 << strip.buildings.size) - 1)
  if lanes_over == 0 { return 0 }

  podium = Podium(@soundscape, strip.heard, @cuts[set], scan.peaks)
  var excess = Excess { limit: watch.limit }
  for lane, building in strip.buildings {
    if (lanes_over >> lane) & 1 == 0 { continue }
    excess.building = building
    excess.loudest_at = whole(scan.peaks.minutes[lane])
    excess.level = decibels_of(scan.peaks.energies[lane])
    scan.read_hours(slots, lane, edit excess.hours)

    if not podium.read(lane, edit excess.contributors) {
      slot = slots.starts.find(excess.loudest_at) else panic("a peak is at the start of a slot")
      excess.contributors =
        main_contributors(@soundscape.by_stage(strip.heard, lane, slot), @cuts[set])
    }

    draft.add(excess)
  }

  lanes_over
}
