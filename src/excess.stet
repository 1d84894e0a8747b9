// Finds where and when a limit is exceeded, and which stages are behind it.
import parallel
import ./acoustics { decibels_of }
import ./ceiling { Watch, most_energy }
import ./contributors { Podium, main_contributors, min_candidate_share }
import ./festival { Cut, Festival, Kind }
import ./hours { Minute, is_covered }
import ./layout { Layout, Run }
import ./ledger { Batch, Draft, Excess, Ledger, excesses_in }
import ./rows { whole }
import ./soundscape { Heard, Settings, Soundscape, Totals, lanes, width }

// The buildings are shared out among the cores in about this many runs. More would even out the
// work, but each run is a batch that every page of the report has to search.
const run_count = 200

// `is_listed` says for each building whether the ledger has an excess of it.
pub data Findings { ledger: Ledger, is_listed: List<Bool> }

// For each of these sets of cuts, lists every excess that there is with it. They all come from one
// sum of every speaker at every building.
pub fn find(
  festival: Festival,
  layout: Layout,
  soundscape: Soundscape,
  cuts: [[Cut]],
) -> List<Findings> {
  proved require every limit in festival.limits { soundscape.slots.fit(limit.hours) }
  claim result.size == cuts.size

  inspector = Inspector {
    festival,
    soundscape,
    cuts,
    settings: cuts.map(set => soundscape.settings(set)),
    watches: festival.limits.map(limit => Watch(limit, soundscape.slots)),
  }

  runs = layout.runs((festival.buildings.count() / run_count + 1).round_up(lanes))
  var by_set = cuts.map(_ => List<Part>())
  for parts in take parallel.map(runs, run => inspector.inspect(run)) {
    for set, part in take parts { by_set[set].push(part) }
  }

  var findings = List<Findings>()
  for parts in take by_set { findings.push(join(festival, runs, parts)) }
  findings
}

// The excesses of one run with one set of cuts, and a bit for each of its buildings that has any.
data Part { batch: Batch, listed: List<u16> }

fn join(festival: Festival, runs: [Run], take parts: List<Part>) -> Findings {
  claim identical(result.ledger.excesses(), excesses_in((old parts).map(part => part.batch)))

  var is_listed = List.filled(festival.buildings.count(), false), batches = List<Batch>()
  for index, part in take parts {
    invariant identical(batches, (old parts)[..index].map(each => each.batch))

    for at, building in runs[index].buildings {
      is_listed[building] = (part.listed[at / width] >> (at % width)) & 1 == 1
    }

    batches.push(part.batch)
  }

  Findings { ledger: Ledger(festival.limits, batches), is_listed }
}

type Inspector {
  festival: read Festival,
  soundscape: read Soundscape,
  cuts: [[Cut]],
  settings: List<Settings>,
  watches: List<Watch>,
}
  claim @watches.size == @festival.limits.size
  claim every index, watch in @watches {
    watch.ceiling.is_of(@festival.limits[index], @soundscape.slots)
  }

// A part that's still being written, for one set of cuts. `compared` has the buildings that it has
// dealt with.
type Notes {
  set: Size,
  draft: Draft,
  listed: List<u16> = [],
  compared: ProofOnly<List<u32>> = proof_only([]),
}

fn Notes.finish(take self) -> Part {
  claim is_permutation(result.batch.excesses, old @draft.excesses)

  Part { batch: @draft.finish(), listed: @listed }
}

fn Inspector.inspect(self, run: Run) -> List<Part> {
  var parts = List<Part>()
  for notes in take @take_notes(run) { parts.push(notes.finish()) }
  parts
}

fn Inspector.take_notes(self, run: Run) -> List<Notes> {
  // Each of the run's buildings is compared once, with each set of cuts.
  claim result.size == @cuts.size
  claim every set, notes in result { notes.compared == run.buildings and notes.set == set }

  limits = @festival.limits.filter(limit => limit.kind == run.kind)
  lowest_ceiling = limits.map(limit => most_energy(limit)).min() else F64.infinity()
  var by_set = List.filled_by(@cuts.size, set => Notes { set, draft: Draft(@festival.limits) })

  places = run.buildings.map(building => @festival.buildings.positions[building])
  @soundscape.listen(places, lowest_ceiling * min_candidate_share, (number, heard) => {
    invariant every set, notes in by_set {
      notes.compared == run.buildings[..min(number * width, run.buildings.size)]
        and notes.set == set
    }

    buildings = run.buildings[heard.first..heard.first + heard.count]
    for edit notes in by_set {
      mix = @soundscape.mix(heard, @settings[notes.set])
      @compare(Strip { heard, kind: run.kind, buildings, slots: mix.slots() }, edit notes)
    }
  })

  by_set
}

// The buildings that are mixed together, and their sound.
type Strip { heard: read Heard, kind: Kind, buildings: [u32], slots: [Totals] }

spec fn is_listed(excesses: [Excess], building: u32, limit: Int, minute: Minute) -> Bool {
  any excess in excesses {
    excess.building == building and excess.limit == limit and is_covered(excess.hours, minute)
  }
}

// Whether at every minute, each of a strip's buildings meets this limit or is listed.
spec fn Inspector.hides_nothing(self, strip: Strip, index: Size, excesses: [Excess]) -> Bool {
  limit = @festival.limits.get(index) else return false
  slots = @soundscape.slots
  strip.buildings.size <= width
    and strip.slots.size == slots.starts.size
    and every lane, building in strip.buildings {
      every slot, start in slots.starts {
        every minute in start..slots.boundary(slot + 1) {
          if limit.hours.covers(minute) and strip.slots[slot][lane] > most_energy(limit) {
            is_listed(excesses, building, index, minute)
          }
        }
      }
    }
}

// Compares a strip's buildings with each of their limits, with the notes' set of cuts.
fn Inspector.compare(self, strip: Strip, edit notes: Notes) {
  claim every index, limit in @festival.limits {
    if limit.kind == strip.kind { @hides_nothing(strip, index, notes.draft.excesses) }
  }

  claim (old notes.draft.excesses).is_prefix_of(notes.draft.excesses)
  claim notes.compared == old notes.compared + strip.buildings and notes.set == old notes.set

  var lanes_over: u16 = 0
  for index, limit in @festival.limits {
    invariant every done in 0..index {
      if @festival.limits[done].kind == strip.kind {
        @hides_nothing(strip, done, notes.draft.excesses)
      }
    }

    if limit.kind == strip.kind {
      lanes_over |= @record(strip, notes.set, index, edit notes.draft)
    }
  }

  notes.listed.push(lanes_over)
  notes.compared = proof_only(notes.compared + strip.buildings)
}

// Adds a strip's excesses over one limit with one set of cuts, and returns the lanes that had one.
fn Inspector.record(self, strip: Strip, set: Size, limit: Size, edit draft: Draft) -> u16 {
  require strip.buildings.size <= width
  claim @hides_nothing(strip, limit, draft.excesses)
  claim (old draft.excesses).is_prefix_of(draft.excesses)

  watch = @watches[limit]
  slots = @soundscape.slots
  scan = watch.scan(strip.slots, slots)
  lanes_over = scan.lanes_over & u16((1 << strip.buildings.size) - 1)
  prove every lane in 0..strip.buildings.size {
    (lanes_over >> lane) & 1 == (scan.lanes_over >> lane) & 1
  }

  if lanes_over == 0 { return 0 }

  podium = Podium(@soundscape, strip.heard, @cuts[set], scan.peaks)
  var excess = Excess { limit }
  for lane, building in strip.buildings {
    invariant every done in 0..lane {
      (scan.lanes_over >> done) & 1 == 0 or any added in draft.excesses {
        added.building == strip.buildings[done]
          and added.limit == limit
          and scan.is_over_during(slots, done, added.hours)
      }
    }

    if (lanes_over >> lane) & 1 == 0 { continue }
    excess.building = building
    excess.loudest_at = whole(scan.peaks.minutes[lane])
    excess.level = decibels_of(scan.peaks.energies[lane])
    scan.read_hours(slots, lane, edit excess.hours)

    if not podium.read(lane, edit excess.contributors) {
      slot = slots.starts.find(excess.loudest_at) else panic("a peak is at the start of a slot")
      excess.contributors =
        main_contributors(@soundscape.energy_per_period(strip.heard, lane, slot), @cuts[set])
    }

    draft.add(excess)
  }

  lanes_over
}
