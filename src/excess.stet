// Finds where and when a limit is exceeded, and which stages are behind it.
import parallel
import ./acoustics { decibels_of }
import ./ceiling { Watch, most_energy }
import ./contributors { Podium, main_contributors, min_candidate_share }
import ./festival { Cut, Festival, Kind }
import ./hours { Minute, is_covered }
import ./layout { Layout, Run }
import ./ledger { Batch, Draft, Excess, Ledger, excesses_in }
import ./rows { whole }
import ./soundscape { Heard, Settings, Soundscape, Totals, lanes, width }

// The buildings are shared out among the cores in about this many runs. More would even out the
// work, but each run is a batch that every page of the report has to search.
const run_count = 200

// `is_listed` says for each building whether the ledger has an excess of it.
pub data Findings { ledger: Ledger, is_listed: List<Bool> }

// Lists every excess that there is as planned, and every one that there is with these cuts. Both
// come from one sum of every speaker at every building.
pub fn find(
  festival: Festival,
  layout: Layout,
  soundscape: Soundscape,
  cuts: [Cut],
) -> (Findings, Findings) {
  proved require every limit in festival.limits { soundscape.slots.fit(limit.hours) }

  no_cuts = cuts.map(_ => Cut(0))
  inspector = Inspector {
    festival,
    soundscape,
    cuts: [no_cuts[..], cuts],
    settings: [soundscape.settings(no_cuts), soundscape.settings(cuts)],
    watches: festival.limits.map(limit => Watch(limit, soundscape.slots)),
  }

  runs = layout.runs((festival.buildings.count() / run_count + 1).round_up(lanes))
  var predicted = List<Part>(), remaining = List<Part>()
  for (as_planned, with_cuts) in take parallel.map(runs, run => inspector.inspect(run)) {
    predicted.push(as_planned)
    remaining.push(with_cuts)
  }

  parallel.both_complete(
    () => join(festival, runs, predicted.take()),
    () => join(festival, runs, remaining.take()),
  )
}

// The excesses of one run with one set of cuts, and a bit for each of its buildings that has any.
data Part { batch: Batch, listed: List<u16> }

fn join(festival: Festival, runs: [Run], take parts: List<Part>) -> Findings {
  claim identical(result.ledger.excesses(), excesses_in((old parts).map(part => part.batch)))

  var is_listed = List.filled(festival.buildings.count(), false), batches = List<Batch>()
  for index, part in take parts {
    invariant identical(batches, (old parts)[..index].map(each => each.batch))

    for at, building in runs[index].buildings {
      is_listed[building] = (part.listed[at / width] >> (at % width)) & 1 == 1
    }

    batches.push(part.batch)
  }

  Findings { ledger: Ledger(festival.limits, batches), is_listed }
}

type Inspector {
  festival: read Festival,
  soundscape: read Soundscape,
  cuts: [[Cut]; 2],
  settings: [Settings; 2],
  watches: List<Watch>,
}
  claim @watches.size == @festival.limits.size
  claim every index, watch in @watches {
    watch.ceiling.is_of(@festival.limits[index], @soundscape.slots)
  }

// A part that's still being written, for one set of cuts. `compared` has the buildings that it has
// dealt with.
type Notes {
  set: Size,
  draft: Draft,
  listed: List<u16> = [],
  compared: ProofOnly<List<u32>> = proof_only([]),
}

fn Notes.finish(take self) -> Part {
  claim is_permutation(result.batch.excesses, old @draft.excesses)

  Part { batch: @draft.finish(), listed: @listed }
}

fn Inspector.inspect(self, run: Run) -> (Part, Part) {
  (as_planned, with_cuts) = @take_notes(run)
  (as_planned.finish(), with_cuts.finish())
}

fn Inspector.take_notes(self, run: Run) -> (Notes, Notes) {
  // Each of the run's buildings is compared once, with each set of cuts.
  claim result.0.compared == run.buildings and result.1.compared == run.buildings
  claim result.0.set == 0 and result.1.set == 1

  limits = @festival.limits.filter(limit => limit.kind == run.kind)
  lowest_ceiling = limits.map(limit => most_energy(limit)).min() else F64.infinity()
  var as_planned = Notes { set: 0, draft: Draft(@festival.limits) }
  var with_cuts = Notes { set: 1, draft: Draft(@festival.limits) }

  places = run.buildings.map(building => @festival.buildings.positions[building])
  @soundscape.listen(places, lowest_ceiling * min_candidate_share, (number, heard) => {
    invariant number >= 0
      and as_planned.compared == run.buildings[..min(number * width, run.buildings.size)]
    invariant with_cuts.compared == as_planned.compared

    @mix_and_compare(run, heard, edit as_planned)
    @mix_and_compare(run, heard, edit with_cuts)
  })

  (as_planned, with_cuts)
}

fn Inspector.mix_and_compare(self, run: Run, heard: Heard, edit notes: Notes) {
  mix = @soundscape.mix(heard, @settings[notes.set])
  buildings = run.buildings[heard.first..heard.first + heard.count]
  @compare(Strip { heard, kind: run.kind, buildings, slots: mix.slots() }, edit notes)
}

// The buildings that are mixed together, and their sound.
type Strip { heard: read Heard, kind: Kind, buildings: [u32], slots: [Totals] }

spec fn is_listed(excesses: [Excess], building: u32, limit: Int, minute: Minute) -> Bool {
  any excess in excesses {
    excess.building == building and excess.limit == limit and is_covered(excess.hours, minute)
  }
}

// Whether at every minute, each of a strip's buildings meets this limit or is listed.
spec fn Inspector.hides_nothing(self, strip: Strip, index: Size, excesses: [Excess]) -> Bool {
  limit = @festival.limits.get(index) else return false
  slots = @soundscape.slots
  strip.buildings.size <= width
    and strip.slots.size == slots.starts.size
    and every lane, building in strip.buildings {
      every slot, start in slots.starts {
        every minute in start..slots.boundary(slot + 1) {
          if limit.hours.covers(minute) and strip.slots[slot][lane] > most_energy(limit) {
            is_listed(excesses, building, index, minute)
          }
        }
      }
    }
}

// Compares a strip's buildings with each of their limits, with the notes' set of cuts.
fn Inspector.compare(self, strip: Strip, edit notes: Notes) {
  claim every index, limit in @festival.limits {
    if limit.kind == strip.kind { @hides_nothing(strip, index, notes.draft.excesses) }
  }

  claim (old notes.draft.excesses).is_prefix_of(notes.draft.excesses)
  claim notes.compared == old notes.compared + strip.buildings and notes.set == old notes.set

  var lanes_over: u16 = 0
  for index, limit in @festival.limits {
    invariant every done in 0..index {
      if @festival.limits[done].kind == strip.kind {
        @hides_nothing(strip, done, notes.draft.excesses)
      }
    }

    if limit.kind == strip.kind {
      lanes_over |= @record(strip, notes.set, index, edit notes.draft)
    }
  }

  notes.listed.push(lanes_over)
  notes.compared = proof_only(notes.compared + strip.buildings)
}

// Adds a strip's excesses over one limit with one set of cuts, and returns the lanes that had one.
fn Inspector.record(self, strip: Strip, set: Size, limit: Size, edit draft: Draft) -> u16 {
  require strip.buildings.size <= width
  claim @hides_nothing(strip, limit, draft.excesses)
  claim (old draft.excesses).is_prefix_of(draft.excesses)

  watch = @watches[limit]
  slots = @soundscape.slots
  scan = watch.scan(strip.slots, slots)
  lanes_over = scan.lanes_over & u16((1 << strip.buildings.size) - 1)
  prove every lane in 0..strip.buildings.size {
    (lanes_over >> lane) & 1 == (scan.lanes_over >> lane) & 1
  }

  if lanes_over == 0 { return 0 }

  podium = Podium(@soundscape, strip.heard, @cuts[set], scan.peaks)
  var excess = Excess { limit }
  for lane, building in strip.buildings {
    invariant every done in 0..lane {
      (scan.lanes_over >> done) & 1 == 0 or any added in draft.excesses {
        added.building == strip.buildings[done]
          and added.limit == limit
          and scan.is_over_during(slots, done, added.hours)
      }
    }

    if (lanes_over >> lane) & 1 == 0 { continue }
    excess.building = building
    excess.loudest_at = whole(scan.peaks.minutes[lane])
    excess.level = decibels_of(scan.peaks.energies[lane])
    scan.read_hours(slots, lane, edit excess.hours)

    if not podium.read(lane, edit excess.contributors) {
      slot = slots.starts.find(excess.loudest_at) else panic("a peak is at the start of a slot")
      excess.contributors =
        main_contributors(@soundscape.by_stage(strip.heard, lane, slot), @cuts[set])
    }

    draft.add(excess)
  }

  lanes_over
}
