// Proposes a cut for each period. Without --by-period, a stage has just one, which is all day.
//
// There's a budget for every building in every slot, which is far too many to balance at once, and
// only a few of them decide anything. So each round screens the buildings, gives the faders the
// budgets that are furthest over, and balances them again. It ends when none is over,
// or when rounding is all that's left.
import ./ceiling { Ceiling }
import ./faders { Budget, Faders }
import ./festival { Act, Cut, Festival, Kind, Position, Step }
import ./hours { Hours, Minute, all_day, minutes_per_day }
import ./layout { Layout }
import ./periods { Schedule, Timetable }
import ./ranking { Ranking }
import ./rows { doubles, larger, whole }
import ./screen { Round, Screen }
import ./soundscape { Heard, Soundscape, Totals, gain, lanes, width }

// When not every limit can be met, a building's target is never less than this many times the
// least energy that it could get, which is 0.1 dB more. Otherwise stages that are kilometres away,
// and can't be heard there, would be turned down for it.
const sparing_margin = 1.0232

// The faders and the soundscape add the same terms in different orders. This much is left between
// what one aims at and what the other accepts, so a budget is seldom found to be over twice.
const rounding = 1e-9

// The place and time that would be too loud if a period were cut one step less.
pub data Reason { building: Size, minute: Minute }

// Each list has an item for each period. A period has a reason if it's cut. `can_meet_limits` is
// false only if a building was found to be over a limit with every period at its minimum.
pub data Plan { cuts: List<Cut>, reasons: List<Reason?>, can_meet_limits: Bool }

spec fn Plan.suits(self, acts: [Act], step: Step) -> Bool {
  @cuts.size == acts.size and @reasons.size == acts.size and every period, cut in @cuts {
    // No stage is turned below its agreed minimum, and only a step that ends there may be short.
    acts[period].allows(cut)
      and (cut % step == 0 or acts[period].allows_none_deeper(cut))
      and (@reasons[period] is none) == (cut == 0)
  }
}

// Where a round looks for buildings that are over.
//
// With thousands of periods, the screen is slow, and leaves most of a city to be heard in full
// until the cuts are nearly right. But the same few buildings decide period after period. So
// `few_first` looks at those, and screens the rest only if none of them is over. Each building
// that's given a budget joins the few.
pub type Strategy = always_screen | few_first(Set<u32>)

pub fn propose(
  festival: Festival,
  schedule: Schedule,
  layout: Layout,
  step: Step,
  strategy: Strategy,
) -> Plan {
  claim result.suits(schedule.acts, step)

  // The search knows the periods only by their ranks, so it can't tell how they were entered.
  ranking = Ranking(schedule.acts)
  ranked = search(festival, schedule.in_rank_order(ranking), layout, step, strategy)
  Plan {
    cuts: ranking.ranks.map(rank => ranked.cuts[rank]),
    reasons: ranking.ranks.map(rank => ranked.reasons[rank]),
    can_meet_limits: ranked.can_meet_limits,
  }
}

// Where it has a choice, this goes by the order of the schedule.
fn search(
  festival: Festival,
  schedule: Schedule,
  layout: Layout,
  step: Step,
  take strategy: Strategy,
) -> Plan {
  claim result.suits(schedule.acts, step)

  // Every soundscape adds by rank, so this one has just the totals that the report will have.
  (timetable, soundscape) =
    (Timetable(schedule.periods), Soundscape(schedule.acts, festival.limits))

  max_cuts = schedule.acts.map(act => act.max_cut())
  var faders = Faders(timetable, max_cuts, step)
  targets = Targets(festival, schedule.acts, timetable, layout, soundscape, max_cuts)
  var watched = List<Reason>()
  var seen = Seen(festival.buildings.count(), soundscape.slots.starts.size)
  var was_repeat = false
  loop {
    // Whenever the search ends, every budget holds and no period is cut for nothing.
    invariant faders.is_within_budgets() and faders.has_no_needless_cut()
    decreases (seen.unseen(), Int(not was_repeat))

    // The search may end after two repeats, so the second has to have looked everywhere.
    var found = List<Overload>()
    if strategy is :few_first(few) and not was_repeat {
      found = targets.overloads_at(few.keys(), faders.cuts)
    }

    if found.is_empty() { found = targets.overloads(faders.cuts) }
    overloads = worst_of_each_period(found).sorted_by(overload => targets.lineup_of(overload))
    if overloads.is_empty() { break }

    // Thousands of steps can leave the faders' running totals a little out. Balancing the same
    // budgets again starts from fresh totals, but doing that a second time could mend nothing.
    is_repeat = not seen.add_all(overloads)
    if is_repeat and was_repeat { break }
    was_repeat = is_repeat

    for Overload { building, slot, .. } in overloads {
      watched.push(Reason { building, minute: soundscape.slots.starts[slot] })
      if edit strategy is :few_first(few) { few.add(u32(building)) }
    }

    faders.add_budgets(targets.budgets(overloads))
    faders.balance()
  }

  reasons: List<Reason?> = List.filled_by(faders.cuts.size, period => {
    if faders.cuts[period] == 0 { return none }
    watched[faders.broken_by_raising(period)]
  })

  Plan { cuts: faders.cuts, reasons, can_meet_limits: targets.can_meet_limits }
}

// The budgets that the faders have been given. Each building in each slot has a number.
type Seen { slot_count: Size, count: Size, numbers: Set<Int> = Set() }
  claim every number in @numbers { 0 <= number < @count }

fn Seen.new(building_count: Size, slot_count: Size) -> Seen {
  Seen { slot_count, count: building_count * slot_count }
}

spec fn Seen.unseen(self) -> Int { @count - @numbers.size }

// Returns whether any of them is new.
fn Seen.add_all(edit self, overloads: [Overload]) -> Bool {
  claim @unseen() >= 0
  claim if result { @unseen() < (old self).unseen() } else { @unseen() == (old self).unseen() }

  before = @numbers.size
  for Overload { building, slot, .. } in overloads {
    number = building * @slot_count + slot
    if number >= @count { panic("an overload is at one of the buildings") }
    @numbers.add(number)
  }

  proof pigeonhole_in_range(@numbers.keys(), number => number, 0, @count)
  @numbers.size > before
}

// Decides how much energy each building may get in each slot.
type Targets {
  festival: read Festival,
  timetable: read Timetable,
  soundscape: read Soundscape,
  screen: Screen,
  max_cuts: List<Cut>,
  ceilings: List<List<F64>>,  // For each kind of building, the lowest limit in each slot.
  can_meet_limits: Bool = true,
}

// A building that's `ratio` times over its target in this slot. `period` is the loudest there and
// then of those that can still be cut.
data Overload { building: Size, slot: Size, ratio: F64, budget: F64, period: Size }

fn Targets.new(
  festival: Festival,
  acts: [Act],
  timetable: Timetable,
  layout: Layout,
  soundscape: Soundscape,
  max_cuts: [Cut],
) -> Targets {
  // A limit is given up on only if no cuts that the acts allow would meet it, whatever the step.
  proved require max_cuts.size == acts.size
  proved require every index, act in acts { act.allows_none_deeper(max_cuts[index]) }

  var ceilings = Kind.all.map(_ => List.filled(soundscape.slots.starts.size, F64.infinity()))
  for limit in festival.limits {
    Ceiling { energy, applies } = Ceiling(limit, soundscape.slots)
    for slot, edit lowest in ceilings[Int(limit.kind)] {
      if applies[slot] { lowest = min(lowest, energy) }
    }
  }

  screen = Screen(festival.buildings.positions, layout, soundscape)
  var targets = Targets {
    festival,
    timetable,
    soundscape,
    screen,
    max_cuts: copy max_cuts,
    ceilings,
  }

  targets.can_meet_limits = targets.can_meet_every_limit()
  targets
}

fn Targets.floor_margin(self) -> F64 {
  if @can_meet_limits { 1.0 + rounding } else { sparing_margin }
}

fn Targets.ceilings_at(self, building: Size) -> [F64] {
  @ceilings[Int(@festival.buildings.kinds[building])]
}

fn Targets.places_of(self, buildings: [u32]) -> List<Position> {
  buildings.map(building => @festival.buildings.positions[building])
}

fn Targets.can_meet_every_limit(self) -> Bool {
  // If they can't be met, a few buildings are often enough to show it.
  if not @can_meet_limits_at(
    List.filled_by(min(@festival.buildings.count(), lanes), index => u32(index))
  ) {
    return false
  }

  round = Round { cuts: @max_cuts, max_cuts: @max_cuts, ceilings: @ceilings, floor_margin: 0.0 }
  @screen.suspects(round).chunks(16 * lanes).all(buildings => @can_meet_limits_at(buildings))
}

fn Targets.can_meet_limits_at(self, buildings: [u32]) -> Bool {
  settings = @soundscape.settings(@max_cuts)
  can_meet = @soundscape.survey(@places_of(buildings), heard => {
    floors = @soundscape.mix(heard, settings)
    List.filled_by(heard.count, lane => {
      for slot, ceiling in @ceilings_at(buildings[heard.first + lane]) {
        if floors.slots()[slot][lane] > ceiling { return false }
      }

      true
    })
  })

  not can_meet.has(false)
}

// How many times its target a building gets in one slot, and how much it may get above the floor.
data Strain { ratio: F64, budget: F64 }

// `floor` is the energy with every period at its minimum.
inline fn Targets.strain(self, total: F64, floor: F64, ceiling: F64) -> Strain {
  // If every limit can be met, no margin lets a round pass a building that's over one.
  claim if @can_meet_limits and 1.0 <= ceiling < total <= 1e50 and 0.0 <= floor {
    result.ratio > 1.0 + rounding
  }

  (aim, least) = (ceiling * (1.0 - 2.0 * rounding), floor * @floor_margin())
  if @can_meet_limits and least > aim { return tight_strain(total, floor, ceiling) }
  target = max(aim, least)
  Strain { ratio: total / target, budget: target - floor }
}

// Here the limit is too near the floor to leave the usual margin between them. If there's no room
// for a hundredth of it either, the budget is so small that all who matter go to their minimums.
fn tight_strain(total: F64, floor: F64, ceiling: F64) -> Strain {
  Strain {
    ratio: if total > ceiling { max(total / ceiling, 1.0 + 2.0 * rounding) } else { 0.0 },
    budget: max(ceiling * (1.0 - rounding / 100.0) - floor, ceiling * 1e-30),
  }
}

// The overloads at the buildings that the screen leaves. There are some if any building is over.
fn Targets.overloads(self, cuts: [Cut]) -> List<Overload> {
  round = Round { cuts, max_cuts: @max_cuts, ceilings: @ceilings, floor_margin: @floor_margin() }
  @overloads_at(@screen.suspects(round), cuts)
}

// Each building's worst slot is blamed on a period, then its worst outside that period, and so on.
// The overloads are in the order of the buildings.
fn Targets.overloads_at(self, buildings: [u32], cuts: [Cut]) -> List<Overload> {
  (now, least) = (@soundscape.settings(cuts), @soundscape.settings(@max_cuts))
  starts = @soundscape.slots.starts
  @soundscape.survey(@places_of(buildings), heard => {
    (totals, floors) = (@soundscape.mix(heard, now), @soundscape.mix(heard, least))
    strip = buildings[heard.first..heard.first + heard.count]
    var ratios = @ratios(totals.slots(), floors.slots(), strip)
    var by_lane = strip.map(_ => List<Overload>())
    loop {
      worst = Worst(ratios, starts)
      if worst.ratios.all(ratio => ratio <= 1.0 + rounding) { break }

      periods = @loudest_with_room(heard, worst.minutes, cuts)
      var blamed = [all_day; width]
      for lane, building in strip {
        if worst.ratios[lane] <= 1.0 + rounding { continue }
        slot = starts.partition_point(start => F64(start) < worst.minutes[lane])
        (total, floor) = (totals.slots()[slot][lane], floors.slots()[slot][lane])
        Strain { ratio, budget } = @strain(total, floor, @ceilings_at(building)[slot])
        period = Size.of(whole(periods[lane]))
          else panic("with every period at its minimum, no building is over its target")
        by_lane[lane].push(Overload { building, slot, ratio, budget, period })
        blamed[lane] = @timetable.periods[period].hours
      }

      clear_during(edit ratios, starts, blamed)
    }

    by_lane.join([])
  })
}

// For each slot, how many times its target each building gets.
fn Targets.ratios(self, totals: [Totals], floors: [Totals], buildings: [u32]) -> List<Totals> {
  ceilings = buildings.map(building => @ceilings_at(building))
  List.filled_by(totals.size, slot => {
    var ratios = [0.0; width]
    for lane, ceiling in ceilings {
      ratios[lane] = @strain(totals[slot][lane], floors[slot][lane], ceiling[slot]).ratio
    }

    ratios
  })
}

// Each lane's highest ratio, and the first minute that has it.
data Worst { ratios: Totals, minutes: Totals }

simd fn Worst.new(by_slot: [Totals], starts: [Minute]) -> Worst {
  require by_slot.size == starts.size

  var highest = [0.0; width], minutes = [0.0; width]
  for slot, ratios in by_slot {
    minute = F64(starts[slot])
    for k in 0..width {
      minutes[k] = if ratios[k] > highest[k] { minute } else { minutes[k] }
    }

    for k in 0..width { highest[k] = larger(ratios[k], highest[k]) }
  }

  Worst { ratios: highest, minutes }
}

// Sets each lane's ratios to 0 in that lane's hours.
simd fn clear_during(edit by_slot: [Totals], starts: [Minute], hours: [Hours; width]) {
  require by_slot.size == starts.size

  day = F64(minutes_per_day)
  from = doubles<width>(k => F64(hours[k].from))
  to = doubles<width>(k => F64(hours[k].to) + (if hours[k].to < hours[k].from { day } else { 0.0 }))
  for slot, edit ratios in by_slot {
    minute = F64(starts[slot])
    since = doubles<width>(k => if minute < from[k] { minute + day } else { minute })
    for k in 0..width {
      ratios[k] = if since[k] < to[k] { 0.0 } else { ratios[k] }
    }
  }
}

// For each place, the loudest period at its minute of those that can still be cut, or else -1.
simd fn Targets.loudest_with_room(self, heard: Heard, minutes: Totals, cuts: [Cut]) -> Totals {
  var loudest = [-1.0; width], most = [0.0; width]
  for period, cut in cuts {
    if cut == @max_cuts[period] { continue }
    (planned, left) = (@soundscape.period_energies(heard, period, minutes), gain(cut))
    for k in 0..width {
      loudest[k] = if planned[k] * left > most[k] { F64(period) } else { loudest[k] }
    }

    for k in 0..width { most[k] = larger(planned[k] * left, most[k]) }
  }

  loudest
}

// Curing the worst building near a stage usually cures its neighbours too.
fn worst_of_each_period(overloads: [Overload]) -> List<Overload> {
  var by_period = Map<Size, Overload>()
  for overload in overloads {
    edit worst = by_period.get_or_insert(overload.period, overload)
    if overload.ratio > worst.ratio { worst = overload }
  }

  by_period.values()
}

fn Targets.lineup_of(self, overload: Overload) -> Size {
  @timetable.lineup_at(@soundscape.slots.starts[overload.slot])
}

fn Targets.budgets(self, overloads: [Overload]) -> List<Budget> {
  places = overloads.map(overload => @festival.buildings.positions[overload.building])
  stage_count = @timetable.stage_count()
  @soundscape.survey(places, heard => List.filled_by(heard.count, lane => {
    overload = overloads[heard.first + lane]
    (lineup, minute) = (@lineup_of(overload), @soundscape.slots.starts[overload.slot])
    var planned = List.filled(stage_count, 0.0)
    for period in @timetable.during(lineup) {
      planned[@timetable.periods[period].stage] =
        @soundscape.period_energy(heard, period, lane, minute)
    }

    Budget { lineup, planned, energy: overload.budget }
  }))
}
