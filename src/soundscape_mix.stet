// Weighs the groups by their periods' cuts, and adds them up for each slot.
part of soundscape

// The slots are the leaves of a binary tree, in which node n has the children 2n and 2n + 1. So a
// shift is added to a few nodes, and not to each of up to 1,440 slots. A running total would be
// simpler, but subtracting a loud period when it stops would round away the quiet ones.
fn covering_nodes(hours: Hours, starts: [Minute]) -> List<Size> {
  claim covers_once(result, hours, starts)

  var is_covered = List.filled(starts.size, false) + starts.map(start => hours.covers(start))
  for node in reverse 1..starts.size {
    invariant is_covered.size == 2 * starts.size and (starts.size == 0 or not is_covered[0])
    invariant every slot, start in starts { is_covered[starts.size + slot] == hours.covers(start) }

    is_covered[node] = is_covered[2 * node] and is_covered[2 * node + 1]
  }

  var nodes = List<Size>()
  for node in 1..is_covered.size {
    invariant are_ascending(nodes) and every each in nodes { 1 <= each < node }
    invariant every each in 1..node {
      nodes.has(each) == (is_covered[each] and not is_covered[each / 2])
    }

    if is_covered[node] and not is_covered[node / 2] { nodes.push(node) }
  }

  prove every slot in 0..starts.size {
    count_above(nodes, starts.size + slot) == Int(is_covered[starts.size + slot])
  } by {
    highest_is_counted(is_covered, nodes, starts.size + slot)
  }

  nodes
}

pub spec fn are_ascending(nodes: [Size]) -> Bool {
  every later in 0..nodes.size {
    every earlier in 0..later { nodes[earlier] < nodes[later] }
  }
}

// How many of `nodes` are on the way from this one up to the root.
spec fn count_above(nodes: [Size], node: Int) -> Int {
  claim result >= 0

  if node < 1 {
    0
  } else {
    Int(nodes.any(each => each == node)) + count_above(nodes, node / 2)
  }
}

// Whether what's added to these nodes reaches each slot in the hours once, and no other slot.
spec fn covers_once(nodes: [Size], hours: Hours, starts: [Minute]) -> Bool {
  are_ascending(nodes) and every slot, start in starts {
    count_above(nodes, starts.size + slot) == Int(hours.covers(start))
  }
}

proof fn highest_is_counted(is_covered: [Bool], nodes: [Size], node: Size) {
  require node < is_covered.size, not is_covered[0]
  require every each in 1..is_covered.size { not is_covered[each / 2] or is_covered[each] }
  require every each in 1..is_covered.size {
    nodes.has(each) == (is_covered[each] and not is_covered[each / 2])
  }

  claim count_above(nodes, node) == Int(is_covered[node])

  if node >= 1 { highest_is_counted(is_covered, nodes, node / 2) }
}

// The share of each group's energy that some cuts leave.
pub type Settings { gains: List<F64> }

pub fn Soundscape.settings(self, cuts: [Cut]) -> Settings {
  claim result.gains.size == @groups.size
  claim every index, group in @groups {
    group.period < cuts.size and identical(result.gains[index], gain(cuts[group.period]))
  }

  Settings { gains: @groups.map(group => gain(cuts[group.period])) }
}

pub type Mix { tree: List<Totals> }

// The total energy in each slot.
pub inline fn Mix.slots(self) -> [Totals] { @tree[@tree.size / 2..] }

// What `mix` has to give for one place, down to the order of the additions.
pub spec data Terms { heard: [Row], gains: [F64], lane: masks.Lane16 }

spec fn Terms.of_group(self, group: Int) -> F64 {
  if not (0 <= group < min(@heard.size, @gains.size)) { return 0.0 }
  F64(@heard[group][@lane]) * @gains[group]
}

spec fn Terms.of_groups(self, first: Int, end: Int) -> F64 {
  if not (0 <= first < end <= min(@heard.size, @gains.size)) { return 0.0 }
  @of_groups(first, end - 1) + @of_group(end - 1)
}

spec fn Terms.at_node(self, shifts: [Shift], count: Int, node: Int) -> F64 {
  if not (0 < count <= shifts.size) { return 0.0 }
  (earlier, shift) = (@at_node(shifts, count - 1, node), shifts[count - 1])
  if shift.nodes.any(each => each == node) {
    earlier + @of_groups(shift.first_group, shift.end_group)
  } else {
    earlier
  }
}

spec fn Terms.up_from(self, shifts: [Shift], node: Int) -> F64 {
  own = @at_node(shifts, shifts.size, node)
  if node < 2 { own } else { own + @up_from(shifts, node / 2) }
}

pub simd fn Soundscape.mix(self, heard: Heard, settings: Settings) -> Mix {
  // A slot gets the shifts at the nodes above it. By `covers_once`, those are the ones that play.
  claim result.slots().size == @slots.starts.size
  claim every slot, totals in result.slots() {
    every lane in 0..width {
      terms = Terms { heard: heard.groups, gains: settings.gains, lane }
      identical(totals[lane], terms.up_from(@shifts, @slots.starts.size + slot))
    }
  }

  var tree = List.filled(2 * @slots.starts.size, [0.0; width])
  for count, shift in @shifts {
    invariant every node, totals in tree {
      every lane in 0..width {
        terms = Terms { heard: heard.groups, gains: settings.gains, lane }
        identical(totals[lane], terms.at_node(@shifts, count, node))
      }
    }

    add_at(edit tree, shift.nodes, shift.sum(heard.groups, settings.gains))
  }

  for node in 2..tree.size {
    invariant every each, totals in tree {
      every lane in 0..width {
        terms = Terms { heard: heard.groups, gains: settings.gains, lane }
        identical(
          totals[lane],
          if each < node {
            terms.up_from(@shifts, each)
          } else {
            terms.at_node(@shifts, @shifts.size, each)
          },
        )
      }
    }

    add(edit tree[node], tree[node / 2])
  }

  Mix { tree }
}

inline fn Shift.sum(self, heard: [Row], gains: [F64]) -> Totals {
  claim every lane in 0..width {
    identical(result[lane], Terms { heard, gains, lane }.of_groups(@first_group, @end_group))
  }

  var sums = [0.0; width]
  for group in @first_group..@end_group { add(edit sums, weighed(heard[group], gains[group])) }

  sums
}

spec fn is_sum(sum: Totals, a: Totals, b: Totals) -> Bool {
  every k in 0..width { identical(sum[k], a[k] + b[k]) }
}

inline fn add_at(edit tree: [Totals], nodes: [Size], sums: Totals) {
  proved require are_ascending(nodes)
  claim every node, totals in tree {
    if nodes.has(node) {
      is_sum(totals, (old tree)[node], sums)
    } else {
      identical(totals, (old tree)[node])
    }
  }

  for node in nodes { add(edit tree[node], sums) }
}

inline fn weighed(energies: Row, left: F64) -> Totals {
  claim every k in 0..width { identical(result[k], F64(energies[k]) * left) }

  doubles<width>(k => F64(energies[k]) * left)
}

inline fn add(edit sums: Totals, terms: Totals) {
  claim is_sum(sums, old sums, terms)

  for k in 0..width { sums[k] += terms[k] }
}
