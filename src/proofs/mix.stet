// What follows for a slot's total, with no mention of the tree that it's added up in.
part of soundscape

spec fn Terms.are_energies(self, count: Int) -> Bool {
  count <= min(@heard.size, @gains.size) and every group in 0..count { @of_group(group) >= 0.0 }
}

// A group that plays during any minute of a slot is never lost from its total.
pub proof fn no_group_is_lost(
  soundscape: Soundscape,
  terms: Terms,
  slot: Size,
  minute: Minute,
  group: Size,
) {
  require slot < soundscape.slots.starts.size, group < soundscape.groups.size
  require soundscape.slots.starts[slot] <= minute < soundscape.slots.boundary(slot + 1)
  require terms.are_energies(soundscape.groups.size), soundscape.groups[group].hours.covers(minute)
  claim terms.up_from(soundscape.shifts, soundscape.slots.starts.size + slot)
    >= terms.of_group(group)

  number = soundscape.groups[group].shift
  shift = soundscape.shifts[number]
  groups_hold_each(terms, soundscape.groups.size, shift.first_group, shift.end_group, group)
  path_holds_shift(
    terms,
    soundscape.groups.size,
    soundscape.shifts,
    soundscape.slots.starts.size + slot,
    number,
  )
}

// A slot is silent if all that plays in it is, however loud the other groups are.
pub proof fn no_group_is_heard_outside_its_hours(soundscape: Soundscape, terms: Terms, slot: Size) {
  require slot < soundscape.slots.starts.size
  require every index, group in soundscape.groups {
    not group.hours.covers(soundscape.slots.starts[slot]) or terms.of_group(index) == 0.0
  }

  claim terms.up_from(soundscape.shifts, soundscape.slots.starts.size + slot) == 0.0

  prove every shift in soundscape.shifts {
    if shift.hours.covers(soundscape.slots.starts[slot]) {
      terms.of_groups(shift.first_group, shift.end_group) == 0.0
    }
  } by {
    groups_are_silent(terms, shift.first_group, shift.end_group)
  }

  path_is_silent(terms, soundscape.shifts, soundscape.slots.starts.size + slot)
}

proof fn groups_hold_each(terms: Terms, group_count: Int, first: Size, end: Int, group: Int) {
  require terms.are_energies(group_count), end <= group_count
  claim terms.of_groups(first, end) >= 0.0
  claim if first <= group < end { terms.of_groups(first, end) >= terms.of_group(group) }

  if first < end { groups_hold_each(terms, group_count, first, end - 1, group) }
}

proof fn node_holds_shift(
  terms: Terms,
  group_count: Int,
  shifts: [Shift],
  count: Int,
  node: Int,
  number: Size,
) {
  require terms.are_energies(group_count), every shift in shifts { shift.end_group <= group_count }
  require count <= shifts.size
  claim terms.at_node(shifts, count, node) >= 0.0
  claim if number < count and shifts[number].nodes.any(each => each == node) {
    terms.at_node(shifts, count, node)
      >= terms.of_groups(shifts[number].first_group, shifts[number].end_group)
  }

  if count > 0 {
    node_holds_shift(terms, group_count, shifts, count - 1, node, number)
    groups_hold_each(
      terms,
      group_count,
      shifts[count - 1].first_group,
      shifts[count - 1].end_group,
      0,
    )
  }
}

proof fn path_holds_shift(
  terms: Terms,
  group_count: Int,
  shifts: [Shift],
  node: Int,
  number: Size,
) {
  require terms.are_energies(group_count), every shift in shifts { shift.end_group <= group_count }
  require number < shifts.size
  claim terms.up_from(shifts, node) >= 0.0
  claim if count_above(shifts[number].nodes, node) > 0 {
    terms.up_from(shifts, node)
      >= terms.of_groups(shifts[number].first_group, shifts[number].end_group)
  }

  node_holds_shift(terms, group_count, shifts, shifts.size, node, number)
  if node >= 2 {
    path_holds_shift(terms, group_count, shifts, node / 2, number)
  }
}

proof fn groups_are_silent(terms: Terms, first: Size, end: Int) {
  require every group in first..end { terms.of_group(group) == 0.0 }
  claim terms.of_groups(first, end) == 0.0

  if first < end { groups_are_silent(terms, first, end - 1) }
}

proof fn node_is_silent(terms: Terms, shifts: [Shift], count: Int, node: Int) {
  require every shift in shifts {
    not shift.nodes.any(each => each == node)
      or terms.of_groups(shift.first_group, shift.end_group) == 0.0
  }

  claim terms.at_node(shifts, count, node) == 0.0

  if count > 0 { node_is_silent(terms, shifts, count - 1, node) }
}

proof fn path_is_silent(terms: Terms, shifts: [Shift], node: Int) {
  require node >= 1
  require every shift in shifts {
    count_above(shift.nodes, node) == 0
      or terms.of_groups(shift.first_group, shift.end_group) == 0.0
  }

  claim terms.up_from(shifts, node) == 0.0

  node_is_silent(terms, shifts, shifts.size, node)
  if node >= 2 { path_is_silent(terms, shifts, node / 2) }
}
