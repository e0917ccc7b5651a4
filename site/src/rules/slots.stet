// Turns a timetable's counts into one day's slots and online sessions.
part of timetable

pub fn Timetable.slots_on(self, day: Size) -> List<Slot> {
  require day < @openings.size

  // No slot overlaps another, or the reset after it.
  claim every later in 0..result.size {
    every earlier in 0..later { result[earlier].end + @term.reset <= result[later].start }
  }

  // Each lies within the day's opening, has its session's length, and is neither empty nor
  // overfull.
  claim every slot in result {
    @openings[day] is some(hours)
      and hours.opens <= slot.start
      and slot.end <= hours.closes
      and @can_share_a_slot(slot.group)
      and slot.end - slot.start == @visits[slot.group.session].minutes
  }

  // They hold everyone who is due in the lab that day, in their own condition, and nobody else.
  claim @hold(result.map(slot => slot.group), day, 0, @placed.size)

  // They're the slots and the minutes that the request asks for.
  claim result.size == @slot_counts[day]
  claim result.sum(slot => slot.end - slot.start) == load(@visits, back_to_back, @placed, day)

  (spacing, groups) = (@term.spacing(), @lab_groups(day))
  var slots = List<Slot>(), used = 0
  for at, group in groups {
    invariant slots.map(slot => slot.group) == groups[..at]
    invariant used == @minutes_of(groups[..at], spacing)
    invariant slots.sum(slot => slot.end - slot.start) == @minutes_of(groups[..at], back_to_back)

    invariant every slot in slots {
      @openings[day] is some(hours)
        and hours.opens <= slot.start
        and slot.end + @term.reset <= spacing.next_start(hours.opens) + used
        and @can_share_a_slot(slot.group)
        and slot.end - slot.start == @visits[slot.group.session].minutes
    }

    opening = @openings[day] else panic("the lab is closed")
    (start, minutes) = (spacing.next_start(opening.opens) + used, @visits[group.session].minutes)
    slots.push(Slot { start, end: start + minutes, group })
    used += spacing.stride(minutes)
  }

  slots
}

spec fn Timetable.can_share_a_slot(self, group: Group) -> Bool {
  group.session < @visits.size
    and group.condition < @placed.size
    and @visits[group.session].place == :lab
    and 1 <= group.people <= @visits[group.session].seats
}

// Whether these groups have just those who are due in the lab, of the conditions in `from..to`.
spec fn Timetable.hold(self, groups: [Group], day: Int, from: Int, to: Int) -> Bool {
  every session, visit in @visits {
    every condition, starts in @placed {
      people_in(groups, session, condition)
        == if visit.place == :lab and from <= condition < to { due(visit, starts, day) } else { 0 }
    }
  }
}

spec fn Timetable.minutes_of(self, groups: [Group], spacing: Spacing) -> Int {
  claim result >= 0

  groups.sum(it => if it.session < @visits.size {
    spacing.stride(@visits[it.session].minutes)
  } else {
    0
  })
}

// Whether they do that in just the slots that were counted for those conditions.
spec fn Timetable.are_booked(self, groups: [Group], day: Int, from: Int, to: Int) -> Bool {
  0 <= from <= to <= @placed.size
    and @hold(groups, day, from, to)
    and (every group in groups { @can_share_a_slot(group) })
    and groups.size == slots_needed(@visits, @placed[from..to], day)
    and @minutes_of(groups, back_to_back) == load(@visits, back_to_back, @placed[from..to], day)
    and @minutes_of(groups, @term.spacing())
      == load(@visits, @term.spacing(), @placed[from..to], day)
}

fn Timetable.lab_groups(self, day: Size) -> List<Group> {
  claim @are_booked(result, day, 0, @placed.size)

  lead = @leads[day]
  @groups_between(day, lead, @placed.size) + @groups_between(day, 0, lead)
}

fn Timetable.groups_between(self, day: Size, from: Size, to: Size) -> List<Group> {
  require from <= to <= @placed.size
  claim @are_booked(result, day, from, to)

  var groups = List<Group>()
  for condition in from..to {
    invariant @are_booked(groups, day, from, condition)

    groups.append(@groups_of(day, condition))
  }

  groups
}

fn Timetable.groups_of(self, day: Size, condition: Size) -> List<Group> {
  claim @are_booked(result, day, condition, condition + 1)

  starts = @placed[condition]
  var groups = List<Group>()
  for session, visit in @visits {
    invariant groups.size == slots_needed_by(@visits[..session], starts, day)
    invariant @minutes_of(groups, back_to_back)
      == load_of(@visits[..session], back_to_back, starts, day)
    invariant @minutes_of(groups, @term.spacing())
      == load_of(@visits[..session], @term.spacing(), starts, day)
    invariant every at, it in @visits {
      every other in 0..@placed.size {
        people_in(groups, at, other)
          == if it.place == :lab and other == condition and at < session {
            due(it, starts, day)
          } else {
            0
          }
      }
    }

    if visit.place == :lab {
      groups.append(@split(Group { session, condition, people: visit.people_on(starts, day) }))
    }
  }

  groups
}

// The full slots come first.
fn Timetable.split(self, everyone: Group) -> List<Group> {
  require everyone.session < @visits.size and @visits[everyone.session].place == :lab
  require everyone.condition < @placed.size
  claim every group in result { @can_share_a_slot(group) }
  claim result.size == slots_for(@visits[everyone.session], everyone.people)
  claim every spacing: Spacing {
    @minutes_of(result, spacing)
      == placing.room_for(@visits[everyone.session], spacing, everyone.people)
  }

  claim every session in 0..@visits.size {
    every condition in 0..@placed.size {
      people_in(result, session, condition)
        == if session == everyone.session and condition == everyone.condition {
          everyone.people
        } else {
          0
        }
    }
  }

  visit = @visits[everyone.session]
  var groups = List<Group>(), seated = 0
  while seated < everyone.people {
    invariant seated == min(groups.size * visit.seats, everyone.people)
      and (groups.size - 1) * visit.seats < everyone.people
    invariant every spacing: Spacing {
      @minutes_of(groups, spacing) == groups.size * spacing.stride(visit.minutes)
    }

    people = min(everyone.people - seated, visit.seats)
    groups.push(Group { ..everyone, people })
    seated += people
  }

  groups
}

pub fn Timetable.online_on(self, day: Size) -> List<Group> {
  // They're everyone who is due online that day, in their own condition, and nobody else.
  claim every at, visit in @visits {
    every other, starts in @placed {
      people_in(result, at, other)
        == if visit.place == :online { due(visit, starts, day) } else { 0 }
    }
  }

  var groups = List<Group>()
  for session, visit in @visits {
    if visit.place != :online { continue }
    for condition, starts in @placed {
      invariant @list_online(groups, day, session, condition)

      people = visit.people_on(starts, day)
      if people > 0 { groups.push(Group { session, condition, people }) }
    }
  }

  groups
}

// Whether these are the online groups that come before this session's for this condition.
spec fn Timetable.list_online(
  self,
  groups: [Group],
  day: Int,
  session: Int,
  condition: Int,
) -> Bool {
  every at, visit in @visits {
    every other, starts in @placed {
      people_in(groups, at, other)
        == if visit.place == :online and (at < session or (at == session and other < condition)) {
          due(visit, starts, day)
        } else {
          0
        }
    }
  }
}
