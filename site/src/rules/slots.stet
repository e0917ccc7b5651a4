// Turns a timetable's counts into one day's slots and online sessions.
part of timetable

pub fn Timetable.slots_on(self, day: Size) -> List<Slot> {
  require day < @openings.size

  // No slot overlaps another, or the reset after it.
  claim every later in 0..result.size {
    every earlier in 0..later { result[earlier].end + @term.reset <= result[later].start }
  }

  // Each lies within the day's opening, has its session's length, and is neither empty nor
  // overfull.
  claim every slot in result {
    @openings[day] is some(hours)
      and hours.opens <= slot.start
      and slot.end <= hours.closes
      and @can_share_a_slot(slot.group)
      and slot.end - slot.start == @visits[slot.group.session].minutes
  }

  claim every at in 0..result.size { @starts_promptly(result, day, at) }

  // The day begins with the condition that was chosen for it.
  claim if result.first() is some(first) { first.group.condition == @leads[day] }

  // They hold everyone who is due in the lab that day, in their own condition, and nobody else.
  claim @seat_just_those_due(result.map(slot => slot.group), day, 0, @placed.size)

  // They're the slots and the minutes that the request asks for.
  claim result.size == @slot_counts[day]
  claim result.sum(slot => slot.end - slot.start) == load(@visits, back_to_back, @placed, day)

  (spacing, groups) = (@term.spacing(), @lab_groups(day))
  var slots = List<Slot>(), used = 0
  for at, group in groups {
    invariant slots.map(slot => slot.group) == groups[..at]
    invariant used == @minutes_of(groups[..at], spacing)
    invariant slots.sum(slot => slot.end - slot.start) == @minutes_of(groups[..at], back_to_back)

    invariant every slot in slots {
      @openings[day] is some(hours)
        and hours.opens <= slot.start
        and slot.end + @term.reset <= spacing.next_start(hours.opens) + used
        and @can_share_a_slot(slot.group)
        and slot.end - slot.start == @visits[slot.group.session].minutes
    }

    invariant every earlier in 0..slots.size { @starts_promptly(slots, day, earlier) }
    invariant if slots.last() is some(last) and @openings[day] is some(hours) {
      spacing.next_start(hours.opens) + used == last.start + spacing.stride(last.end - last.start)
    }

    opening = @openings[day] else panic("the lab is closed")
    (start, minutes) = (spacing.next_start(opening.opens) + used, @visits[group.session].minutes)
    slots.push(Slot { start, end: start + minutes, group })
    used += spacing.stride(minutes)
  }

  slots
}

// Whether this slot starts as soon as the room is ready or, with the box ticked, on the first
// quarter hour from then.
spec fn Timetable.starts_promptly(self, slots: [Slot], day: Size, at: Size) -> Bool {
  if at >= slots.size or day >= @openings.size { return false }
  hours = @openings[day] else return false
  ready = if at == 0 { hours.opens } else { slots[at - 1].end + @term.reset }
  start = slots[at].start
  if @term.on_quarter_hour {
    start % 15 == 0 and ready <= start < ready + 15
  } else {
    start == ready
  }
}

spec fn Timetable.can_share_a_slot(self, group: Group) -> Bool {
  group.session < @visits.size
    and group.condition < @placed.size
    and @visits[group.session].place == :lab
    and 1 <= group.people <= @visits[group.session].seats
}

// Whether these groups have just those who are due in the lab, of the conditions in `from..to`.
spec fn Timetable.seat_just_those_due(self, groups: [Group], day: Int, from: Int, to: Int) -> Bool {
  every session, visit in @visits {
    every condition, starts in @placed {
      people_in(groups, session, condition)
        == if visit.place == :lab and from <= condition < to { due(visit, starts, day) } else { 0 }
    }
  }
}

spec fn Timetable.minutes_of(self, groups: [Group], spacing: Spacing) -> Int {
  claim result >= 0

  groups.sum(it => if it.session < @visits.size {
    placing.stride_of(@visits[it.session], spacing)
  } else {
    0
  })
}

// Whether they do that in just the slots that were counted for those conditions.
spec fn Timetable.are_booked(self, groups: [Group], day: Int, from: Int, to: Int) -> Bool {
  0 <= from <= to <= @placed.size
    and @seat_just_those_due(groups, day, from, to)
    and (every group in groups { @can_share_a_slot(group) })
    and groups.size == slots_needed(@visits, @placed[from..to], day)
    and @minutes_of(groups, back_to_back) == load(@visits, back_to_back, @placed[from..to], day)
    and @minutes_of(groups, @term.spacing())
      == load(@visits, @term.spacing(), @placed[from..to], day)
}

// Whether these end with the last session of the last of those conditions that has a slot.
spec fn Timetable.end_with_the_last(self, groups: [Group], day: Int, from: Int, to: Int) -> Bool {
  (if groups.last() is some(last) {
    from <= last.condition < to
      and last.condition < @placed.size
      and last.session < @visits.size
      and has_slots(@visits[last.session], @placed[last.condition], day)
  })
    and every session, visit in @visits {
      every condition, starts in @placed {
        if from <= condition < to and has_slots(visit, starts, day) {
          groups.last() is some(last)
            and (condition < last.condition
              or (condition == last.condition and session <= last.session))
        }
      }
    }
}

fn Timetable.lab_groups(self, day: Size) -> List<Group> {
  require day < @openings.size
  claim @are_booked(result, day, 0, @placed.size)
  claim if result.last() is some(last) {
    @roster().comes_last(day, @leads[day], last.session, last.condition)
  }

  claim if result.first() is some(first) { first.condition == @leads[day] }

  lead = @leads[day]
  @groups_between(day, lead, @placed.size) + @groups_between(day, 0, lead)
}

fn Timetable.groups_between(self, day: Size, from: Size, to: Size) -> List<Group> {
  require from <= to <= @placed.size
  claim @are_booked(result, day, from, to) and @end_with_the_last(result, day, from, to)
  claim if from < to and takes_part(@visits, @placed[from], day) {
    result.first()?.condition == from
  }

  var groups = List<Group>()
  for condition in from..to {
    invariant @are_booked(groups, day, from, condition)
    invariant if from < condition and takes_part(@visits, @placed[from], day) {
      groups.first()?.condition == from
    }

    groups.append(@groups_of(day, condition))
  }

  groups
}

fn Timetable.groups_of(self, day: Size, condition: Size) -> List<Group> {
  claim @are_booked(result, day, condition, condition + 1)
  claim @end_with_the_last(result, day, condition, condition + 1)
  claim every group in result { group.condition == condition }

  starts = @placed[condition]
  var groups = List<Group>()
  for session, visit in @visits {
    invariant if groups.last() is some(last) {
      last.condition == condition
        and last.session < session
        and has_slots(@visits[last.session], starts, day)
    }

    invariant groups.size == slots_needed_by(@visits[..session], starts, day)
    invariant @minutes_of(groups, back_to_back)
      == load_of(@visits[..session], back_to_back, starts, day)
    invariant @minutes_of(groups, @term.spacing())
      == load_of(@visits[..session], @term.spacing(), starts, day)
    invariant every at, it in @visits {
      every other in 0..@placed.size {
        people_in(groups, at, other)
          == if it.place == :lab and other == condition and at < session {
            due(it, starts, day)
          } else {
            0
          }
      }
    }

    if visit.place == :lab {
      groups.append(@split(Group { session, condition, people: visit.people_on(starts, day) }))
    }
  }

  groups
}

// The full slots come first.
fn Timetable.split(self, everyone: Group) -> List<Group> {
  require everyone.session < @visits.size and @visits[everyone.session].place == :lab
  require everyone.condition < @placed.size
  claim every group in result { @can_share_a_slot(group) }
  claim every group in result { group == Group { ..everyone, people: group.people } }
  claim result.size == slots_for(@visits[everyone.session], everyone.people)
  claim every spacing: Spacing {
    @minutes_of(result, spacing)
      == placing.room_for(@visits[everyone.session], spacing, everyone.people)
  }

  claim every session in 0..@visits.size {
    every condition in 0..@placed.size {
      people_in(result, session, condition)
        == if session == everyone.session and condition == everyone.condition {
          everyone.people
        } else {
          0
        }
    }
  }

  visit = @visits[everyone.session]
  var groups = List<Group>(), seated = 0
  while seated < everyone.people {
    invariant seated == min(groups.size * visit.seats, everyone.people)
      and (groups.size - 1) * visit.seats < everyone.people

    people = min(everyone.people - seated, visit.seats)
    groups.push(Group { ..everyone, people })
    seated += people
  }

  groups
}

pub fn Timetable.online_on(self, day: Size) -> List<Group> {
  // They're everyone who is due online that day, in their own condition, and nobody else.
  claim every at, visit in @visits {
    every other, starts in @placed {
      people_in(result, at, other)
        == if visit.place == :online { due(visit, starts, day) } else { 0 }
    }
  }

  var groups = List<Group>()
  for session, visit in @visits {
    if visit.place != :online { continue }
    for condition, starts in @placed {
      invariant @list_online(groups, day, session, condition)

      people = visit.people_on(starts, day)
      if people > 0 { groups.push(Group { session, condition, people }) }
    }
  }

  groups
}

// Whether these are the online groups that come before this session's for this condition.
spec fn Timetable.list_online(
  self,
  groups: [Group],
  day: Int,
  session: Int,
  condition: Int,
) -> Bool {
  every at, visit in @visits {
    every other, starts in @placed {
      people_in(groups, at, other)
        == if visit.place == :online and (at < session or (at == session and other < condition)) {
          due(visit, starts, day)
        } else {
          0
        }
    }
  }
}
