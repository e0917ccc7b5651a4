// What the claims about a timetable mean. None of this runs.
part of placing

pub spec fn are_in_order(visits: [Visit]) -> Bool {
  every later in 0..visits.size {
    every earlier in 0..later { visits[earlier].offset < visits[later].offset }
  }
}

// Those who do a session on a day are those who started its offset earlier.
pub spec fn due(visit: Visit, starts: [Size], day: Int) -> Int {
  claim result >= 0

  if 0 <= day - visit.offset < starts.size { starts[day - visit.offset] } else { 0 }
}

pub spec fn has_slots(visit: Visit, starts: [Size], day: Int) -> Bool {
  visit.place == :lab and due(visit, starts, day) > 0
}

pub spec fn takes_part(visits: [Visit], starts: [Size], day: Int) -> Bool {
  any visit in visits { has_slots(visit, starts, day) }
}

pub spec fn slots_for(visit: Visit, people: Int) -> Int {
  claim result >= 0

  if visit.place == :lab and people > 0 { people.ceil_div(visit.seats) } else { 0 }
}

// As `Spacing.stride`, for a length of any size.
pub spec fn stride_of(visit: Visit, spacing: Spacing) -> Int {
  minutes = visit.minutes + spacing.reset
  if spacing.on_quarter_hour { minutes.ceil_div(15) * 15 } else { minutes }
}

// The minutes of the room that this many people take, where every slot counts up to the next
// one's start.
pub spec fn room_for(visit: Visit, spacing: Spacing, people: Int) -> Int {
  claim result >= 0

  slots_for(visit, people) * stride_of(visit, spacing)
}

pub spec fn load_of(visits: [Visit], spacing: Spacing, starts: [Size], day: Int) -> Int {
  claim result >= 0

  visits.sum(visit => room_for(visit, spacing, due(visit, starts, day)))
}

pub spec fn load(visits: [Visit], spacing: Spacing, placed: [Starts], day: Int) -> Int {
  placed.sum(starts => load_of(visits, spacing, starts, day))
}

pub spec fn Roster.load_on(self, day: Int) -> Int { load(@visits, @spacing, @placed, day) }

// Where a condition comes on a day that begins with `lead`.
pub spec fn turn_of(condition: Int, lead: Int, conditions: Int) -> Int {
  if condition >= lead { condition - lead } else { condition - lead + conditions }
}

// Whether this session and condition have the last slot of a day that begins with `lead`.
pub spec fn Roster.comes_last(self, day: Int, lead: Int, session: Size, condition: Size) -> Bool {
  session < @visits.size
    and condition < @placed.size
    and has_slots(@visits[session], @placed[condition], day)
    and every at, visit in @visits {
      every other, starts in @placed {
        if has_slots(visit, starts, day) {
          turn_of(other, lead, @placed.size) < turn_of(condition, lead, @placed.size)
            or (other == condition and at <= session)
        }
      }
    }
}

// The next four build on each other, from one order of one day's slots up to the whole term.

// Whether the last slot ends by closing, if the day's slots go round from `lead`. Every pause has
// a reset in it, so a day that's over by no more than that ends in time in any order.
pub spec fn Roster.ends_in_time(self, day: Int, lead: Int, usable: Int) -> Bool {
  used = @load_on(day)
  lead < @placed.size
    and (used - @spacing.reset <= usable or every session, visit in @visits {
      every condition in 0..@placed.size {
        if @comes_last(day, lead, session, condition) {
          used - @spacing.pause_after(visit.minutes) <= usable
        }
      }
    })
}

// Whether this condition has a slot that day, and the day would end in time if it came first.
pub spec fn Roster.could_begin(self, day: Int, lead: Int, usable: Int) -> Bool {
  0 <= lead < @placed.size
    and takes_part(@visits, @placed[lead], day)
    and @ends_in_time(day, lead, usable)
}

// Whether the day ends in time in any order, as an empty one does, or some condition could begin
// it.
spec fn Roster.day_fits(self, day: Int, usable: Int) -> Bool {
  @load_on(day) - @spacing.reset <= usable
    or any lead in 0..@placed.size { @could_begin(day, lead, usable) }
}

pub spec fn Placement.every_day_fits(self) -> Bool {
  every day, minutes in @usable { @roster.day_fits(day, minutes) }
}

// Whether these are the starts of this many recruits, whose sessions all fall within these days.
pub spec fn starts_all(visits: [Visit], starts: [Size], recruits: Int, days: Int) -> Bool {
  starts.size == days and starts.sum() == recruits and every start, count in starts {
    count == 0 or every visit in visits { start + visit.offset < days }
  }
}

// Whether it has an entry for every day, and `used` is what the roster's slots come to.
pub spec fn Placement.counts_its_minutes(self) -> Bool {
  @used.size == @usable.size
    and (every starts in @roster.placed { starts.size == @usable.size })
    and every day in 0..@usable.size { @used[day] == @roster.load_on(day) }
}
