// Finds the day on which each recruit starts. Days are counted from the first day of testing, which
// is day 0. The gaps are exact, so a recruit's start settles all of their sessions.
import ./design { Place, Seats }
import ./term { Spacing }

// A session as the timetable sees it. It falls `offset` days after a recruit's start.
pub data Visit { place: Place, seats: Seats, minutes: Int, offset: Size } where minutes >= 1

// How many of one condition's recruits start on each day.
pub type Starts = List<Size>

// `free` has the minutes that are left of each day, counting a wait after every slot.
pub data Placement { placed: List<Starts>, free: List<Int> }

pub spec fn are_in_order(visits: [Visit]) -> Bool {
  every later in 0..visits.size {
    every earlier in 0..later { visits[earlier].offset < visits[later].offset }
  }
}

// Those who do a session on a day are those who started its offset earlier.
pub spec fn due(visit: Visit, starts: [Size], day: Int) -> Int {
  claim result >= 0

  if 0 <= day - visit.offset < starts.size { starts[day - visit.offset] } else { 0 }
}

pub spec fn has_slots(visit: Visit, starts: [Size], day: Int) -> Bool {
  visit.place == :lab and due(visit, starts, day) > 0
}

pub spec fn takes_part(visits: [Visit], starts: [Size], day: Int) -> Bool {
  any visit in visits { has_slots(visit, starts, day) }
}

pub spec fn slots_for(visit: Visit, people: Int) -> Int {
  claim result >= 0

  if visit.place == :lab and people > 0 { people.ceil_div(visit.seats) } else { 0 }
}

// As `Spacing.stride`, for a length of any size.
pub spec fn stride_of(visit: Visit, spacing: Spacing) -> Int {
  minutes = visit.minutes + spacing.reset
  if spacing.on_quarter_hour { minutes.ceil_div(15) * 15 } else { minutes }
}

// The minutes of the room that this many people take, where every slot counts up to the next
// one's start.
pub spec fn room_for(visit: Visit, spacing: Spacing, people: Int) -> Int {
  claim result >= 0

  slots_for(visit, people) * stride_of(visit, spacing)
}

pub spec fn load_of(visits: [Visit], spacing: Spacing, starts: [Size], day: Int) -> Int {
  claim result >= 0

  visits.sum(visit => room_for(visit, spacing, due(visit, starts, day)))
}

pub spec fn load(visits: [Visit], spacing: Spacing, placed: [Starts], day: Int) -> Int {
  placed.sum(starts => load_of(visits, spacing, starts, day))
}

// Where a condition comes on a day that begins with `lead`.
pub spec fn turn_of(condition: Int, lead: Int, conditions: Int) -> Int {
  if condition >= lead { condition - lead } else { condition - lead + conditions }
}

// Whether this session and condition have the last slot of a day that begins with `lead`.
pub spec fn comes_last(
  visits: [Visit],
  placed: [Starts],
  day: Int,
  lead: Int,
  session: Size,
  condition: Size,
) -> Bool {
  session < visits.size
    and condition < placed.size
    and has_slots(visits[session], placed[condition], day)
    and every at, visit in visits {
      every other, starts in placed {
        if has_slots(visit, starts, day) {
          turn_of(other, lead, placed.size) < turn_of(condition, lead, placed.size)
            or (other == condition and at <= session)
        }
      }
    }
}

// Whether a day's slots fit in this room, leaving out the wait after the last.
pub spec fn holds(
  visits: [Visit],
  spacing: Spacing,
  placed: [Starts],
  day: Int,
  lead: Int,
  room: Int,
) -> Bool {
  over = load(visits, spacing, placed, day) - room
  lead < placed.size
    and (over <= 0 or every session, visit in visits {
      every condition in 0..placed.size {
        if comes_last(visits, placed, day, lead, session, condition) {
          over <= spacing.wait_after(visit.minutes)
        }
      }
    })
}

// Whether this condition has a slot that day, and the day would end in time if it came first.
pub spec fn could_begin(
  visits: [Visit],
  spacing: Spacing,
  placed: [Starts],
  day: Int,
  lead: Int,
  room: Int,
) -> Bool {
  0 <= lead < placed.size
    and takes_part(visits, placed[lead], day)
    and holds(visits, spacing, placed, day, lead, room)
}

// A day fits if any of its conditions could begin it.
spec fn day_fits(visits: [Visit], spacing: Spacing, placed: [Starts], day: Int, room: Int) -> Bool {
  load(visits, spacing, placed, day) <= room
    or any lead in 0..placed.size { could_begin(visits, spacing, placed, day, lead, room) }
}

pub spec fn all_fit(visits: [Visit], spacing: Spacing, placed: [Starts], room: [Size]) -> Bool {
  every day, minutes in room { day_fits(visits, spacing, placed, day, minutes) }
}

// Whether these are the starts of this many recruits, whose sessions all fall within these days.
pub spec fn starts_all(visits: [Visit], starts: [Size], recruits: Int, days: Int) -> Bool {
  starts.size == days and starts.sum() == recruits and every start, count in starts {
    count == 0 or every visit in visits { start + visit.offset < days }
  }
}

pub fn Visit.people_on(self, starts: Starts, day: Size) -> Size {
  claim result == due(self, starts, day)

  if @offset <= day < starts.size + @offset { starts[day - @offset] } else { 0 }
}

// The minutes of the room that one more person takes, after this many. A free seat takes none.
fn Visit.cost_of_another(self, people: Size, spacing: Spacing) -> Int {
  claim result == cost(self, spacing, people)

  if @place == :lab and people % @seats == 0 { spacing.stride(@minutes) } else { 0 }
}

// Gives none if someone can't be placed. `room` has the minutes that each day can hold, where every
// slot counts with a reset, and every slot but the last with its wait.
pub fn place(
  visits: [Visit],
  spacing: Spacing,
  room: [Size],
  conditions: Size,
  recruits_each: Size,
) -> Placement? {
  proved require are_in_order(visits) and conditions >= 1

  // Every recruit is placed, and no day is asked for more than it can hold.
  claim if result is some(it) {
    it.placed.size == conditions
      and (every starts in it.placed { starts_all(visits, starts, recruits_each, room.size) })
      and accounts_for(visits, spacing, it.placed, it.free, room)
      and all_fit(visits, spacing, it.placed, room)
  }

  var placed: List<Starts> = List.filled(conditions, List.filled(room.size, Size(0)))
  var free: List<Int> = room.map(minutes => Int(minutes))
  longest_wait =
    visits.filter(it => it.place == :lab).map(it => spacing.wait_after(it.minutes)).max() else 0

  // The room only fills up, so a day that was no good for a condition needn't be tried again.
  var earliest = List.filled(conditions, Size(0))
  prove every day in 0..room.size { load(visits, spacing, placed, day) == 0 }

  for round in 0..recruits_each {
    for condition in 0..conditions {
      invariant placed.size == conditions and accounts_for(visits, spacing, placed, free, room)
      invariant every at, starts in placed {
        starts_all(visits, starts, round + Int(at < condition), room.size)
      }

      invariant all_fit(visits, spacing, placed, room)

      loop {
        invariant placed.size == conditions and accounts_for(visits, spacing, placed, free, room)
        invariant all_fit(visits, spacing, placed, room)
        invariant every at, starts in placed {
          starts_all(visits, starts, round + Int(at < condition), room.size)
        }

        start = try first_chance(
          visits,
          spacing,
          free,
          longest_wait,
          placed[condition],
          earliest[condition],
        )
        earliest[condition] = start
        others = placed[condition][start]
        book(visits, spacing, edit free, start, others, 1)
        spec before = placed
        placed[condition][start] += 1
        proof one_more_start(visits, spacing, before, placed, condition, start)

        if visits.all(it => fits(visits, spacing, placed, free, start + it.offset)) {
          proof other_days_still_fit(visits, spacing, before, placed, room, condition, start)
          break
        }

        book(visits, spacing, edit free, start, others, -1)
        placed[condition][start] -= 1
        earliest[condition] += 1
      }
    }
  }

  Placement { placed, free }
}

// The first start that would fit if each of its days ended with the longest wait.
fn first_chance(
  visits: [Visit],
  spacing: Spacing,
  free: [Int],
  longest_wait: Int,
  starts: Starts,
  from: Size,
) -> Size? {
  claim if result is some(day) {
    day < free.size and every visit in visits { day + visit.offset < free.size }
  }

  for start in from..free.size {
    others = starts[start]
    has_room = visits.all(
      visit => start + visit.offset < free.size
        and visit.cost_of_another(others, spacing) <= free[start + visit.offset] + longest_wait
    )
    if has_room { return start }
  }

  none
}

// Takes the room for one more recruit, who starts on the same day as `others` of their condition.
// With a `sign` of -1, it gives that room back.
fn book(
  visits: [Visit],
  spacing: Spacing,
  edit free: List<Int>,
  start: Size,
  others: Size,
  sign: Int,
) {
  claim free.size == old free.size
  claim every day in 0..free.size {
    free[day] == (old free)[day] - sign * cost_on(visits, spacing, start, others, day)
  }

  for visit in visits {
    free[start + visit.offset] -= sign * visit.cost_of_another(others, spacing)
  }
}

fn fits(visits: [Visit], spacing: Spacing, placed: [Starts], free: [Int], day: Size) -> Bool {
  proved require day < free.size
  claim result
    == day_fits(visits, spacing, placed, day, load(visits, spacing, placed, day) + free[day])

  free[day] >= 0
    or any lead in 0..placed.size { can_begin(visits, spacing, placed, day, lead, free[day]) }
}

pub fn has_a_slot(visits: [Visit], starts: Starts, day: Size) -> Bool {
  claim result == takes_part(visits, starts, day)

  visits.any(it => it.place == :lab and it.people_on(starts, day) > 0)
}

// `free` counts a wait after every slot, but a day's last slot needs none.
pub fn can_begin(
  visits: [Visit],
  spacing: Spacing,
  placed: [Starts],
  day: Size,
  lead: Size,
  free: Int,
) -> Bool {
  proved require lead < placed.size
  claim result
    == could_begin(visits, spacing, placed, day, lead, load(visits, spacing, placed, day) + free)

  if not has_a_slot(visits, placed[lead], day) { return false }
  if free >= 0 { return true }
  (session, condition) = last_slot(visits, placed, day, lead)
  prove comes_last(visits, placed, day, lead, session, condition)
  free + spacing.wait_after(visits[session].minutes) >= 0
}

// The session and the condition that end a day which begins with `lead`.
fn last_slot(visits: [Visit], placed: [Starts], day: Size, lead: Size) -> (Size, Size) {
  proved require lead < placed.size
  claim comes_last(visits, placed, day, lead, result.0, result.1)

  for turn in reverse 0..placed.size {
    // No condition that comes later in the round has a slot.
    invariant every other, starts in placed {
      turn_of(other, lead, placed.size) <= turn or not takes_part(visits, starts, day)
    }

    condition = (lead + turn) % placed.size
    starts = placed[condition]
    for session in reverse 0..visits.size {
      visit = visits[session]
      if visit.place == :lab and visit.people_on(starts, day) > 0 { return (session, condition) }
    }
  }

  panic("the day has no slots")
}

// The rest of this file proves that `free` keeps count of the room, and that a booking leaves the
// other days as they were.

spec fn cost(visit: Visit, spacing: Spacing, others: Int) -> Int {
  if visit.place == :lab and others % visit.seats == 0 { stride_of(visit, spacing) } else { 0 }
}

spec fn cost_on(visits: [Visit], spacing: Spacing, start: Int, others: Int, day: Int) -> Int {
  visits.sum(visit => if start + visit.offset == day { cost(visit, spacing, others) } else { 0 })
}

pub spec fn accounts_for(
  visits: [Visit],
  spacing: Spacing,
  placed: [Starts],
  free: [Int],
  room: [Size],
) -> Bool {
  free.size == room.size
    and every day in 0..room.size { load(visits, spacing, placed, day) + free[day] == room[day] }
}

proof fn one_more_person(visit: Visit, spacing: Spacing, others: Size) {
  claim room_for(visit, spacing, others + 1)
    == room_for(visit, spacing, others) + cost(visit, spacing, others)
}

spec fn has_one_more(before: [Size], after: [Size], start: Size) -> Bool {
  start < before.size
    and after.size == before.size
    and every day in 0..before.size { after[day] == before[day] + Int(day == start) }
}

proof fn one_more_recruit(
  visits: [Visit],
  spacing: Spacing,
  before: [Size],
  after: [Size],
  start: Size,
  day: Int,
) {
  require has_one_more(before, after, start)
  claim load_of(visits, spacing, after, day)
    == load_of(visits, spacing, before, day) + cost_on(visits, spacing, start, before[start], day)

  if visits.last() is some(visit) {
    one_more_recruit(visits[..visits.size - 1], spacing, before, after, start, day)
    one_more_person(visit, spacing, before[start])
  }
}

proof fn one_more_start(
  visits: [Visit],
  spacing: Spacing,
  before: [Starts],
  after: [Starts],
  condition: Size,
  start: Size,
) {
  require condition < before.size and after.size == before.size
  require after == before.with_item_at(condition, after[condition])
  require has_one_more(before[condition], after[condition], start)
  claim every day: Int {
    load(visits, spacing, after, day)
      == load(visits, spacing, before, day)
        + cost_on(visits, spacing, start, before[condition][start], day)
  } by {
    one_more_recruit(visits, spacing, before[condition], after[condition], start, day)
  }
}

proof fn other_days_still_fit(
  visits: [Visit],
  spacing: Spacing,
  before: [Starts],
  after: [Starts],
  room: [Size],
  condition: Size,
  start: Size,
) {
  require condition < before.size and after.size == before.size
  require after == before.with_item_at(condition, after[condition])
  require has_one_more(before[condition], after[condition], start)
  require all_fit(visits, spacing, before, room)
  claim every day, minutes in room {
    day_fits(visits, spacing, after, day, minutes)
      or any visit in visits { start + visit.offset == day }
  } by {
    one_more_start(visits, spacing, before, after, condition, start)
    if every visit in visits { start + visit.offset != day } {
      same_day(visits, spacing, before, after, day, minutes)
    }
  }
}

proof fn same_day(
  visits: [Visit],
  spacing: Spacing,
  before: [Starts],
  after: [Starts],
  day: Int,
  room: Int,
) {
  require after.size == before.size
    and load(visits, spacing, after, day) == load(visits, spacing, before, day)
  require every condition, starts in before {
    every visit in visits { due(visit, after[condition], day) == due(visit, starts, day) }
  }

  claim every lead in 0..before.size {
    if could_begin(visits, spacing, before, day, lead, room) {
      could_begin(visits, spacing, after, day, lead, room)
    }
  }
}
