// Finds the day on which each recruit starts. Days are counted from the first day of testing, which
// is day 0. The gaps are exact, so a recruit's start settles all of their sessions.
import ./design { Place, Seats }
import ./term { Spacing }

part placing_specs, placing_proofs

// A session as the timetable sees it. It falls `offset` days after a recruit's start.
pub data Visit { place: Place, seats: Seats, minutes: Int, offset: Size } where minutes >= 1

// How many of one condition's recruits start on each day.
pub type Starts = List<Size>

// `free` has the minutes that are left of each day, counting a wait after every slot.
pub data Placement { placed: List<Starts>, free: List<Int> }

pub fn Visit.people_on(self, starts: Starts, day: Size) -> Size {
  claim result == due(self, starts, day)

  if @offset <= day < starts.size + @offset { starts[day - @offset] } else { 0 }
}

// The minutes of the room that one more person takes, after this many. A free seat takes none.
fn Visit.cost_of_another(self, people: Size, spacing: Spacing) -> Int {
  claim result == cost(self, spacing, people)

  if @place == :lab and people % @seats == 0 { spacing.stride(@minutes) } else { 0 }
}

// Gives none if someone can't be placed. `room` has the minutes that each day can hold, where every
// slot counts with a reset, and every slot but the last with its wait.
pub fn place(
  visits: [Visit],
  spacing: Spacing,
  room: [Size],
  conditions: Size,
  recruits_each: Size,
) -> Placement? {
  proved require are_in_order(visits) and conditions >= 1

  // Every recruit is placed, and no day is asked for more than it can hold.
  claim if result is some(it) {
    it.placed.size == conditions
      and (every starts in it.placed { starts_all(visits, starts, recruits_each, room.size) })
      and accounts_for(visits, spacing, it.placed, it.free, room)
      and all_fit(visits, spacing, it.placed, room)
  }

  var placed: List<Starts> = List.filled(conditions, List.filled(room.size, Size(0)))
  var free: List<Int> = room.map(minutes => Int(minutes))
  longest_wait =
    visits.filter(it => it.place == :lab).map(it => spacing.wait_after(it.minutes)).max() else 0

  // The room only fills up, so a day that was no good for a condition needn't be tried again.
  var earliest = List.filled(conditions, Size(0))
  prove every day in 0..room.size { load(visits, spacing, placed, day) == 0 }

  for round in 0..recruits_each {
    for condition in 0..conditions {
      invariant placed.size == conditions and accounts_for(visits, spacing, placed, free, room)
      invariant every at, starts in placed {
        starts_all(visits, starts, round + Int(at < condition), room.size)
      }

      invariant all_fit(visits, spacing, placed, room)

      loop {
        invariant placed.size == conditions and accounts_for(visits, spacing, placed, free, room)
        invariant all_fit(visits, spacing, placed, room)
        invariant every at, starts in placed {
          starts_all(visits, starts, round + Int(at < condition), room.size)
        }

        start = try first_chance(
          visits,
          spacing,
          free,
          longest_wait,
          placed[condition],
          earliest[condition],
        )
        earliest[condition] = start
        others = placed[condition][start]
        book(visits, spacing, edit free, start, others, 1)
        spec before = placed
        placed[condition][start] += 1
        proof one_more_start(visits, spacing, before, placed, condition, start)

        if visits.all(it => fits(visits, spacing, placed, free, start + it.offset)) {
          proof other_days_still_fit(visits, spacing, before, placed, room, condition, start)
          break
        }

        book(visits, spacing, edit free, start, others, -1)
        placed[condition][start] -= 1
        earliest[condition] += 1
      }
    }
  }

  Placement { placed, free }
}

// The first start that would fit if each of its days ended with the longest wait.
fn first_chance(
  visits: [Visit],
  spacing: Spacing,
  free: [Int],
  longest_wait: Int,
  starts: Starts,
  from: Size,
) -> Size? {
  claim if result is some(day) {
    day < free.size and every visit in visits { day + visit.offset < free.size }
  }

  for start in from..free.size {
    others = starts[start]
    has_room = visits.all(
      visit => start + visit.offset < free.size
        and visit.cost_of_another(others, spacing) <= free[start + visit.offset] + longest_wait
    )
    if has_room { return start }
  }

  none
}

// Takes the room for one more recruit, who starts on the same day as `others` of their condition.
// With a `sign` of -1, it gives that room back.
fn book(
  visits: [Visit],
  spacing: Spacing,
  edit free: List<Int>,
  start: Size,
  others: Size,
  sign: Int,
) {
  claim free.size == old free.size
  claim every day in 0..free.size {
    free[day] == (old free)[day] - sign * cost_on(visits, spacing, start, others, day)
  }

  for visit in visits {
    free[start + visit.offset] -= sign * visit.cost_of_another(others, spacing)
  }
}

fn fits(visits: [Visit], spacing: Spacing, placed: [Starts], free: [Int], day: Size) -> Bool {
  proved require day < free.size
  claim result
    == day_fits(visits, spacing, placed, day, load(visits, spacing, placed, day) + free[day])

  free[day] >= 0
    or any lead in 0..placed.size { can_begin(visits, spacing, placed, day, lead, free[day]) }
}

pub fn has_a_slot(visits: [Visit], starts: Starts, day: Size) -> Bool {
  claim result == takes_part(visits, starts, day)

  visits.any(it => it.place == :lab and it.people_on(starts, day) > 0)
}

// `free` counts a wait after every slot, but a day's last slot needs none.
pub fn can_begin(
  visits: [Visit],
  spacing: Spacing,
  placed: [Starts],
  day: Size,
  lead: Size,
  free: Int,
) -> Bool {
  proved require lead < placed.size
  claim result
    == could_begin(visits, spacing, placed, day, lead, load(visits, spacing, placed, day) + free)

  if not has_a_slot(visits, placed[lead], day) { return false }
  if free >= 0 { return true }
  (session, condition) = last_slot(visits, placed, day, lead)
  prove comes_last(visits, placed, day, lead, session, condition)
  free + spacing.wait_after(visits[session].minutes) >= 0
}

// The session and the condition that end a day which begins with `lead`.
fn last_slot(visits: [Visit], placed: [Starts], day: Size, lead: Size) -> (Size, Size) {
  proved require lead < placed.size
  claim comes_last(visits, placed, day, lead, result.0, result.1)

  for turn in reverse 0..placed.size {
    // No condition that comes later in the round has a slot.
    invariant every other, starts in placed {
      turn_of(other, lead, placed.size) <= turn or not takes_part(visits, starts, day)
    }

    condition = (lead + turn) % placed.size
    starts = placed[condition]
    for session in reverse 0..visits.size {
      visit = visits[session]
      if visit.place == :lab and visit.people_on(starts, day) > 0 { return (session, condition) }
    }
  }

  panic("the day has no slots")
}
