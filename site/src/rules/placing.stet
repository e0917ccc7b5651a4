// Finds the day on which each recruit starts. Days are counted from the first day of testing, which
// is day 0. The gaps are exact, so a recruit's start settles all of their sessions.
import ./design { Place, Seats }
import ./term { Reset }

// A session as the timetable sees it. It falls `offset` days after a recruit's start.
pub data Visit { place: Place, seats: Seats, minutes: Int, offset: Size } where minutes >= 1

// How many of one condition's recruits start on each day.
pub type Starts = List<Size>

pub spec fn are_in_order(visits: [Visit]) -> Bool {
  every later in 0..visits.size {
    every earlier in 0..later { visits[earlier].offset < visits[later].offset }
  }
}

// Those who do a session on a day are those who started its offset earlier.
pub spec fn due(visit: Visit, starts: [Size], day: Int) -> Int {
  claim result >= 0

  if 0 <= day - visit.offset < starts.size { starts[day - visit.offset] } else { 0 }
}

pub spec fn slots_for(visit: Visit, people: Int) -> Int {
  claim result >= 0

  if visit.place == :lab and people > 0 { people.ceil_div(visit.seats) } else { 0 }
}

// The minutes of the room that this many people take, where every slot counts with a reset.
pub spec fn room_for(visit: Visit, reset: Reset, people: Int) -> Int {
  claim result >= 0

  slots_for(visit, people) * (visit.minutes + reset)
}

pub spec fn load_of(visits: [Visit], reset: Reset, starts: [Size], day: Int) -> Int {
  claim result >= 0

  visits.sum(visit => room_for(visit, reset, due(visit, starts, day)))
}

pub spec fn load(visits: [Visit], reset: Reset, placed: [Starts], day: Int) -> Int {
  placed.sum(starts => load_of(visits, reset, starts, day))
}

// Whether these are the starts of this many recruits, whose sessions all fall within these days.
pub spec fn starts_all(visits: [Visit], starts: [Size], recruits: Int, days: Int) -> Bool {
  starts.size == days and starts.sum() == recruits and every start, count in starts {
    count == 0 or every visit in visits { start + visit.offset < days }
  }
}

pub fn Visit.people_on(self, starts: Starts, day: Size) -> Size {
  claim result == due(self, starts, day)

  if @offset <= day < starts.size + @offset { starts[day - @offset] } else { 0 }
}

// The minutes of the room that one more person takes, after this many. A free seat takes none.
fn Visit.cost_of_another(self, people: Size, reset: Reset) -> Int {
  claim result == cost(self, reset, people)

  if @place == :lab and people % @seats == 0 { @minutes + reset } else { 0 }
}

// Gives each condition's starts, or none if someone can't be placed. `room` has the minutes that
// each day can hold, where every slot counts with a reset.
pub fn place(
  visits: [Visit],
  reset: Reset,
  room: [Size],
  conditions: Size,
  recruits_each: Size,
) -> List<Starts>? {
  proved require are_in_order(visits)

  // Every recruit is placed, and no day is asked for more than it can hold.
  claim if result is some(all) {
    all.size == conditions
      and (every starts in all { starts_all(visits, starts, recruits_each, room.size) })
      and every day in 0..room.size { load(visits, reset, all, day) <= room[day] }
  }

  var placed: List<Starts> = List.filled(conditions, List.filled(room.size, Size(0)))
  var free: List<Int> = room.map(minutes => Int(minutes))

  // The room only fills up, so a day that was no good for a condition needn't be tried again.
  var earliest = List.filled(conditions, Size(0))
  prove every day in 0..room.size { load(visits, reset, placed, day) == 0 }

  for round in 0..recruits_each {
    for condition in 0..conditions {
      invariant placed.size == conditions and accounts_for(visits, reset, placed, free, room)
      invariant every at, starts in placed {
        starts_all(visits, starts, round + Int(at < condition), room.size)
      }

      start = try first_fit(visits, reset, free, placed[condition], earliest[condition])
      book(visits, reset, edit free, start, placed[condition][start])
      spec before = placed
      placed[condition][start] += 1
      proof one_more_start(visits, reset, before, placed, condition, start)
      earliest[condition] = start
    }
  }

  placed
}

fn first_fit(visits: [Visit], reset: Reset, free: [Int], starts: Starts, from: Size) -> Size? {
  claim if result is some(day) {
    day < free.size and fits(visits, reset, free, day, starts[day])
  }

  for start in from..free.size {
    others = starts[start]
    has_room = visits.all(
      visit => start + visit.offset < free.size
        and visit.cost_of_another(others, reset) <= free[start + visit.offset]
    )
    if has_room { return start }
  }

  none
}

// Takes the room for one more recruit, who starts on the same day as `others` of their condition.
fn book(visits: [Visit], reset: Reset, edit free: List<Int>, start: Size, others: Size) {
  proved require are_in_order(visits) and fits(visits, reset, free, start, others)
  proved require every minutes in free { minutes >= 0 }
  claim free.size == old free.size
  claim every day in 0..free.size {
    free[day] >= 0 and free[day] == (old free)[day] - cost_on(visits, reset, start, others, day)
  }

  for at, visit in visits {
    // A recruit's sessions are on different days, so one can't take the room that another needs.
    invariant every later in at..visits.size {
      free[start + visits[later].offset] == (old free)[start + visits[later].offset]
    }

    free[start + visit.offset] -= visit.cost_of_another(others, reset)
  }
}

// The rest of this file proves that `free` keeps count of the room.

spec fn cost(visit: Visit, reset: Reset, others: Int) -> Int {
  if visit.place == :lab and others % visit.seats == 0 { visit.minutes + reset } else { 0 }
}

spec fn cost_on(visits: [Visit], reset: Reset, start: Int, others: Int, day: Int) -> Int {
  visits.sum(visit => if start + visit.offset == day { cost(visit, reset, others) } else { 0 })
}

spec fn fits(visits: [Visit], reset: Reset, free: [Int], start: Size, others: Int) -> Bool {
  every visit in visits {
    start + visit.offset < free.size and cost(visit, reset, others) <= free[start + visit.offset]
  }
}

spec fn accounts_for(
  visits: [Visit],
  reset: Reset,
  placed: [Starts],
  free: [Int],
  room: [Size],
) -> Bool {
  free.size == room.size and every day in 0..room.size {
    free[day] >= 0 and load(visits, reset, placed, day) + free[day] == room[day]
  }
}

proof fn one_more_person(visit: Visit, reset: Reset, others: Size) {
  claim room_for(visit, reset, others + 1)
    == room_for(visit, reset, others) + cost(visit, reset, others)
}

spec fn has_one_more(before: [Size], after: [Size], start: Size) -> Bool {
  start < before.size
    and after.size == before.size
    and every day in 0..before.size { after[day] == before[day] + Int(day == start) }
}

proof fn one_more_recruit(
  visits: [Visit],
  reset: Reset,
  before: [Size],
  after: [Size],
  start: Size,
  day: Int,
) {
  require has_one_more(before, after, start)
  claim load_of(visits, reset, after, day)
    == load_of(visits, reset, before, day) + cost_on(visits, reset, start, before[start], day)

  if visits.last() is some(visit) {
    one_more_recruit(visits[..visits.size - 1], reset, before, after, start, day)
    one_more_person(visit, reset, before[start])
  }
}

proof fn one_more_start(
  visits: [Visit],
  reset: Reset,
  before: [Starts],
  after: [Starts],
  condition: Size,
  start: Size,
) {
  require condition < before.size and after.size == before.size
  require after == before.with_item_at(condition, after[condition])
  require has_one_more(before[condition], after[condition], start)
  claim every day: Int {
    load(visits, reset, after, day)
      == load(visits, reset, before, day)
        + cost_on(visits, reset, start, before[condition][start], day)
  } by {
    one_more_recruit(visits, reset, before[condition], after[condition], start, day)
  }
}
