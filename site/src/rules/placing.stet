// Finds the day on which each recruit starts. Days are counted from the first day of testing, which
// is day 0. The gaps are exact, so a recruit's start settles all of their sessions.
import ./design { Place, Seats }
import ./term { Reset }

// A session as the timetable sees it. It falls `offset` days after a recruit's start.
pub data Visit { place: Place, seats: Seats, minutes: Int, offset: Size } where minutes >= 1

// How many of one condition's recruits start on each day.
pub type Starts = List<Size>

pub fn Visit.people_on(self, starts: Starts, day: Size) -> Size {
  if @offset <= day < starts.size + @offset { starts[day - @offset] } else { 0 }
}

// The minutes of the room that one more person takes, after this many. A free seat takes none.
fn Visit.cost_of_another(self, people: Size, reset: Reset) -> Int {
  if @place == :lab and people % @seats == 0 { @minutes + reset } else { 0 }
}

// Gives each condition's starts, or none if someone can't be placed. `room` has the minutes that
// each day can hold, where every slot counts with a reset.
pub fn place(
  visits: [Visit],
  reset: Reset,
  room: [Size],
  conditions: Size,
  recruits_each: Size,
) -> List<Starts>? {
  var placed: List<Starts> = List.filled(conditions, List.filled(room.size, Size(0)))
  var free: List<Int> = room.map(minutes => Int(minutes))

  // The room only fills up, so a day that was no good for a condition needn't be tried again.
  var earliest = List.filled(conditions, Size(0))
  for _ in 0..recruits_each {
    for condition in 0..conditions {
      start = try first_fit(visits, reset, free, placed[condition], earliest[condition])
      book(visits, reset, edit free, start, placed[condition][start])
      placed[condition][start] += 1
      earliest[condition] = start
    }
  }

  placed
}

fn first_fit(visits: [Visit], reset: Reset, free: [Int], starts: Starts, from: Size) -> Size? {
  for start in from..free.size {
    fits = visits.all(
      visit => start + visit.offset < free.size
        and visit.cost_of_another(starts[start], reset) <= free[start + visit.offset]
    )
    if fits { return start }
  }

  none
}

// Takes the room for one more recruit, who starts on the same day as `others` of their condition.
fn book(visits: [Visit], reset: Reset, edit free: List<Int>, start: Size, others: Size) {
  for visit in visits {
    free[start + visit.offset] -= visit.cost_of_another(others, reset)
  }
}
