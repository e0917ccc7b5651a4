// Chooses the condition that each day's slots begin with. The rest follow round from it.
import ./placing { Starts, Visit, could_begin, takes_part }
import ./term { Spacing }

// Whether two or more conditions have slots that day.
spec fn is_shared(visits: [Visit], placed: [Starts], day: Int) -> Bool {
  placed.count(starts => takes_part(visits, starts, day)) >= 2
}

// Whether a shared day in `from..to` begins with this condition.
spec fn begins_one(
  visits: [Visit],
  placed: [Starts],
  leads: [Size],
  condition: Int,
  from: Int,
  to: Int,
) -> Bool {
  any day, lead in leads { from <= day < to and lead == condition and is_shared(visits, placed, day) }
}

// Whether no condition begins a shared day while another that could begin it has waited longer.
pub spec fn are_fair(
  visits: [Visit],
  spacing: Spacing,
  placed: [Starts],
  room: [Size],
  leads: [Size],
) -> Bool {
  leads.size <= room.size and every day, lead in leads {
    every other in 0..placed.size {
      if other != lead
          and is_shared(visits, placed, day)
          and could_begin(visits, spacing, placed, day, other, room[day]) {
        // The other has begun one since the lead last did, and at least once if it's listed first.
        (every earlier in 0..day {
          if leads[earlier] == lead and is_shared(visits, placed, earlier) {
            begins_one(visits, placed, leads, other, earlier, day)
          }
        })
          and (lead < other or begins_one(visits, placed, leads, other, 0, day))
      }
    }
  }
}
