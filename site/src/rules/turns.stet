// Chooses the condition that each day's slots begin with. The rest follow round from it.
import ./placing { Starts, Visit, accounts_for, all_fit, could_begin, holds, takes_part }
import ./term { Spacing }

// Whether two or more conditions have slots that day.
spec fn is_shared(visits: [Visit], placed: [Starts], day: Int) -> Bool {
  placed.count(starts => takes_part(visits, starts, day)) >= 2
}

// Whether a shared day in `from..to` begins with this condition.
spec fn begins_one(
  visits: [Visit],
  placed: [Starts],
  leads: [Size],
  condition: Int,
  from: Int,
  to: Int,
) -> Bool {
  any day, lead in leads {
    from <= day < to and lead == condition and is_shared(visits, placed, day)
  }
}

// Whether no condition begins a shared day while another that could begin it has waited longer.
pub spec fn are_fair(
  visits: [Visit],
  spacing: Spacing,
  placed: [Starts],
  room: [Size],
  leads: [Size],
) -> Bool {
  leads.size <= room.size and every day, lead in leads {
    every other in 0..placed.size {
      if other != lead
          and is_shared(visits, placed, day)
          and could_begin(visits, spacing, placed, day, other, room[day]) {
        // The other has begun one since the lead last did, and at least once if it's listed first.
        (every earlier in 0..day {
          if leads[earlier] == lead and is_shared(visits, placed, earlier) {
            begins_one(visits, placed, leads, other, earlier, day)
          }
        }) and (lead < other or begins_one(visits, placed, leads, other, 0, day))
      }
    }
  }
}

// Whether each day ends in time, and begins with a condition that has a slot in it, if any has.
pub spec fn can_be_run(
  visits: [Visit],
  spacing: Spacing,
  placed: [Starts],
  room: [Size],
  leads: [Size],
) -> Bool {
  leads.size <= room.size and every day, lead in leads {
    holds(visits, spacing, placed, day, lead, room[day]) and every starts in placed {
      if takes_part(visits, starts, day) { takes_part(visits, placed[lead], day) }
    }
  }
}

pub fn choose_leads(
  visits: [Visit],
  spacing: Spacing,
  placed: [Starts],
  free: [Int],
  room: [Size],
) -> List<Size> {
  proved require placed.size >= 1 and accounts_for(visits, spacing, placed, free, room)
  proved require all_fit(visits, spacing, placed, room)
  claim result.size == room.size and can_be_run(visits, spacing, placed, room, result)
  claim are_fair(visits, spacing, placed, room, result)

  // The last shared day that each condition began, or -1 if there's none.
  var began = List.filled(placed.size, -1), leads = List<Size>()
  for day in 0..room.size {
    invariant leads.size == day and began.size == placed.size
    invariant can_be_run(visits, spacing, placed, room, leads)
    invariant are_fair(visits, spacing, placed, room, leads)
    invariant every condition, last in began {
      last == -1
        or (0 <= last < day and leads[last] == condition and is_shared(visits, placed, last))
    }

    invariant every earlier, lead in leads {
      if is_shared(visits, placed, earlier) { earlier <= began[lead] }
    }

    // Only a day that has no slots is left to the first.
    lead = longest_waiting(visits, spacing, placed, day, free[day], began) else 0
    leads.push(lead)
    if placed.count(starts => placing.has_a_slot(visits, starts, day)) >= 2 { began[lead] = day }
  }

  leads
}

// Of those that could begin this day. A tie goes to the first listed.
fn longest_waiting(
  visits: [Visit],
  spacing: Spacing,
  placed: [Starts],
  day: Size,
  free: Int,
  began: [Int],
) -> Size? {
  proved require began.size == placed.size
  spec room = placing.load(visits, spacing, placed, day) + free
  claim if result is some(lead) { could_begin(visits, spacing, placed, day, lead, room) }
  claim every other in 0..placed.size {
    if could_begin(visits, spacing, placed, day, other, room) {
      result is some(lead)
        and (began[lead] < began[other] or (began[lead] == began[other] and lead <= other))
    }
  }

  var chosen: Size? = none
  for condition in 0..placed.size {
    invariant if chosen is some(lead) {
      lead < condition and could_begin(visits, spacing, placed, day, lead, room)
    }

    invariant every other in 0..condition {
      if could_begin(visits, spacing, placed, day, other, room) {
        chosen is some(lead)
          and (began[lead] < began[other] or (began[lead] == began[other] and lead <= other))
      }
    }

    if chosen is some(lead) and began[lead] <= began[condition] { continue }
    if placing.can_begin(visits, spacing, placed, day, condition, free) { chosen = condition }
  }

  chosen
}
