// Chooses the condition that each day's slots begin with. The rest follow round from it.
import ./placing { Placement, Roster, check_takes_part, takes_part }

// Whether two or more conditions have slots that day.
spec fn is_shared(roster: Roster, day: Int) -> Bool {
  roster.placed.count(starts => takes_part(roster.visits, starts, day)) >= 2
}

// Whether a shared day in `from..to` begins with this condition.
spec fn begins_one(roster: Roster, leads: [Size], condition: Int, from: Int, to: Int) -> Bool {
  any day, lead in leads {
    from <= day < to and lead == condition and is_shared(roster, day)
  }
}

// Whether no condition begins a shared day while another that could begin it has waited longer.
pub spec fn are_fair(roster: Roster, usable: [Size], leads: [Size]) -> Bool {
  leads.size <= usable.size and every day, lead in leads {
    every other in 0..roster.placed.size {
      if other != lead and is_shared(roster, day) and roster.could_begin(day, other, usable[day]) {
        // The other has begun one since the lead last did, and at least once if it's listed first.
        (every earlier in 0..day {
          if leads[earlier] == lead and is_shared(roster, earlier) {
            begins_one(roster, leads, other, earlier, day)
          }
        }) and (lead < other or begins_one(roster, leads, other, 0, day))
      }
    }
  }
}

// Whether each day ends in time, and begins with a condition that has a slot in it, if any has.
pub spec fn can_be_run(roster: Roster, usable: [Size], leads: [Size]) -> Bool {
  leads.size <= usable.size and every day, lead in leads {
    roster.ends_in_time(day, lead, usable[day]) and every starts in roster.placed {
      if takes_part(roster.visits, starts, day) {
        takes_part(roster.visits, roster.placed[lead], day)
      }
    }
  }
}

pub fn choose_leads(placement: Placement) -> List<Size> {
  proved require placement.roster.placed.size >= 1
  proved require placement.counts_its_minutes() and placement.every_day_fits()
  claim result.size == placement.usable.size
  claim can_be_run(placement.roster, placement.usable, result)
  claim are_fair(placement.roster, placement.usable, result)

  Placement { roster, usable, used } = placement

  // The last shared day that each condition began, or -1 if there's none.
  var began = List.filled(roster.placed.size, -1), leads = List<Size>()
  for day in 0..usable.size {
    invariant leads.size == day and began.size == roster.placed.size
    invariant can_be_run(roster, usable, leads)
    invariant are_fair(roster, usable, leads)
    invariant every condition, last in began {
      last == -1 or (0 <= last < day and leads[last] == condition and is_shared(roster, last))
    }

    invariant every earlier, lead in leads {
      if is_shared(roster, earlier) { earlier <= began[lead] }
    }

    // Only a day that has no slots is left to the first.
    lead = longest_waiting(roster, day, used[day], usable[day], began) else 0
    leads.push(lead)
    if roster.placed.count(starts => check_takes_part(roster.visits, starts, day)) >= 2 {
      began[lead] = day
    }
  }

  leads
}

// Of those that could begin this day. A tie goes to the first listed.
fn longest_waiting(roster: Roster, day: Size, used: Int, usable: Size, began: [Int]) -> Size? {
  proved require began.size == roster.placed.size and used == roster.load_on(day)
  claim if result is some(lead) { roster.could_begin(day, lead, usable) }
  claim every other in 0..roster.placed.size {
    if roster.could_begin(day, other, usable) {
      result is some(lead)
        and (began[lead] < began[other] or (began[lead] == began[other] and lead <= other))
    }
  }

  var chosen: Size? = none
  for condition in 0..roster.placed.size {
    invariant if chosen is some(lead) { lead < condition and roster.could_begin(day, lead, usable) }

    invariant every other in 0..condition {
      if roster.could_begin(day, other, usable) {
        chosen is some(lead)
          and (began[lead] < began[other] or (began[lead] == began[other] and lead <= other))
      }
    }

    if chosen is some(lead) and began[lead] <= began[condition] { continue }
    if roster.check_could_begin(day, condition, used, usable) { chosen = condition }
  }

  chosen
}
