// Proves that `used` keeps count of the minutes, and that a booking leaves the other days as they
// were.
part of placing

spec fn cost(visit: Visit, spacing: Spacing, others: Int) -> Int {
  if visit.place == :lab and others % visit.seats == 0 { stride_of(visit, spacing) } else { 0 }
}

spec fn cost_on(visits: [Visit], spacing: Spacing, start: Int, others: Int, day: Int) -> Int {
  visits.sum(visit => if start + visit.offset == day { cost(visit, spacing, others) } else { 0 })
}

proof fn one_more_person(visit: Visit, spacing: Spacing, others: Size) {
  claim room_for(visit, spacing, others + 1)
    == room_for(visit, spacing, others) + cost(visit, spacing, others)
}

spec fn has_one_more(before: [Size], after: [Size], start: Size) -> Bool {
  start < before.size
    and after.size == before.size
    and every day in 0..before.size { after[day] == before[day] + Int(day == start) }
}

proof fn one_more_recruit(
  visits: [Visit],
  spacing: Spacing,
  before: [Size],
  after: [Size],
  start: Size,
  day: Int,
) {
  require has_one_more(before, after, start)
  claim load_of(visits, spacing, after, day)
    == load_of(visits, spacing, before, day) + cost_on(visits, spacing, start, before[start], day)

  if visits.last() is some(visit) {
    one_more_recruit(visits[..visits.size - 1], spacing, before, after, start, day)
    one_more_person(visit, spacing, before[start])
  }
}

spec fn Roster.adds_one_to(self, before: Roster, condition: Size, start: Size) -> Bool {
  @visits == before.visits
    and @spacing == before.spacing
    and condition < before.placed.size
    and @placed.size == before.placed.size
    and @placed == before.placed.with_item_at(condition, @placed[condition])
    and has_one_more(before.placed[condition], @placed[condition], start)
}

proof fn one_more_start(before: Roster, after: Roster, condition: Size, start: Size) {
  require after.adds_one_to(before, condition, start)
  claim every day: Int {
    after.load_on(day)
      == before.load_on(day)
        + cost_on(before.visits, before.spacing, start, before.placed[condition][start], day)
  } by {
    one_more_recruit(
      before.visits,
      before.spacing,
      before.placed[condition],
      after.placed[condition],
      start,
      day,
    )
  }
}

// No two of a recruit's sessions fall on one day.
proof fn each_day_has_one_visit(visits: [Visit], spacing: Spacing, start: Size, others: Size) {
  require are_in_order(visits)
  claim every visit in visits {
    cost_on(visits, spacing, start, others, start + visit.offset) == cost(visit, spacing, others)
  }

  if not visits.is_empty() {
    each_day_has_one_visit(visits[..visits.size - 1], spacing, start, others)
  }
}

proof fn other_days_still_fit(before: Placement, after: Roster, condition: Size, start: Size) {
  require after.adds_one_to(before.roster, condition, start) and before.every_day_fits()
  claim every day, minutes in before.usable {
    after.day_fits(day, minutes) or any visit in after.visits { start + visit.offset == day }
  } by {
    one_more_start(before.roster, after, condition, start)
    if every visit in after.visits { start + visit.offset != day } {
      same_day(before.roster, after, day, minutes)
    }
  }
}

proof fn same_day(before: Roster, after: Roster, day: Int, usable: Int) {
  require after.visits == before.visits and after.spacing == before.spacing
  require after.placed.size == before.placed.size and after.load_on(day) == before.load_on(day)
  require every condition, starts in before.placed {
    every visit in before.visits {
      due(visit, after.placed[condition], day) == due(visit, starts, day)
    }
  }

  claim every lead in 0..before.placed.size {
    if before.could_begin(day, lead, usable) { after.could_begin(day, lead, usable) }
  }
}
