// Proves that `free` keeps count of the room, and that a booking leaves the other days as they were.
part of placing

spec fn cost(visit: Visit, spacing: Spacing, others: Int) -> Int {
  if visit.place == :lab and others % visit.seats == 0 { stride_of(visit, spacing) } else { 0 }
}

spec fn cost_on(visits: [Visit], spacing: Spacing, start: Int, others: Int, day: Int) -> Int {
  visits.sum(visit => if start + visit.offset == day { cost(visit, spacing, others) } else { 0 })
}

proof fn one_more_person(visit: Visit, spacing: Spacing, others: Size) {
  claim room_for(visit, spacing, others + 1)
    == room_for(visit, spacing, others) + cost(visit, spacing, others)
}

spec fn has_one_more(before: [Size], after: [Size], start: Size) -> Bool {
  start < before.size
    and after.size == before.size
    and every day in 0..before.size { after[day] == before[day] + Int(day == start) }
}

proof fn one_more_recruit(
  visits: [Visit],
  spacing: Spacing,
  before: [Size],
  after: [Size],
  start: Size,
  day: Int,
) {
  require has_one_more(before, after, start)
  claim load_of(visits, spacing, after, day)
    == load_of(visits, spacing, before, day) + cost_on(visits, spacing, start, before[start], day)

  if visits.last() is some(visit) {
    one_more_recruit(visits[..visits.size - 1], spacing, before, after, start, day)
    one_more_person(visit, spacing, before[start])
  }
}

proof fn one_more_start(
  visits: [Visit],
  spacing: Spacing,
  before: [Starts],
  after: [Starts],
  condition: Size,
  start: Size,
) {
  require condition < before.size and after.size == before.size
  require after == before.with_item_at(condition, after[condition])
  require has_one_more(before[condition], after[condition], start)
  claim every day: Int {
    load(visits, spacing, after, day)
      == load(visits, spacing, before, day)
        + cost_on(visits, spacing, start, before[condition][start], day)
  } by {
    one_more_recruit(visits, spacing, before[condition], after[condition], start, day)
  }
}

proof fn other_days_still_fit(
  visits: [Visit],
  spacing: Spacing,
  before: [Starts],
  after: [Starts],
  room: [Size],
  condition: Size,
  start: Size,
) {
  require condition < before.size and after.size == before.size
  require after == before.with_item_at(condition, after[condition])
  require has_one_more(before[condition], after[condition], start)
  require all_fit(visits, spacing, before, room)
  claim every day, minutes in room {
    day_fits(visits, spacing, after, day, minutes)
      or any visit in visits { start + visit.offset == day }
  } by {
    one_more_start(visits, spacing, before, after, condition, start)
    if every visit in visits { start + visit.offset != day } {
      same_day(visits, spacing, before, after, day, minutes)
    }
  }
}

proof fn same_day(
  visits: [Visit],
  spacing: Spacing,
  before: [Starts],
  after: [Starts],
  day: Int,
  room: Int,
) {
  require after.size == before.size
    and load(visits, spacing, after, day) == load(visits, spacing, before, day)
  require every condition, starts in before {
    every visit in visits { due(visit, after[condition], day) == due(visit, starts, day) }
  }

  claim every lead in 0..before.size {
    if could_begin(visits, spacing, before, day, lead, room) {
      could_begin(visits, spacing, after, day, lead, room)
    }
  }
}
