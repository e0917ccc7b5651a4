// When every session takes place. Days, conditions and sessions are all counted from 0.
import time { Date }
import ./design { Design }
import ./placing {
  Roster, Starts, Visit, are_in_order, due, has_slots, load, load_of, slots_for, starts_all,
  takes_part,
}
import ./study { Study }
import ./term { Opening, Spacing, Term, back_to_back }
import ./timing
import ./turns

part slots

// Every session falls within this many days, counting the first day of testing.
pub const max_days = 366

const last_date = Date { year: 9999, month: 12, day: 31 }

// Some people of one condition, who do one session.
pub data Group { session: Size, condition: Size, people: Size }

// Its times are in minutes since midnight.
pub data Slot { start: Int, end: Int, group: Group }

// It's laid out at every keystroke, and could have half a million slots. So it keeps only counts,
// and a day's slots are worked out when they're asked for.
pub type Timetable {
  pub readonly term: Term,
  pub readonly first_day: Date,
  pub readonly last_day: Date,
  pub readonly visits: List<Visit>,
  pub readonly placed: List<Starts>,      // By condition.
  pub readonly openings: List<Opening?>,  // By day,
  pub readonly slot_counts: List<Int>,    // as these are,
  pub readonly leads: List<Size>,         // and the condition that comes first.
}
  claim @visits.size >= 1 and are_in_order(@visits) and @slot_counts.size == @openings.size
  claim @leads.size == @openings.size
  claim every starts in @placed { starts_all(@visits, starts, starts.sum(), @openings.size) }
  claim every day, opening in @openings {
    @roster().ends_in_time(day, @leads[day], usable_in(opening, @term.spacing()))
      and @slot_counts[day] == slots_needed(@visits, @placed, day)
  }
  claim every day, lead in @leads {
    every starts in @placed {
      if takes_part(@visits, starts, day) { takes_part(@visits, @placed[lead], day) }
    }
  }

spec fn Timetable.roster(self) -> Roster {
  Roster { visits: @visits, spacing: @term.spacing(), placed: @placed }
}

spec fn slots_needed(visits: [Visit], placed: [Starts], day: Int) -> Int {
  placed.sum(starts => slots_needed_by(visits, starts, day))
}

spec fn slots_needed_by(visits: [Visit], starts: [Size], day: Int) -> Int {
  visits.sum(visit => slots_for(visit, due(visit, starts, day)))
}

// Whether these are the design's sessions, at their advertised lengths and exactly the gaps apart.
spec fn follow(visits: [Visit], design: Design) -> Bool {
  visits.size <= design.sessions.size and every index, visit in visits {
    visit.place == design.sessions[index].place
      and visit.seats == design.sessions[index].seats
      and visit.minutes == timing.advertised(design, design.sessions[index])
      and if index == 0 {
        visit.offset == 0
      } else {
        design.sessions[index].gap is some(gap) and visit.offset == visits[index - 1].offset + gap
      }
  }
}

spec fn people_in(groups: [Group], session: Int, condition: Int) -> Int {
  groups.sum(it => if it.session == session and it.condition == condition { it.people } else { 0 })
}

// Whether there's enough to go on. Someone may still turn out to have no place.
pub fn can_be_tried(study: Study) -> Bool {
  design = study.design
  study.term.first_day is some(first)
    and study.term.last_day is some(last)
    and time.days_between(first, last) >= 0
    and design.sessions[1..].all(session => session.gap is not none)
    and design.sessions.all(session => timing.needed(design, session) > 0)
}

pub fn lay_out(study: Study) -> Timetable? {
  // It has the study's own dates, sessions and openings.
  claim if result is some(table) {
    can_be_tried(study)
      and table.term == study.term
      and study.term.first_day == table.first_day
      and study.term.last_day == table.last_day
      and table.visits.size == study.design.sessions.size
      and follow(table.visits, study.design)
      and table.openings.size <= 366
      and every day, opening in table.openings { opening == study.term.opening_on(table.date(day)) }
  }

  // Each of every condition's recruits starts once, and finishes within those days.
  claim if result is some(table) {
    table.placed.size == study.design.conditions.size and every starts in table.placed {
      starts_all(table.visits, starts, study.target().recruits_each, table.openings.size)
    }
  }

  // No condition begins a shared day while another that could begin it has waited longer.
  claim if result is some(table) {
    usable = table.openings.map(opening => usable_in(opening, study.term.spacing()))
    turns.are_fair(table.roster(), usable, table.leads)
  }

  if not can_be_tried(study) { return none }
  term = study.term
  first_day = try term.first_day
  days = min(max_days, time.days_between(first_day, last_date) + 1)
  openings = List.filled_by(days, day => term.opening_on(date_after(first_day, day)))
  usable = openings.map(opening => usable_in(opening, term.spacing()))
  visits = visits_of(study.design)
  conditions = study.design.conditions.size
  placement =
    try placing.place(visits, term.spacing(), usable, conditions, study.target().recruits_each)
  leads = turns.choose_leads(placement)
  placed = take placement.roster.placed
  Timetable {
    term,
    first_day,
    last_day: try term.last_day,
    visits,
    placed,
    openings,
    slot_counts: List.filled_by(days, day => count_slots(visits, placed, day)),
    leads,
  }
}

// Nobody is booked into a slot that's too short for their tasks or has no seat for them, or into a
// lab that's shut.
pub proof fn every_slot_can_be_run(study: Study, table: Timetable, day: Size) {
  require lay_out(study) == table and day < table.openings.size
  claim every slot in table.slots_on(day) {
    session = study.design.sessions[slot.group.session]
    condition = study.design.conditions[slot.group.condition]
    slot.end - slot.start >= timing.minutes_in(session, condition)
      and slot.group.people <= session.seats
      and study.term.opening_on(table.date(day)) is some(hours)
      and hours.opens <= slot.start
      and slot.end <= hours.closes
  }
}

// With the box ticked, nobody is asked to come at a time like 09:57.
pub proof fn every_slot_is_on_a_quarter_hour(study: Study, table: Timetable, day: Size) {
  require lay_out(study) == table and day < table.openings.size and study.term.on_quarter_hour
  claim every slot in table.slots_on(day) { slot.start % 60 is 0 | 15 | 30 | 45 }
}

spec fn attending(slots: [Slot], online: [Group], session: Int, condition: Int) -> Int {
  people_in(slots.map(slot => slot.group), session, condition)
    + people_in(online, session, condition)
}

// As many of a condition as do a session on one day do the next session just its gap later.
pub proof fn everyone_comes_back(
  study: Study,
  table: Timetable,
  session: Size,
  condition: Size,
  day: Size,
  later: Size,
) {
  require lay_out(study) == table and condition < study.design.conditions.size
  require session + 1 < study.design.sessions.size and later < table.openings.size
  require study.design.sessions[session + 1].gap is some(gap) and later == day + gap
  claim if table.slots_on(day) returns slots
      and table.online_on(day) returns online
      and table.slots_on(later) returns later_slots
      and table.online_on(later) returns later_online {
    attending(later_slots, later_online, session + 1, condition)
      == attending(slots, online, session, condition)
  }
}

fn date_after(first_day: Date, days: Int) -> Date {
  Date.from_day_number(first_day.day_number() + days)
}

fn usable_in(opening: Opening?, spacing: Spacing) -> Size {
  hours = opening else return 0
  spacing.usable_minutes(hours)
}

fn visits_of(design: Design) -> List<Visit> {
  claim result.size == design.sessions.size and follow(result, design) and are_in_order(result)

  var visits = List<Visit>(), offset = 0
  for index, session in design.sessions {
    invariant offset == if index == 0 { 0 } else { visits[index - 1].offset }

    if index > 0 { offset += session.gap else panic("the gap is blank") }
    minutes = timing.advertised(design, session)
    visits.push(Visit { place: session.place, seats: session.seats, minutes, offset })
  }

  visits
}

fn slots_of(visit: Visit, starts: Starts, day: Size) -> Int {
  claim result == slots_for(visit, due(visit, starts, day))

  if visit.place == :lab { visit.people_on(starts, day).ceil_div(visit.seats) } else { 0 }
}

fn count_slots(visits: [Visit], placed: [Starts], day: Size) -> Int {
  claim result == slots_needed(visits, placed, day)

  placed.sum(starts => visits.sum(visit => slots_of(visit, starts, day)))
}

pub fn Timetable.date(self, day: Size) -> Date { date_after(@first_day, day) }

pub fn Timetable.lab_slots(self) -> Int { @slot_counts.sum() }

pub fn Timetable.lab_minutes(self) -> Int {
  claim result
    == range_list(0, @openings.size).sum(day => load(@visits, back_to_back, @placed, day))

  var minutes = 0
  for day in 0..@slot_counts.size {
    invariant minutes
      == range_list(0, day).sum(earlier => load(@visits, back_to_back, @placed, earlier))

    minutes += @placed.sum(starts => @visits.sum(it => slots_of(it, starts, day) * it.minutes))
  }

  minutes
}

// The days from a recruit's first session to their last.
fn Timetable.span(self) -> Size { @visits[@visits.size - 1].offset }

fn Timetable.starters_on(self, day: Size) -> Int { @placed.sum(starts => starts[day]) }

// The days of the very first session and the very last.
pub fn Timetable.extent(self) -> (Size, Size) {
  starters = List.filled_by(@slot_counts.size, day => @starters_on(day))
  first = starters.find_where(count => count > 0) else panic("nobody was placed")
  last = starters.find_last_where(count => count > 0) else panic("nobody was placed")
  (first, last + @span())
}

pub fn Timetable.begins(self) -> Date { @date(@extent().0) }

pub fn Timetable.ends(self) -> Date { @date(@extent().1) }

pub fn Timetable.is_late(self, day: Int) -> Bool { day > time.days_between(@first_day, @last_day) }

// Whether every session of every recruit falls on or before the last day. None is before day 0.
pub spec fn Timetable.keeps_to_its_dates(self) -> Bool {
  every starts in @placed {
    every start, recruits in starts {
      recruits == 0 or every visit in @visits {
        start + visit.offset <= time.days_between(@first_day, @last_day)
      }
    }
  }
}

// How many recruits would finish after the last day.
pub fn Timetable.late_recruits(self) -> Int {
  claim (result == 0) == @keeps_to_its_dates()

  var late = 0
  for day in 0..@slot_counts.size {
    invariant late >= 0
      and (late == 0) == every starts in @placed {
        every start in 0..day {
          starts[start] == 0 or start + @span() <= time.days_between(@first_day, @last_day)
        }
      }

    if @is_late(day + @span()) { late += @starters_on(day) }
  }

  late
}
