// When every session takes place. Days, conditions and sessions are all counted from 0.
import time { Date }
import ./design { Design }
import ./placing { Starts, Visit }
import ./study { Study }
import ./term { Term }
import ./timing

// Every session falls within this many days, counting the first day of testing.
pub const max_days = 366

const last_date = Date { year: 9999, month: 12, day: 31 }

// Some people of one condition, who do one session.
pub data Group { session: Size, condition: Size, people: Size }

// Its times are in minutes since midnight.
pub data Slot { start: Int, end: Int, group: Group }

// It's laid out at every keystroke, and could have half a million slots. So it keeps only counts,
// and a day's slots are worked out when they're asked for.
pub type Timetable {
  pub readonly term: Term,
  pub readonly first_day: Date,
  pub readonly last_day: Date,
  pub readonly visits: List<Visit>,
  pub readonly placed: List<Starts>,    // By condition.
  pub readonly slot_counts: List<Int>,  // By day.
}

// Whether there's enough to go on. Someone may still turn out to have no place.
pub fn can_be_tried(study: Study) -> Bool {
  design = study.design
  study.term.first_day is some(first)
    and study.term.last_day is some(last)
    and time.days_between(first, last) >= 0
    and design.sessions[1..].all(session => session.gap is not none)
    and design.sessions.all(session => timing.needed(design, session) > 0)
}

pub fn lay_out(study: Study) -> Timetable? {
  if not can_be_tried(study) { return none }
  term = study.term
  first_day = try term.first_day
  days = min(max_days, time.days_between(first_day, last_date) + 1)
  room = List.filled_by(days, day => room_on(term, date_after(first_day, day)))
  visits = visits_of(study.design)
  conditions = study.design.conditions.size
  placed = try placing.place(visits, term.reset, room, conditions, study.target().recruits_each)
  Timetable {
    term,
    first_day,
    last_day: try term.last_day,
    visits,
    placed,
    slot_counts: List.filled_by(days, day => count_slots(visits, placed, day)),
  }
}

fn date_after(first_day: Date, days: Int) -> Date {
  Date.from_day_number(first_day.day_number() + days)
}

// The last slot of a day needs no reset, so the room counts as open for one reset longer.
fn room_on(term: Term, date: Date) -> Size {
  opening = term.opening_on(date) else return 0
  opening.closes - opening.opens + term.reset
}

fn visits_of(design: Design) -> List<Visit> {
  var visits = List<Visit>(), offset = 0
  for index, session in design.sessions {
    if index > 0 { offset += session.gap else panic("the gap is blank") }
    minutes = timing.advertised(design, session)
    visits.push(Visit { place: session.place, seats: session.seats, minutes, offset })
  }

  visits
}

fn slots_of(visit: Visit, starts: Starts, day: Size) -> Int {
  if visit.place == :lab { visit.people_on(starts, day).ceil_div(visit.seats) } else { 0 }
}

fn count_slots(visits: [Visit], placed: [Starts], day: Size) -> Int {
  placed.sum(starts => visits.sum(visit => slots_of(visit, starts, day)))
}

pub fn Timetable.date(self, day: Size) -> Date { date_after(@first_day, day) }

pub fn Timetable.lab_slots(self) -> Int { @slot_counts.sum() }

pub fn Timetable.lab_minutes(self) -> Int {
  var minutes = 0
  for day in 0..@slot_counts.size {
    minutes += @placed.sum(starts => @visits.sum(it => slots_of(it, starts, day) * it.minutes))
  }

  minutes
}

// The days from a recruit's first session to their last.
fn Timetable.span(self) -> Size { @visits[@visits.size - 1].offset }

fn Timetable.starters_on(self, day: Size) -> Int { @placed.sum(starts => starts[day]) }

// The days of the very first session and the very last.
pub fn Timetable.extent(self) -> (Size, Size) {
  starters = List.filled_by(@slot_counts.size, day => @starters_on(day))
  first = starters.find_where(count => count > 0) else panic("nobody was placed")
  last = starters.find_last_where(count => count > 0) else panic("nobody was placed")
  (first, last + @span())
}

pub fn Timetable.begins(self) -> Date { @date(@extent().0) }

pub fn Timetable.ends(self) -> Date { @date(@extent().1) }

pub fn Timetable.is_late(self, day: Int) -> Bool { day > time.days_between(@first_day, @last_day) }

// Whether every session of every recruit falls on or before the last day. None is before day 0.
pub spec fn Timetable.keeps_to_its_dates(self) -> Bool {
  every starts in @placed {
    every start, recruits in starts {
      recruits == 0 or every visit in @visits {
        start + visit.offset <= time.days_between(@first_day, @last_day)
      }
    }
  }
}

// How many recruits would finish after the last day.
pub fn Timetable.late_recruits(self) -> Int {
  claim (result == 0) == @keeps_to_its_dates()

  var late = 0
  for day in 0..@slot_counts.size {
    if @is_late(day + @span()) { late += @starters_on(day) }
  }

  late
}

pub fn Timetable.slots_on(self, day: Size) -> List<Slot> {
  opening = @term.opening_on(@date(day)) else return []

  // Each day that has slots begins one condition further on.
  lead = @slot_counts[..day].count(count => count > 0)
  var slots = List<Slot>(), start: Int = opening.opens
  for turn in 0..@placed.size {
    condition = (lead + turn) % @placed.size
    for session, visit in @visits {
      if visit.place != :lab { continue }
      var waiting = visit.people_on(@placed[condition], day)
      while waiting > 0 {
        group = Group { session, condition, people: min(waiting, visit.seats) }
        slots.push(Slot { start, end: start + visit.minutes, group })
        start += visit.minutes + @term.reset
        waiting -= group.people
      }
    }
  }

  slots
}

pub fn Timetable.online_on(self, day: Size) -> List<Group> {
  var groups = List<Group>()
  for session, visit in @visits {
    if visit.place != :online { continue }
    for condition, starts in @placed {
      people = visit.people_on(starts, day)
      if people > 0 { groups.push(Group { session, condition, people }) }
    }
  }

  groups
}
