// Finds the day on which each recruit starts. Days are counted from the first day of testing, which
// is day 0. The gaps are exact, so a recruit's start settles all of their sessions.
//
// Each function whose name begins with `check_` works out the spec function that has the rest of
// its name. Those are in placing_specs.stet.
import ./design { Place, Seats }
import ./term { Spacing }

part placing_specs, placing_proofs

// A session as the timetable sees it. It falls `offset` days after a recruit's start.
pub data Visit { place: Place, seats: Seats, minutes: Int, offset: Size } where minutes >= 1

// How many of one condition's recruits start on each day.
pub type Starts = List<Size>

// Who comes on which day, and how their slots are spaced. `placed` goes by condition.
pub data Roster { visits: List<Visit>, spacing: Spacing, placed: List<Starts> }

// The lists go by day, and count minutes from the first time when a slot may start. `usable` runs
// to closing. `used` counts each slot with its pause, which is its reset and any wait for a quarter
// hour. The last slot needs no pause, so `used` may pass `usable` by that much.
pub data Placement { roster: Roster, usable: List<Size>, used: List<Int> }

// Takes the conditions in turn, and gives each recruit the earliest start that fits. It's none if
// someone can't be placed.
pub fn place(
  visits: [Visit],
  spacing: Spacing,
  usable: [Size],
  conditions: Size,
  recruits_each: Size,
) -> Placement? {
  proved require are_in_order(visits) and conditions >= 1

  // Every recruit is placed, and no day is asked for more than it can hold.
  claim if result is some(it) {
    it.roster.visits == visits
      and it.roster.spacing == spacing
      and it.roster.placed.size == conditions
      and it.usable == usable
      and (every starts in it.roster.placed {
        starts_all(visits, starts, recruits_each, usable.size)
      })
      and it.counts_its_minutes()
      and it.every_day_fits()
  }

  nobody = List.filled(conditions, List.filled(usable.size, Size(0)))
  var placement = Placement {
    roster: Roster { visits, spacing, placed: nobody },
    usable,
    used: List.filled(usable.size, 0),
  }

  longest_pause =
    visits.filter(it => it.place == :lab).map(it => spacing.pause_after(it.minutes)).max() else 0

  // The lab only fills up, so a day that was no good for a condition needn't be tried again.
  var earliest = List.filled(conditions, Size(0))
  prove every day in 0..usable.size { placement.roster.load_on(day) == 0 }

  for round in 0..recruits_each {
    for condition in 0..conditions {
      invariant placement.counts_its_minutes() and placement.every_day_fits()
      invariant every at, starts in placement.roster.placed {
        starts_all(visits, starts, round + Int(at < condition), usable.size)
      }

      earliest[condition] =
        try placement.book_earliest(condition, earliest[condition], longest_pause)
    }
  }

  placement
}

// Books one recruit at the first start that fits, trying those from `from` on, and returns it.
fn Placement.book_earliest(edit self, condition: Size, from: Size, longest_pause: Int) -> Size? {
  proved require are_in_order(@roster.visits) and condition < @roster.placed.size
  proved require @counts_its_minutes() and @every_day_fits()
  claim if result is some(start) {
    @counts_its_minutes()
      and @every_day_fits()
      and @usable == old @usable
      and @roster.adds_one_to(old @roster, condition, start)
      and every visit in @roster.visits { start + visit.offset < @usable.size }
  }

  for start in from..@usable.size {
    invariant self == old self

    others = @roster.placed[condition][start]
    overrun = @overrun(start, others, longest_pause) else continue

    // Which slot ends a day can depend on this recruit, so they're counted before it's tried.
    @roster.placed[condition][start] += 1
    proof one_more_start(old @roster, @roster, condition, start)
    proof each_day_has_one_visit(@roster.visits, @roster.spacing, start, others)

    if overrun <= @roster.spacing.reset or @fits_in_some_order(start, others) {
      proof other_days_still_fit(old self, @roster, condition, start)
      @use_room(start, others)
      return start
    }

    @roster.placed[condition][start] = others
  }

  none
}

// The most that `used` would pass `usable` on any day of one more recruit, where `others` of their
// condition have the same start. It's none if no order of the slots could make up for that.
fn Placement.overrun(self, start: Size, others: Size, longest_pause: Int) -> Int? {
  proved require @used.size == @usable.size
  claim if result is some(most) {
    every visit in @roster.visits {
      day = start + visit.offset
      day < @usable.size
        and @used[day] + cost(visit, @roster.spacing, others) - @usable[day] <= most
    }
  }

  var most = 0
  for visit in @roster.visits {
    day = start + visit.offset
    if day >= @usable.size { return none }
    over = @used[day] + visit.cost_of_another(others, @roster.spacing) - @usable[day]
    if over > longest_pause { return none }
    most = max(most, over)
  }

  most
}

// Whether each of the newest recruit's days fits. They're in the roster, but not yet in `used`.
fn Placement.fits_in_some_order(self, start: Size, others: Size) -> Bool {
  proved require @used.size == @usable.size and every visit in @roster.visits {
    day = start + visit.offset
    day < @used.size and @roster.load_on(day) == @used[day] + cost(visit, @roster.spacing, others)
  }

  claim result == every visit in @roster.visits {
    @roster.day_fits(start + visit.offset, @usable[start + visit.offset])
  }

  @roster.visits.all(visit => {
    day = start + visit.offset
    used = @used[day] + visit.cost_of_another(others, @roster.spacing)
    @roster.check_day_fits(day, used, @usable[day])
  })
}

fn Placement.use_room(edit self, start: Size, others: Size) {
  claim identical(self, Placement { ..old self, used: @used }) and @used.size == old @used.size
  claim every day in 0..@used.size {
    @used[day] == (old @used)[day] + cost_on(@roster.visits, @roster.spacing, start, others, day)
  }

  for visit in @roster.visits {
    @used[start + visit.offset] += visit.cost_of_another(others, @roster.spacing)
  }
}

fn Roster.check_day_fits(self, day: Size, used: Int, usable: Size) -> Bool {
  proved require used == @load_on(day)
  claim result == @day_fits(day, usable)

  used - @spacing.reset <= usable
    or any lead in 0..@placed.size { @check_could_begin(day, lead, used, usable) }
}

pub fn Roster.check_could_begin(self, day: Size, lead: Size, used: Int, usable: Size) -> Bool {
  proved require lead < @placed.size and used == @load_on(day)
  claim result == @could_begin(day, lead, usable)

  if not check_takes_part(@visits, @placed[lead], day) { return false }
  if used - @spacing.reset <= usable { return true }
  (session, condition) = @last_slot(day, lead)
  prove @comes_last(day, lead, session, condition)
  used - @spacing.pause_after(@visits[session].minutes) <= usable
}

pub fn check_takes_part(visits: [Visit], starts: Starts, day: Size) -> Bool {
  claim result == takes_part(visits, starts, day)

  visits.any(it => it.place == :lab and it.people_on(starts, day) > 0)
}

// The session and the condition that end a day which begins with `lead`.
fn Roster.last_slot(self, day: Size, lead: Size) -> (Size, Size) {
  proved require lead < @placed.size
  claim @comes_last(day, lead, result.0, result.1)

  for turn in reverse 0..@placed.size {
    // No condition that comes later in the round has a slot.
    invariant every other, starts in @placed {
      turn_of(other, lead, @placed.size) <= turn or not takes_part(@visits, starts, day)
    }

    condition = (lead + turn) % @placed.size
    starts = @placed[condition]
    for session in reverse 0..@visits.size {
      visit = @visits[session]
      if visit.place == :lab and visit.people_on(starts, day) > 0 { return (session, condition) }
    }
  }

  panic("the day has no slots")
}

pub fn Visit.people_on(self, starts: Starts, day: Size) -> Size {
  claim result == due(self, starts, day)

  if @offset <= day < starts.size + @offset { starts[day - @offset] } else { 0 }
}

// The minutes of the lab that one more person takes, after this many. A free seat takes none.
fn Visit.cost_of_another(self, people: Size, spacing: Spacing) -> Int {
  claim result == cost(self, spacing, people)

  if @place == :lab and people % @seats == 0 { spacing.stride(@minutes) } else { 0 }
}
