import ../testing/lab_studies {
  closing_at, february, follow_up_study, lab_session, largest_study, morning_study, on_quarter_hour,
  only_mondays, pair_study,
}
import ../testing/recipes { CrowdedRecipe }
import ./example
import ./term { Closure, Opening }
import ./wording

fn laid_out(study: Study) -> Timetable { lay_out(study) else panic("there's no timetable") }

// Each group as its day of the month, its session's number and its people.
fn attendance(table: Timetable) -> List<(Int, Int, Int)> {
  var found = List<(Int, Int, Int)>()
  for day in 0..max_days {
    for it in table.slots_on(day).map(slot => slot.group) + table.online_on(day) {
      found.push((table.date(day).day, it.session + 1, it.people))
    }
  }

  found
}

test "the example runs from 1 to 17 February, and Friday's recruits finish on Saturday" {
  table = laid_out(example.nap_study())
  expect (table.lab_slots(), table.lab_minutes()) == (36, 36 * 60)
  expect (table.begins(), table.ends()) == (february(1), february(17))
  expect attendance(table).filter(it => it.0 == 6) == List.filled(3, (6, 2, 3))
}

test "closed dates hold up the lab, but not an online session" {
  var study = example.nap_study()
  study.term.closures.push(Closure { from: february(9), to: february(12) })
  table = laid_out(study)
  expect table.ends() == february(23)
  expect attendance(table).filter(it => 9 <= it.0 <= 14) == List.filled(3, (9, 2, 3))
}

test "a day's last slot needs no reset, but has to end by closing" {
  (usual, tight) =
    (laid_out(example.nap_study()), laid_out(closing_at(example.nap_study(), 16 * 60 + 30)))
  for day in 0..max_days { expect tight.slots_on(day) == usual.slots_on(day) }

  short = laid_out(closing_at(example.nap_study(), 16 * 60 + 29))
  expect short.ends() == february(25)
  expect [0, 1, 2].map(day => order_on(short, day)) == ["AB", "CA", "BC"]
}

// The conditions of a day's slots, as letters.
fn order_on(table: Timetable, day: Size) -> Text {
  table.slots_on(day).map(it => ["A", "B", "C", "D"][it.group.condition]).join("")
}

test "conditions that share days two at a time take turns to come first" {
  var study = Study { ..morning_study(4, [lab_session(1, 90)]), goal: 80, dropout: 10 }
  study.term = example.nap_study().term
  table = laid_out(study)
  expect List.filled_by(5, day => order_on(table, day)) == ["AB", "CD", "BA", "DC", "AB"]
  expect table.ends() == Date { year: 2027, month: 4, day: 5 }

  slots = List.filled_by(max_days, day => table.slots_on(day)).flat_map(it => it)
  for (start, counts) in [(13 * 60, [12, 11, 12, 11]), (14 * 60 + 45, [11, 12, 11, 12])] {
    expect [0, 1, 2, 3].map(at => slots.count(it => (it.start, it.group.condition) == (start, at)))
      == counts
  }
}

test "the example's days begin with each condition in turn" {
  table = laid_out(example.nap_study())
  expect List.filled_by(max_days, day => order_on(table, day)).join("") == "ABCBCACAB".repeat(4)
}

test "a slot has her own length, if the tasks fit in it" {
  var study = example.nap_study()
  study.design.sessions[0].own_length = 90
  expect (laid_out(study).lab_minutes(), laid_out(study).ends()) == (54 * 60, february(25))
  study.design.sessions[0].own_length = 30
  expect laid_out(study).slots_on(0).map(it => it.end - it.start) == [60, 60, 60]
}

test "nobody starts on a day whose follow-up is closed" {
  table = laid_out(follow_up_study())
  expect attendance(table)
    == [(2, 1, 1), (2, 1, 1), (3, 1, 1), (3, 1, 1), (9, 2, 1), (9, 2, 1), (10, 2, 1), (10, 2, 1)]
  expect (table.lab_slots(), table.lab_minutes()) == (8, 6 * 60)
}

test "a slot isn't filled beyond what its follow-up can take" {
  expect attendance(laid_out(pair_study()))
    == [(1, 1, 2), (2, 2, 1), (2, 2, 1), (3, 1, 2), (4, 2, 1), (4, 2, 1)]
}

test "an online start waits for a day from which the lab can be had" {
  var study = only_mondays(pair_study())
  study.design.sessions[0].place = :online
  expect attendance(laid_out(study))
    == [(7, 1, 2), (8, 2, 1), (8, 2, 1), (14, 1, 2), (15, 2, 1), (15, 2, 1)]
}

test "a session may fall on the 366th day, and no later" {
  var study = example.nap_study()
  online = study.design.sessions[1]
  study.design.sessions = [1, 180, 180, 5].map(gap => design.Session { ..online, gap })
  expect laid_out(study).ends() == Date { year: 2028, month: 2, day: 1 }
  study.design.sessions[3].gap = 6
  expect lay_out(study) is none
}

test "nobody is placed after the last date that can be written" {
  var study = example.nap_study()
  study.term.last_day = last_date
  study.term.first_day = Date { ..last_date, day: 1 }
  expect laid_out(study).ends() == Date { ..last_date, day: 17 }
  study.term.first_day = Date { ..last_date, day: 20 }
  expect lay_out(study) is none
}

test "the most that a study can ask for is placed" {
  table = laid_out(largest_study())
  expect (table.lab_slots(), table.lab_minutes()) == (400_000, 400_000)
  expect table.slots_on(0).last()?.end == 1439
}

test "on the quarter hour, the most recruits are placed if there are seats enough" {
  var study = on_quarter_hour(largest_study())
  expect lay_out(study) is none
  for edit session in study.design.sessions { session.seats = 25 }

  table = laid_out(study)
  expect table.lab_slots() == 32_000 and table.slots_on(0).last()?.start == 23 * 60 + 45
}

// Each of a day's slots as its start, its session's number and its condition's.
fn listed(study: Study, day: Size) -> List<Text> {
  laid_out(study)
    .slots_on(day)
    .map(it => "{wording.clock(it.start)} s{it.group.session + 1} c{it.group.condition + 1}")
}

test "on the quarter hour, a day's last slot needs no wait, but has to end by closing" {
  study = on_quarter_hour(morning_study(1, [lab_session(1, 40)]))
  expect listed(closing_at(study, 10 * 60 + 25), 0) == ["09:00 s1 c1", "09:45 s1 c1"]
  expect listed(closing_at(study, 10 * 60 + 24), 0) == ["09:00 s1 c1"]
}

test "a day whose first quarter hour is too late has no slot" {
  var study = on_quarter_hour(morning_study(1, [lab_session(1, 5)]))
  study.term.reset = each(0, 120)
  study.term.week[0] = Opening { opens: 9 * 60 + 1, closes: 9 * 60 + each(14, 19) }
  study.term.week[1] = Opening { opens: 23 * 60 + 46, closes: 23 * 60 + 59 }
  study.term.week[2] = Opening { opens: 9 * 60 + 1, closes: 9 * 60 + 20 }
  expect laid_out(study).begins() == february(3) and listed(study, 2) == ["09:15 s1 c1"]
}

test "a condition is passed over if beginning with it would run past closing" {
  (closes, tuesday, ends) = each(
    (30, "09:00 s2 c1, 10:00 s1 c2", 3),
    (20, "09:00 s1 c2, 09:30 s2 c1", 3),
    (19, "09:00 s2 c1", 4),
  )
  pair = Study { ..morning_study(2, [lab_session(1, 30), lab_session(2, 50, gap: 1)]), goal: 2 }
  study = on_quarter_hour(closing_at(pair, 10 * 60 + closes))
  expect listed(study, 1).join(", ") == tuesday and laid_out(study).ends() == february(ends)
}

test "a condition that's passed over keeps its place in the wait" {
  three = Study { ..morning_study(3, [lab_session(1, 20), lab_session(2, 40, gap: 1)]), goal: 6 }
  study = on_quarter_hour(closing_at(three, 10 * 60 + 50))
  expect List.filled_by(6, day => order_on(laid_out(study), day))
    == ["AB", "ABC", "BCA", "ABC", "C", ""]
  expect listed(study, 2) == ["09:00 s1 c2", "09:30 s2 c3", "10:15 s1 c1"]
  expect_as_the_model(study)
}

test "no day is left empty for the sake of another day's order" {
  sessions = [lab_session(1, 40), lab_session(2, 60, gap: 60), lab_session(3, 55, gap: 3)]
  var study = on_quarter_hour(closing_at(Study { ..morning_study(4, sessions), goal: 32 }, 16 * 60))
  study.term.reset = 5
  table = laid_out(study)
  expect (table.ends(), table.late_recruits()) == (Date { year: 2027, month: 4, day: 23 }, 0)
}

// One at a time, in a lab that closes at 09:50. A day holds 30 minutes and then 20, but not 20 and
// then 30. Each session is its minutes and its gap.
fn tight_study(conditions: Int, goal: Int, sessions: [(Int, Int)]) -> Study {
  held = List.filled_by(sessions.size, at => lab_session(at, sessions[at].0, gap: sessions[at].1))
  on_quarter_hour(closing_at(Study { ..morning_study(conditions, held), goal }, 9 * 60 + 50))
}

test "a day has room if any of its conditions could begin it" {
  expect listed(tight_study(2, 2, [(30, 1), (20, 1)]), 1) == ["09:00 s1 c2", "09:30 s2 c1"]
  expect listed(tight_study(2, 2, [(20, 1), (30, 1)]), 1) == ["09:00 s2 c1", "09:30 s1 c2"]
}

// Only the 30 minutes can begin a day, so each recruit starts the day after the one before.
test "a start isn't held up by the order of a later day" {
  study = tight_study(3, 3, [(20, 1), (20, 7), (30, 1)])
  expect listed(study, 2) == ["09:00 s1 c3"]
  expect listed(study, 8) == ["09:00 s3 c1", "09:30 s2 c2"]
  expect listed(study, 9) == ["09:00 s3 c2", "09:30 s2 c3"]
  expect_as_the_model(study)
}

test "a later recruit takes the room that's left after a longer session" {
  study = tight_study(3, 6, [(20, 1), (30, 7), (20, 1)])
  expect listed(study, 7) == ["09:00 s2 c1", "09:30 s1 c2"]
  expect_as_the_model(study)
}

// The rest is a slow model of README.md's rules for the timetable, which books each person into a
// slot. It has to share no code with what it checks.

// An online session's booking takes no room, and holds everyone.
data Booking { session: Size, condition: Size, people: Size }

fn Booking.group(self) -> Group {
  Group { session: @session, condition: @condition, people: @people }
}

fn model_opening(study: Study, date: Date) -> Opening? {
  if study.term.closures.any(it => it.from <= date and date <= it.to) { return none }
  study.term.week[date.weekday() - 1]
}

// The day's bookings with one more person.
fn model_seat(study: Study, booked: [Booking], session: Size, condition: Size) -> List<Booking> {
  held = study.design.sessions[session]
  var after: List<Booking> = booked
  for at, it in booked {
    if (it.session, it.condition) == (session, condition)
        and (held.place == :online or it.people < held.seats) {
      after[at].people += 1
      return after
    }
  }

  after + [Booking { session, condition, people: 1 }]
}

// A day's slots, going round from the condition `lead`, if they end by closing.
fn model_slots(study: Study, date: Date, booked: [Booking], lead: Int) -> List<Slot>? {
  (sessions, conditions) = (study.design.sessions, study.design.conditions.size)
  in_lab = booked.filter(it => sessions[it.session].place == :lab)
  var slots = List<Slot>()
  for it in in_lab.sorted_by(
    it => ((it.condition - lead).floor_mod(conditions), it.session, -it.people)
  ) {
    opening = try model_opening(study, date)
    var start: Int = slots.last().map(slot => slot.end + study.term.reset) else opening.opens
    while study.term.on_quarter_hour and start % 60 is not 0 | 15 | 30 | 45 { start += 1 }

    end = start + timing.advertised(study.design, sessions[it.session])
    if end > opening.closes { return none }
    slots.push(Slot { start, end, group: it.group() })
  }

  slots
}

// The conditions that have slots in these bookings.
fn model_present(study: Study, booked: [Booking]) -> Set<Size> {
  Set.of(
    booked.filter(it => study.design.sessions[it.session].place == :lab).map(it => it.condition)
  )
}

// A day fits if any of its conditions could begin it.
fn model_fits(study: Study, date: Date, booked: [Booking]) -> Bool {
  present = model_present(study, booked)
  for lead in present {
    if model_slots(study, date, booked, lead) is not none { return true }
  }

  present.size == 0
}

// `queue` has the conditions, from the one that has gone longest without beginning a shared day.
fn model_day(study: Study, date: Date, booked: [Booking], edit queue: List<Size>) -> List<Slot> {
  present = model_present(study, booked)
  for at in 0..queue.size {
    lead = queue[at]
    if not present.has(lead) { continue }
    slots = model_slots(study, date, booked, lead) else continue
    if present.size >= 2 { queue.push(queue.remove(at)) }
    return slots
  }

  if present.size == 0 { [] } else { panic("the day runs over") }
}

// Each day's bookings, and the day on which each recruit finishes.
fn model(study: Study, dates: [Date]) -> (List<List<Booking>>, List<Date>)? {
  var days = List.filled(dates.size, List<Booking>()), finishes = List<Date>()
  sessions = study.design.sessions
  for recruit in 0..study.target().recruits {
    condition = recruit % study.design.conditions.size
    for start in 0..dates.size {
      var changed = Map<Int, List<Booking>>(), day: Int = start
      for index, session in sessions {
        if index > 0 { day += try session.gap }
        changed[day] = model_seat(study, days.get(day) else break, index, condition)
      }

      if changed.size < sessions.size { continue }
      if changed.any((at, bookings) => not model_fits(study, dates[at], bookings)) { continue }
      for at, bookings in changed { days[at] = bookings }

      finishes.push(dates[day])
      break
    }

    if finishes.size == recruit { return none }
  }

  (days, finishes)
}

fn expect_as_the_model(study: Study) {
  (some(first), some(last)) = (study.term.first_day, study.term.last_day) else panic("no dates")
  dates = first.through(first.plus_days(365) else panic("too late"))
  (days, finishes) = model(study, dates) else {
    expect lay_out(study) is none
    return
  }

  table = laid_out(study)
  sessions = study.design.sessions
  var queue = List.filled_by(study.design.conditions.size, at => Size(at))
  var all_slots = List<Slot>(), busy = List<Date>()
  for day, bookings in days {
    groups = bookings.map(it => it.group())
    online = groups.filter(it => sessions[it.session].place == :online)
    expect table.online_on(day) == online.sorted_by(it => (it.session, it.condition))

    slots = model_day(study, dates[day], bookings, edit queue)
    expect (table.date(day), table.slots_on(day)) == (dates[day], slots)
    all_slots.extend(slots)
    if not groups.is_empty() { busy.push(dates[day]) }
  }

  expect (table.begins(), table.ends()) == (busy[0], busy[busy.size - 1])
  expect table.late_recruits() == finishes.count(date => date > last)
  expect table.lab_slots() == all_slots.size
  expect table.lab_minutes() == all_slots.sum(it => it.end - it.start)
}

test "any timetable is the one that booking each person in turn gives" (recipe: CrowdedRecipe) {
  set_time_limit(120s)
  expect_as_the_model(recipe.study())
}

type Pick = Int where 0 <= it < 4

// Few crowded studies have a day that fits in only some orders, and many of these do.
test "so is one whose days fit in only some orders" (
  sessions: [(Pick, Pick); 3],
  conditions: Pick,
  each_has: Pick,
  quarters: Pick,
) {
  set_time_limit(120s)
  count = conditions + 2
  held = sessions.map(((length, gap)) => ([20, 30, 40, 45][length], [7, 1, 2, 8][gap]))
  study = tight_study(count, count * (each_has + 1), held)
  expect_as_the_model(closing_at(study, 9 * 60 + 50 + quarters * 15))
}
