import ../review/helpers {
  Sketch, february, follow_up_study, largest_study, only_mondays, pair_study,
}
import ./example
import ./term { Closure, Opening }

fn laid_out(study: Study) -> Timetable { lay_out(study) else panic("there's no timetable") }

fn closing_at(closes: Int) -> Study {
  var study = example.nap_study()
  study.term.week = term.on_weekdays(Opening { opens: 13 * 60, closes })
  study
}

// Each group as its day of the month, its session's number and its people.
fn attendance(table: Timetable) -> List<(Int, Int, Int)> {
  var found = List<(Int, Int, Int)>()
  for day in 0..max_days {
    for it in table.slots_on(day).map(slot => slot.group) + table.online_on(day) {
      found.push((table.date(day).day, it.session + 1, it.people))
    }
  }

  found
}

test "the example runs from 1 to 17 February, and Friday's recruits finish on Saturday" {
  table = laid_out(example.nap_study())
  expect (table.lab_slots(), table.lab_minutes()) == (36, 36 * 60)
  expect (table.begins(), table.ends()) == (february(1), february(17))
  expect attendance(table).filter(it => it.0 == 6) == List.filled(3, (6, 2, 3))
}

test "closed dates hold up the lab, but not an online session" {
  var study = example.nap_study()
  study.term.closures.push(Closure { from: february(9), to: february(12) })
  table = laid_out(study)
  expect table.ends() == february(23)
  expect attendance(table).filter(it => 9 <= it.0 <= 14) == List.filled(3, (9, 2, 3))
}

test "a day's last slot needs no reset, but has to end by closing" {
  (usual, tight) = (laid_out(example.nap_study()), laid_out(closing_at(16 * 60 + 30)))
  for day in 0..max_days { expect tight.slots_on(day) == usual.slots_on(day) }

  short = laid_out(closing_at(16 * 60 + 29))
  expect short.ends() == february(25)
  expect short.slots_on(1).map(it => it.group.condition) == [2, 0]
  expect short.slots_on(2).map(it => it.group.condition) == [2, 1]
}

test "a slot has her own length, if the tasks fit in it" {
  var study = example.nap_study()
  study.design.sessions[0].slot = 90
  expect (laid_out(study).lab_minutes(), laid_out(study).ends()) == (54 * 60, february(25))
  study.design.sessions[0].slot = 30
  expect laid_out(study).slots_on(0).map(it => it.end - it.start) == [60, 60, 60]
}

test "nobody starts on a day whose follow-up is closed" {
  table = laid_out(follow_up_study())
  expect attendance(table)
    == [(2, 1, 1), (2, 1, 1), (3, 1, 1), (3, 1, 1), (9, 2, 1), (9, 2, 1), (10, 2, 1), (10, 2, 1)]
  expect (table.lab_slots(), table.lab_minutes()) == (8, 6 * 60)
}

test "a slot isn't filled beyond what its follow-up can take" {
  expect attendance(laid_out(pair_study()))
    == [(1, 1, 2), (2, 2, 1), (2, 2, 1), (3, 1, 2), (4, 2, 1), (4, 2, 1)]
}

test "an online start waits for a day from which the lab can be had" {
  var study = only_mondays(pair_study())
  study.design.sessions[0].place = :online
  expect attendance(laid_out(study))
    == [(7, 1, 2), (8, 2, 1), (8, 2, 1), (14, 1, 2), (15, 2, 1), (15, 2, 1)]
}

test "a session may fall on the 366th day, and no later" {
  var study = example.nap_study()
  online = study.design.sessions[1]
  study.design.sessions = [1, 180, 180, 5].map(gap => design.Session { ..online, gap })
  expect laid_out(study).ends() == Date { year: 2028, month: 2, day: 1 }
  study.design.sessions[3].gap = 6
  expect lay_out(study) is none
}

test "nobody is placed after the last date that can be written" {
  var study = example.nap_study()
  study.term.last_day = last_date
  study.term.first_day = Date { ..last_date, day: 1 }
  expect laid_out(study).ends() == Date { ..last_date, day: 17 }
  study.term.first_day = Date { ..last_date, day: 20 }
  expect lay_out(study) is none
}

test "the most that a study can ask for is placed" {
  table = laid_out(largest_study())
  expect (table.lab_slots(), table.lab_minutes()) == (400_000, 400_000)
  expect table.slots_on(0).last()?.end == 1439
}

// The rest is a slow model, written from the ticket's words. It books each person into a slot.

// An online session's booking takes no room, and holds everyone.
data Booking { session: Size, condition: Size, people: Size }

fn model_opening(study: Study, date: Date) -> Opening? {
  if study.term.closures.any(it => it.from <= date and date <= it.to) { return none }
  study.term.week[date.weekday() - 1]
}

// The day's bookings with one more person, if there's a place for them.
fn model_seat(
  study: Study,
  date: Date,
  booked: [Booking],
  session: Size,
  condition: Size,
) -> List<Booking>? {
  sessions = study.design.sessions
  is_online = sessions[session].place == :online
  var after: List<Booking> = booked
  for at, it in booked {
    if (it.session, it.condition) == (session, condition)
        and (is_online or it.people < sessions[session].seats) {
      after[at].people += 1
      return after
    }
  }

  after.push(Booking { session, condition, people: 1 })
  if is_online { return after }

  opening = try model_opening(study, date)
  in_lab = after.map(it => sessions[it.session]).filter(it => it.place == :lab)
  minutes =
    in_lab.sum(it => timing.advertised(study.design, it)) + (in_lab.size - 1) * study.term.reset
  if opening.opens + minutes <= opening.closes { after } else { none }
}

// Each day's bookings, and the day on which each recruit finishes.
fn model(study: Study, dates: [Date]) -> (List<List<Booking>>, List<Date>)? {
  var days = List.filled(dates.size, List<Booking>()), finishes = List<Date>()
  sessions = study.design.sessions
  for recruit in 0..study.target().recruits {
    condition = recruit % study.design.conditions.size
    for start in 0..dates.size {
      var changed = List<(Int, List<Booking>)>(), day: Int = start
      for index, session in sessions {
        if index > 0 { day += try session.gap }
        date = dates.get(day) else break
        changed.push((day, model_seat(study, date, days[day], index, condition) else break))
      }

      if changed.size < sessions.size { continue }
      for (at, bookings) in changed { days[at] = bookings }

      finishes.push(dates[day])
      break
    }

    if finishes.size == recruit { return none }
  }

  (days, finishes)
}

test "any timetable is the one that booking each person in turn gives" (sketch: Sketch) {
  set_time_limit(120s)
  study = sketch.study()
  (some(first), some(last)) = (study.term.first_day, study.term.last_day) else panic("no dates")
  dates = first.through(first.plus_days(365) else panic("too late"))
  (days, finishes) = model(study, dates) else {
    expect lay_out(study) is none
    return
  }

  table = laid_out(study)
  (sessions, conditions) = (study.design.sessions, study.design.conditions.size)
  var lead = 0, all_slots = List<Slot>(), busy = List<Date>()
  for day, bookings in days {
    groups =
      bookings.map(it => Group { session: it.session, condition: it.condition, people: it.people })
    online = groups.filter(it => sessions[it.session].place == :online)
    expect table.online_on(day) == online.sorted_by(it => (it.session, it.condition))

    in_lab = groups.filter(it => sessions[it.session].place == :lab)
    var slots = List<Slot>()
    for group in in_lab.sorted_by(
      it => ((it.condition - lead).floor_mod(conditions), it.session, -it.people)
    ) {
      opening = model_opening(study, dates[day]) else panic("the lab is closed")
      start: Int = slots.last().map(it => it.end + study.term.reset) else opening.opens
      slots.push(Slot {
        start,
        end: start + timing.advertised(study.design, sessions[group.session]),
        group,
      })
    }

    expect (table.date(day), table.slots_on(day)) == (dates[day], slots)
    all_slots.extend(slots)
    if not slots.is_empty() { lead += 1 }
    if not groups.is_empty() { busy.push(dates[day]) }
  }

  expect (table.begins(), table.ends()) == (busy[0], busy[busy.size - 1])
  expect table.late_recruits() == finishes.count(date => date > last)
  expect table.lab_slots() == all_slots.size
  expect table.lab_minutes() == all_slots.sum(it => it.end - it.start)
}
