// The lab's hours on one day of the week.
import time { TimeOfDay }
import ../draft
import ../rules/term { ClockTime, Opening }
import ../rules/wording

type Times = (TimeOfDay?, TimeOfDay?)

fn time_of(minutes: ClockTime) -> TimeOfDay { TimeOfDay.from_ms_since_midnight(minutes * 60_000) }

fn opening_of(times: Times) -> Opening? {
  (some(from), some(to)) = times else return none
  (opens, closes) = (from.hour * 60 + from.minute, to.hour * 60 + to.minute)
  if opens < closes { Opening { opens, closes } } else { none }
}

fn save(weekday: Int, hours: Opening?, burst: Str = "") {
  draft.change(it => it.term.week[weekday] = hours, burst: burst)
}

pub view OpeningRow(weekday: Int) {
  live week = draft.current.term.week

  // A day that's opened starts with the hours of the first that's open already.
  fn set_open(is_open: Bool) {
    hours = @week.filter_map(it => it).first() else term.office_hours
    save(weekday, if is_open { hours } else { none })
  }

  <div class="opening">
    <label>
      <input type="checkbox" checked={@week[weekday] is not none} on.change={set_open(checked)}/>
      {term.weekdays[weekday]}
    </label>
    if @week[weekday] is some(saved) {
      <Hours weekday={weekday} saved={saved}/>
    } else {
      <span class="muted">"Closed"</span>
    }
  </div>
}

// A time field changes at every key, so 16:00 is 01:00 on the way. Times that are refused therefore
// stay in their fields, to be finished, and meanwhile the day has the hours from before this edit.
view Hours(weekday: Int, saved: Opening) {
  var before_edit: Opening? = none
  var refused: (Times, Opening)? = none
  live shown: Times = @refused?.0 else (time_of(saved.opens), time_of(saved.closes))

  // Undo, or another tab, has the last word.
  task follow_saved {
    restart on saved

    if @refused?.1 != saved { @refused = none }
  }

  fn enter(times: Times) {
    kept = @before_edit else saved
    hours = opening_of(times)
    @before_edit = kept
    @refused = if hours is none { (times, kept) } else { none }
    save(weekday, hours else kept, burst: "hours {weekday}")
  }

  name = term.weekdays[weekday]

  <input
    type="time"
    aria-label="{name} opens"
    value={@shown.0}
    on.change={enter((value, @shown.1))}
    on.blur={@before_edit = none}
  />
  <input
    type="time"
    aria-label="{name} closes"
    value={@shown.1}
    on.change={enter((@shown.0, value))}
    on.blur={@before_edit = none}
  />
  if @refused is not none {
    <p class="refusal danger" role="alert">
      "Closing has to be after opening, on the same day. {name} is still {wording.clock(saved.opens)} to {wording.clock(saved.closes)}."
    </p>
  }
}
