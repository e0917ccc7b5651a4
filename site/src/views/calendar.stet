// The timetable week by week, from the first day of testing to the last session.
import time
import ../rules/term
import ../rules/timetable { Group, Timetable }
import ../rules/wording

// A year of short slots is too much to draw at once, so the rest are drawn when she asks.
const weeks_unfolded = 16
const slots_unfolded = 16

// `names` has the conditions' titles.
pub view Calendar(table: Timetable, names: [Text]) {
  live final_day = table.extent().1
  live first_monday = 1 - table.first_day.weekday()

  for week in 0..=(@final_day - @first_monday) / 7 {
    monday = @first_monday + week * 7
    <Week
      table={table}
      names={names}
      number={week + 1}
      from={max(monday, 0)}
      to={min(monday + 6, @final_day)}
    />
  }
}

view Week(table: Timetable, names: [Text], number: Int, from: Size, to: Size) {
  var is_unfolded = number <= weeks_unfolded

  <section class="week">
    <h3>
      "Week {number} "
      <small>{wording.dates(table.date(from), table.date(to))}</small>
    </h3>
    if @is_unfolded {
      <div class="days">
        for day in from..=to { <Day table={table} names={names} day={day}/> }
      </div>
    } else {
      <div class="row">
        <button class="link" on.click={@is_unfolded = true}>"Show week {number}"</button>
        if table.is_late(to) { <span class="badge danger">"Late"</span> }
      </div>
    }
  </section>
}

view Day(table: Timetable, names: [Text], day: Size) {
  var is_unfolded = false
  live date = table.date(day)
  live slots = table.slots_on(day)
  live shown = if @is_unfolded { @slots.size } else { min(@slots.size, slots_unfolded) }
  live is_closed = table.openings[day] is none

  <div
    class="day"
    class.closed={@is_closed}
    class.late={table.is_late(day)}
    style.grid-column={@date.weekday()}
  >
    <h4>
      <time datetime="{@date}">
        "{term.weekdays[@date.weekday() - 1][..3]} {@date.day} {time.month_names[@date.month - 1][..3]}"
      </time>
      if table.is_late(day) { <span class="badge danger">"Late"</span> }
    </h4>
    <ul>
      if @is_closed { <li class="note">"Lab closed"</li> }
      for at, slot in @slots[..@shown] key at {
        <Entry
          when="{wording.clock(slot.start)}–{wording.clock(slot.end)}"
          group={slot.group}
          names={names}
          is_online={false}
        />
      }
      if @shown < @slots.size {
        <li>
          <button class="link" on.click={@is_unfolded = true}>
            {(@slots.size - @shown).with_noun("more slot", "more slots")}
          </button>
        </li>
      }
      for at, group in table.online_on(day) key at {
        <Entry when="Online" group={group} names={names} is_online={true}/>
      }
    </ul>
  </div>
}

view Entry(when: Str, group: Group, names: [Text], is_online: Bool) {
  <li class="entry tint-{(group.condition + 1) % 8}" class.online={is_online}>
    <span>"{when} "</span>
    <strong>"{names[group.condition]} "</strong>
    <small>"Session {group.session + 1}, {wording.people(group.people)}"</small>
  </li>
}
