// When the lab can be had, and when every session then takes place.
import browser
import icons { Icon }
import ../draft
import ../rules/timetable_csv
import ../rules/wording
import ./calendar { Calendar }
import ./term_fields { LabHours, TestingDays }

pub view TimetableStep() {
  live plan = draft.current.design
  live names = List.filled_by(@plan.conditions.size, index => @plan.condition_title(index))

  <TestingDays/>
  <LabHours/>
  <section class="panel">
    <header>
      <h2>"Timetable"</h2>
      if draft.laid_out is some(table) {
        <button
          on.click={Files.download(File([timetable_csv.write(table, @names)], "timetable.csv"))}
        >
          <Icon name={icons.download}/>"Download CSV"
        </button>
      }
    </header>
    if draft.laid_out is some(table) {
      <p class="answer">
        <strong>{wording.dates(table.begins(), table.ends())}</strong>
        if table.late_recruits() == 0 { ". That fits your dates." }
      </p>
    } else {
      <p class="muted">
        "There's no timetable yet. It takes both dates, every gap, a task in every session, and a place for every recruit."
      </p>
    }
    for finding in draft.found if finding.step == :timetable key finding.message {
      <p class="alert danger">{finding.message}</p>
    }
    if draft.laid_out is some(table) { <Calendar table={table} names={@names}/> }
  </section>
}
