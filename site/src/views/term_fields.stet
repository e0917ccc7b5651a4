// The days of testing, the gaps, and when the lab can be had.
import icons { Icon }
import time { Date }
import ../draft
import ../rules/design { Gap }
import ../rules/term { Closure, Reset }
import ../rules/wording
import ./number_fields { WholeField }
import ./opening_row { OpeningRow }
import ./remove_button { RemoveButton }

pub view TestingDays() {
  study = draft.current

  <section class="panel">
    <hgroup>
      <h2>"Days of testing"</h2><p>"Both days are included, and each gap is exact."</p>
    </hgroup>
    <div class="fields">
      <DateField
        label="First day"
        saved={study.term.first_day}
        on.pick={draft.change(it => it.term.first_day = value, burst: "first day")}
      />
      <DateField
        label="Last day"
        saved={study.term.last_day}
        on.pick={draft.change(it => it.term.last_day = value, burst: "last day")}
      />
    </div>
    for index, session in study.design.sessions if index > 0 {
      <label class="inline">
        "Days from session {index} to session {index + 1}"
        <WholeField
          class="short"
          saved={session.gap}
          admit={it => Gap.of(it)}
          allowed={design.gap_allowed}
          can_be_blank={true}
          on.enter={draft.change_session(session.id, it => it.gap = value)}
          on.clear={draft.change_session(session.id, it => it.gap = none)}
        />
      </label>
    }
  </section>
}

// A date field changes at every key, so 31 April is 3 April on the way. If she leaves it holding no
// real date, it counts as blank.
view DateField(label: Str, saved: Date?, on.pick: Date?) {
  <label>
    {label}
    <input
      type="date"
      max="9999-12-31"
      value={saved}
      on.change={on.pick(value)}
      on.blur={if value.is_empty() { on.pick(none) }}
    />
  </label>
}

pub view LabHours() {
  <section class="panel">
    <hgroup>
      <h2>"The lab"</h2><p>"There's one room. Online sessions may fall on any day."</p>
    </hgroup>
    <div class="lab">
      <div class="week">
        for weekday in 0..7 { <OpeningRow weekday={weekday}/> }
      </div>
      <div class="stack">
        <label class="inline">
          "Minutes to reset the room"
          <WholeField
            class="short"
            saved={draft.current.term.reset}
            admit={it => Reset.of(it)}
            allowed={term.reset_allowed}
            on.enter={draft.change(it => it.term.reset = value)}
          />
        </label>
        <label>
          <input
            type="checkbox"
            checked={draft.current.term.on_quarter_hour}
            on.change={draft.change(it => it.term.on_quarter_hour = checked)}
          />
          "Start slots on the quarter hour"
        </label>
        <Closures/>
      </div>
    </div>
  </section>
}

view Closures() {
  var from: Date? = none
  var to: Date? = none
  var is_refused = false

  fn add() {
    @is_refused = true
    first = @from else return
    last = @to else first
    if last < first { return }

    closure = Closure { from: first, to: last }
    draft.change(it => it.term.close(closure))
    @from = none
    @to = none
    @is_refused = false
  }

  <h3>"Closed dates"</h3>
  <ul class="closures" tabindex="-1">
    for at, closure in draft.current.term.closures key "{at} {closure.from} {closure.to}" {
      words = wording.dates(closure.from, closure.to)
      <li>
        <span>{words}</span>
        <RemoveButton
          label="Remove {words}"
          on.remove={draft.change(it => it.term.closures.retain(other => other != closure))}
        />
      </li>
    }
  </ul>
  <form on.submit={add()}>
    <label>"Closed from" <input type="date" max="9999-12-31" value={edit @from}/></label>
    <label>"Through (optional)" <input type="date" max="9999-12-31" value={edit @to}/></label>
    if @is_refused {
      <p class="refusal danger" role="alert">
        "Enter one closed day, or a range that doesn't end before it begins."
      </p>
    }
    <button><Icon name={icons.plus}/>"Add closed dates"</button>
  </form>
}
