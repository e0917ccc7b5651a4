// The conditions and the sessions.
import icons { Icon }
import ../draft
import ../rules/design { Design, Minutes, Place, Seats, Session }
import ../rules/timing
import ../rules/wording
import ./number_fields { WholeField }
import ./remove_button { RemoveButton }
import ./task_list { TaskList }
import ./timeline { Timeline }

pub view DesignStep() {
  live plan = draft.current.design

  <Conditions plan={@plan}/>
  for session in @plan.sessions { <SessionPanel plan={@plan} session={session}/> }
  <div>
    <button
      disabled={@plan.sessions.size == design.max_sessions}
      on.click={draft.change(it => it.design.add_session())}
    >
      <Icon name={icons.plus}/>"Add a session"
    </button>
  </div>
}

view Conditions(plan: Design) {
  <section class="panel">
    <hgroup><h2>"Conditions"</h2><p>"Each participant is put in just one of these."</p></hgroup>
    <div class="conditions" tabindex="-1">
      for index, condition in plan.conditions {
        <div class="input">
          <input
            aria-label="Name of condition {index + 1}"
            placeholder="Condition {index + 1}"
            value={condition.name}
            on.input={draft.change(
              it => it.design.rename_condition(condition.id, value),
              burst: "condition {condition.id}",
            )}
          />
          if plan.conditions.size > 1 {
            <RemoveButton
              label="Remove condition {index + 1}"
              on.remove={draft.change(it => it.design.remove_condition(condition.id))}
            />
          }
        </div>
      }
      <button
        class="ghost"
        disabled={plan.conditions.size == design.max_conditions}
        on.click={draft.change(it => it.design.add_condition())}
      >
        <Icon name={icons.plus}/>"Add a condition"
      </button>
    </div>
  </section>
}

view SessionPanel(plan: Design, session: Session) {
  live number = plan.number_of(session)

  <section class="panel">
    <header>
      <h2>"Session {@number}"</h2>
      <div class="row">
        <select
          aria-label="Place of session {@number}"
          value={session.place}
          on.change={draft.change_session(session.id, it => it.place = value)}
        >
          for place in Place.all { <option value={place.name}>{place.label}</option> }
        </select>
        if session.place == :lab {
          <label class="inline">
            <WholeField
              class="short"
              aria-label="People at a time in session {@number}"
              saved={session.seats}
              admit={it => Seats.of(it)}
              allowed={design.seats_allowed}
              on.enter={draft.change_session(session.id, it => it.seats = value)}
            />
            "at a time"
          </label>
        }
        if plan.sessions.size > 1 {
          <RemoveButton
            label="Remove session {@number}"
            on.remove={draft.change(it => it.remove_session(session.id))}
          />
        }
      </div>
    </header>
    if timing.needed(plan, session) > 0 { <Timeline plan={plan} session={session}/> }
    <TaskList plan={plan} session={session}/>
    if timing.needed(plan, session) > 0 { <AdvertisedLength plan={plan} session={session}/> }
  </section>
}

view AdvertisedLength(plan: Design, session: Session) {
  live needed = timing.needed(plan, session)

  <footer>
    <p class="advertised">
      <strong>"Advertised as {wording.minutes(timing.advertised(plan, session))}."</strong>
      if session.own_length is some(own) and own < @needed {
        <span class="warning">" Your {own} won't do, since the tasks take up to {@needed}."</span>
      } else {
        " The tasks take up to {@needed}."
      }
    </p>
    <label class="inline">
      "Or choose a length"
      <WholeField
        class="short"
        placeholder="Auto"
        aria-label="Length to advertise for session {plan.number_of(session)}"
        saved={session.own_length}
        admit={it => Minutes.of(it)}
        allowed={design.minutes_allowed}
        can_be_blank={true}
        on.enter={draft.change_session(session.id, it => it.own_length = value)}
        on.clear={draft.change_session(session.id, it => it.own_length = none)}
      />
    </label>
  </footer>
}
