// How many people the study needs, and what they cost in hours and in credit.
import ../draft
import ../rules/budget
import ../rules/credit { Rate }
import ../rules/design { Session }
import ../rules/recruiting { Goal }
import ../rules/study { WeeklyHours, weekly_hours_allowed }
import ../rules/timing
import ../rules/wording
import ./number_fields { OfferField, WholeField }

// Beyond this many in a condition, a bar is clearer than a dot for each person.
const most_dots = 120

pub view RecruitsStep() {
  <Recruits/>
  <Hours/>
  <Credit/>
}

view Recruits() {
  study = draft.current
  target = draft.target

  <section class="panel">
    <h2>"Recruits"</h2>
    <div class="fields">
      <label>
        "People who must finish"
        <WholeField
          saved={study.goal}
          admit={it => Goal.of(it)}
          allowed={recruiting.goal_allowed}
          on.enter={draft.change(it => it.goal = value)}
        />
      </label>
      <label>
        "Expected dropout: {study.dropout}%"
        <input
          type="range"
          aria-label="Expected dropout"
          min="0"
          max="90"
          value={study.dropout}
          on.input={draft.change(it => it.dropout = value, burst: "dropout")}
        />
      </label>
    </div>
    <p class="answer">
      <strong>"Recruit {wording.people(target.recruits)}"</strong>
      if study.design.conditions.size > 1 {
        ", {target.recruits_each.with_commas()} in each condition"
      }
      ". With {study.dropout}% dropout, that leaves {target.finishers.with_commas()} for your goal of {study.goal.with_commas()}."
    </p>
    <div class="groups">
      for index, condition in study.design.conditions {
        <Group
          name={study.design.condition_title(index)}
          recruits={target.recruits_each}
          finishers={target.finishers_each}
        />
      }
    </div>
  </section>
}

view Group(name: Str, recruits: Int, finishers: Int) {
  <figure>
    <figcaption>
      <strong>{name}</strong>
      <span class="muted">
        "{finishers.with_commas()} finish, {(recruits - finishers).with_commas()} spare"
      </span>
    </figcaption>
    if recruits <= most_dots {
      <div class="people" aria-hidden="true">
        for person in 0..recruits { <i class.spare={person >= finishers}></i> }
      </div>
    } else {
      <progress aria-hidden="true" max={recruits} value={finishers}></progress>
    }
  </figure>
}

view Hours() {
  study = draft.current
  cost = draft.cost

  <section class="panel">
    <hgroup>
      <h2>"Hours"</h2>
      <p>
        "Nobody knows when the dropouts will leave, so every recruit is counted in every session."
      </p>
    </hgroup>
    <dl class="stats hours">
      <div>
        <dt>"Participant hours"</dt>
        <dd>{wording.hours(cost.booked_minutes)}</dd>
        <dd>"{wording.hours(cost.task_minutes)} of them on tasks"</dd>
      </div>
      if cost.lab_slots > 0 {
        <div>
          <dt>"Lab hours"</dt>
          <dd>{wording.hours(cost.lab_minutes)}</dd>
          <dd>"{cost.lab_slots.with_noun("slot", "slots")}, one condition in each"</dd>
        </div>
      }
      if cost.lab_slots > 0 and draft.laid_out is some(table) {
        <div>
          <dt>"Dates of the sessions"</dt>
          <dd class="dates">{wording.dates(table.begins(), table.ends())}</dd>
          <dd>"By the timetable"</dd>
        </div>
      } else if cost.lab_slots > 0 {
        <div>
          <dt>"Weeks of testing"</dt>
          <dd>"at least {cost.lab_weeks(study.lab_hours_a_week).with_commas()}"</dd>
          <dd>
            <label class="inline">
              <WholeField
                class="short"
                saved={study.lab_hours_a_week}
                admit={it => WeeklyHours.of(it)}
                allowed={weekly_hours_allowed}
                on.enter={draft.change(it => it.lab_hours_a_week = value)}
              />
              "lab hours a week"
            </label>
          </dd>
        </div>
      }
    </dl>
  </section>
}

view Credit() {
  <section class="panel">
    <header>
      <hgroup><h2>"Credit"</h2><p>"Each block of time that's begun is paid in full."</p></hgroup>
      <label class="inline">
        "Pool's rate"
        <select value={draft.current.rate} on.change={draft.change(it => it.rate = value)}>
          for rate in Rate.all { <option value={rate.name}>{rate.label}</option> }
        </select>
      </label>
    </header>
    <ul class="list">
      for session in draft.current.design.sessions { <SessionCredit session={session}/> }
    </ul>
    <p class="answer">
      <strong>"Ask for {wording.credits(draft.cost.credits)}"</strong>
      ", at {wording.credit_count(budget.total_offered(draft.current.design))} for each recruit."
    </p>
  </section>
}

view SessionCredit(session: Session) {
  number = draft.current.design.number_of(session)
  minutes = timing.advertised(draft.current.design, session)
  owed = credit.owed(draft.current.rate, minutes)

  <li>
    <div>
      "Session {number}"
      <small class="owed" class.danger={session.credits < owed}>
        "The rate for {wording.minutes(minutes)} is {wording.credits(owed)}."
      </small>
    </div>
    <label class="inline">
      "You offer"
      <OfferField
        class="short"
        aria-label="Credits offered for session {number}"
        saved={session.credits}
        on.enter={draft.change_session(session.id, it => it.credits = value)}
      />
    </label>
  </li>
}
