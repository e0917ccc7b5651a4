// A session's tasks, in the order that they're done.
import icons { Icon }
import extra/sortable { Sortable }
import ../draft
import ../rules/design { Design, Involves, Minutes, Session, Task }
import ./number_fields { WholeField }
import ./remove_button { RemoveButton }

pub view TaskList(plan: Design, session: Session) {
  live number = plan.number_of(session)

  fn add_task() {
    draft.change_session(session.id, it => it.add_task())
    tasks = draft.current.design.sessions.first_where(it => it.id == session.id)?.tasks else return
    if tasks.last() is some(task) { Window.focus("task-{session.id}-{task.id}") }
  }

  <div class="tasks" tabindex="-1">
    if session.tasks.is_empty() {
      <p class="muted">
        "List everything that takes time, from signing the consent sheet to saying goodbye."
      </p>
    } else {
      <div class="task headings" aria-hidden="true">
        <span>"Task"</span><span>"Length"</span><span>"Done in"</span><span>"Involves"</span>
      </div>
      <Sortable
        items={session.tasks}
        id={task => task.id}
        name={task => task.title()}
        label="Tasks of session {@number}"
        by_handle_only={true}
        on.move={draft.change_session(
          session.id,
          it => value.apply(edit it.tasks, task => task.id),
        )}
      >
        view row(task) { <TaskRow plan={plan} session={session} task={task}/> }
      </Sortable>
    }
    <button class="ghost" aria-label="Add a task to session {@number}" on.click={add_task()}>
      <Icon name={icons.plus}/>"Add a task"
    </button>
  </div>
}

view TaskRow(plan: Design, session: Session, task: Task) {
  live position = (session.tasks.find_where(other => other.id == task.id) else 0) + 1
  live name = "task {@position} of session {plan.number_of(session)}"

  fn change(make_change: pure fn(edit Task), burst: Str = "") {
    id = task.id
    draft.change_session(session.id, it => it.change_task(id, make_change), burst: burst)
  }

  <div class="task tint-{task.id % 8}">
    <div class="name">
      <span class="swatch"></span>
      <input
        id="task-{session.id}-{task.id}"
        aria-label="Name of {@name}"
        placeholder="Name this task"
        value={task.name}
        on.input={change(it => it.name = copy value, burst: @name)}
      />
    </div>
    <div class="input">
      <WholeField
        class="minutes"
        aria-label="Minutes for {@name}"
        saved={task.minutes}
        admit={it => Minutes.of(it)}
        allowed={design.minutes_allowed}
        on.enter={change(it => it.minutes = value)}
      />
      <span>"min"</span>
    </div>
    <div class="toggles">
      for index, condition in plan.conditions {
        title = plan.condition_title(index)
        <label class="toggle">
          <input
            type="checkbox"
            aria-label="{title} does {@name}"
            checked={task.is_done_in(condition)}
            on.change={change(it => it.set_done_in(condition.id, checked))}
          />
          {title}
        </label>
      }
    </div>
    <select
      class.muted={task.involves == :nothing}
      aria-label="To disclose about {@name}"
      value={task.involves}
      on.change={change(it => it.involves = value)}
    >
      for choice in Involves.all { <option value={choice.name}>{choice.label}</option> }
    </select>
    <RemoveButton
      label="Remove {@name}"
      on.remove={draft.change_session(
        session.id,
        it => it.tasks.retain(other => other.id != task.id),
      )}
    />
  </div>
}
