// Each condition's tasks end to end, against the advertised length and the consent sheet's promise.
import ../draft
import ../rules/design { Design, Session }
import ../rules/promises
import ../rules/timing
import ../rules/wording

pub view Timeline(plan: Design, session: Session) {
  live number = plan.number_of(session)
  live advertised = timing.advertised(plan, session)
  live broken = promises.broken_for_session(plan, draft.statements, @number)

  <figure class="timeline" aria-label="Timeline of session {@number}">
    for index, condition in plan.conditions {
      <span class="condition">{plan.condition_title(index)}</span>
      <div class="track">
        for task in session.tasks if task.is_done_in(condition) {
          <span
            class="block tint-{task.id % 8}"
            style.width="{percent(task.minutes, @advertised)}%"
            data-tip="{task.title()}, {wording.minutes(task.minutes)}"
          >
            <span>{task.title()}</span>
          </span>
        }
      </div>
      <span class="length">"{timing.minutes_in(session, condition)} min"</span>
    }
    <div class="marks">
      <div class="mark limit"><span>"Advertised: {@advertised} min"</span></div>
      if @broken is some((minutes, is_under)) {
        <div
          class="mark overrun"
          class.early={minutes * 2 < @advertised}
          style.left="{percent(minutes, @advertised)}%"
        >
          <span>"Consent sheet: {if is_under { "under " } else { "" }}{minutes} min"</span>
        </div>
      }
    </div>
  </figure>
}

fn percent(part: Int, whole: Int) -> F64 { F64(part) * 100.0 / F64(max(whole, 1)) }
