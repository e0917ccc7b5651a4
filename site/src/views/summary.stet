// The main figures and the checks, which stay beside every step.
import icons { Icon }
import ../draft
import ../review/findings { Finding, Step }
import ../review/review { verdict }
import ../rules/timing
import ../rules/wording
import ./fix_button { FixButton }

pub view Summary(on.go: Step) {
  <aside aria-label="Summary">
    <Figures/>
    <Checks on.go={on.go(value)}/>
  </aside>
}

// On a narrow screen the checks come after the step, so this keeps their verdict in sight.
pub view VerdictButton() {
  <button
    class="verdict"
    class.agrees={review.is_ready(draft.found)}
    class.problem={not review.is_ready(draft.found)}
    on.click={Window.scroll_to("checks")}
  >
    {verdict(draft.found)}<Icon name={icons.arrow_down}/>
  </button>
}

view Figures() {
  <dl class="panel figures">
    <div><dt>"Recruits"</dt><dd>{draft.target.recruits.with_commas()}</dd></div>
    <div><dt>"Could take part"</dt><dd>{draft.screened.eligible.with_commas()}</dd></div>
    <div>
      <dt>"Minutes advertised"</dt>
      <dd>{timing.total_advertised(draft.current.design).with_commas()}</dd>
    </div>
    <div><dt>"Participant hours"</dt><dd>{wording.hours(draft.cost.booked_minutes)}</dd></div>
  </dl>
}

view Checks(on.go: Step) {
  live problems_first = draft.found.sorted_by(finding => Int(finding.severity))

  <section class="panel checks" id="checks" tabindex="-1">
    <h2 aria-live="polite">{verdict(draft.found)}</h2>
    <ul>
      // With the message and the sentence in the key, a click can't land on a fix that has just
      // taken another's place.
      for at, finding in @problems_first
          key "{at} {finding.message} {finding.fix?.sentence else ""}" {
        <li class={finding.severity.name}>
          <Icon
            name={if finding.severity == :problem { icons.circle_x } else { icons.triangle_alert }}
          />
          <p>
            <span class="sr-only">"{finding.severity.name}: "</span>
            <span class="message">{finding.message}</span>
          </p>
          if finding.fix?.sentence is some(sentence) { <q>{sentence}</q> }
          <div class="row">
            if finding.fix is some(fix) { <FixButton fix={fix}/> }
            <button class="link" on.click={on.go(finding.step)}>
              "Go to {finding.step.label}"
            </button>
          </div>
        </li>
      }
    </ul>
    if review.is_ready(draft.found) {
      <p class="muted">
        "The checks found nothing that stops this request. They don't replace an ethics review."
      </p>
      <button class="primary" on.click={on.go(:request)}>"See the request"</button>
    }
  </section>
}
