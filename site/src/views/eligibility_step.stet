// The requirements, and how many people each one costs.
import icons { Icon }
import widgets/menus
import widgets/range_slider { Range }
import ../draft
import ../rules/screening { Age, AgeLimits, AnswerRule, Effect, Requirement }
import ./crowd { Crowd }
import ./member_table { MemberTable }
import ./remove_button { RemoveButton }

pub view EligibilityStep() {
  var spotlight: Int? = none
  var shows_members = false

  screened = draft.screened

  <section class="panel">
    <p class="answer">
      <strong>
        "{screened.eligible.with_commas()} of {screened.pool_size.with_commas()} could take part."
      </strong>
      " The pool is synthetic, so take this as a guide."
    </p>
    <Crowd spotlight={@spotlight}/>
  </section>
  <section class="panel">
    <header><h2>"Requirements"</h2><AddMenu/></header>
    <ul class="requirements" tabindex="-1" on.pointerleave={@spotlight = none}>
      for at, requirement in draft.requirements key requirement.label() {
        <li class="tint-{at % 8}" on.pointerenter={@spotlight = at}>
          <Rule requirement={requirement} is_toughest={screened.is_toughest(at)}/>
          <Cost effect={screened.effects[at]}/>
          <RemoveButton
            label="Drop {requirement.label()}"
            on.remove={draft.change(it => it.drop_requirement(requirement.label()))}
          />
        </li>
      }
    </ul>
    if draft.requirements.is_empty() {
      <p class="muted">"There are none, so anyone may sign up."</p>
    }
    <label>
      "Anything that the prescreen doesn't ask"
      <textarea
        aria-label="Other requirements"
        rows="1"
        placeholder="Owns a smartphone"
        value={draft.current.untested_requirements}
        on.input={draft.change(
          it => it.untested_requirements = copy value,
          burst: "untested_requirements",
        )}
      ></textarea>
      <small>"This goes in the request, but can't be counted."</small>
    </label>
  </section>
  <section class="panel">
    <header>
      <h2>"The pool, person by person"</h2>
      <button aria-expanded={@shows_members} on.click={@shows_members = not @shows_members}>
        if @shows_members { "Hide the members" } else { "Show the members" }
      </button>
    </header>
    if @shows_members { <MemberTable/> }
  </section>
}

fn save(requirement: Requirement, burst: Str = "") {
  draft.change(it => it.set_requirement(requirement), burst: burst)
}

view AddMenu() {
  live used = draft.requirements.map(requirement => requirement.label())
  live unused = screening.suggestions().filter(it => not @used.has(it.label()))

  <menus.Menu disabled={@unused.is_empty()}>
    view label() { <Icon name={icons.plus}/>"Add a requirement" }
    for requirement in @unused key requirement.label() {
      <menus.MenuItem on.click={save(requirement)}>{requirement.label()}</menus.MenuItem>
    }
  </menus.Menu>
}

view Rule(requirement: Requirement, is_toughest: Bool) {
  <div class="rule">
    <div class="name">
      <span class="swatch"></span>
      <strong>{requirement.label()}</strong>
      if is_toughest { <span class="badge warning">"Excludes the most"</span> }
    </div>
    match requirement {
      :age(limits) => <div class="ages">
        <AgeSlider limits={limits}/><span>{requirement.accepted()}</span>
      </div>
      :answer(rule) => <AnswerToggles rule={rule}/>
    }
  </div>
}

view AgeSlider(limits: AgeLimits) {
  var range = Range { low: limits.youngest, high: limits.oldest }

  // The slider needs a var of its own, which has to follow Undo and other tabs.
  task follow_limits {
    restart on limits

    @range = Range { low: limits.youngest, high: limits.oldest }
  }

  <range_slider.Slider
    aria-label="Ages"
    low_label="Youngest"
    high_label="Oldest"
    min={screening.least_age}
    max={screening.greatest_age}
    value={edit @range}
    on.input={save(:age(AgeLimits { youngest: @range.low, oldest: @range.high }), burst: "ages")}
  />
}

view AnswerToggles(rule: AnswerRule) {
  <div class="toggles">
    for answer in rule.question.answers() {
      <label class="toggle">
        <input
          type="checkbox"
          aria-label="{rule.question.label}: accept {answer.label}"
          checked={not rule.refused.has(answer)}
          on.change={save(:answer(rule.accepting(answer, checked)))}
        />
        {answer.label}
      </label>
    }
  </div>
}

view Cost(effect: Effect) {
  live most = max(draft.screened.effects.map(it => it.excludes).max() else 0, 1)

  <div class="cost">
    <span class="excludes">"Excludes " <strong>{effect.excludes.with_commas()}</strong></span>
    <div class="bar">
      <span style.width="{effect.alone * 100 / @most}%"></span>
      <span class="shared" style.width="{(effect.excludes - effect.alone) * 100 / @most}%"></span>
    </div>
    <small class="alone muted">"Drop it to win back {effect.alone.with_commas()}"</small>
  </div>
}
