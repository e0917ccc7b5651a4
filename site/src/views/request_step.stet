// The researcher's details, and the finished request.
import browser
import icons { Icon }
import widgets/toasts
import ../draft
import ../review/request { Request }
import ./readings { Readings }

pub view RequestStep() {
  live finished = request.write(draft.reviewed)
  live listed = draft.current.listing_statements()

  <Details/>
  if not @listed.is_empty() {
    <div class="listing">
      <Readings heading="How the title and description were read" stated={@listed}/>
    </div>
  }
  <div class="row exports">
    <button class.primary={@finished.is_ready} on.click={await copy_text(@finished.text())}>
      <Icon name={icons.clipboard}/>"Copy as text"
    </button>
    <button on.click={Files.download(File([@finished.text()], "study-request.txt"))}>
      <Icon name={icons.download}/>"Download"
    </button>
    <button on.click={Window.print()}><Icon name={icons.printer}/>"Print"</button>
  </div>
  <Letter finished={@finished}/>
}

fn copy_text(text: Str) {
  if await Clipboard.write(text) {
    toasts.show("Copied. Paste it into an email to the coordinator.", kind: :success)
  } else {
    toasts.show("This browser wouldn't copy it. Try Download.", kind: :error)
  }
}

view Details() {
  study = draft.current

  <section class="panel details">
    <h2>"Your details"</h2>
    <div class="fields">
      <label>
        "Your name"
        <input
          autocomplete="name"
          value={study.researcher}
          on.input={draft.change(it => it.researcher = copy value, burst: "researcher")}
        />
      </label>
      <label>
        "Email"
        <input
          inputmode="email"
          autocomplete="email"
          value={study.email}
          on.input={draft.change(it => it.email = copy value, burst: "email")}
        />
      </label>
      <label>
        "Supervisor"
        <input
          value={study.supervisor}
          on.input={draft.change(it => it.supervisor = copy value, burst: "supervisor")}
        />
      </label>
      <label>
        "Ethics approval"
        <input
          value={study.approval}
          on.input={draft.change(it => it.approval = copy value, burst: "approval")}
        />
      </label>
    </div>
    <label>
      "Description for the listing"
      <textarea
        value={study.description}
        on.input={draft.change(it => it.set_text(:description, value), burst: "description")}
      ></textarea>
    </label>
  </section>
}

view Letter(finished: Request) {
  <article class="panel letter">
    <header>
      <hgroup><p>"To the participant pool coordinator"</p><h2>{finished.title}</h2></hgroup>
      <span class="stamp" class.agrees={finished.is_ready} class.problem={not finished.is_ready}>
        {finished.status()}
      </span>
    </header>
    for section in finished.sections key section.heading {
      <section>
        <h3>{section.heading}</h3>
        <dl>
          for at, entry in section.entries key at {
            <div><dt>{entry.label}</dt><dd>{entry.value}</dd></div>
          }
        </dl>
      </section>
    }
    if not finished.sheet.is_empty() {
      <section><h3>"Consent sheet"</h3><p class="sheet">{finished.sheet}</p></section>
    }
  </article>
}
