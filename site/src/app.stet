// An application to recruit from a psychology department's pool of volunteers.
import icons { Icon }
import site
import widgets/shortcuts { Command }
import widgets/tabs
import widgets/toasts
import widgets/tooltips
import ./draft
import ./review/findings { Step }
import ./views/consent_step { ConsentStep }
import ./views/design_step { DesignStep }
import ./views/eligibility_step { EligibilityStep }
import ./views/recruits_step { RecruitsStep }
import ./views/request_step { RequestStep }
import ./views/summary { Summary, VerdictButton }
import ./views/timetable_step { TimetableStep }
import ./views/toolbar { Notice, Toolbar }

const config = site.Config { base: "./" }

type Shortcut = undo | redo

const commands = [
  Command { id: Shortcut.undo, label: "Undo", keys: "mod+z" },
  Command { id: Shortcut.redo, label: "Redo", keys: "mod+shift+z" },
]

var listener = shortcuts.Listener()
var step = Step.design

fn go_to(next: Step) {
  @step = next
  Window.scroll_to("top")
  Window.focus("top")
}

fn press(key: KeyEvent) {
  shortcut = @listener.press(key, commands) else return
  match shortcut {
    :undo => draft.undo()
    :redo => draft.redo()
  }
}

view Page() {
  <div class="app" on.keydown={press(event)}>
    <header class="bar">
      <h1><Icon name={icons.clipboard_check}/>"Participant Study Request"</h1>
      <div class="tools"><Toolbar/></div>
    </header>
    <main id="top" tabindex="-1">
      <div class="heading"><Title/><Notice/></div>
      <StepTabs/>
      <tabs.Panel id="steps" class="step"><CurrentStep/><VerdictButton/></tabs.Panel>
      <Summary on.go={go_to(value)}/>
    </main>
    <toasts.ToastList/>
    <tooltips.Tooltips/>
  </div>
}

// It's a textarea so that a long title wraps.
view Title() {
  <textarea
    class="title"
    rows="1"
    aria-label="Study title"
    placeholder="Give your study a title"
    value={draft.current.title}
    on.keydown.enter={event.prevent_default()}
    on.input={draft.change(it => it.set_text(:title, value.replace("\n", " ")), burst: "title")}
  ></textarea>
}

// A tab's dot is hidden from screen readers, since the checks say the same in words.
view StepTabs() {
  <tabs.Tabs
    id="steps"
    class="steps"
    aria-label="Steps"
    items={Step.all}
    selected={@step}
    on.select={@step = value}
  >
    view label(item) {
      {item.label}
      if draft.found.any(finding => finding.step == item and finding.severity == :problem) {
        <i class="dot" aria-hidden="true"></i>
      }
    }
  </tabs.Tabs>
}

view CurrentStep() {
  match @step {
    :design => <DesignStep/>
    :recruits => <RecruitsStep/>
    :timetable => <TimetableStep/>
    :eligibility => <EligibilityStep/>
    :consent => <ConsentStep/>
    :request => <RequestStep/>
  }
  if Step.all.get(Int(@step) + 1) is some(next) {
    <button class="next" on.click={go_to(next)}>
      "Next: {next.label}"<Icon name={icons.arrow_right}/>
    </button>
  }
}
