// An application to recruit from a psychology department's pool of volunteers.
import icons { Icon }
import site
import widgets/tabs
import widgets/toasts
import widgets/tooltips
import ./draft
import ./review/findings { Step }
import ./views/consent_step { ConsentStep }
import ./views/design_step { DesignStep }
import ./views/eligibility_step { EligibilityStep }
import ./views/recruits_step { RecruitsStep }
import ./views/request_step { RequestStep }

const config = site.Config { base: "./" }

var step = Step.design

view Page() {
  <div class="app">
    <header class="bar">
      <h1><Icon name={icons.clipboard_check}/>"Participant Study Request"</h1>
    </header>
    <main>
      <textarea
        class="title"
        rows="1"
        aria-label="Study title"
        placeholder="Give your study a title"
        value={draft.current.title}
        on.keydown.enter.prevent={{}}
        on.input={draft.change(it => it.title = value.replace("\n", " "))}
      ></textarea>
      <tabs.Tabs
        id="steps"
        class="steps"
        aria-label="Steps"
        items={Step.all}
        selected={@step}
        on.select={@step = value}
      >
        view label(item) { {item.label} }
      </tabs.Tabs>
      <tabs.Panel id="steps" class="step">
        match @step {
          :design => <DesignStep/>
          :recruits => <RecruitsStep/>
          :eligibility => <EligibilityStep/>
          :consent => <ConsentStep/>
          :request => <RequestStep/>
        }
      </tabs.Panel>
    </main>
    <toasts.ToastList/>
    <tooltips.Tooltips/>
  </div>
}
