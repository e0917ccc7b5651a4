// An application to recruit from a psychology department's pool of volunteers.
import icons { Icon }
import site
import widgets/tooltips
import ./draft
import ./views/design_step { DesignStep }

const config = site.Config { base: "./" }

view Page() {
  <div class="app">
    <header class="bar">
      <h1><Icon name={icons.clipboard_check}/>"Participant Study Request"</h1>
    </header>
    <main>
      <textarea
        class="title"
        rows="1"
        aria-label="Study title"
        placeholder="Give your study a title"
        value={draft.current.title}
        on.keydown.enter.prevent={{}}
        on.input={draft.change(it => it.title = value.replace("\n", " "))}
      ></textarea>
      <DesignStep/>
    </main>
    <tooltips.Tooltips/>
  </div>
}
