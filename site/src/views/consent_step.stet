// The consent sheet, and how the page has read it.
import icons { Icon }
import ../draft
import ../rules/template
import ../rules/topics
import ./readings { Readings }
import ./sheet_editor { SheetEditor }

pub view ConsentStep() {
  <section class="panel">
    <header>
      <hgroup>
        <h2>"Consent sheet"</h2>
        <p>"Times, credits and counts of sessions are checked as you type."</p>
      </hgroup>
      if draft.current.sheet.is_blank() {
        <button on.click={draft.change(it => it.set_text(:sheet, template.sheet(it)))}>
          "Start from a draft"
        </button>
      }
    </header>
    <SheetEditor/>
    <Topics/>
  </section>
  <Readings heading="How it was read" stated={draft.statements}/>
}

view Topics() {
  <div class="topics">
    <span class="muted">"It has to mention"</span>
    for topic in topics.required(draft.current.design) {
      if topics.is_mentioned(topic, draft.current.sheet) {
        <span class="topic agrees"><Icon name={icons.check}/>{topic.label}</span>
      } else {
        <span class="topic problem"><Icon name={icons.x}/>"{topic.label} (missing)"</span>
      }
    }
  </div>
}
