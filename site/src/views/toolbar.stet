// The buttons that act on the whole request.
import browser
import icons { Icon }
import json
import uploads
import widgets/menus
import widgets/toasts
import ../draft
import ../rules/example
import ../rules/study { Study }

fn start_over(with_study: Study, notice: Str) {
  if with_study == draft.current { return }
  draft.start_over(with_study)
  toasts.show("{notice} Undo brings back what you had.")
}

fn start_blank() { start_over(Study(), "This is a blank request.") }

fn save_copy() {
  Files.download(File([json.encode(draft.current)], "study-request.json"))
}

action open_file(file: File) {
  restart if running

  if await Files.read_text(file) is some(text) and Study.read(text) is some(opened) {
    start_over(opened, "The file is open.")
  } else {
    toasts.show("That file isn't a request that was saved from this page.", kind: :error)
  }
}

pub view Toolbar() {
  <button
    class="ghost icon"
    aria-label="Undo"
    data-tip="Undo"
    disabled={not draft.can_undo}
    on.click={draft.undo()}
  >
    <Icon name={icons.undo_2}/>
  </button>
  <button
    class="ghost icon"
    aria-label="Redo"
    data-tip="Redo"
    disabled={not draft.can_redo}
    on.click={draft.redo()}
  >
    <Icon name={icons.redo_2}/>
  </button>
  <uploads.FileButton
    class="ghost"
    accept=".json"
    multiple={false}
    on.files={for file in value { open_file(file) }}
  >
    "Open"
  </uploads.FileButton>
  <button class="ghost" on.click={save_copy()}>"Save a copy"</button>
  <menus.Menu class="ghost">
    view label() { "New" <Icon name={icons.chevron_down}/> }
    <menus.MenuItem on.click={start_blank()}>"Blank request"</menus.MenuItem>
    <menus.MenuItem on.click={start_over(example.nap_study(), "This is the example.")}>
      "The example"
    </menus.MenuItem>
    if draft.previous is some(previous) and previous != draft.current {
      <menus.MenuItem on.click={start_over(previous, "This is the one you had before.")}>
        "The one you had before"
      </menus.MenuItem>
    }
  </menus.Menu>
}

// Says where the request on the screen came from, if the person didn't write it.
pub view Notice() {
  if draft.is_unreadable {
    <p class="notice danger" role="alert">
      "The request that was saved in this browser couldn't be read, so this is the example."
    </p>
  } else if draft.current.title == example.title {
    <p class="notice muted">
      "This is an example. Change anything and the checks follow, or "
      <button class="link" on.click={start_blank()}>"start your own"</button>"."
    </p>
  }
}
