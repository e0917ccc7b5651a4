import ../draft
import ../review/findings { Fix }

pub view FixButton(fix: Fix) {
  // The next finding moves up under the pointer, so a double click would make its fix too.
  fn apply(clicks: Int) {
    change = fix.change
    if clicks <= 1 { draft.change(it => change.apply(edit it)) }
  }

  <button class="small" on.click={apply(event.click_count)}>{fix.label}</button>
}
