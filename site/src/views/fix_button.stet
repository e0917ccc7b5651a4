import ../draft
import ../review/findings { Fix }

pub view FixButton(fix: Fix) {
  <button class="small" on.click={draft.change(it => fix.change.apply(edit it))}>
    {fix.label}
  </button>
}
