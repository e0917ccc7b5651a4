// The consent sheet's text, with each figure marked by its verdict. A textarea can't style part of
// its text, so the marks are drawn on an invisible copy that lies under it.
import ../draft
import ../reading/statements { Statement }
import ../rules/design { Design }
import ../rules/promises

pub view SheetEditor() {
  sheet = draft.current.sheet
  stated = draft.statements

  <div class="editor">
    <div class="marks" aria-hidden="true">
      for at, statement in stated key at {
        {sheet[if at == 0 { 0 } else { stated[at - 1].to }..statement.from]}
        <mark class={tone(draft.current.design, statement)}>{statement.quote}</mark>
      }
      // A last line that's empty takes up room only if something follows it.
      "{sheet[stated.last()?.to else 0..]}\n"
    </div>
    <textarea
      aria-label="Consent sheet"
      placeholder="Paste or type the text that participants will sign."
      value={sheet}
      on.input={draft.change(it => it.set_text(:sheet, value), burst: "sheet")}
    ></textarea>
  </div>
}

pub fn tone(design: Design, statement: Statement) -> HtmlName {
  if promises.is_in_doubt(design, statement) { return "problem" }
  match promises.judge(design, statement.amount, statement.subject) {
    :agrees => "agrees"
    :not_a_promise => "aside"
    :too_long(_) => "caution"
    else => "problem"
  }
}
