// The consent sheet's text, with each figure marked by its verdict. A textarea can't style part of
// its text, so the marks are drawn on an invisible copy that lies under it.
import ../draft
import ../review/rulings { Ruling }

pub view SheetEditor() {
  sheet = draft.current.sheet
  stated = draft.statements

  <div class="editor">
    <div class="marks" aria-hidden="true">
      for at, statement in stated key at {
        {sheet[if at == 0 { 0 } else { stated[at - 1].to }..statement.from]}
        <mark class={tone(rulings.rule_on(draft.current.design, stated, statement))}>
          {statement.quote}
        </mark>
      }
      // A last line that's empty takes up room only if something follows it.
      "{sheet[stated.last()?.to else 0..]}\n"
    </div>
    <textarea
      aria-label="Consent sheet"
      placeholder="Paste or type the text that participants will sign."
      value={sheet}
      on.input={draft.change(it => it.set_text(:sheet, value), burst: "sheet")}
    ></textarea>
  </div>
}

pub fn tone(ruling: Ruling) -> HtmlName {
  match ruling.severity {
    some(:problem) => "problem"
    some(:caution) => "caution"
    none => if ruling.verdict == :agrees { "agrees" } else { "aside" }
  }
}
