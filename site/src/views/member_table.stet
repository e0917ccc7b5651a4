// The pool's members one by one, for checking a count.
import fields
import extra/data_table { DataTable }
import ../draft
import ../rules/prescreen { Member }
import ../rules/screening { Requirement }

data Row { number: Int, age: Int, status: Text, reasons: Text }

Row is fields.Fields

const columns = [
  data_table.column("number", "Member"),
  data_table.column("age", "Age"),
  data_table.column("status", "Status", filter: true),
  data_table.column("reasons", "Excluded for", cell_class: "wrap"),
]

pub view MemberTable() {
  live rows = draft.members.map(member => row(member, draft.requirements))
  live table = data_table.table(@rows, it => "{it.number}", columns)

  <DataTable table={@table} label="Pool members"/>
}

fn row(member: Member, requirements: [Requirement]) -> Row {
  reasons = requirements.filter(it => it.excludes(member)).map(it => reason(member, it))
  Row {
    number: member.number,
    age: member.age,
    status: if reasons.is_empty() { "Eligible" } else { "Excluded" },
    reasons: reasons.join(", "),
  }
}

fn reason(member: Member, requirement: Requirement) -> Text {
  :answer(rule) = requirement else return requirement.label()
  given =
    member.answers.filter(answer => rule.refused.has(answer)).map(answer => Text(answer.label))
  "{requirement.label()} ({given.join(", ")})"
}
