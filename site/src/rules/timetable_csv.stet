// The timetable as a file for a spreadsheet.
import csv
import ./timetable { Group, Timetable }
import ./wording

// `names` has the conditions' titles.
pub fn write(table: Timetable, names: [Text]) -> Text {
  cells = names.map(name => as_cell(name))
  var text = "date,start,end,session,condition,people\n"
  for day in 0..=table.extent().1 {
    date = table.date(day)
    for slot in table.slots_on(day) {
      text.add(
        "{date},{wording.clock(slot.start)},{wording.clock(slot.end)},{who(slot.group, cells)}\n"
      )
    }

    for group in table.online_on(day) { text.add("{date},,,{who(group, cells)}\n") }
  }

  text
}

// Given a whole row, the writer would quote its date and numbers along with the name.
fn as_cell(name: Str) -> Text {
  var out = csv.Writer.for_people(',')
  out.write_cell(name)
  out.take_text().trim()
}

fn who(group: Group, cells: [Text]) -> Text {
  "{group.session + 1},{cells[group.condition]},{group.people}"
}
