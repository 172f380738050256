// Writes the plan's table as comma-separated values.
import ./numbers { short }
import ./plans { Plan, is_on_the_clock, is_safe }
import ./report
import ./road { Road }

pub fn describe(road: Road, plan: Plan) -> Text {
  proved require is_on_the_clock(road, plan), is_safe(road, plan)

  var text = ""
  for row in rows(road, plan) { text += line(row) }
  text
}

// The cells come from the full plan's table, so that the two can't disagree.
fn rows(road: Road, plan: Plan) -> List<List<Text>> {
  proved require is_on_the_clock(road, plan), is_safe(road, plan)

  cycle = short(road.cycle)
  var found = List<List<Text>>()
  for at, cells in report.table_cells(road, plan) {
    found.push(with_cycle(cells, if at == 0 { "Cycle" } else { cycle }))
  }

  found
}

// A plain signal's row of the table has no cell for an all-red.
fn with_cycle(cells: [Text], cycle: Str) -> List<Text> {
  proved require cells.size >= 6

  all_red = cells.get(6) else ""
  [cells[0], cells[1], cells[2], cycle, cells[3], cells[4], cells[5], all_red]
}

fn line(row: [Text]) -> Text { row.map(cell => field(cell)).join(",") + "\n" }

// The csv library isn't used, since it also quotes a name that starts with a byte-order mark.
fn field(cell: Str) -> Text {
  if cell.has(',') or cell.has('"') { "\"" + cell.replace("\"", "\"\"") + "\"" } else { cell }
}
