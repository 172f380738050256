// Writes the plan's table as comma-separated values.
import ./numbers { short, short_text }
import ./plans { Plan, is_on_the_clock, is_safe }
import ./road { Road }
import ./timing_table

part proofs/spreadsheet

pub fn describe(road: Road, plan: Plan) -> Text {
  proved require is_on_the_clock(road, plan), is_safe(road, plan)
  claim result == lines_text(rows(road, plan))

  var text = ""
  for row in rows(road, plan) { text += line(row) }
  text
}

// Says whether a row has the cells of one in the full plan's table, with the cycle as its fourth.
spec fn repeats(row: [Text], cells: [Text], cycle: Int) -> Bool {
  row.size == 8
    and row[3] == short_text(cycle)
    and (row[..3] + row[4..] == cells or (row[..3] + row[4..7] == cells and row[7] == ""))
}

// The cells come from the full plan's table, so that the two can't disagree.
fn rows(road: Road, plan: Plan) -> List<List<Text>> {
  proved require is_on_the_clock(road, plan), is_safe(road, plan)
  claim result.size == 1 + 2 * road.sites.size
  claim result[0]
    == ["Signal", "Traffic", "At (m)", "Cycle", "Offset", "Green", "Green ends", "Then all-red"]
  claim every at in 1..result.size {
    repeats(result[at], timing_table.cells(road, plan)[at], road.cycle)
  }

  cycle = short(road.cycle)
  var found = List<List<Text>>()
  for at, cells in timing_table.cells(road, plan) {
    found.push(with_cycle(cells, if at == 0 { "Cycle" } else { cycle }))
  }

  found
}

// A plain signal's row of the table has no cell for an all-red.
fn with_cycle(cells: [Text], cycle: Str) -> List<Text> {
  proved require cells.size >= 6

  all_red = cells.get(6) else ""
  [cells[0], cells[1], cells[2], cycle, cells[3], cells[4], cells[5], all_red]
}

spec fn lines_text(sheet: [List<Text>]) -> [u8] {
  row = sheet.last() else return []
  lines_text(sheet[..sheet.size - 1]) + line_text(row)
}

spec fn line_text(row: [Text]) -> [u8] { row.map(cell => field_text(cell)).join(",") + "\n" }

fn line(row: [Text]) -> Text {
  claim result == line_text(row)

  row.map(cell => field(cell)).join(",") + "\n"
}

spec fn field_text(cell: [u8]) -> [u8] {
  if cell.has(',') or cell.has('"') { "\"" + doubled(cell) + "\"" } else { cell }
}

spec fn doubled(cell: [u8]) -> [u8] {
  cell.flat_map(byte => if byte == '"' { [byte, byte] } else { [byte] })
}

// The csv library isn't used, since it also quotes a name that starts with a byte-order mark.
fn field(cell: Str) -> Text {
  claim result == field_text(cell)

  proof replacing_doubles(cell)
  if cell.has(',') or cell.has('"') { "\"" + cell.replace("\"", "\"\"") + "\"" } else { cell }
}

proof fn replacing_doubles(cell: [u8]) {
  decreases cell.size

  claim cell.replace("\"", "\"\"") == doubled(cell)

  if cell.find_bytes("\"") is some(at) {
    replacing_doubles(cell[at + 1..])
    nothing_to_double(cell[..at])
  }
}

proof fn nothing_to_double(cell: [u8]) {
  require not cell.has('"')

  claim doubled(cell) == cell
}
