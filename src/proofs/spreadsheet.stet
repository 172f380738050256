// Why the comma-separated values read back as the rows that were written.
part of spreadsheet

// A plain reader, which shares nothing with the writer. `cell` and `row` hold what it has read of
// the current line, and a line only counts once its LF is read.
spec fn read_csv(text: [u8], in_quotes: Bool, cell: [u8], row: [[u8]]) -> [[[u8]]] {
  decreases text.size

  byte = text.first() else return []
  rest = text[1..]
  if in_quotes {
    if byte != '"' { return read_csv(rest, true, cell + [byte], row) }
    if rest.size > 0 and rest[0] == '"' { return read_csv(rest[1..], true, cell + [byte], row) }
    return read_csv(rest, false, cell, row)
  }

  match byte {
    '"' => read_csv(rest, true, cell, row)
    ',' => read_csv(rest, false, [], row + [cell])
    '\n' => [row + [cell]] + read_csv(rest, false, [], [])
    else => read_csv(rest, false, cell + [byte], row)
  }
}

spec fn bytes_of(row: [Text]) -> [[u8]] { row.map(cell => cell.bytes) }

spec fn fits_a_line(row: [Text]) -> Bool {
  row.size > 0 and every cell in row { not cell.bytes.has('\n') }
}

proof fn plain_reads_back(text: [u8], rest: [u8], cell: [u8], row: [[u8]]) {
  require not text.has(','), not text.has('"'), not text.has('\n')
  decreases text.size

  claim read_csv(text + rest, false, cell, row) == read_csv(rest, false, cell + text, row)

  if text.first() is some(byte) { plain_reads_back(text[1..], rest, cell + [byte], row) }
}

proof fn quoted_reads_back(text: [u8], rest: [u8], cell: [u8], row: [[u8]]) {
  require rest.size > 0, rest[0] != '"'
  decreases text.size

  claim read_csv(doubled(text) + "\"" + rest, true, cell, row)
    == read_csv(rest, false, cell + text, row)

  if text.first() is some(byte) {
    quoted_reads_back(text[1..], rest, cell + [byte], row)
    prove text == [byte] + text[1..]
  }
}

proof fn field_reads_back(cell: [u8], rest: [u8], row: [[u8]]) {
  require not cell.has('\n'), rest.size > 0, rest[0] != '"'

  claim read_csv(field_text(cell) + rest, false, [], row) == read_csv(rest, false, cell, row)

  if cell.has(',') or cell.has('"') {
    quoted_reads_back(cell, rest, [], row)
  } else {
    plain_reads_back(cell, rest, [], row)
  }
}

proof fn first_field_splits_off(cells: [Text]) {
  require cells.size > 1

  claim line_text(cells) == field_text(cells[0]) + "," + line_text(cells[1..])
}

proof fn line_reads_back(cells: [Text], rest: [u8], row: [[u8]]) {
  require fits_a_line(cells)
  decreases cells.size

  claim read_csv(line_text(cells) + rest, false, [], row)
    == [row + bytes_of(cells)] + read_csv(rest, false, [], [])

  if cells.size == 1 {
    field_reads_back(cells[0], "\n" + rest, row)
  } else {
    first_field_splits_off(cells)
    field_reads_back(cells[0], "," + line_text(cells[1..]) + rest, row)
    line_reads_back(cells[1..], rest, row + [cells[0].bytes])
  }
}

proof fn lines_read_back(sheet: [List<Text>], rest: [u8]) {
  require every row in sheet { fits_a_line(row) }
  decreases sheet.size

  claim read_csv(lines_text(sheet) + rest, false, [], [])
    == sheet.map(row => bytes_of(row)) + read_csv(rest, false, [], [])

  if sheet.last() is some(row) {
    lines_read_back(sheet[..sheet.size - 1], line_text(row) + rest)
    line_reads_back(row, rest, [])
  }
}

// However many commas and quotes a name holds, no figure lands in another column or row. A road's
// file has a site on each line, so it can't give a name with a line break.
pub proof fn sheet_reads_back(road: Road, plan: Plan) {
  spec found = read_csv(describe(road, plan), false, [], [])

  require is_on_the_clock(road, plan), is_safe(road, plan)
  require every site in road.sites { not site.name.bytes.has('\n') }

  claim found == rows(road, plan).map(row => bytes_of(row))
  claim found.size == 1 + 2 * road.sites.size and every row in found { row.size == 8 }
  claim every at, site in road.sites {
    found[1 + 2 * at][0] == site.name and found[2 + 2 * at][0] == site.name
  }

  spec sheet = rows(road, plan)
  prove every at in 0..road.sites.size {
    fits_a_line(sheet[1 + 2 * at]) and fits_a_line(sheet[2 + 2 * at])
  }

  prove every at in 1..sheet.size { fits_a_line(sheet[at]) } by {
    spec site = (at - 1) / 2
    prove fits_a_line(sheet[1 + 2 * site]) and fits_a_line(sheet[2 + 2 * site])
  }

  lines_read_back(sheet, [])
}
