// Reads the rows and cells of a CSV file, and words what's wrong with them.
import csv
import unicode
import ./clock
import ./day { Time, Window, max_number }

pub data BadInput { line: Int, message: Text }

pub type Number = Int where 0 <= it <= max_number

// Passes on each row's line number and cells, without the spaces around them. It skips rows whose
// cells are all blank, which spreadsheets leave behind.
pub fn each_row(text: Str, handle: fn(Int, [Str]) fails BadInput) fails BadInput {
  var reader = csv.reader(text, ','), is_header = true
  loop {
    has_row = reader.next() catch e {
      fail BadInput { line: e.line, message: "{e.kind.message()}" }
    }

    if not has_row { return }

    cells = reader.row.map(cell => unicode.trim(cell))
    if cells.all(cell => cell.is_empty()) { continue }

    if joins_rows(reader.row, is_header) {
      message = "a quote here isn't closed until a later line, which looks like another row"
      fail BadInput { line: reader.line, message }
    }

    handle(reader.line, cells)
    is_header = false
  }
}

// Two stray quotes, such as ditto marks, make one cell of all the lines between them. Unlike a
// real note of several lines, that cell has the commas to finish one row and to begin another. The
// header's own width can't be trusted for that, so there any comma counts.
fn joins_rows(row: [Text], is_header: Bool) -> Bool {
  for at, cell in row {
    (_, some(last_line)) = cell.cut_last('\n') else continue
    (first_line, _) = cell.cut('\n')
    if is_header and cell.has(',') { return true }
    if at + first_line.count(",") >= row.size - 1 and last_line.count(",") >= at { return true }
  }

  false
}

pub fn check_width(line: Int, cells: [Str], width: Int) {
  if cells.size != width {
    message = "the row has {cells.size.with_noun("cell", "cells")}, but the header has {width}"
    fail BadInput { line, message }
  }
}

// A row's cells, by the name of their column.
pub type Row { pub readonly line: Int, cells: Map<Text, Text> }

// Reads a file whose header has these columns, in any order and either case. Others are ignored.
pub fn read_rows(text: Str, columns: [Str]) -> List<Row> {
  var header: List<Text>? = none, rows = List<Row>()
  each_row(text, (line, cells) => {
    if header is some(names) {
      check_width(line, cells, names.size)
      var row = Row { line, cells: Map() }
      for at, name in names { row.cells[name] = cells[at] }
      rows.push(row)
    } else {
      header = read_header(line, cells, columns)
    }
  })

  if header is none {
    fail BadInput { line: 1, message: "expected a header with the columns {columns.join(", ")}" }
  }

  rows
}

fn read_header(line: Int, cells: [Str], columns: [Str]) -> List<Text> {
  names = cells.map(cell => cell.lower_ascii())
  for column in columns {
    count = names.count(name => name == column)
    if count == 0 {
      fail BadInput { line, message: "the header has no column \"{column}\"" }
    }

    if count > 1 {
      fail BadInput { line, message: "the header repeats the column \"{column}\"" }
    }
  }

  names
}

pub fn Row.error(self, take message: Text) -> BadInput { BadInput { line: @line, message } }

pub fn Row.text(self, column: Str) -> Str {
  @cells.get(column) else panic("`read_rows` was asked for this column")
}

pub fn Row.number(self, column: Str) -> Number {
  parse_number(@text(column)) else fail @error(not_a_number(column, @text(column)))
}

pub fn parse_number(text: Str) -> Number? { Number.of(try text.parse_digits(10)) }

pub fn not_a_number(what: Str, found: Str) -> Text {
  "{what} must be a whole number from 0 to {max_number.with_commas()}, not \"{found}\""
}

pub fn Row.time(self, column: Str) -> Time {
  clock.parse(@text(column))
    else fail @error("{column} must be a time such as 08:30, not \"{@text(column)}\"")
}

pub fn Row.window(self, from: Str, until: Str) -> Window {
  opens = @time(from)
  closes = @time(until)
  if closes < opens {
    fail @error("{until} is before {from} (for 01:00 after midnight, write 25:00)")
  }

  Window { opens, closes }
}

// The names of the places, the vehicles or the jobs, each with its position. `kind` says which.
pub type Names { kind: Text, positions: Map<Text, Size> }

pub fn Names.new(take kind: Text) -> Names { Names { kind, positions: Map() } }

// For names that `add` has accepted before.
pub fn Names.of(take kind: Text, names: [Str]) -> Names {
  var positions = Map<Text, Size>()
  for position, name in names { positions[name] = position }
  Names { kind, positions }
}

pub fn Names.list(self) -> List<Text> { @positions.keys() }

pub fn Names.has(self, name: Str) -> Bool { @positions.has(name) }

pub fn Names.add(edit self, line: Int, name: Str) {
  if name.is_empty() { fail BadInput { line, message: "a {@kind} has no name" } }
  if name.chars.any(char => char.is_unsafe_to_print()) {
    fail BadInput { line, message: "a {@kind}'s name has a line break or other control character" }
  }

  if @positions.has(name) {
    fail BadInput { line, message: "the {@kind} \"{name}\" is listed twice" }
  }

  @positions[name] = @positions.size
}

pub fn Names.position(self, line: Int, name: Str) -> Size {
  @positions.get(name) else fail BadInput { line, message: "there's no {@kind} called \"{name}\"" }
}
