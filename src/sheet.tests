import random

fn problem(text: Str) -> Text {
  read_every_cell(text) catch e { return "{e.line}: {e.message}" }
  "none"
}

fn read_every_cell(text: Str) {
  for row in read_rows(text, ["load", "from", "until"]) {
    _ = row.number("load")
    _ = row.window("from", "until")
  }
}

test "a spreadsheet's export is read by column name" {
  rows = read_rows("\u{feff}Note, LOAD ,name\r\n,,\r\nx, 7 ,\"Mill, east\"\r\n", ["name", "load"])
  expect rows.size == 1 and rows[0].line == 3
  expect rows[0].text("name") == "Mill, east" and rows[0].number("load") == 7
}

// What someone might type in a column that's ignored, with no thought for CSV's quoting.
const typed_notes: List<Text> = ["", "\"", "\"fragile", "pipe 12\"", "\"ring, wait\""]

test "whatever is typed in other columns, each line is a row or the file is refused" {
  var accepted = 0
  for seed in 0..3000 {
    var rng = random.new(u64(seed)), text = ""
    for name in ["name", "a", "b", "c"] {
      notes = List.filled_by(3, _ => typed_notes[if rng.chance(0.3) { rng.below(5) } else { 0 }])
      text.add("{notes[0]},{name},{notes[1]},{notes[2]}\n")
    }

    rows = read_rows(text, ["name"]) catch _ { continue }
    expect rows.map(row => copy row.text("name")) == ["a", "b", "c"]
    accepted += 1
  }

  expect accepted > 100
}

test "a note that a spreadsheet saved may have line breaks and commas" {
  text = "name,load,note\na,1,\"Ring twice, wait,\nthen knock, hard\"\nb,2,\n"
  expect read_rows(text, ["name"]).map(row => row.line) == [2, 4]
}

test "a bad header or row is refused, with its line" {
  expect problem("") == "1: expected a header with the columns load, from, until"
  expect problem("load,from") == "1: the header has no column \"until\""
  expect problem("load,from,until,Load") == "1: the header repeats the column \"load\""
  expect problem("load,from,until\n\n1,8:00") == "3: the row has 2 cells, but the header has 3"
  expect problem("load,from,until\n\"1").starts_with("2: ")
}

test "a number is whole, and has at most nine digits" {
  expect problem("load,from,until\n999999999,8:00,8:00") == "none"
  load = each("", "-1", "1.5", "1000000000", "99999999999999999999999")
  expect problem("load,from,until\n{load},8:00,9:00")
    == "2: load must be a whole number from 0 to 999,999,999, not \"{load}\""
}

test "a window has two times, in order" {
  expect problem("load,from,until\n1,8am,9:00")
    == "2: from must be a time such as 08:30, not \"8am\""
  expect problem("load,from,until\n1,23:00,01:00")
    == "2: until is before from (for 01:00 after midnight, write 25:00)"
}

test "a name is used once, and can be printed" {
  var names = Names("job")
  names.add(2, "a")
  names.add(3, "A")
  expect names.position(9, "A") == 1 and names.list() == ["a", "A"]
  expect names.position(9, "b") fails BadInput { line: 9, .. }
  expect names.add(4, each("a", "", "x\ny", "\u{1b}[2J")) fails BadInput { line: 4, .. }
}
