// Reads a gauge's file, in pieces as they arrive. README.md describes its layout.
import csv
import time
import ./amounts { Value }

// One line of measurements. `label` is its first cell, a time or a part number.
pub data Row { line: Int, label: Text, readings: List<Reading> }

// `feature` is a position in the Reader's `feature_names`.
pub data Reading { feature: Size, value: Value }

// A line that wasn't charted, or not all of it.
pub data Problem { line: Int, text: Text, reason: Text }

type Unreadable { reason: Text }

// `features` has the feature of each column after the first.
type Header { first_name: Text, features: List<Size> }

pub type Reader {
  pub readonly feature_names: List<Text> = [],
  pub readonly problems: List<Problem> = [],
  pub readonly line_count: Int = 0,
  header: Header? = none,
  unfinished: List<u8> = [],
  is_after_cr: Bool = false,
}

const byte_order_mark = "\u{feff}"

pub fn Reader.new() -> Reader { Reader {} }

pub fn Reader.is_mid_line(self) -> Bool { not @unfinished.is_empty() }

// Returns the rows that these bytes complete. A line isn't read until its end has arrived, since
// the start of 12.75 is a number too.
pub fn Reader.feed(edit self, bytes: [u8]) -> List<Row> {
  var rows = List<Row>()
  for byte in bytes {
    is_rest_of_crlf = @is_after_cr and byte == '\n'
    @is_after_cr = byte == '\r'
    if is_rest_of_crlf { continue }
    if byte != '\n' and byte != '\r' {
      @unfinished.push(byte)
    } else if @finish_line() is some(row) {
      rows.push(row)
    }
  }

  rows
}

fn Reader.finish_line(edit self) -> Row? {
  decoded = @unfinished.utf8_lossy()
  @unfinished.clear()
  @line_count += 1

  text = decoded.trim_prefix(byte_order_mark).trim()
  if text.is_empty() or text.starts_with("#") { return none }
  @read_line(text) catch Unreadable(failure) {
    @report(text, failure.reason)
    none
  }
}

fn Reader.report(edit self, text: Str, reason: Str) {
  @problems.push(Problem { line: @line_count, text, reason })
}

fn Reader.read_line(edit self, text: Str) -> Row? {
  cells = split_cells(text)

  if @header is some(header) and not @is_header_again(header, cells) {
    return @read_row(text, cells, header.features)
  }

  @read_header(cells)
  none
}

// A gauge that restarts may write its header again, perhaps with other columns. One that reorders
// them is known whatever its first cell is, or the values that follow would go on each other's
// charts.
fn Reader.is_header_again(self, header: Header, cells: [Text]) -> Bool {
  if cells[0] == header.first_name { return true }
  named = cells[1..].filter_map(cell => @feature_names.find(cell))
  named.size == cells.size - 1 and named.size == header.features.size and named != header.features
}

fn split_cells(text: Str) -> List<Text> {
  rows = csv.rows(text, ',') catch _ { fail Unreadable { reason: "it has a stray quote" } }
  cells = rows.first() else fail Unreadable { reason: "it has no cells" }
  cells.map(cell => Text(cell.trim()))
}

fn Reader.read_header(edit self, cells: [Text]) {
  names = cells[1..]
  if names.is_empty() or names.any(name => name.is_empty() or name.to_float() is not none) {
    fail Unreadable { reason: "expected a header that names each column, such as time,bore,length" }
  }

  if Set.of(names).size < names.size {
    fail Unreadable { reason: "the header has two columns with the same name" }
  }

  for name in names { @feature_names.push_unique(name) }
  features: List<Size> =
    names.map(name => @feature_names.find(name) else panic("each name was just added"))
  @header = Header { first_name: cells[0], features }
}

// A cell that can't be read doesn't spoil its neighbors, one of which may be out of limits. But
// with too few or too many cells, there's no telling which number is which.
fn Reader.read_row(edit self, text: Str, cells: [Text], features: [Size]) -> Row {
  if cells.size != features.size + 1 {
    fail Unreadable { reason: "expected {features.size + 1} cells, but it has {cells.size}" }
  }

  var readings = List<Reading>(), faults = List<Text>()
  for column, feature in features {
    cell = cells[column + 1]
    if cell.is_empty() { continue }
    value = amounts.read_value(cell) catch bad {
      faults.push("{@feature_names[feature]} {bad.message}")
      continue
    }

    readings.push(Reading { feature, value })
  }

  if not faults.is_empty() { @report(text, faults.join(", and ")) }
  Row { line: @line_count, label: cells[0], readings }
}

// Returns the time of day, if the label is a date and a time such as 2027-01-06 08:15:30.
pub fn time_in(label: Str) -> Str? {
  _ = try time.Date.parse(label.first_bytes(10))
  rest = label[10..]
  time_of_day = try (rest.strip_prefix(" ") else rest.strip_prefix("T"))
  if time_of_day.get(2) == ':' { time_of_day } else { none }
}
