// Reads a gauge's file, in pieces as they arrive. README.md describes its layout.
import csv
import ./amounts { Value }
import ./labels

// One line of measurements. `label` is its first cell, a time or a part number.
pub data Row { line: Int, label: Text, readings: List<Reading> }

// The row has at most one reading of each feature, and only of those that have a name.
pub spec fn Row.is_sound(self, feature_count: Int) -> Bool {
  @readings.all_distinct(reading => reading.feature)
    and every reading in @readings { reading.feature < feature_count }
}

pub spec fn Row.value_of(self, feature: Int) -> Value? {
  @readings[try @readings.find_where(reading => reading.feature == feature)].value
}

// `feature` is a position in the Reader's `feature_names`.
pub data Reading { feature: Size, value: Value }

// A line that wasn't charted, or not all of it.
pub data Problem { line: Int, text: Text, reason: Text }

type Unreadable { reason: Text }

// `features` has the feature of each column after the first.
type Header { features: List<Size> }

pub type Reader {
  pub readonly feature_names: List<Text> = [],
  pub readonly problems: List<Problem> = [],
  pub readonly line_count: Int = 0,
  // The line of a later header that couldn't be read, until there's another that can.
  pub readonly bad_header_line: Int? = none,
  header: Header? = none,
  // What each header so far has called the first column.
  first_names: List<Text> = [],
  unfinished: List<u8> = [],
  is_after_cr: Bool = false,
  // Every row that `feed` has returned.
  pub readonly rows: ProofOnly<List<Row>> = proof_only([]),
}
  // No two features have the same name, and no two columns have the same feature.
  claim @feature_names.all_distinct(name => name)
  claim if @header is some(header) { are_columns(header.features, @feature_names.size) }
  claim if @is_after_cr { @unfinished.is_empty() }
  // The columns never come from a part's line, for want of a header before it.
  claim (@header is none) == @first_names.is_empty()
  claim if @first_names.first() is some(name) {
    name.to_float() is none and labels.clock_text(name) is none
  }

spec fn are_columns(features: [Size], feature_count: Int) -> Bool {
  features.all_distinct(feature => feature)
    and every feature in features { feature < feature_count }
}

const byte_order_mark = "\u{feff}"
const quoting = ascii_set("\" \t")

pub fn Reader.new() -> Reader { Reader {} }

pub fn Reader.is_mid_line(self) -> Bool { not @unfinished.is_empty() }

// Returns the rows that these bytes complete. A line isn't read until its end has arrived, since
// the start of 12.75 is a number too.
pub fn Reader.feed(edit self, bytes: [u8]) -> List<Row> {
  claim (old @feature_names).is_prefix_of(@feature_names)
  claim every row in result { row.is_sound(@feature_names.size) }
  claim @rows == old @rows + result

  // Whatever follows the last line ending is held back, and gives no row.
  claim result.size <= bytes.count(byte => is_line_end(byte))
  claim @unfinished == after_last_line_end(old @unfinished, bytes)

  var rows = List<Row>()
  for byte in bytes {
    is_rest_of_crlf = @is_after_cr and byte == '\n'
    if byte != '\n' and byte != '\r' {
      @unfinished.push(byte)
    } else if not is_rest_of_crlf and @finish_line() is some(row) {
      rows.push(row)
    }

    @is_after_cr = byte == '\r'
  }

  @rows = proof_only(@rows + rows)
  rows
}

spec fn is_line_end(byte: u8) -> Bool { byte == '\n' or byte == '\r' }

spec fn after_last_line_end(earlier: [u8], bytes: [u8]) -> [u8] {
  last = bytes.last() else return earlier
  if is_line_end(last) {
    []
  } else {
    after_last_line_end(earlier, bytes[..bytes.size - 1]) + [last]
  }
}

fn Reader.finish_line(edit self) -> Row? {
  claim (old @feature_names).is_prefix_of(@feature_names) and @unfinished.is_empty()
  claim if result is some(row) { row.is_sound(@feature_names.size) }

  decoded = @unfinished.utf8_lossy()
  @unfinished.clear()
  @line_count += 1

  text = decoded.trim_prefix(byte_order_mark).trim()
  if text.is_empty() { return none }
  if text.starts_with("#") {
    // This could be a line that was commented out, or a part such as #123.
    if text.has(',') and not text.starts_with("# ") {
      @report(
        text,
        "it starts with #. Put a label like that in quotes, or a space after a comment's #",
      )
    }

    return none
  }

  @read_line(text) catch Unreadable(failure) {
    @report(text, failure.reason)
    if @is_bad_header(text) { @bad_header_line = @line_count }
    none
  }
}

fn Reader.report(edit self, text: Str, reason: Str) {
  @problems.push(Problem { line: @line_count, text, reason })
}

fn Reader.read_line(edit self, text: Str) -> Row? {
  // A row is read by the latest header, and not at all if that was unreadable.
  claim if succeeds and result is some(row) and split_cells(text) returns cells {
    @header == old @header
      and old @bad_header_line is none
      and @header is some(header)
      and has_just_the_numbers(row, cells, header.features)
  }

  cells = split_cells(text)

  if @header is some(header) and not @is_header_again(header, cells) {
    if @may_be_header(header, cells) {
      fail Unreadable { reason: "it may be a header, but doesn't start with \"{@first_names[0]}\"" }
    }

    if @ends_in_header(header, cells) {
      fail Unreadable { reason: "it ends in a header with other columns" }
    }

    if @bad_header_line is some(line) {
      fail Unreadable { reason: "it comes after the unreadable header on line {line}" }
    }

    return @read_row(text, cells, header.features)
  }

  @read_header(cells)
  none
}

// A gauge that restarts may write its header again, perhaps with other columns. One that reorders
// them is known whatever its first cell is, or the values that follow would go on each other's
// charts.
fn Reader.is_header_again(self, header: Header, cells: [Text]) -> Bool {
  is_unlabeled_part = cells[0].is_empty() and cells.any(cell => cell.to_float() is not none)
  (@first_names.has(cells[0]) and not is_unlabeled_part)
    or (cells.size == header.features.size + 1 and @ends_in_new_order(header, cells))
}

// Whether a line that couldn't be read was a later header, perhaps run on from half a line.
fn Reader.is_bad_header(self, text: Str) -> Bool {
  header = @header else return false
  cells = split_cells(text) catch _ { text.split(',').map(cell => Text(cell.trim_chars(quoting))) }
  (not cells[0].is_empty() and @first_names.has(cells[0]))
    or @ends_in_new_order(header, cells)
    or @may_be_header(header, cells)
    or @ends_in_header(header, split_cells(text) catch _ { split_from_end(text) })
}

// Whether a header with other columns was run on from half a line, as in 08:43,2time,length,depth.
// It's taken to begin as early as it can, since a name such as "cycle time" could pass for its
// start.
fn Reader.ends_in_header(self, header: Header, cells: [Text]) -> Bool {
  last_number = cells.find_last_where(cell => cell.to_float() is not none) else 0
  rest = cells[last_number..]
  joint = rest.find_where(cell => @first_names.any(name => cell.ends_with(name))) else return false
  @are_other_columns(header, rest[joint + 1..])
}

// One of these is a known feature, and they aren't just the columns in force, in order.
fn Reader.are_other_columns(self, header: Header, names: [Text]) -> Bool {
  names.any(name => @feature_names.has(name))
    and names != header.features.map(feature => @feature_names[feature])
}

// A line such as Time,length,depth may be a header with other columns, or a gauge's message. So
// there's no telling which columns the lines after it have.
fn Reader.may_be_header(self, header: Header, cells: [Text]) -> Bool {
  names = cells[1..]
  names.size == header.features.size
    and not cells.any(cell => cell.to_float() is not none)
    and not labels.looks_dated(cells[0])
    and @are_other_columns(header, names)
}

// Whether the last cells name a feature for each column, and not just those that are in force.
fn Reader.ends_in_new_order(self, header: Header, cells: [Text]) -> Bool {
  count = header.features.size
  named = cells[1..].last_items(count).filter_map(cell => @feature_names.find(cell))
  named.size == count and (named != header.features or @bad_header_line is not none)
}

fn split_cells(text: Str) -> List<Text> {
  rows = csv.rows(text, ',') catch _ { fail Unreadable { reason: "it has a stray quote" } }
  cells = rows.first() else fail Unreadable { reason: "it has no cells" }
  cells.map(cell => Text(cell.trim()))
}

// Half a line may have left a quote open, so this pairs quotes from the end of the line.
fn split_from_end(text: Str) -> List<Text> {
  var pieces = List<Str>(), end = text.size, is_quoted = false
  for at, byte in reverse text.bytes {
    if byte == '"' { is_quoted = not is_quoted }
    if byte == ',' and not is_quoted {
      pieces.push(text[at + 1..end])
      end = at
    }
  }

  (text[..end].split(',').list() + pieces.reversed()).map(piece => split_cells(piece)[0] catch _ {
    Text(piece.trim_chars(quoting))
  })
}

fn Reader.read_header(edit self, cells: [Text]) {
  // Each column is given to the feature that has its name.
  claim if succeeds {
    @header is some(header)
      and header.features.size == cells.size - 1
      and every column, feature in header.features { @feature_names[feature] == cells[column + 1] }
  }

  claim if fails { identical(self, old self) }
  claim (old @feature_names).is_prefix_of(@feature_names)

  names = cells[1..]
  is_part = @header is none and (cells[0].to_float() is not none or labels.looks_dated(cells[0]))
  if is_part
      or names.is_empty()
      or names.any(name => name.is_empty() or name.to_float() is not none) {
    fail Unreadable { reason: "expected a header that names each column, such as time,bore,length" }
  }

  if Set.of(names).size < names.size {
    fail Unreadable { reason: "the header has two columns with the same name" }
  }

  for name in names { @feature_names.push_unique(name) }
  features: List<Size> =
    names.map(name => @feature_names.find(name) else panic("each name was just added"))
  (@header, @bad_header_line) = (Header { features }, none)
  @first_names.push_unique(cells[0])
}

// A cell that can't be read doesn't spoil its neighbors, one of which may be out of limits. But
// with too few or too many cells, there's no telling which number is which.
fn Reader.read_row(edit self, text: Str, cells: [Text], features: [Size]) -> Row {
  proved require are_columns(features, @feature_names.size)
  claim fails == (cells.size != features.size + 1)
  claim if succeeds {
    result.is_sound(@feature_names.size) and result.label == cells[0]
  }

  claim if succeeds { has_just_the_numbers(result, cells, features) }

  // The line is reported if a cell is neither blank nor a number.
  claim if succeeds {
    @problems.size
      == old @problems.size + if cells[1..].any(cell => is_unreadable(cell)) { 1 } else { 0 }
  }

  if cells.size != features.size + 1 {
    fail Unreadable { reason: "expected {features.size + 1} cells, but it has {cells.size}" }
  }

  var readings = List<Reading>(), faults = List<Text>()
  for column, feature in features {
    invariant every reading in readings {
      any done in 0..column {
        features[done] == reading.feature and value_in(cells[done + 1]) == reading.value
      }
    }

    invariant faults.is_empty() == every done in 1..column + 1 { not is_unreadable(cells[done]) }

    cell = cells[column + 1]
    if cell.is_empty() { continue }
    value = amounts.read_value(cell) catch bad {
      faults.push("{@feature_names[feature]} {bad.message}")
      continue
    }

    readings.push(Reading { feature, value })
  }

  if not faults.is_empty() { @report(text, faults.join(", and ")) }
  Row { line: @line_count, label: cells[0], readings }
}

// Each number in the cells is a reading of its own column's feature, and there are no others.
spec fn has_just_the_numbers(row: Row, cells: [Text], features: [Size]) -> Bool {
  cells.size == features.size + 1
    and every column, feature in features {
      if value_in(cells[column + 1]) is some(value) { row.readings.has(Reading { feature, value }) }
    }
    and every reading in row.readings {
      any column, feature in features {
        feature == reading.feature and value_in(cells[column + 1]) == reading.value
      }
    }
}

spec fn value_in(cell: Str) -> Value? {
  if cell.is_empty() { return none }
  amounts.read_value(cell) catch _ { return none }
}

spec fn is_unreadable(cell: Str) -> Bool { not cell.is_empty() and value_in(cell) is none }
