// Reads a gauge's file, in pieces as they arrive. README.md describes its layout.
import ./amounts { Value }
import ./labels
import ./line_kinds { Headers, split_cells }

// One line of measurements. `label` is its first cell, a time or a part number.
pub data Row { line: Int, label: Text, readings: List<Reading> }

// The row has at most one reading of each feature, and only of those that have a name.
pub spec fn Row.is_sound(self, feature_count: Int) -> Bool {
  @readings.all_distinct(reading => reading.feature)
    and every reading in @readings { reading.feature < feature_count }
}

pub spec fn Row.value_of(self, feature: Int) -> Value? {
  @readings[try @readings.find_where(reading => reading.feature == feature)].value
}

// `feature` is a position in the Reader's `feature_names`.
pub data Reading { feature: Size, value: Value }

// A line that wasn't charted, or not all of it.
pub data Problem { line: Int, text: Text, reason: Text }

// `features` has the feature of each column after the first.
type Header { features: List<Size> }

pub type Reader {
  pub readonly feature_names: List<Text> = [],
  pub readonly problems: List<Problem> = [],
  pub readonly line_count: Int = 0,
  // The line of a later header that couldn't be read, until there's another that can.
  pub readonly bad_header_line: Int? = none,
  header: Header? = none,
  // What each header so far has called the first column.
  first_names: List<Text> = [],
  unfinished: List<u8> = [],
  is_after_cr: Bool = false,
  // Every row that `feed` has returned.
  pub readonly rows: ProofOnly<List<Row>> = proof_only([]),
}
  // No two features have the same name, and no two columns have the same feature.
  claim @feature_names.all_distinct(name => name)
  claim if @header is some(header) { are_columns(header.features, @feature_names.size) }
  claim if @is_after_cr { @unfinished.is_empty() }
  // The columns never come from a part's line, for want of a header before it.
  claim (@header is none) == @first_names.is_empty()
  claim if @first_names.first() is some(name) {
    name.to_float() is none and labels.clock_text(name) is none
  }

spec fn are_columns(features: [Size], feature_count: Int) -> Bool {
  features.all_distinct(feature => feature)
    and every feature in features { feature < feature_count }
}

const byte_order_mark = "\u{feff}"

pub fn Reader.new() -> Reader { Reader {} }

pub fn Reader.is_mid_line(self) -> Bool { not @unfinished.is_empty() }

// Returns the rows that these bytes complete. A line isn't read until its end has arrived, since
// the start of 12.75 is a number too.
pub fn Reader.feed(edit self, bytes: [u8]) -> List<Row> {
  claim (old @feature_names).is_prefix_of(@feature_names)
  claim every row in result { row.is_sound(@feature_names.size) }
  claim @rows == old @rows + result

  // Whatever follows the last line ending is held back, and gives no row.
  claim result.size <= bytes.count(byte => is_line_end(byte))
  claim @unfinished == after_last_line_end(old @unfinished, bytes)

  var rows = List<Row>()
  for byte in bytes {
    is_rest_of_crlf = @is_after_cr and byte == '\n'
    if byte != '\n' and byte != '\r' {
      @unfinished.push(byte)
    } else if not is_rest_of_crlf and @finish_line() is some(row) {
      rows.push(row)
    }

    @is_after_cr = byte == '\r'
  }

  @rows = proof_only(@rows + rows)
  rows
}

spec fn is_line_end(byte: u8) -> Bool { byte == '\n' or byte == '\r' }

spec fn after_last_line_end(earlier: [u8], bytes: [u8]) -> [u8] {
  last = bytes.last() else return earlier
  if is_line_end(last) {
    []
  } else {
    after_last_line_end(earlier, bytes[..bytes.size - 1]) + [last]
  }
}

fn Reader.finish_line(edit self) -> Row? {
  claim (old @feature_names).is_prefix_of(@feature_names) and @unfinished.is_empty()
  claim if result is some(row) { row.is_sound(@feature_names.size) }

  decoded = @unfinished.utf8_lossy()
  @unfinished.clear()
  @line_count += 1

  @read_line(decoded.trim_prefix(byte_order_mark).trim())
}

fn Reader.report(edit self, text: Str, reason: Str) {
  @problems.push(Problem { line: @line_count, text, reason })
}

fn Reader.read_line(edit self, text: Str) -> Row? {
  // A row is read by the latest header, and not at all if that was unreadable.
  claim if result is some(row) and split_cells(text) returns cells {
    @header == old @header
      and old @bad_header_line is none
      and @header is some(header)
      and has_just_the_numbers(row, cells, header.features)
  }

  match line_kinds.kind_of(text, @headers()) {
    :skipped => {}
    :sample(cells) => {
      header = @header else panic("a sample follows a header")
      return @read_row(text, cells, header.features)
    }
    :header(cells) => @read_header(cells)
    :bad_header(reason) => {
      @report(text, reason)
      @bad_header_line = @line_count
    }
    :unreadable(reason) => @report(text, reason)
  }

  none
}

fn Reader.headers(self) -> Headers? {
  Headers {
    first_names: @first_names,
    feature_names: @feature_names,
    columns: (try @header).features,
    bad_line: @bad_header_line,
  }
}

fn Reader.read_header(edit self, cells: [Text]) {
  proved require cells.size > 0 and cells[1..].all_distinct(name => name)
  proved require if @header is none {
    cells[0].to_float() is none and labels.clock_text(cells[0]) is none
  }

  // Each column is given to the feature that has its name.
  claim @header is some(header)
    and header.features.size == cells.size - 1
    and every column, feature in header.features { @feature_names[feature] == cells[column + 1] }

  claim (old @feature_names).is_prefix_of(@feature_names)

  names = cells[1..]
  for name in names { @feature_names.push_unique(name) }
  features: List<Size> =
    names.map(name => @feature_names.find(name) else panic("each name was just added"))
  (@header, @bad_header_line) = (Header { features }, none)
  @first_names.push_unique(cells[0])
}

// A cell that can't be read doesn't spoil its neighbors, one of which may be out of limits.
fn Reader.read_row(edit self, text: Str, cells: [Text], features: [Size]) -> Row {
  proved require are_columns(features, @feature_names.size) and cells.size == features.size + 1
  claim result.is_sound(@feature_names.size) and result.label == cells[0]
  claim has_just_the_numbers(result, cells, features)

  // The line is reported if a cell is neither blank nor a number.
  claim @problems.size
    == old @problems.size + if cells[1..].any(cell => is_unreadable(cell)) { 1 } else { 0 }

  var readings = List<Reading>(), faults = List<Text>()
  for column, feature in features {
    invariant every reading in readings {
      any done in 0..column {
        features[done] == reading.feature and value_in(cells[done + 1]) == reading.value
      }
    }

    invariant faults.is_empty() == every done in 1..column + 1 { not is_unreadable(cells[done]) }

    cell = cells[column + 1]
    if cell.is_empty() { continue }
    value = amounts.read_value(cell) catch bad {
      faults.push("{@feature_names[feature]} {bad.message}")
      continue
    }

    readings.push(Reading { feature, value })
  }

  if not faults.is_empty() { @report(text, faults.join(", and ")) }
  Row { line: @line_count, label: cells[0], readings }
}

// Each number in the cells is a reading of its own column's feature, and there are no others.
spec fn has_just_the_numbers(row: Row, cells: [Text], features: [Size]) -> Bool {
  cells.size == features.size + 1
    and every column, feature in features {
      if value_in(cells[column + 1]) is some(value) { row.readings.has(Reading { feature, value }) }
    }
    and every reading in row.readings {
      any column, feature in features {
        feature == reading.feature and value_in(cells[column + 1]) == reading.value
      }
    }
}

spec fn value_in(cell: Str) -> Value? {
  if cell.is_empty() { return none }
  amounts.read_value(cell) catch _ { return none }
}

spec fn is_unreadable(cell: Str) -> Bool { not cell.is_empty() and value_in(cell) is none }
