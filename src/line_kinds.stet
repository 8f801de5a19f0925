// Says what one line of a gauge's file is. gauge_file.stet then acts on that.
//
// A gauge that restarts may write its header again, perhaps with other columns, or run on from half
// a line. If that were missed, the values after it would go on each other's charts. So a line that
// may be a header, and can't be read as one, stops the charts.
import csv
import ./labels

pub type Kind =
  // A blank line or a comment.
  | skipped
  | sample(cells: List<Text>)
  | header(cells: List<Text>)
  // It's reported, and nothing more is charted until there's a header.
  | bad_header(reason: Text)
  // It's only reported.
  | unreadable(reason: Text)

// What the file's headers have said so far. `columns` are those in force after the first, as
// positions in `feature_names`. `bad_line` is that of a bad header since the last good one.
pub data Headers { first_names: [Text], feature_names: [Text], columns: [Size], bad_line: Int? }

// `earlier` is none until the file has had a header.
pub fn kind_of(text: Str, earlier: Headers?) -> Kind {
  // A sample has a cell for each column in force, and never follows a bad header.
  claim if result is :sample(own) {
    split_cells(text) returns found
      and own == found
      and earlier is some(known)
      and known.bad_line is none
      and own.size == known.columns.size + 1
  }

  claim if result is :header(own) {
    own.size > 0
      and own[1..].all_distinct(name => name)
      and if earlier is none {
        own[0].to_float() is none and labels.clock_text(own[0]) is none
      }
  }

  if text.is_empty() { return :skipped }
  if text.starts_with("#") { return kind_of_comment(text) }
  cells = split_cells(text) catch failure {
    is_doubtful = earlier is some(headers) and headers.may_be_misquoted_header(text)
    return refused(failure.reason, stops_charts: is_doubtful)
  }

  if earlier is some(headers) { headers.kind_of(cells) } else { kind_before_a_header(cells) }
}

fn refused(reason: Str, stops_charts: Bool) -> Kind {
  if stops_charts { :bad_header(reason) } else { :unreadable(reason) }
}

// This could be a line that was commented out, or a part such as #123.
fn kind_of_comment(text: Str) -> Kind {
  if text.starts_with("# ") or not text.has(',') { return :skipped }
  :unreadable("it starts with #. Put a label like that in quotes, or a space after a comment's #")
}

fn kind_before_a_header(take cells: List<Text>) -> Kind {
  if is_number(cells[0]) or labels.looks_dated(cells[0]) { return :unreadable(needs_names) }
  if fault_in(cells[1..]) is some(fault) { :unreadable(fault) } else { :header(cells) }
}

fn Headers.kind_of(self, take cells: List<Text>) -> Kind {
  // While the charts go on, a line with a cell for each column is never just reported, unless it's
  // a header that names no feature.
  claim if @bad_line is none and cells.size == @columns.size + 1 and result is :unreadable(_) {
    cells[0].is_empty() and @first_names.has(cells[0])
  }

  (label, names) = (cells[0], cells[1..])
  (fits, is_reordered) = (names.size == @columns.size, @ends_in_new_order(cells))

  // It's meant as a header. One that's at fault stops the charts, unless it's as empty as ",,".
  if @starts_with_first_name(cells) or (fits and is_reordered) {
    fault = fault_in(names) else return :header(cells)
    return refused(fault, stops_charts: not label.is_empty() or @has_a_feature(names))
  }

  // There's no telling whether it's a header, or what the columns now are.
  if @has_names_for_values(cells) {
    return :bad_header("it may be a header, but doesn't start with \"{@first_names[0]}\"")
  }

  if @has_header_run_on(cells) { return :bad_header("it ends in a header with other columns") }

  // It's meant as a sample. With too few or too many cells there's no telling which number is
  // which, and with too many it may still end in a header.
  reason = if @bad_line is some(line) {
    "it comes after the unreadable header on line {line}"
  } else if not fits {
    "expected {@columns.size + 1} cells, but it has {cells.size}"
  } else {
    return :sample(cells)
  }

  refused(reason, stops_charts: is_reordered)
}

// A stray quote hides where the cells end, so each sign is sought in the best guess for it.
fn Headers.may_be_misquoted_header(self, text: Str) -> Bool {
  cells = split_at_every_comma(text)
  (not cells[0].is_empty() and @starts_with_first_name(cells))
    or @ends_in_new_order(cells)
    or @has_names_for_values(cells)
    or @has_header_run_on(split_from_end(text))
}

// These are the four signs of a later header. The examples follow time,bore,length.

// As in time,length,depth. If that name is blank, a line with a number is a part with no label.
fn Headers.starts_with_first_name(self, cells: [Text]) -> Bool {
  @first_names.has(cells[0]) and not (cells[0].is_empty() and cells.any(cell => is_number(cell)))
}

// As in 08:4time,length,bore. The last cells name a known feature for each column, and aren't just
// those in force. After a bad header, none are.
fn Headers.ends_in_new_order(self, cells: [Text]) -> Bool {
  named = cells[1..].last_items(@columns.size).filter_map(cell => @feature_names.find(cell))
  named.size == @columns.size and (named != @columns or @bad_line is not none)
}

// As in Time,length,depth, which could as well be a gauge's message.
fn Headers.has_names_for_values(self, cells: [Text]) -> Bool {
  cells.size == @columns.size + 1
    and not cells.any(cell => is_number(cell))
    and not labels.looks_dated(cells[0])
    and @are_other_columns(cells[1..])
}

// As in 08:43,2time,length,depth. The header is taken to begin as early as it can, since a name
// such as "cycle time" could pass for its start.
fn Headers.has_header_run_on(self, cells: [Text]) -> Bool {
  last_number = cells.find_last_where(cell => is_number(cell)) else 0
  rest = cells[last_number..]
  joint = rest.find_where(cell => @first_names.any(name => cell.ends_with(name))) else return false
  @are_other_columns(rest[joint + 1..])
}

fn Headers.are_other_columns(self, names: [Text]) -> Bool {
  @has_a_feature(names) and names != @columns.map(feature => @feature_names[feature])
}

fn Headers.has_a_feature(self, names: [Text]) -> Bool {
  names.any(name => @feature_names.has(name))
}

fn is_number(cell: Str) -> Bool { cell.to_float() is not none }

const needs_names = "expected a header that names each column, such as time,bore,length"

// Why these can't be the names of a header's features.
fn fault_in(names: [Text]) -> Text? {
  if names.is_empty() or names.any(name => name.is_empty() or is_number(name)) {
    return needs_names
  }

  if Set.of(names).size < names.size { return "the header has two columns with the same name" }
  none
}

pub data NoCells { reason: Text }

pub fn split_cells(text: Str) -> List<Text> {
  rows = csv.rows(text, ',') catch _ { fail NoCells { reason: "it has a stray quote" } }
  cells = rows.first() else fail NoCells { reason: "it has no cells" }
  cells.map(cell => Text(cell.trim()))
}

const quoting = ascii_set("\" \t")

fn split_at_every_comma(text: Str) -> List<Text> {
  text.split(',').map(cell => Text(cell.trim_chars(quoting)))
}

// Half a line may have left a quote open, so this pairs quotes from the end of the line.
fn split_from_end(text: Str) -> List<Text> {
  var pieces = List<Str>(), end = text.size, is_quoted = false
  for at, byte in reverse text.bytes {
    if byte == '"' { is_quoted = not is_quoted }
    if byte == ',' and not is_quoted {
      pieces.push(text[at + 1..end])
      end = at
    }
  }

  (text[..end].split(',').list() + pieces.reversed()).map(piece => split_cells(piece)[0] catch _ {
    Text(piece.trim_chars(quoting))
  })
}
