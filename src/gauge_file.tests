// Describes each row as its line, its label and its readings, and then each problem.
fn summary(contents: [u8]) -> List<Text> {
  var reader = Reader.new()
  rows = reader.feed(contents).map(row => {
    readings = row.readings.map(reading => {
      "{reader.feature_names[reading.feature]}={amounts.format(reading.value, 1)}"
    })

    "{row.line} {row.label}: {readings.join(" ")}"
  })

  rows + reader.problems.map(problem => "{problem.line}! {problem.reason}")
}

test "comments, blank lines, spaces, quotes and any line ending are accepted" {
  end = each("\n", "\r\n", "\r")
  lines = ["\u{feff}# Line 3", `time, bore,"length, mm"`, "", "08:00, 1.5 ,2", "08:01,,3", ""]
  expect summary(lines.join(end)) == ["4 08:00: bore=1.5 length, mm=2.0", "5 08:01: length, mm=3.0"]
}

test "half a line waits for the rest" {
  var reader = Reader.new()
  expect reader.feed("part,bore\n1,12.7").is_empty() and reader.is_mid_line()
  expect reader.feed("5\n")[0].readings == [Reading { feature: 0, value: 12.75 }]
  expect not reader.is_mid_line() and reader.problems.is_empty()
}

test "a bad cell is reported, and its neighbors are kept" {
  expect summary("n,a,b,c\n1,ERR,2,9.9E37\n")
    == ["2 1: b=2.0", "2! a isn't a number, and c is a billion or more"]
}

test "a line with the wrong shape is reported, and spoils no other" {
  expect summary("n,a,b\n1,5\n2,5,6,7\n3,\"5,6\n4,5,6\n") == [
    "5 4: a=5.0 b=6.0",
    "2! expected 3 cells, but it has 2",
    "3! expected 3 cells, but it has 4",
    "4! it has a stray quote",
  ]
}

test "a part whose label starts with # isn't passed over in silence" {
  lines = summary("part,bore\n#123,99\n")
  expect lines.size == 1 and lines[0].starts_with("2! ")
}

test "a part with no label is charted, even if the first column has no name" {
  expect summary(",bore\n,99\n") == ["2 : bore=99.0"]
}

test "measurements aren't taken for a header" {
  lines = summary(each("1,10.5\n", "bore\n", "n,a,\n", "n;a;b\n"))
  expect lines.size == 1 and lines[0].starts_with("1! expected a header")
  expect summary("n,a,a\n") == ["1! the header has two columns with the same name"]
}

test "nor is a misread, after a header that was refused" {
  misread = "{each("2027-01-06 08:02:00", "2")},ERR,BAD"
  var reader = Reader.new()
  rows = reader.feed("time,1,2\n2027-01-06 08:01:00,10,40\n{misread}\n2027-01-06 08:03:00,11,41\n")
  expect reader.feature_names.is_empty() and rows.is_empty() and reader.problems.size == 4
}

test "a later header can reorder and add columns" {
  expect summary("n,a,b\n1,1,2\nn,c,b,a\n2,3,2,1\n")
    == ["2 1: a=1.0 b=2.0", "4 2: c=3.0 b=2.0 a=1.0"]
}

test "a later header is known by its features too, even after a torn line" {
  expect summary("time,a,b\n08:0time,b,a\n08:01,2,1\n") == ["3 08:01: b=2.0 a=1.0"]
  expect summary("n,a\n1,a\n") == ["2 1: ", "2! a isn't a number"]
}

test "the lines after an unreadable header aren't charted by the one before it" {
  later = each("time,b,", `time,b,a"`, "08:00,1,2time,b,a")
  lines = summary("time,a,b\n{later}\n08:01,2,1\n")
  expect lines.size == 2 and lines[0].starts_with("2! ") and lines[1].starts_with("3! ")
}

test "a line that can't have changed the columns doesn't stop the charts" {
  lines = summary(",a,b\n{each("08:00,1,2,a,b", ",mm,mm", ",,", "gauge reset")}\n08:01,1,2\n")
  expect lines.has("3 08:01: a=1.0 b=2.0")
}

test "just the lines that may be headers stop the charts" {
  (numbers, dated) = (["7", "9.9E37"], "2027-01-06 08:15:30")
  words = ["a", "b", "old", "A", "ERR", "", numbers[0], numbers[1]]
  label = each("Time", "", "08:15:30", numbers[0], dated)
  rest: List<Str> = [each(words), each(words), "x"].first_items(each(1..=3))
  var reader = Reader.new()
  rows = reader.feed("t,old\nt,a,b\n{label},{rest.join(",")}\n8,1,2\n").map(row => row.line)

  known_count = rest.count(cell => cell is "a" | "b" | "old")
  may_change_columns = rest.size == 2 and rest != ["a", "b"]
  stops = may_change_columns
    and if known_count == 2 {
      rest[0] == rest[1]  // Otherwise it's a good header.
    } else {
      known_count == 1 and label != dated and not (rest + [label]).any(cell => numbers.has(cell))
    }

  if stops {
    expect reader.bad_header_line == 3 and rows.is_empty()
    expect reader.problems.map(problem => problem.line) == [3, 4]
  } else {
    expect reader.bad_header_line is none and rows.has(4)
  }
}

test "a header that's run on stops the charts just if it has a known feature, and no number" {
  (end, stops) = each(
    ("2old,b,c", true),  // Any earlier header's first name will do.
    ("2time,b", true),
    ("2time,b,", true),
    (`2time,b,c 1/2"`, true),
    ("2time,7,3time,b,c", true),
    ("2time,a,b", false),
    ("2time,B,c", false),
    ("2time,b,7", false),
    ("2Time,b,c", false),
  )
  var reader = Reader.new()
  rows = reader.feed("old,b,a\ntime,a,b\n08:00,{end}\n08:01,1,2\n")
  expect rows.is_empty() == stops and (reader.bad_header_line == 3) == stops
}

test "a misread that ends in the first column's name doesn't stop the charts" {
  expect summary("part,bore,length\n1,10,40\n2,no part,no part\n3,11,41\n") == [
    "2 1: bore=10.0 length=40.0",
    "3 2: ",
    "4 3: bore=11.0 length=41.0",
    "3! bore isn't a number, and length isn't a number",
  ]
}

test "a comment stays a comment, even with a header run on from it" {
  lines = summary("time,a,b\n{each("# restarting", "#restarting", "#")}time,b,c\n08:01,1,2\n")
  expect lines[0] == "3 08:01: a=1.0 b=2.0"
}

test "a torn header doesn't hide the next one" {
  expect summary("time,a,b\n08:0time,b,a\ntime,c,a\n08:01,3,1\n") == ["4 08:01: c=3.0 a=1.0"]
}

test "a name that isn't UTF-8 doesn't stop the charts" {
  expect summary(concat(["n,", [0xd8], "\n1,2\n"])) == ["2 1: \u{fffd}=2.0"]
}

const fragments = ["n,a,b\n", "1,2,3", "7", ",", ".", "\n", "\r", "\"", "#", "é", "\u{feff}", " "]

// A Reader has no `==`, because of the field that only proofs use. These are all of its others.
fn Reader.state(
  self,
) -> (List<Text>, List<Problem>, Int, (Header?, Int?, List<Text>), List<u8>, Bool) {
  headers = (@header, @bad_header_line, @first_names)
  (@feature_names, @problems, @line_count, headers, @unfinished, @is_after_cr)
}

test "it doesn't matter where the writes were split" (choices: List<u8>, piece_size: u8) {
  contents = choices.map(choice => fragments[choice % fragments.size]).join("")
  var whole = Reader.new(), in_pieces = Reader.new(), rows = List<Row>()
  for piece in contents.bytes.chunks(piece_size % 5 + 1) { rows.append(in_pieces.feed(piece)) }
  expect rows == whole.feed(contents) and in_pieces.state() == whole.state()
}

test "no line of any bytes goes by unaccounted for" (line: List<u8>) {
  var reader = Reader.new()
  kept = line.filter(byte => byte != '\n' and byte != '\r')
  rows = reader.feed(concat(["n,a\n1", kept, "\n"]))
  expect rows.size == 1 or reader.problems.size == 1
}

const label_parts = ["#", " ", "7", "P", "-", ".", "é", "\t"]

test "a part is charted whatever its label, or else reported if it could be a comment" (
  choices: List<u8>,
) {
  label = choices.first_items(4).map(choice => label_parts[choice % label_parts.size]).join("")
  quote = each("", "\"")
  line = "{quote}{label}{quote},99"
  lines = summary("{each("part", "")},bore\n{line}\n")
  if line.trim().starts_with("# ") {
    expect lines.is_empty()
  } else if line.trim().starts_with("#") {
    expect lines.size == 1 and lines[0].starts_with("2! ")
  } else {
    expect lines == ["2 {label.trim()}: bore=99.0"]
  }
}
