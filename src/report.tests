import csv
import ./anchors
import ./limits { Limits }
import ./notebook { Note }
import ./phases { Plan }
import ./testing/stand_ins { baseline_with }

// Features a and b have limits of -5 and 5, and a step of over 2 is a jump.
fn judged(contents: Str) -> Production {
  baseline = baseline_with(Limits { center: 0, spread: 5, max_range: 2 })
  var production =
    Production.new(Plan { first_baselines: Map.of_pairs([("a", baseline), ("b", baseline)]) })
  production.feed(contents)
  production
}

test "a point's alarms go L, R, D, J, in capitals, and each has its note" {
  sign = each("", "-")
  values = ["0.1", "0.1", "0.1", "0.1", "0.2", "0.3", "0.4", "0.55", "9"]
  production = judged("n,a\n" + values.map(value => "P{value},{sign}{value}\n").join(""))
  var pinboard = Pinboard.new()
  measurement = anchors.of_point(production.features[0], 8)
  pinboard.set_notes([Note { measurement, text: "worn" }], production)

  lines = ["L", "R", "D", "J"].map(letter => "P9,a,{sign}9.00,,{letter},worn\n")
  expect Report.of(production, pinboard) == Report { text: header + lines.join(""), alarm_count: 4 }
}

test "lines go by the file's samples and the screen's features, whatever their names" {
  production = judged("n,b,a\nn,a,b\nZ,6,-6\nA,,6\nA,-6,\n")
  expect Report.of(production, Pinboard.new()).text
    == "{header}Z,b,-6,,L,\nZ,a,6,,L,\nA,b,6,,L,\nA,b,6,,J,\nA,a,-6,,L,\nA,a,-6,,J,\n"
}

test "a cell is quoted just if it has a comma, a quote or a line break" {
  plain = each("", " spaced ", "=A1", "-2", "a;b\t'c'", "Ø12", "\u{feff}x", "#1")
  expect cell(plain) == plain
  special = each("a,b", "a\nb", "a\rb", "\r\n")
  expect cell(special) == "\"{special}\""
  expect cell(`1/2" "B"`) == `"1/2"" ""B"""`
}

test "any row is read back whole" (row: Row) {
  expect csv.rows(header + row.line(), ',')[1..]
    == [[row.sample, row.feature, row.value, row.phase, row.alarm, row.cause]]
}

test "a report is known by its first line, whatever follows" (rest: List<u8>) {
  start = each("", "\u{feff}") + "sample,feature,value,phase,alarm,cause"
  expect is_report(start) and is_report(concat([start, each("\n", "\r\n"), rest]))
}

test "a file whose first line is only like the header isn't a report" {
  line = "sample,feature,value,phase,alarm,cause"
  first = each<Text>("", line[..line.size - 1], "{line},bore", " {line}", "{line} ", "# {line}")
  expect not is_report(first + each("", "\n{line}\n"))
}
