import ./labels
import ./limits { Limits }
import ./phases { Phase }
import ./testing/stand_ins { baseline_with }

test "a blank cell leaves a gap in just that feature" {
  var production = Production.new()
  production.feed("n,a,b\n1,1.25,\n2,,5\n3,3,6\n")
  expect production.features[0].chart.values == [1.25, 3]
  expect production.features[0].value_text(1) == "3.00"
  expect production.features[1].samples.map(sample => sample.line) == [3, 4]
  expect production.features[0].points_before(2) == 1
}

type Name = bore | length | weight
type Cell = blank | garbled | number(u8)
type Line = header(List<Name>) | row(Cell, Cell, Cell) | short_row | comment

// A file, and what a reader should make of it. Each point is a line number and a value.
type Script {
  text: Text = "part,bore,length\n",
  line_count: Int = 1,
  columns: List<Name> = [:bore, :length],
  points: Map<Name, List<(Int, Value)>> = Map.of_pairs([(Name.bore, []), (Name.length, [])]),
  unreadable_lines: List<Int> = [],
}

fn Script.write(edit self, line: Line) {
  @line_count += 1
  match line {
    :header(names) => {
      if not names.is_empty() { @columns = Set.of(names).keys() }
      for name in @columns { _ = @points.get_or_insert(name, []) }
      @text.add("part,{@columns.map(name => name.name).join(",")}")
    }
    :row(first, second, third) => @write_row([first, second, third])
    :short_row => {
      @text.add("P{@line_count}" + ",1".repeat(@columns.size - 1))
      @unreadable_lines.push(@line_count)
    }
    :comment => @text.add("# 1,2")
  }

  @text.add("\n")
}

fn Script.write_row(edit self, cells: [Cell]) {
  @text.add("P{@line_count}")
  for column, name in @columns {
    match cells[column] {
      :blank => @text.add(",")
      :garbled => {
        @text.add(",1.2.3")
        @unreadable_lines.push_unique(@line_count)
      }
      :number(number) => {
        @text.add(",{number}")
        @points.get_or_insert(name, []).push((@line_count, amounts.Amount(number)))
      }
    }
  }
}

test "every number in a file is charted under its column's name" (lines: List<Line>, piece: u8) {
  var script = Script {}, production = Production.new()
  for line in lines { script.write(line) }
  for bytes in "{script.text}half,1".bytes.chunks(Int(piece) + 1) { production.feed(bytes) }

  expect production.features.map(feature => feature.name)
    == script.points.keys().map(name => Text(name.name))
  for at, points in script.points.values() {
    feature = production.features[at]
    expect feature.samples.map(sample => sample.line) == points.map(point => point.0)
    expect feature.chart.values == points.map(point => point.1)
    expect feature.samples.all(sample => sample.label == "P{sample.line}")
  }

  expect production.reader.problems.map(problem => problem.line) == script.unreadable_lines
}

test "a file that's longer than one piece loses no line at the joins" {
  var production = Production.new()
  production.feed("n,a\n" + List.filled_by(20_000, part => "{part},{part}\n").join(""))
  expect production.features[0].chart.values == List.filled_by(20_000, part => amounts.Amount(part))
}

// How a header can reach the file. The torn ones follow half a line, which was cut in that cell.
type Damage = intact | blank_name | repeated_name | stray_quote | torn_label | torn_value

// A gauge starts, writes a header and measures one part. Each value says which feature it's of.
type Start { is_reordered: Bool, has_weight: Bool, damage: Damage }

fn Name.value(self) -> Int { 10 + Int(self) }

fn Start.lines(self, edit columns: List<Name>) -> Text {
  // A torn header is known only by its features, so it can't bring in another.
  if @damage is not :torn_label | :torn_value {
    columns = [:bore, if @has_weight { :weight } else { :length }]
  }

  if @is_reordered { columns.reverse() }
  (first, second) = (columns[0].name, columns[1].name)
  header = match @damage {
    :intact => "part,{first},{second}"
    :blank_name => "part,{first},"
    :repeated_name => "part,{first},{first}"
    :stray_quote => "part,{first},{second} 1/2\""
    :torn_label => "P1part,{first},{second}"
    :torn_value => "P1,1,1part,{first},{second}"
  }

  "{header}\nP2,{columns[0].value()},{columns[1].value()}\n"
}

test "no damage to a header puts a value on another feature's chart" (starts: List<Start>) {
  var production = Production.new(), columns: List<Name> = [:bore, :length]
  production.feed("part,weight\npart,bore,length\n")
  for start in starts {
    production.feed(start.lines(edit columns))
    line = production.reader.line_count
    is_charted = production.samples.last()?.line == line
    expect is_charted != (production.reader.problems.last()?.line == line)
    if start.damage is :intact | :torn_label { expect is_charted }
  }

  for feature in production.features {
    name = Name.from_name(feature.name) else panic("{feature.name} is no feature")
    expect feature.chart.values.all(value => value == amounts.Amount(name.value()))
  }
}

test "whatever a later header calls the first column, no value goes on another feature's chart" {
  first_name = each("part", "Time", "", "P1part")
  (first, second, end) = (each(Name.all), each(Name.all), each("", "\""))
  var production = Production.new()
  production.feed("part,bore,length\n{first_name},{first.name},{second.name}{end}\n")
  production.feed("P2,{first.value()},{second.value()}\n")

  // A header with only new names can't be told from a misread.
  if first is :weight and second is :weight { return }
  for feature in production.features {
    name = Name.from_name(feature.name) else panic("{feature.name} is no feature")
    expect feature.chart.values.all(value => value == amounts.Amount(name.value()))
  }
}

// Each value is its feature's position here, times 11, so that even a part of one is out of place.
const titles = ["bore", "cycle time", "length, mm", "depth"]

type Title = Int where 0 <= it < 4
type Titles = List<Title> where 1 <= it.size <= 4

fn header_line(first_name: Str, columns: [Title], is_quoted: Bool) -> Text {
  cells = [first_name] + columns.map(column => titles[column])
  cells.map(cell => if is_quoted or cell.has(',') { "\"{cell}\"" } else { Text(cell) }).join(",")
}

fn row_line(minute: Int, columns: [Title], is_quoted: Bool) -> Text {
  cells = ["2027-01-06 08:{minute}:00"] + columns.map(column => "{column * 11}")
  cells.map(cell => if is_quoted { "\"{cell}\"" } else { cell }).join(",")
}

test "wherever a gauge stops, its next header puts no value on the wrong chart" (
  before: Titles,
  after: Titles,
  has_first_name: Bool,
  is_quoted: Bool,
) {
  (earlier, later) = (Set.of(before).keys(), Set.of(after).keys())

  // A header with only new names can't be told from a misread.
  if not later.any(column => earlier.has(column)) { return }
  (first_name, row) = (if has_first_name { "time" } else { "" }, row_line(43, earlier, is_quoted))
  for end in 1..=row.size {
    var production = Production.new()
    production.feed("{header_line(first_name, earlier, is_quoted)}\n{row[..end]}")
    production.feed(
      "{header_line(first_name, later, is_quoted)}\n{row_line(44, later, is_quoted)}\n"
    )
    for feature in production.features {
      column = titles.find(feature.name) else panic("{feature.name} is no feature")
      expect feature.chart.values.all(value => value == amounts.Amount(column * 11))
    }

    // It goes on, or says that it has stopped. The same columns are no reason to stop, unless the
    // line is just a header with a stray quote, or no first name marks where the header begins.
    is_doubtful = row[..end] == `"` or not has_first_name
    if production.reader.bad_header_line is some(line) {
      expect line == 2 and production.samples.is_empty() and (later != earlier or is_doubtful)
    } else {
      expect production.samples.last()?.line == 3
    }
  }
}

// A feature climbs or falls by `step` for a while, so that there are runs and drifts.
type Stretch { step: i8, length: u8, is_blank: Bool, starts_phase: Bool }
type Stretches = List<Stretch> where it.size <= 10

// Feature b mirrors a, but has blanks and phases.
fn from_stretches(stretches: Stretches) -> Production {
  baseline = baseline_with(Limits { center: 0, spread: 5, max_range: 2 })
  var plan = Plan { first_baselines: Map.of_pairs([("a", baseline), ("b", baseline)]) }
  var lines = "time,a,b\n", value = 0
  for hour, stretch in stretches {
    for minute in 0..Int(stretch.length % 13) {
      label = "2027-01-06 {hour.zero_pad(2)}:{minute.zero_pad(2)}"
      value += stretch.step % 4
      lines.add("{label},{value},{if stretch.is_blank { "" } else { "{-value}" }}\n")
      if stretch.starts_phase and minute == 0 {
        time = labels.time_of(label) else panic("it has a time")
        plan.later_phases[phases.Start { feature: "b", time }] = Phase { name: label, baseline }
      }
    }
  }

  var production = Production.new(plan)
  production.feed(lines)
  production
}

test "the alarms that are listed are those on the charts, in order" (stretches: Stretches) {
  production = from_stretches(stretches)
  var charted = List<Raised>()
  for sample in 0..production.samples.size {
    for at, feature in production.features {
      point = feature.point_of(sample) else continue
      for alarm in feature.chart.alarms_at(point) {
        if alarm.raised == point {
          charted.push(Raised { place: Place { sample, feature: at }, pattern: alarm.pattern })
        }
      }
    }
  }

  expect production.all_alarms() == charted and charted.size == production.alarm_count()
}
