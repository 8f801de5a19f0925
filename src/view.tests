// The keys that move about, the help, and keys at random. screen_tests/ has the rest, by subject.
import ./anchors { Anchor }
import ./testing/bench { Bench, with_alarms, with_baseline }
import ./testing/gauge_lines { header, shifted, steady }
import ./testing/keystrokes { down, home, left, page_down, page_up, right, up }
import ./testing/screens { has_all }

test "the cursor stays on its sample while lines arrive, until f is pressed" {
  var bench = Bench.new(header + steady(1, 20))
  expect bench.press(left + left).contains("bore 9.9 at P19 (line 20)")
  expect bench.press(left).contains("bore 10.1 at P18 (line 19)")
  bench.append(steady(21, 100))
  later = bench.press(down)
  expect later.contains("REVIEW") and later.contains("length 39.8 at P18")
  expect bench.press(home + left).contains("at P1 ")
  expect bench.press("f").contains("LIVE") and bench.press(right + right).contains("at P120 ")
}

test "the page keys move 25 samples, and the up key goes round the features" {
  var bench = Bench.new("n,a,b,c\n" + List.filled_by(60, part => "P{part},1,2,3\n").join(""))
  expect bench.press(home + page_down + page_down).contains("a 1 at P50 ")
  expect bench.press(page_up + up).contains("c 3 at P25 ")
}

test "? shows the keys and the marks" {
  var bench = Bench.new("")
  screen = bench.press("?")
  expect screen.contains("next alarm with no cause") and screen.contains("has a cause recorded.")
}

test "? lists the keys for phases" {
  var bench = Bench.new("")
  expect bench.press("x").contains("no sample")
  expect has_all(bench.press("?"), [
    "s                   start a phase",
    "h      list a feature's phases",
    "x                   remove this phase",
    "┆  the start of a phase",
    "escape close",
  ])
}

test "a notice gives way to the list of keys" {
  var bench = with_baseline()
  expect bench.press("").contains("Limits set")
  bench.session.advance(6s)
  expect bench.press("").contains("? help")
}

const all_keys = "bbb\r\r\rnpucwelzo?f+-xshr\x1b".char_list().map(key => "{key}")
  + [left, right, down, home, "sa\r\r"]

const odd_lines: List<Text> = [
  "A,-999999999.999999999,\nB,999999999.999999999,0\n",
  ",0.000000001,0.000000002\n",
  "part,深さ,bore\n部品,1,2\n",
  "junk\n",
  "half,1",
  "2027-01-06 08:00,10,\n2027-01-06 08:02,11,41\n",
  "2027-01-06 08:01,,40\n2027-01-06 08:03,12,42\n",
  shifted(22, 12),
]

test "no keys, lines or screen size crash it or misplace a note" (
  choices: List<u8>,
  columns: u8,
  rows: u8,
) {
  var bench = with_alarms()
  bench.session.resize((columns % 120, rows % 40))
  for choice in choices.first_items(40) {
    lines = odd_lines[choice % odd_lines.size]
    match choice / 8 % 10 {
      0 | 1 => bench.append(lines)
      2 if choice % 2 == 0 => bench.replace_file(header + lines)
      else => _ = bench.press(all_keys[choice % all_keys.size])
    }
  }

  _ = bench.press("")
  for pin in bench.app.pinboard.pins {
    place = pin.place else continue
    feature = bench.app.production.features[place.feature]
    point = feature.point_of(place.sample) else panic("it's on a measurement")
    whole = anchors.of_point(feature, point)
    opening = whole.opening.first_items(pin.note.measurement.opening.size)
    expect Anchor { ..whole, opening } == pin.note.measurement
  }
}
