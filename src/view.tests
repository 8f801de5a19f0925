// A Session runs the view with no terminal.

type Bench { app: App, session: ui.Session }

fn Bench.new(contents: Str, size: (Int, Int) = (80, 24)) -> Bench {
  var bench = Bench { app: App.new("gauge.csv"), session: ui.Session.new(size) }
  bench.append(contents)
  bench
}

fn Bench.append(edit self, lines: Str) { @app.receive(:grown(copy lines.bytes)) }

// Types the keys, and returns the text on the screen.
fn Bench.press(edit self, keys: Str) -> Text {
  @session.send_keys(keys, uses_alt: false)
  @session.render((edit provider) => with ui.View = edit provider { show(edit @app) }).text()
}

// Good production, in which the bore is 10.0 ± 0.1 and the length 40.0 ± 0.2.
fn steady(first: Int, count: Int) -> Text {
  var lines = ""
  for part in first..first + count {
    lines.add(if part % 2 == 0 { "P{part},10.1,39.8\n" } else { "P{part},9.9,40.2\n" })
  }

  lines
}

const left = "\x1b[D"
const right = "\x1b[C"
const down = "\x1b[B"
const home = "\x1b[H"

const header = "part,bore,length\n"

test "an empty file shows what's expected" {
  var bench = Bench.new("")
  expect bench.press("").contains("No measurements yet")
}

test "each feature has a chart, which advances as lines arrive" {
  var bench = Bench.new(header + steady(1, 20))
  before = bench.press("")
  expect before.contains("bore  latest 10.1") and before.contains("length  latest 39.8")
  expect before.contains("╵P1 ")

  bench.append(steady(21, 41) + "P62,10.")
  after = bench.press("")
  expect after.contains("bore  latest 9.9") and after.contains("line 63 unfinished")
  expect after.contains("╵P56") and not after.contains("╵P1 ")
}

test "the cursor stays on its sample while lines arrive, until f is pressed" {
  var bench = Bench.new(header + steady(1, 20))
  expect bench.press(left + left).contains("bore 9.9 at P19 (line 20)")
  expect bench.press(left).contains("bore 10.1 at P18 (line 19)")
  bench.append(steady(21, 100))
  later = bench.press(down)
  expect later.contains("REVIEW") and later.contains("length 39.8 at P18")
  expect bench.press(home + left).contains("at P1 ")
  expect bench.press("f").contains("LIVE") and bench.press(right + right).contains("at P120 ")
}

test "a blank cell is shown as not measured" {
  var bench = Bench.new(header + "P1,,40\n")
  expect bench.press("").contains("bore wasn't measured at P1")
}

test "features that don't fit are a key away" {
  var bench = Bench.new("n,a,b,c,d,e\n1,1,2,3,4,5\n")
  expect bench.press("").contains("2 more") and not bench.press("").contains("latest 5")
  expect bench.press(down.repeat(4)).contains("e  latest 5")
}

test "a replaced file starts the charts again" {
  var bench = Bench.new(header + steady(1, 20))
  _ = bench.press(left + down)
  bench.app.receive(:replaced(copy "n,depth\nQ1,5\n".bytes))
  screen = bench.press("")
  expect screen.contains("depth 5 at Q1") and screen.contains("replaced or edited")
}
