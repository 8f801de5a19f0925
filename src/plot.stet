// Draws a line chart with braille characters, each of which is two dots wide and four high.
import extra/tui { Frame, Style }
import ./styles

// The samples from `first` up to `end` are shown, each `sample_width` columns wide. To their left
// are `gutter` columns for the labels.
pub data Window { first: Int, end: Int, sample_width: Int, gutter: Size, cursor: Int? = none }

// A `mark` is drawn in that style, in place of the point's dot.
pub data Point { sample: Int, value: F64, style: Style = Style {}, mark: Str? = none }

// A dotted line across the chart, with a label to its left.
pub data Level { value: F64, label: Text, style: Style }

// `low` and `high` are the values at the bottom and the top. Points beyond them stop at the edge.
pub data Plot { points: List<Point>, levels: List<Level>, low: F64, high: F64 }

const blank_braille = 0x2800
const dot_bits: [[u8; 2]; 4] = [[0x01, 0x08], [0x02, 0x10], [0x04, 0x20], [0x40, 0x80]]

// The bits of each cell that has any dots, by column and row.
type Dots { cells: Map<(Int, Int), u8> = Map() }

pub fn Window.column_of(self, sample: Int) -> Int { @gutter + (sample - @first) * @sample_width }

pub fn Plot.draw(self, edit frame: Frame, window: Window) {
  if frame.rows == 0 { return }

  for level in @levels {
    y = @dot_row(level.value, frame.rows)
    dotted = braille(dot_bits[y % 4][0]).repeat(frame.columns)
    frame.put(0, y / 4, level.label.pad_end(window.gutter) + dotted, level.style)
  }

  positions = @points.map(point => {
    (window.column_of(point.sample) * 2, @dot_row(point.value, frame.rows))
  })

  var dots = Dots {}
  for at, position in positions { dots.join(positions[max(at - 1, 0)], position) }
  for (column, row), bits in dots.cells { frame.put(column, row, braille(bits), Style {}) }

  if window.cursor is some(sample) {
    for row in 0..frame.rows { frame.put(window.column_of(sample), row, "│", styles.cursor) }
  }

  for at, point in @points {
    (x, y) = positions[at]
    if point.mark is some(mark) {
      frame.put(x / 2, y / 4, mark, point.style)
    } else if point.sample == window.cursor {
      frame.put(x / 2, y / 4, "●", styles.cursor)
    }
  }
}

// The lowest row of dots is left out, so that there's a middle one.
fn Plot.dot_row(self, value: F64, rows: Int) -> Int {
  bottom = rows * 4 - 2
  if @high <= @low { return bottom / 2 }
  ((@high - value) / (@high - @low) * F64(bottom)).round().to_int_clamped(0, bottom)
}

fn Dots.set(edit self, x: Int, y: Int) {
  @cells.get_or_insert((x / 2, y / 4), 0) |= dot_bits[y % 4][x % 2]
}

// Draws a line up to `to`. The dot at `from` is the last one of the line before.
fn Dots.join(edit self, from: (Int, Int), to: (Int, Int)) {
  (across, down) = (to.0 - from.0, to.1 - from.1)
  steps = max(max(across, down.abs()), 1)
  for step in 1..=steps {
    @set(from.0 + share(across, step, steps), from.1 + share(down, step, steps))
  }
}

fn share(distance: Int, step: Int, steps: Int) -> Int {
  (2 * distance * step + steps).floor_div(2 * steps)
}

fn braille(bits: u8) -> Text {
  glyph = Char.of(blank_braille + u32(bits)) else panic("it's in the braille block")
  "{glyph}"
}

test "a line joins the points, and one that's off the scale stops at the edge" {
  points = [
    Point { sample: 0, value: 0.0 },
    Point { sample: 1, value: 6.0 },
    Point { sample: 2, value: -99.0, mark: "!" },
  ]
  levels = [Level { value: 6.0, label: "top", style: Style {} }]
  var frame = Frame.new((12, 2))
  window = Window { first: 0, end: 3, sample_width: 3, gutter: 4 }
  Plot { points, levels, low: 0.0, high: 6.0 }.draw(edit frame, window)
  expect frame.text().lines().map(line => Text(line.trim())) == ["top ⠁⢀⠔⠑⢄⠁⠁⠁", "⠔⠁   ⠑!"]
}
