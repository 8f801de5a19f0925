// Draws a line chart with braille characters, each of which is two dots wide and four high.
import extra/tui { Frame, Style }
import ./styles

// The samples from `first` up to `end` are shown, each `sample_width` columns wide. To their left
// are `gutter` columns for the labels.
pub data Window { first: Int, end: Int, sample_width: Int, gutter: Size, cursor: Int? = none }

// A `mark` is drawn in that style, in place of the point's dot.
pub data Point { sample: Int, value: F64, style: Style = Style {}, mark: Str? = none }

// A dotted line, with any label to the left of the chart. It's over the samples from `first` up to
// `end`, or else to the edge.
pub data Level { value: F64, label: Text?, style: Style, first: Int = 0, end: Int? = none }

// `low` and `high` are the values at the bottom and the top. Points beyond them stop at the edge.
// There's a divider just before each sample in `dividers`, and no line joins points across one.
pub data Plot {
  points: List<Point>,
  levels: List<Level>,
  low: F64,
  high: F64,
  dividers: List<Int> = [],
}

const divider = "┆"
const blank_braille = 0x2800
const dot_bits: [[u8; 2]; 4] = [[0x01, 0x08], [0x02, 0x10], [0x04, 0x20], [0x40, 0x80]]

// The bits of each cell that has any dots, by column and row.
type Dots { cells: Map<(Int, Int), u8> = Map() }

pub fn Window.column_of(self, sample: Int) -> Int { @gutter + (sample - @first) * @sample_width }

// If there's no column between two samples, it goes behind the later one.
fn Window.divider_column(self, sample: Int) -> Int {
  @column_of(sample) - if @sample_width > 1 { 1 } else { 0 }
}

pub fn Plot.draw(self, edit frame: Frame, window: Window) {
  if frame.rows == 0 { return }

  for level in @levels {
    y = @dot_row(level.value, frame.rows)
    start = window.column_of(max(level.first, window.first))
    end = if level.end is some(sample) {
      min(window.column_of(sample), frame.columns)
    } else {
      frame.columns
    }

    frame.put(start, y / 4, braille(dot_bits[y % 4][0]).repeat(max(end - start, 0)), level.style)
  }

  @draw_labels(edit frame, window.gutter)
  divided = @dividers.map(sample => window.divider_column(sample))
  for column in divided { draw_upright(edit frame, column, divider, styles.strong) }

  positions = @points.map(point => {
    (window.column_of(point.sample) * 2, @dot_row(point.value, frame.rows))
  })

  var dots = Dots {}
  for at, position in positions {
    is_joined =
      at > 0 and not @dividers.any(start => @points[at - 1].sample < start <= @points[at].sample)
    dots.join(if is_joined { positions[at - 1] } else { position }, position)
  }

  for (column, row), bits in dots.cells { frame.put(column, row, braille(bits), Style {}) }

  if window.cursor is some(sample) {
    column = window.column_of(sample)
    draw_upright(edit frame, column, if divided.has(column) { divider } else { "│" }, styles.cursor)
  }

  for at, point in @points {
    (x, y) = positions[at]
    if point.mark is some(mark) {
      frame.put(x / 2, y / 4, mark, point.style)
    } else if point.sample == window.cursor {
      frame.put(x / 2, y / 4, "●", styles.cursor)
    }
  }
}

fn draw_upright(edit frame: Frame, column: Int, glyph: Str, style: Style) {
  for row in 0..frame.rows { frame.put(column, row, glyph, style) }
}

// A scale that fits several phases can squeeze one's levels onto a row, so then their labels are
// moved apart.
fn Plot.draw_labels(self, edit frame: Frame, gutter: Size) {
  var labeled = @levels.filter(level => level.label is not none)
  is_spread = not @dividers.is_empty()
  if is_spread { labeled.sort_by(level => -level.value) }

  var free_row = 0
  for at, level in labeled {
    var row = @dot_row(level.value, frame.rows) / 4
    if is_spread {
      row = min(max(row, free_row), frame.rows - (labeled.size - at))
    }

    if level.label is some(label) { frame.put(0, row, label.pad_end(gutter), level.style) }
    free_row = row + 1
  }
}

// The lowest row of dots is left out, so that there's a middle one.
fn Plot.dot_row(self, value: F64, rows: Int) -> Int {
  bottom = rows * 4 - 2
  if @high <= @low { return bottom / 2 }
  ((@high - value) / (@high - @low) * F64(bottom)).round().to_int_clamped(0, bottom)
}

fn Dots.set(edit self, x: Int, y: Int) {
  @cells.get_or_insert((x / 2, y / 4), 0) |= dot_bits[y % 4][x % 2]
}

// Draws a line up to `to`. The dot at `from` is the last one of the line before.
fn Dots.join(edit self, from: (Int, Int), to: (Int, Int)) {
  (across, down) = (to.0 - from.0, to.1 - from.1)
  steps = max(max(across, down.abs()), 1)
  for step in 1..=steps {
    @set(from.0 + share(across, step, steps), from.1 + share(down, step, steps))
  }
}

fn share(distance: Int, step: Int, steps: Int) -> Int {
  (2 * distance * step + steps).floor_div(2 * steps)
}

fn braille(bits: u8) -> Text {
  glyph = Char.of(blank_braille + u32(bits)) else panic("it's in the braille block")
  "{glyph}"
}

test "a line joins the points, and one that's off the scale stops at the edge" {
  points = [
    Point { sample: 0, value: 0.0 },
    Point { sample: 1, value: 6.0 },
    Point { sample: 2, value: -99.0, mark: "!" },
  ]
  levels = [Level { value: 6.0, label: "top", style: Style {} }]
  var frame = Frame.new((12, 2))
  window = Window { first: 0, end: 3, sample_width: 3, gutter: 4 }
  Plot { points, levels, low: 0.0, high: 6.0 }.draw(edit frame, window)
  expect frame.text().lines().map(line => Text(line.trim())) == ["top ⠁⢀⠔⠑⢄⠁⠁⠁", "⠔⠁   ⠑!"]
}
