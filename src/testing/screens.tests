// Reads back what's on a screen.

pub fn has_all(screen: Str, texts: [Str]) -> Bool { texts.all(text => screen.contains(text)) }

// The first row of the screen that has this text, and the column where it starts.
pub fn position_of(screen: Str, text: Str) -> (Int, Int) {
  row = screen.lines().find_where(line => line.contains(text)) else panic("{text} isn't shown")
  (row, screen.lines()[row].cut_text(text).0.char_count())
}

// The lines of the dialog that's open, without its frame.
pub fn dialog_lines(screen: Str) -> List<Text> {
  inside = screen.lines().filter_map(row => {
    cells = row.char_list()
    if cells.get(2) != '│' { return none }
    Text(cells[3..77].map(cell => "{cell}").join("").trim())
  })

  inside.filter(line => not line.is_empty())
}

pub type Column = bore | length

// The marks on one chart, each with the sample that it's drawn over.
pub fn drawn_marks(screen: Str, column: Column) -> List<(Int, Char)> {
  (gutter, sample_width) = (14, 2)
  var marks = List<(Int, Char)>(), charts_begun = 0
  for row in screen.lines() {
    if row.contains("╵") { break }
    if row.contains(" latest ") {
      charts_begun += 1
    } else if charts_begun == Int(column) + 1 {
      for at, mark in row.char_list() {
        if at >= gutter and "LRDJlrdj*•".char_list().has(mark) {
          marks.push(((at - gutter) / sample_width, mark))
        }
      }
    }
  }

  marks.sorted()
}

// Bore's limits before and after the tool change, as the charts label them. They round 7.84 and
// 13.16, as they do without phases.
pub const old_labels = ["LCL 7.8 ", "CL  10.5 ", "UCL 13.2 "]

pub const new_labels = ["LCL 17.8 ", "CL  20.5 ", "UCL 23.2 "]
