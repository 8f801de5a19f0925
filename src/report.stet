// The alarms and their causes, as text for a spreadsheet.
import ./explain
import ./pinboard { Pinboard, is_at }
import ./production { Production, Raised }

pub data Report { text: Text, alarm_count: Int }

data Row { sample: Text, feature: Text, value: Text, phase: Text, alarm: Text, cause: Text }

const header = "sample,feature,value,phase,alarm,cause\n"

// Whether a file's first line is the header. A spreadsheet may have added a byte order mark or a
// CR.
pub fn is_report(contents: [u8]) -> Bool {
  line = contents.cut('\n').0
  unmarked = line.strip_prefix("\u{feff}") else line
  (unmarked.strip_suffix("\r") else unmarked) == header.trim_end().bytes
}

pub fn Report.of(production: Production, pinboard: Pinboard) -> Report {
  proved require pinboard.matches(production)
  claim result.alarm_count == production.alarm_count()
  claim result.text
    == header
      + production.all_alarms().map(alarm => Row.of(alarm, production, pinboard).line()).join("")

  alarms = production.all_alarms()
  var text = Text(header)
  for alarm in alarms { text.add(Row.of(alarm, production, pinboard).line()) }
  Report { text, alarm_count: alarms.size }
}

fn Row.of(alarm: Raised, production: Production, pinboard: Pinboard) -> Row {
  proved require pinboard.matches(production)

  // It describes the point that raised the alarm.
  claim production.features.get(alarm.place.feature) is some(measured)
    and result.feature == measured.name
    and result.sample == production.samples[alarm.place.sample].label
    and (every at, sample in measured.samples {
      if sample.index == alarm.place.sample { result.value == measured.value_text(at) }
    })
    and every phase, span in measured.spans {
      if measured.is_in(alarm.place.sample, phase) { result.phase == span.phase.name }
    }

  // Its cause was written for that very measurement, and it has one if any was.
  claim if pinboard.notes().any(note => is_at(note.measurement, production, alarm.place)) {
    any note in pinboard.notes() {
      is_at(note.measurement, production, alarm.place) and result.cause == note.text
    }
  } else {
    result.cause.is_empty()
  }

  feature = production.features[alarm.place.feature]
  point = feature.point_of(alarm.place.sample) else panic("an alarm's place has a measurement")
  Row {
    sample: feature.samples[point].label,
    feature: feature.name,
    value: feature.value_text(point),
    phase: feature.span_of_sample(alarm.place.sample).phase.name,
    alarm: explain.letter(alarm.pattern, has_cause: false),
    cause: pinboard.note_at(alarm.place)?.text else "",
  }
}

fn Row.line(self) -> Text {
  cells = [@sample, @feature, @value, @phase, @alarm, @cause].map(text => cell(text))
  "{cells.join(",")}\n"
}

const needs_quotes = ascii_set(",\"\r\n")

// The csv library would also quote a cell that starts with a byte order mark.
fn cell(text: Str) -> Text {
  if text.find_in(needs_quotes) is none { text } else { "\"{text.replace(`"`, `""`)}\"" }
}
