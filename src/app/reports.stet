// Writing a report.
part of app

pub const default_report_name = "alarms.csv"

pub fn App.open_report(edit self) { (@mode, @draft) = (:reporting, "") }

pub fn App.write_report(edit self, write: WriteReport) {
  claim before deliver(_, text, _) { text == Report.of(old @production, old @pinboard).text }

  // The inspector is only told that it's written if it is. Otherwise the dialog stays open.
  claim if deliver returned _ {
    @mode is :browsing
  } else {
    @save_trouble is not none and identical(self, App { ..old self, save_trouble: @save_trouble })
  }

  claim every deliver(_, _, _) returned written {
    @notice == notices.report_written(@production.alarm_count(), written)
  }

  typed = unicode.trim(@draft)
  name = if typed.is_empty() { default_report_name } else { typed }
  report = Report.of(@production, @pinboard)
  path = deliver(name, report.text, write) catch trouble {
    @save_trouble = trouble.message
    return
  }

  @close()
  @notice = notices.report_written(report.alarm_count, path)
}

// Like `commit`, this is here for claims to name.
fn deliver(name: Str, text: Str, write: WriteReport) -> Text { write(name, text) }
