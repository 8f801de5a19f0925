// The dialog for reports. The files themselves are tested through the whole program.
import ../testing/bench { Bench, with_new_limits, with_tool_change }
import ../testing/gauge_lines { dated_file, dated_lines, tool_change_bores }
import ../testing/screens { dialog_lines, has_all }

test "spaces around a report's name are dropped, and a blank one is alarms.csv" {
  (typed, name) = each(("", "alarms.csv"), (" \u{a0}", "alarms.csv"), ("  a q.csv ", "a q.csv"))
  var bench = with_tool_change()
  expect bench.press("rgiven up\x1b").contains("? help") and bench.reports.is_empty()
  expect bench.press("r{typed}\r").contains(" 4 alarms written to {name}")
  expect bench.reports.keys() == [name] and bench.app.mode is :browsing
}

test "a report that can't be written isn't announced, and can be tried again" {
  var bench = with_new_limits()
  _ = bench.press("r\r")
  bench.is_disk_full = true
  failed = bench.press("rlate.csv\r")
  expect failed.contains("NOT SAVED: late.csv: the disk is full") and not failed.contains("written")
  bench.is_disk_full = false
  expect bench.press("\r").contains("1 alarm written to late.csv")
  expect not bench.press("r").contains("NOT SAVED")
}

test "a report's dialog outlasts a new file, and has that one's alarms and causes" {
  var bench = with_tool_change()
  _ = bench.press("rla")
  bench.replace_file(dated_file(dated_lines(tool_change_bores[..20] + ["14.2"])))
  expect has_all(bench.press("te\r"), ["1 alarm written to late", "1 note elsewhere"])
  expect bench.reports["late"].lines()[1..] == ["2027-01-06 08:21:00,bore,14.2,,L,"]
}

test "help, the report's dialog and its notice fit 80 by 24, even with a long name" {
  var bench = Bench.new("")
  expect has_all(bench.press("?"), [
    "Keys and marks",
    "r      write a report of alarms",
    "escape close",
  ])
  bench.is_disk_full = true
  failed = bench.press("?r{"a folder/".repeat(20)}monday.csv\r")
  expect failed.contains("Write the alarms and their causes to a file")
  expect has_all(dialog_lines(failed).join(" "), [
    "the disk is full",
    "Enter writes the report, replacing only an earlier one. Esc cancels.",
  ])
  bench.is_disk_full = false
  expect has_all(bench.press("\r"), ["0 alarms written to …", "a folder/monday.csv"])
}
