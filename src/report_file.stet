// Writes a report where the inspector asks, unless that would replace anything but a report.
import io
import ./file_names
import ./notebook_file
import ./report
import ./trouble { Trouble }

// Returns once all of the text is safely on the disk. The file never has just a part of it.
pub fn save(path: Path, text: Str, gauge_path: Path, notes_path: Path) {
  claim succeeds == (io.save returned _)
  claim before io.save(saved, contents, is_durable) {
    saved == path
      and contents == text.bytes
      and is_durable
      and check_replaceable(path, gauge_path, notes_path) returned _
  }

  // It has found that nothing has that name, or else that an earlier report does.
  claim before io.save(saved, _, _) {
    (any io.exists(name) returned is_there { name == saved and not is_there })
      or any io.read(name, _) returned found { name == saved and report.is_report(found) }
  }

  claim never uses files except [files.read, io.save]

  {
    check_replaceable(path, gauge_path, notes_path)
    io.save(path, text)
  } catch io.Error(e) {
    fail Trouble { message: "{e.unquoted()}" }
  }
}

fn check_replaceable(path: Path, gauge_path: Path, notes_path: Path) {
  if leads_to(path, gauge_path) { fail refusal(path, "is the gauge's file") }
  if leads_to(path, notes_path) { fail refusal(path, "is the notes file") }
  there = io.stat(path) else {
    // It could lead to one of those two, while that's missing.
    if io.exists(path) { fail refusal(path, "is a link to a missing file") }
    return
  }

  // A device such as /dev/null would take the report, and not keep it.
  if there.kind is not :file { fail refusal(path, "isn't a file") }
  contents = io.read(path)
  if report.is_report(contents) { return }
  why = if notebook_file.is_notes_file(contents) {
    "is a notes file"
  } else {
    "isn't an earlier report"
  }

  fail refusal(path, why)
}

fn refusal(path: Path, why: Str) -> Trouble { Trouble { message: "{path.display()} {why}" } }

// If there's no telling, as when a share is down, a new file may be made but none is replaced.
fn leads_to(path: Path, other: Path) -> Bool {
  file_names.is_one_file(path, other) catch e {
    if io.exists(path) { fail e }
    false
  }
}
