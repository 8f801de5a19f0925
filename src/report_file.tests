import file_details
import sim
import system { FakeDisk }
import tasks
import ./testing/link_chains { Name, link_as_another_user, loose_names, make_links }

const gauge = "line/gauge.csv"
const notes = "line/notes.json"
const header = "sample,feature,value,phase,alarm,cause\n"
const earlier = header + "earlier"

fn disk_with_a_line() -> FakeDisk {
  var disk = FakeDisk.new()
  disk.write_file(gauge, "part,bore\n")
  disk.write_file(notes, "damaged")
  disk.write_file("line/other.json", `{"baselines":{},"notes":[]}`)
  disk.write_file("line/alarms.csv", earlier)
  disk
}

with Fs, Disk, FileInfo, FileControl = disk_with_a_line()

// Returns the reason, if it wasn't written.
fn write(name: Str, text: Str = "report") -> Text? {
  gauge_path: Path = "line/gauge.csv"
  save(file_names.beside(gauge_path, name), text, gauge_path, "line/notes.json") catch trouble {
    return trouble.message
  }

  none
}

test "a report that's there is replaced" {
  expect write("alarms.csv", "new") is none and io.read_text("line/alarms.csv") == "new"
}

test "neither the gauge's file nor the notes are written, by any spelling, even while missing" {
  (name, why) = each(("gauge.csv", "is the gauge's file"), ("notes.json", "is the notes file"))
  if each(false, true) { io.remove("line/{name}") }
  before = copy Fs.files
  refused = write(each("", "./", "../line/", "/here/line/", "/here//line/./") + name)
  expect (refused else "").ends_with(why) and Fs.files == before
}

test "nor are they written through a link, or in other letters on a disk that ignores case" {
  Fs.ignores_case = true
  file_details.make_symlink("gauge.csv", "line/to gauge")
  file_details.make_symlink("notes.json", "line/to notes")
  before = copy Fs.files
  expect write(each("to gauge", "to notes", "GAUGE.csv", "Notes.json")) is not none
  expect Fs.files == before
}

test "a link can't put a report under the name of a notes file that's missing" {
  io.remove("line/notes.json")
  file_details.make_symlink("notes.json", "line/link")
  expect write("link") is not none and not Fs.files.has(notes)
}

test "a name that can't take a report changes nothing" {
  before = (copy Fs.files, copy Fs.folders)
  name = each("other.json", "week 2/a.csv", "week 2/", "gauge.csv/", ".", "/dev/null", "a\0b")
  expect write(name) is not none and (Fs.files, Fs.folders) == before
}

test "no file is replaced but a report, by its name or through a link" (contents: List<u8>) {
  io.save("line/other", contents)
  file_details.make_symlink("other", "line/link")
  expect (write(each("other", "link")) is none) == report.is_report(contents)
  expect report.is_report(contents) or io.read("line/other") == contents
}

test "a full disk leaves the earlier report whole" {
  before = copy Fs.files
  Fs.free_bytes = each(0, 3)
  expect write("alarms.csv") is not none and Fs.files == before
}

test "a report can go elsewhere while the measurements' folder can't be reached" {
  Fs.denied = ["line", gauge, notes]
  expect write("/here/rescued.csv") is none and io.read_text("rescued.csv") == "report"
}

test "no disk fault lets a report replace measurements or notes" {
  io.save("line/other.csv", "part,length\n")
  before = copy Fs.files
  name = each("./gauge.csv", "./notes.json", "other.json", "other.csv")
  expect simulate(() => write(name)) is not none and Fs.files == before
}

test "a power cut at any point leaves a whole report, and the new one if it was said to be written" {
  text = "a line\n".repeat(2000)
  Disk.power_loss_after = each(0..12)
  is_written = write("alarms.csv", text) is none
  Disk.restart(each(0..10))
  found = io.read_text("line/alarms.csv")
  expect found == text or (found == earlier and not is_written)
}

test "several writers at once, with disk faults, leave one whole report" {
  texts: List<Text> = ["{header}from Ann", "{header}a longer one from Bob"]
  refusals = simulate(() => tasks.map(texts, text => write("alarms.csv", text)))
  Disk.restart(Sim.below(9))
  found = io.read_text("line/alarms.csv")
  expect texts.has(found) or (found == earlier and not refusals.has(none))
}

test "whatever the links, a report is written just if it would be a file of its own" (
  targets: [Name; 4],
  gauge_at: Name,
  notes_at: Name,
) {
  ends = make_links(targets)
  (gauge_path, notes_path) = (loose_names[gauge_at], loose_names[notes_at])
  for at, path in loose_names {
    is_written = {
      save(path, header, gauge_path, notes_path)
      true
    } catch _ {
      false
    }

    expect io.stat(gauge_path) is none and io.stat(notes_path) is none
    expect is_written == (ends[at] == at and at != ends[gauge_at] and at != ends[notes_at])
  }
}

test "another user's link is followed too, though no save would follow it there" {
  link_as_another_user()
  expect save("drop/today.csv", header, "drop/g.csv", "drop/notes.json") fails Trouble { .. }
}

test "a link into a missing folder doesn't keep a report from being replaced" {
  io.remove("line/gauge.csv")
  file_details.make_symlink("../share/today.csv", "line/gauge.csv")
  expect write("alarms.csv", "new") is none and io.read_text("line/alarms.csv") == "new"
}
