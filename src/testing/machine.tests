// Works the program and its files on a simulated machine, inside `scenarios.run`.
import file_details
import extra/tui
import server/scenarios { HostProcess, becomes_true, start_command }

pub fn start(arguments: Str) -> HostProcess { start_command(arguments, has_terminal: true) }

pub fn screen(process: HostProcess) -> Text {
  var pane = tui.Pane.new(80, 24, 0)
  _ = pane.push(process.terminal_output().bytes)
  pane.frame(0).text()
}

pub fn shows(process: HostProcess, expected: Str) -> Bool {
  becomes_true(3s, () => screen(process).contains(expected))
}

pub fn press(process: HostProcess, keys: Str) {
  process.type_text(keys)
  scenarios.wait(1s)
}

pub const notes_file = "gauge.csv.notes.json"

pub fn saved_notes() -> Text { scenarios.read_file(notes_file) else panic("it was written") }

pub fn all_files() -> Map<Text, List<u8>> {
  var files = Map<Text, List<u8>>()
  scenarios.main_host().edit_disk(disk => files = disk.files)
  files
}

// Takes a file away, as a share that's disconnected does, and returns what it held.
pub fn take_away(path: Str) -> Text {
  contents = scenarios.read_file(path) else panic("it was written")
  scenarios.main_host().edit_disk(disk => _ = disk.files.swap_remove(path))
  contents
}

pub fn link(name: Path, target: Path) {
  scenarios.main_host().edit_disk(disk => with Fs, Disk, FileInfo, FileControl = edit disk {
    file_details.make_symlink(target, name) catch e { panic("{e}") }
  })
}
