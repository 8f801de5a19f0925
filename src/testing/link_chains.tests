// Symbolic links on a fake disk, which lead to files that aren't there.
import file_details
import io
import system { FakeDisk }

with Fs, Disk, FileInfo, FileControl = FakeDisk.new()

// Names in two folders, with no file under any. Each may be a link to a later one.
pub const loose_names: List<Path> = ["line/a", "line/b", "week/a", "week/c"]

pub type Name = Int where 0 <= it < 4

// Returns the name that each leads to in the end.
pub fn make_links(targets: [Name; 4]) -> List<Name> {
  io.make_folders("line")
  io.make_folders("week")
  var ends: List<Name> = [0, 1, 2, 3]
  for at, target in reverse targets {
    if target <= at { continue }
    spelling = "{if at == 1 { "/here" } else { ".." }}/{loose_names[target].display()}"
    file_details.make_symlink(system.any_path(spelling), loose_names[at])
    ends[at] = ends[target]
  }

  ends
}

// Links drop/g.csv to drop/today.csv, in a folder that all can write.
pub fn link_as_another_user() {
  io.make_folders("drop")
  file_details.chmod("drop", 0o1777)
  inspector = replace(edit Fs.user, 1234)
  file_details.make_symlink("today.csv", "drop/g.csv")
  Fs.user = inspector
}
