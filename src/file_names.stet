// Where a file's name leads, even while nothing is there.
import file_details
import io
import system

// A relative name starts from the file's folder, and may lead anywhere.
pub fn beside(file: Path, name: Str) -> Path {
  if name.starts_with("/") { return system.any_path(name) }
  whole = file.display()
  folder = if whole.find_last('/') is some(slash) { whole[..slash + 1] } else { "" }
  system.any_path(folder + name)
}

pub fn is_one_file(a: Path, b: Path) -> Bool {
  if a.display() == b.display() or io.is_same_file(a, b) { return true }
  (first, second) = (destination(a), destination(b))
  io.is_within(first, second) and io.is_within(second, first)
}

// Linux gives up after this many.
const max_links = 40

// Where a path leads, which `io.is_within` can't tell of a link to a missing file. `resolve_link`
// won't do, as it refuses links that only the gauge may write through.
fn destination(path: Path) -> Path {
  var reached = path
  for _ in 0..max_links {
    if file_details.metadata(reached, follow: false)?.kind != :link { break }
    reached = beside(reached, system.decode_file_name(file_details.link_target(reached)))
  }

  reached
}
