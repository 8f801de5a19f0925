// Follows a file that another program adds to, and notices when it's replaced or edited instead.
import io

pub type Update =
  | unchanged
  | grown(added: List<u8>)
  // What was read before no longer stands, so this is the whole file.
  | replaced(contents: List<u8>)

pub type Follower {
  seen: List<u8> = [],
  last_stat: io.Stat? = none,
  // An edit within a tick of the disk's clock can leave the Stat as it was. So a Stat is only
  // trusted once two reads in a row have had it.
  is_settled: Bool = false,
}

pub fn Follower.new() -> Follower { Follower {} }

// Says what has happened to the file since the last call that succeeded.
//
// Whenever the file has changed, all of it is compared with what was read before. Its size and
// identity aren't enough: an editor can rewrite a file in place, and some gauges add a line by
// saving a whole new copy.
pub fn Follower.poll(edit self, path: Path) -> Update uses files.read {
  file = io.open(path)
  stat = file.stat()
  if stat.kind is not :file { fail file.error(:not_file) }
  if @is_settled and @last_stat == stat { return :unchanged }

  update = if read_after(file, @seen) is some(added) {
    @seen.extend(added)
    if added.is_empty() { Update.unchanged } else { Update.grown(added) }
  } else {
    @seen = file.read_all()
    Update.replaced(@seen)
  }

  @is_settled = @last_stat == stat
  @last_stat = stat
  update
}

// Returns what follows `prefix` in the file, or none if the file doesn't start with it.
fn read_after(file: io.File, prefix: [u8]) -> List<u8>? {
  var at: Size = 0, added = List<u8>()
  while file.next_at(edit at) is some(piece) {
    expected = prefix[min(at - piece.size, prefix.size)..min(at, prefix.size)]
    if not piece.starts_with(expected) { return none }
    added.extend(piece[expected.size..])
  }

  if at < prefix.size { none } else { added }
}
