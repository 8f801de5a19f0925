import system { FakeDisk }
import tasks

with Fs, Disk, FileInfo, FileControl = FakeDisk.new()

// Writes the file in place, so that it keeps its identity, and polls it.
fn after_writing(edit follower: Follower, contents: [u8]) -> Update {
  file = io.open_to_write("gauge.csv")
  file.resize(0)
  file.add(contents)
  follower.poll("gauge.csv")
}

test "only what was added is passed on" {
  var follower = Follower.new()
  expect after_writing(edit follower, "one\n") is :grown(first) and first == "one\n"
  expect follower.poll("gauge.csv") is :unchanged
  expect after_writing(edit follower, "one\ntw") is :grown(second) and second == "tw"
}

test "a file that's cut or edited is read again" {
  var follower = Follower.new()
  _ = after_writing(edit follower, "one\ntwo\n")
  contents = each("", "one\n", "one\ntoo\n", "One\ntwo\nthree\n")
  expect after_writing(edit follower, contents) is :replaced(all) and all == contents
}

test "a new copy with one more line has only grown" {
  var follower = Follower.new()
  _ = after_writing(edit follower, "one\n")
  io.save("gauge.csv", "one\ntwo\n")
  expect follower.poll("gauge.csv") is :grown(added) and added == "two\n"
}

test "a file that's longer than one read is compared all through" {
  var follower = Follower.new()
  long = "0123456789".repeat(5_000)
  _ = after_writing(edit follower, long)
  expect after_writing(edit follower, "{long}ab") is :grown(added) and added == "ab"
  expect after_writing(edit follower, "{long}Abc") is :replaced(_)
}

test "a missing file or a folder is a failure" {
  var follower = Follower.new()
  expect follower.poll("gauge.csv") fails io.Error { reason: :missing, .. }
  io.make_folders("gauge.csv")
  expect follower.poll("gauge.csv") fails io.Error { reason: :not_file, .. }
}

type Edit = add(List<u8>) | change(at: u8, byte: u8) | cut(u8) | save_copy | remove

test "the updates add up to the file, whatever is done to it" (rounds: List<List<Edit>>) {
  var follower = Follower.new(), contents = List<u8>(), mirror = List<u8>()
  for edits in rounds.first_items(8) {
    for step in edits.first_items(3) { apply(edit contents, step) }
    if not io.exists("gauge.csv") {
      expect follower.poll("gauge.csv") fails io.Error { reason: :missing, .. }
      continue
    }

    // The second poll settles the file's Stat, so that the next round has to get past that.
    match follower.poll("gauge.csv") {
      :unchanged => {}
      :grown(added) => mirror.extend(added)
      :replaced(all) => {
        expect not contents.starts_with(mirror)
        mirror = all
      }
    }

    expect mirror == contents and follower.poll("gauge.csv") is :unchanged
    _ = tasks.sleep(250ms)
  }
}

fn apply(edit contents: List<u8>, step: Edit) {
  match step {
    :add(bytes) => contents.extend(bytes)
    :change(at, byte) => if contents.size > 0 { contents[at % contents.size] = byte }
    :cut(size) => contents.truncate(size)
    :save_copy => return io.save("gauge.csv", contents)
    :remove => return io.remove("gauge.csv")
  }

  file = io.open_to_write("gauge.csv")
  file.write_at(0, contents)
  file.resize(contents.size)
}
