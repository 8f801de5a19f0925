// The state of the interface, and what the inspector can do to it. There are no ports here.
import ./follower { Update }

pub type App {
  pub readonly file_name: Text,
  pub readonly line_count: Size = 0,
  // Why the measurement file can't be read just now.
  pub file_trouble: Text? = none,
}

pub fn App.new(file_name: Str) -> App { App { file_name } }

pub fn App.receive(edit self, update: Update) {
  @file_trouble = none
  match update {
    :unchanged => {}
    :grown(added) => @line_count += added.count(byte => byte == '\n')
    :replaced(contents) => @line_count = contents.count(byte => byte == '\n')
  }
}
